import ./pins { Pin }

fn roster_of(network: Network, pins: [Pin] = []) -> Roster {
  Roster.without_idle(network, Pins(network.node_count, pins))
}

test "a node is kept for either end of an edge, for a loop or for a pin" {
  network = Network(:directed, 7, [(5, 1), (3, 3)])
  roster = roster_of(network, [Pin { node: 4, group: "mill" }])
  expect roster.nodes == [1, 3, 4, 5] and roster.has_idle_group()
  expect roster.place_of == [none, some(0), none, some(1), some(2), some(3), none]
}

test "the edges keep their order and their amounts, and the nodes are renumbered in order" {
  bare = Network(:undirected, 7, [(5, 1), (3, 3), (5, 1)])
  narrowed = roster_of(bare).narrow(bare) else panic("some nodes are idle")
  expect narrowed.direction == :undirected and narrowed.node_count == 3
  expect narrowed.edges == [(2, 0), (1, 1), (2, 0)] and narrowed.rows() is none

  ledger = Network.with_amounts(:directed, 7, [(5, 1, 30), (3, 3, 4), (5, 1, 500)])
  with_amounts = roster_of(ledger).narrow(ledger) else panic("some nodes are idle")
  expect with_amounts.rows() is some(rows) and rows == [(2, 0, 30), (1, 1, 4), (2, 0, 500)]
}

test "a network that loses no node isn't copied" {
  network = Network(:directed, 3, [(0, 1), (2, 2)])
  roster = each(roster_of(network), Roster.of_all(3))
  expect roster.nodes == [0, 1, 2] and not roster.has_idle_group()
  expect roster.narrow(network) is none
}
