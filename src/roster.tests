test "a node is kept for either end of an edge, or for a loop" {
  roster = Roster.without_idle(Network(:directed, 7, [(5, 1), (3, 3)]))
  expect roster.nodes == [1, 3, 5] and roster.leaves_any_out()
  expect roster.place_of == [none, some(0), none, some(1), none, some(2), none]
}

test "the edges keep their order and their amounts, and the nodes are renumbered in order" {
  bare = Network(:undirected, 7, [(5, 1), (3, 3), (5, 1)])
  narrowed = Roster.without_idle(bare).narrow(bare) else panic("some nodes are idle")
  expect narrowed.direction == :undirected and narrowed.node_count == 3
  expect narrowed.edges == [(2, 0), (1, 1), (2, 0)] and narrowed.rows() is none

  ledger = Network.with_amounts(:directed, 7, [(5, 1, 30), (3, 3, 4), (5, 1, 500)])
  with_amounts = Roster.without_idle(ledger).narrow(ledger) else panic("some nodes are idle")
  expect with_amounts.rows() is some(rows) and rows == [(2, 0, 30), (1, 1, 4), (2, 0, 500)]
}

test "a network that loses no node isn't copied" {
  network = Network(:directed, 3, [(0, 1), (2, 2)])
  roster = each(Roster.without_idle(network), Roster.of_all(3))
  expect roster.nodes == [0, 1, 2] and not roster.leaves_any_out()
  expect roster.narrow(network) is none
}
