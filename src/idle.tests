import ./samples { pin }

test "a node is kept for either end of an edge, or for a loop" {
  roster = Roster.without_idle(Network(:directed, 7, [(5, 1), (3, 3)]))
  expect roster.kept_nodes == [1, 3, 5] and roster.leaves_any_out()
  expect roster.index_of == [none, some(0), none, some(1), none, some(2), none]
}

test "the edges keep their order and their amounts, and the nodes are renumbered in order" {
  bare = Network(:undirected, 7, [(5, 1), (3, 3), (5, 1)])
  narrowed = Roster.without_idle(bare).narrow(bare) else panic("some nodes are idle")
  expect narrowed.direction == :undirected and narrowed.node_count == 3
  expect narrowed.edges == [(2, 0), (1, 1), (2, 0)] and narrowed.rows() is none

  ledger = Network.with_amounts(:directed, 7, [(5, 1, 30), (3, 3, 4), (5, 1, 500)])
  with_amounts = Roster.without_idle(ledger).narrow(ledger) else panic("some nodes are idle")
  expect with_amounts.rows() is some(rows) and rows == [(2, 0, 30), (1, 1, 4), (2, 0, 500)]
}

test "a network that loses no node isn't copied" {
  network = Network(:directed, 3, [(0, 1), (2, 2)])
  roster = each(Roster.without_idle(network), Roster.of_all(3))
  expect roster.kept_nodes == [0, 1, 2] and not roster.leaves_any_out()
  expect roster.narrow(network) is none
}

test "the search's names are in the order of the pins that it sees" {
  pins = [pin(0, "mill"), pin(2, "dormant"), pin(3, "farm"), pin(1, "mill")]
  layout = Layout(Network(:directed, 5, [(1, 3), (3, 4)]), pins, set_idle_aside: true)
  expect layout.kept_pins.names == ["farm", "mill"]
  expect layout.kept_pins.group_of == [some(1), some(0), none]
  expect List.filled_by(3, group => layout.widen_group(group)) == [2, 0, 3]
  expect layout.aside_group_count() == 1 and not layout.has_idle_group
}

test "the idle group is for nodes that are set aside and have no pin" {
  layout = Layout(Network(:directed, 3, [(1, 1)]), [pin(0, "dormant")], set_idle_aside: true)
  expect layout.has_idle_group and layout.aside_group_count() == 2 and layout.widen_group(0) == 1
}
