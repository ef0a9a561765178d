test "a directed network tells targets from sources" {
  network = Network(:directed, 4, [(2, 0), (0, 1), (0, 1), (0, 0)])
  expect network.targets(0) == [1, 1, 0] and network.sources(0) == [2, 0]
  expect network.neighbors(3).is_empty()
}

test "an undirected edge leads both ways" {
  network = Network(:undirected, 3, [(2, 0), (0, 1), (0, 0)])
  expect network.targets(0).sorted() == [0, 0, 1, 2] and network.sources(0).is_empty()
  expect network.targets(1) == [0]
}

expect Network(:directed, 2, [(0, 2)]) fails :unknown_node(2)
expect Network(:undirected, 2, [(-1, 0)]) fails :unknown_node(-1)
expect Network(:directed, -1, []) fails :negative_node_count
expect Network(:directed, Int.max_value(), []) fails :too_large
