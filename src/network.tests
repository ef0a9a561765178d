test "a directed network tells targets from sources" {
  network = Network(:directed, 4, [(2, 0), (0, 1), (0, 1), (0, 0)])
  expect network.targets(0) == [1, 1, 0] and network.sources(0) == [2, 0]
  expect network.neighbors(3).is_empty()
}

test "an undirected edge leads both ways" {
  network = Network(:undirected, 3, [(2, 0), (0, 1), (0, 0)])
  expect network.targets(0).sorted() == [0, 0, 1, 2] and network.sources(0).is_empty()
  expect network.targets(1) == [0]
}

expect Network(:directed, 2, [(0, 2)]) fails :unknown_node(2)
expect Network(:undirected, 2, [(-1, 0)]) fails :unknown_node(-1)
expect Network(:directed, -1, []) fails :negative_node_count
expect Network(:directed, Int.max_value(), []) fails :too_large

test "a network with amounts keeps its edges, but is indexed by its relations" {
  network = Network.with_amounts(:directed, 3, [(0, 2, 5), (0, 1, 7), (0, 2, 9)])
  expect network.edges == [(0, 2), (0, 1), (0, 2)]
  expect network.targets(0) == [1, 2] and network.sources(2) == [0]
}

fn three_nodes(edges: [Row]) -> Network { Network.with_amounts(:directed, 3, edges) }

const quintillion = 1_000_000_000_000_000_000
const huge = Int.max_value()

expect three_nodes([(0, 1, 5), (1, 2, 0), (2, 0, -4)]) fails AmountError.below_one(1)
expect three_nodes([(0, 1, 0), (1, 3, 5)]) fails NetworkError.unknown_node(3)
expect three_nodes([(0, 1, quintillion)]).edges == [(0, 1)]
expect three_nodes([(0, 1, quintillion), (1, 2, 1)]) fails AmountError.total_too_large
expect three_nodes([(0, 1, huge), (0, 1, huge)]) fails AmountError.total_too_large

expect three_nodes([
  (0, 1, huge),
  (0, 1, huge),
  (0, 1, Int.min_value()),
]) fails AmountError.below_one(2)

expect Network.with_amounts(:directed, -1, [(0, 0, 0)]) fails NetworkError.negative_node_count
expect Network.with_amounts(:directed, huge, [(0, 0, 0)]) fails NetworkError.too_large

test "each neighbor is listed with its relation's band" {
  network = Network.with_amounts(:directed, 3, [(2, 0, 1), (0, 1, 16), (0, 0, 4), (1, 0, 64)])
  expect network.neighbors(0) == [0, 1, 0, 1, 2] and network.neighbor_bands(0) == [1, 2, 1, 3, 0]
  expect network.neighbor_bands(2) == [0]
}
