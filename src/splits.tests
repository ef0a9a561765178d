import ./pins { Pin }
import ./samples { grouped, planted_roles }

test "a cut by degree takes out the hubs that aren't pinned" {
  network = Network(:undirected, 6, [(0, 1), (0, 2), (0, 3), (3, 4), (3, 5)])
  pins = Pins(6, [Pin { node: 3, group: "all" }])
  var rng = random.new(1)
  split = split_groups(network, pins, Grouping([0; 6], pins), :by_degree, edit rng)
  expect split.group_of == [1, 0, 0, 0, 0, 0]
}

test "a random cut halves many groups, and cuts few more finely" {
  (group_count, piece_count) = each((1, 16), (2, 16), (5, 15), (6, 12), (20, 40))
  start = grouped(planted_roles(group_count, 200))
  network = Network(:undirected, start.group_of.size, [])
  var rng = random.new(1)
  split = split_groups(network, Pins.empty(network.node_count), start, :at_random, edit rng)
  expect split.group_count == piece_count
  for nodes in split.members() {
    expect nodes.all(node => start.group_of[node] == start.group_of[nodes[0]])
  }
}

test "a cut by degree takes out the nodes with large amounts too, apart from the hubs" {
  network = Network.with_amounts(:undirected, 6, [(0, 1, 5), (0, 2, 5), (0, 3, 5), (4, 5, 20)])
  var rng = random.new(1)
  split = split_groups(network, Pins.empty(6), grouped([0; 6]), :by_degree, edit rng)
  expect split.group_of == [0, 1, 1, 1, 2, 2]
}
