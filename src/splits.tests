import ./pins { Pin }

test "a cut by degree takes out the hubs that aren't pinned" {
  network = Network(:undirected, 6, [(0, 1), (0, 2), (0, 3), (3, 4), (3, 5)])
  pins = Pins(6, [Pin { node: 3, group: "all" }])
  var rng = random.new(1)
  split = split_groups(network, pins, Grouping([0; 6], pins), :by_degree, edit rng)
  expect split.group_of == [1, 0, 0, 0, 0, 0]
}
