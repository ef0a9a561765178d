import ./network { Network }
import ./pins { Pin }
import ./samples { Small, grouped, planted, planted_roles, small_size }

test "a round makes at least one merge, and never too many" (small: Small, seed: u32) {
  network = small.network()
  start = small.grouping()
  var rng = random.new(seed)
  for fewest in 1..start.group_count {
    merged = merge_groups(Codebook(network), Pins.empty(small_size), start, fewest, edit rng)
    expect fewest <= merged.group_count < start.group_count
    for nodes in start.members() {
      expect nodes.all(node => merged.group_of[node] == merged.group_of[nodes[0]])
    }
  }
}

test "the two halves of a role are merged, though they never link to each other" {
  network = planted(:directed, 3, 4, [(0, 1, 40), (1, 2, 40)])
  halved = grouped([0, 1, 2, 0, 1, 2, 0, 3, 2, 0, 3, 2])
  var rng = random.new(1)
  merged = merge_groups(Codebook(network), Pins.empty(12), halved, 3, edit rng)
  expect merged.group_of == planted_roles(3, 4)
}

test "two named groups stay apart, however alike they are" {
  network = Network(:undirected, 3, [(0, 2), (1, 2)])
  pins = Pins(3, [Pin { node: 0, group: "east" }, Pin { node: 1, group: "west" }])
  var rng = random.new(1)
  merged = merge_groups(Codebook(network), pins, Grouping.finest(pins), 2, edit rng)
  expect merged.group_count == 2 and merged.group_of[..2] == [0, 1]
}
