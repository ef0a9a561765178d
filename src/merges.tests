import ./network { Network }
import ./pins { Pin }
import ./samples { Small, grouped, planted, planted_roles, small_size, tangle, with_drawn_amounts }

test "a round makes at least one merge, and never too many" (small: Small, seed: u32) {
  network = small.network()
  start = small.grouping()
  var rng = random.new(seed)
  for fewest in 1..start.group_count {
    merged = merge_groups(Codebook(network), Pins.empty(small_size), start, fewest, edit rng)
    expect fewest <= merged.group_count < start.group_count
    for nodes in start.members() {
      expect nodes.all(node => merged.group_of[node] == merged.group_of[nodes[0]])
    }
  }
}

test "a round among few groups joins only pairs, since that's what it priced" (
  small: Small,
  seed: u32,
) {
  network = small.network()
  pins = Pins.empty(small_size)
  var rng = random.new(seed)
  merged = merge_groups(Codebook(network), pins, Grouping.finest(pins), 1, edit rng)
  expect merged.sizes().max() == 2
}

test "the two halves of a role are merged, though they never link to each other" {
  network = planted(:directed, 3, 4, [(0, 1, 40), (1, 2, 40)])
  halved = grouped([0, 1, 2, 0, 1, 2, 0, 3, 2, 0, 3, 2])
  var rng = random.new(1)
  merged = merge_groups(Codebook(network), Pins.empty(12), halved, 3, edit rng)
  expect merged.group_of == planted_roles(3, 4)
}

test "two named groups stay apart, however alike they are" {
  network = Network(:undirected, 3, [(0, 2), (1, 2)])
  pins = Pins(3, [Pin { node: 0, group: "east" }, Pin { node: 1, group: "west" }])
  var rng = random.new(1)
  merged = merge_groups(Codebook(network), pins, Grouping.finest(pins), 2, edit rng)
  expect merged.group_count == 2 and merged.group_of[..2] == [0, 1]
}

test "a pinned node that's alone finds its role, among too many groups to price them all" {
  ring = List.filled_by(20, role => (Int(role), (role + 1) % 20, 500))
  network = planted(:directed, 20, 100, ring)
  pins = Pins(network.node_count, [Pin { node: 0, group: "farm" }])
  var labels = planted_roles(20, 100).map(role => Size(role + 1)), rng = random.new(each(1..4))
  labels[0] = 0
  merged = merge_groups(Codebook(network), pins, Grouping(labels, pins), 20, edit rng)
  expect merged.group_of == planted_roles(20, 100)
}

test "a round ignores amounts only among very many groups" {
  node_count = max_groups_for_bands + each(0, 1)
  ledger = with_drawn_amounts(tangle(:directed, node_count))
  pins = Pins.empty(node_count)
  merged = [ledger, Network(:directed, node_count, ledger.described_edges())].map(network => {
    var rng = random.new(1)
    merge_groups(Codebook(network), pins, Grouping.finest(pins), 1, edit rng).group_of
  })

  expect (merged[0] == merged[1]) == (node_count > max_groups_for_bands)
}
