import ./pins { Pin }
import ./samples { grouped, planted_roles }

fn pinned(node_count: Size, nodes: [Int]) -> Pins {
  Pins(node_count, nodes.map(node => Pin { node, group: "core" }))
}

test "a cut above the mean takes out the hubs that aren't pinned" {
  network = Network(:undirected, 6, [(0, 1), (0, 2), (0, 3), (3, 4), (3, 5)])
  pins = Pins(6, [Pin { node: 3, group: "all" }])
  var rng = random.new(1)
  split = cut_groups(Codebook(network), pins, Grouping([0; 6], pins), :above_mean, edit rng)
  expect split.group_of == [1, 0, 0, 0, 0, 0]
}

test "a random cut halves many groups, and cuts few more finely" {
  (group_count, piece_count) = each((1, 16), (2, 16), (5, 15), (6, 12), (20, 40))
  start = grouped(planted_roles(group_count, 200))
  network = Network(:undirected, start.group_of.size, [])
  var rng = random.new(1)
  split = cut_groups(Codebook(network), Pins.empty(network.node_count), start, :at_random, edit rng)
  expect split.group_count == piece_count
  for nodes in split.members() {
    expect nodes.all(node => start.group_of[node] == start.group_of[nodes[0]])
  }
}

test "a cut above the mean takes out the nodes with large amounts too, apart from the hubs" {
  network = Network.with_amounts(:undirected, 6, [(0, 1, 5), (0, 2, 5), (0, 3, 5), (4, 5, 20)])
  var rng = random.new(1)
  split = cut_groups(Codebook(network), Pins.empty(6), grouped([0; 6]), :above_mean, edit rng)
  expect split.group_of == [0, 1, 1, 1, 2, 2]
}

test "hubs, lesser hubs and idle nodes are each sifted from the rest" {
  // Nodes 3 to 202 have a degree of 6 or 7, and node 2 has none.
  var edges = List.filled(100, (0, 0)) + List.filled_by(40, at => (1, Int(at + 3)))
  for node in 3..203 { edges.extend([(node, node); 3]) }
  codebook = Codebook(Network(each(:directed, :undirected), 203, edges))
  var rng = random.new(each(1..=3))
  sifted = cut_groups(codebook, Pins.empty(203), grouped([0; 203]), :degree_classes, edit rng)
  expect sifted.group_of == [0, 1, 2] + List.filled(200, Size(3))
}

test "pieces of different groups stay apart" {
  expect group_pieces(
    [0, 1, 1, 1, 0],
    Pins.empty(5),
    grouped([0, 0, 0, 1, 1]),
    each(Heir.all),
  ).group_of == [0, 1, 1, 2, 3]
}

test "a name goes to its heir, and all its pinned nodes follow" {
  (heir, groups) =
    each((Heir.most_pinned, [0, 1, 1, 0, 0, 0]), (Heir.first_piece, [0, 0, 0, 0, 0, 1]))
  pins = pinned(6, [0, 3, 4])
  cut = group_pieces([0, 0, 0, 1, 1, 1], pins, Grouping([0; 6], pins), heir)
  expect cut.group_of == groups.map(group => Size(group))
}
