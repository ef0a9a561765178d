import ./pins { Pin }
import ./samples { grouped }

fn pinned(node_count: Size, nodes: [Int]) -> Pins {
  Pins(node_count, nodes.map(node => Pin { node, group: "core" }))
}

test "hubs, lesser hubs and idle nodes are each sifted from the rest" {
  // Nodes 3 to 202 have a degree of 6 or 7, and node 2 has none.
  var edges = List.filled(100, (0, 0)) + List.filled_by(40, at => (1, Int(at + 3)))
  for node in 3..203 { edges.extend([(node, node); 3]) }
  codebook = Codebook(Network(each(:directed, :undirected), 203, edges))
  var rng = random.new(each(1..=3))
  sifted = sift_groups(codebook, Pins.empty(203), grouped([0; 203]), :degrees, edit rng)
  expect sifted.group_of == [0, 1, 2] + List.filled(200, Size(3))
}

test "pieces of different groups stay apart" {
  expect cut_into([0, 1, 1, 1, 0], Pins.empty(5), grouped([0, 0, 0, 1, 1])).group_of
    == [0, 1, 1, 2, 3]
}

test "a name goes with most of its pinned nodes, and the rest of them follow" {
  pins = pinned(6, [0, 3, 4])
  expect cut_into([0, 0, 0, 1, 1, 1], pins, Grouping([0; 6], pins)).group_of == [0, 1, 1, 0, 0, 0]
}
