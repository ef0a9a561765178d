import ./link_table { max_dense_groups }
import ./network { Direction }
import ./plain { plain_bits }
import ./samples { Small, bits_of, tangle, with_drawn_amounts }

// Returns every list of this size whose items are below the limit.
fn all_lists(size: Size, limit: Size) -> List<List<Size>> {
  if size == 0 { return [[]] }
  all_lists(size - 1, limit).flat_map(start => List.filled_by(limit, last => start + [Size(last)]))
}

// Returns each way to put the nodes in numbered groups, none of them empty.
fn all_labelings(node_count: Size) -> List<List<Size>> {
  all_lists(node_count, node_count)
    .filter(labels => labels.all(label => label == 0 or labels.has(label - 1)))
}

fn all_networks(direction: Direction, node_count: Size, edge_count: Size) -> List<Network> {
  var networks = List<Network>()
  for pairs in all_lists(edge_count, node_count * node_count) {
    edges = pairs.map(pair => (Int(pair / node_count), Int(pair % node_count)))
    is_repeat = not pairs.is_sorted() or (direction is :undirected and edges.any(((a, b)) => a > b))
    if not is_repeat { networks.push(Network(direction, node_count, edges)) }
  }

  networks
}

// A description of b bits stands for a probability of 2^-b. Almost any slip in a formula would make
// these add up to something else.
test "the descriptions of all networks of one size make up a complete code" {
  direction = each(Direction.all)
  (node_count, edge_count) = each((1, 2), (2, 5), (3, 0), (3, 3), (4, 2))
  labelings = all_labelings(node_count)

  var total = 0.0
  for network in all_networks(direction, node_count, edge_count) {
    for labels in labelings { total += (-bits_of(network, labels)).exp2() }
  }

  expect total.is_near(1.0, 1e-9)
}

// In networks this small, lengths that really differ are far more than a millionth of a bit apart.
test "groupings that tie have the very same length, in all networks of one size" {
  direction = each(Direction.all)
  (node_count, edge_count) = each((2, 6), (3, 4), (4, 2), (5, 0), (5, 1))
  labelings = all_labelings(node_count)
  for network in all_networks(direction, node_count, edge_count) {
    lengths = labelings.map(labels => bits_of(network, labels)).sorted()
    for at in 1..lengths.size {
      expect lengths[at] == lengths[at - 1] or lengths[at] - lengths[at - 1] > 1e-6
    }
  }
}

// Each relation has an amount of 1 or 4. Two more have a cell to themselves, and keep both bands in
// use.
test "the bands of a cell's relations make up a complete code" {
  pairs = [(0, 1), (1, 1), (1, 2), (2, 0)]
  direction = each(Direction.all)
  labels = each(all_labelings(3)).map(label => Size(label + 1)) + [0, 0]
  bare = bits_of(Network(direction, 5, pairs + [(3, 3), (3, 4)]), labels)

  var total = 0.0
  for bands in all_lists(pairs.size, 2) {
    rows = List.filled_by(pairs.size, at => (pairs[at].0, pairs[at].1, 1 + 3 * bands[at]))
    network = Network.with_amounts(direction, 5, rows + [(3, 3, 1), (3, 4, 4)])
    total += (bare - bits_of(network, labels)).exp2()
  }

  // That cell has 3 ways to count its bands, and 2 to say which relation is in which.
  expect total.is_near(1.0 / 6.0, 1e-9)
}

test "with amounts too, groupings that tie have the very same length" {
  direction = each(Direction.all)
  (node_count, edge_count) = each((2, 4), (3, 3), (4, 2))
  labelings = all_labelings(node_count)
  for bare in all_networks(direction, node_count, edge_count) {
    rows =
      List.filled_by(edge_count, at => (bare.edges[at].0, bare.edges[at].1, Int(1) << (2 * at)))
    network = Network.with_amounts(direction, node_count, rows)
    lengths = labelings.map(labels => bits_of(network, labels)).sorted()
    for at in 1..lengths.size {
      expect lengths[at] == lengths[at - 1] or lengths[at] - lengths[at - 1] > 1e-6
    }
  }
}

test "a path of three nodes has the lengths that counting by hand gives" {
  path = Network(:undirected, 3, [(0, 1), (1, 2)])

  // There are 3 group counts, 4 histograms and 3 orders of the degrees. Of the 3 ways to pair the
  // edges' ends, 2 make a path.
  expect bits_of(path, [0, 0, 0]) == rounded(F64(3.0 * 4.0 * 3.0 * 1.5).log2())

  // There are 3 group counts, 2 lists of sizes, 3 groupings, 6 tables and 2 histograms.
  expect bits_of(path, [0, 1, 0]) == rounded(F64(3.0 * 2.0 * 3.0 * 6.0 * 2.0).log2())
}

test "a length is the plain sum of its choices" (small: Small) {
  labels = small.grouping().group_of
  network = each(small.network(), small.with_amounts())
  expect (bits_of(network, labels) - plain_bits(network, labels)).abs() < 1e-9
}

test "a large network has its plain length, whether its table is dense or sparse" {
  node_count = max_dense_groups + 300
  bare = tangle(each(Direction.all), node_count)
  network = each(bare, with_drawn_amounts(bare))
  group_count = each(1, 5, max_dense_groups, max_dense_groups + 1, node_count)
  labels = List.filled_by(node_count, node => Size(node % group_count))
  expect (bits_of(network, labels) - plain_bits(network, labels)).abs() < 1e-6
}

expect bits_of(Network(:directed, 0, []), []) == 0.0
