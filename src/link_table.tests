import ./network { Network }
import ./pins { Pins }

fn table_of(network: Network, labels: [Size]) -> LinkTable {
  count_links(network.direction, network.edges, Grouping(labels, Pins.empty(labels.size)))
}

fn LinkTable.cells(self) -> List<(Int, Int, Int)> {
  var cells = List<(Int, Int, Int)>()
  @each((from, to, _, count) => cells.push((from, to, count)))
  cells.sorted()
}

const edges: List<(Int, Int)> = [(0, 1), (0, 0), (0, 2), (0, 2), (2, 1)]

// Nodes 0 and 1 share a group, and every other node has its own.
fn labels(node_count: Size) -> List<Size> { List.filled_by(node_count, node => Size(max(node, 1))) }

test "a directed table counts each way apart, whether it's dense or sparse" {
  node_count = each(3, max_dense_groups + 2)
  table = table_of(Network(:directed, node_count, edges), labels(node_count))
  expect table.cells() == [(0, 0, 2), (0, 1, 2), (1, 0, 1)]
  expect table.between(0, 1) == 2 and table.between(1, 0) == 1 and table.between(1, 1) == 0
}

test "an undirected table is symmetric, and counts an inner edge once" {
  node_count = each(3, max_dense_groups + 2)
  var table = table_of(Network(:undirected, node_count, edges), labels(node_count))
  expect table.cells() == [(0, 0, 2), (0, 1, 3)]
  expect table.between(1, 0) == 3

  table.add(1, 0, -3)
  expect table.cells() == [(0, 0, 2)] and table.between(1, 0) == 0
}

test "a table keeps its counts when it gains groups, even if it's then sparse" {
  table = table_of(Network(each(Direction.all), 3, edges), labels(3))
  more = each(1, max_dense_groups)
  larger = table.with_more_groups(more)
  expect larger.group_count == 2 + more and larger.cells() == table.cells()
  expect larger.between(1, 0) == table.between(1, 0)
}
