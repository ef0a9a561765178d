// The description's length, written out plainly as a sum of its choices, with nothing cancelled or
// tabulated. Of the package's formulas, it shares only the count of partitions.

import ./ledger { Row }
import ./network { Direction, Network }
import ./partitions { log_partitions }

pub fn plain_bits(network: Network, labels: [Size]) -> F64 {
  unweighted_bits(without_amounts(network), labels) + band_bits(network, labels)
}

fn unweighted_bits(network: Network, labels: [Size]) -> F64 {
  (node_count, edge_count) = (network.node_count, network.edges.size)
  var outgoing = List.filled(node_count, 0), incoming = List.filled(node_count, 0)
  for (from, to) in network.edges {
    outgoing[from] += 1
    incoming[to] += 1
  }

  nodes = List.filled_by(node_count, node => Size(node))
  groups = nodes.group_by(node => labels[node])
  cell_count = match network.direction {
    :directed => groups.size * groups.size
    :undirected => groups.size * (groups.size + 1) / 2
  }

  var bits = F64(node_count).log2()
    + order_bits([groups.size - 1, node_count - groups.size])
    + order_bits(groups.map((_, members) => Int(members.size)))
    + order_bits([cell_count - 1, edge_count])

  for _, members in groups {
    summed = degree_bits(members.map(node => outgoing[node] + incoming[node]))
    separate = degree_bits(members.map(node => outgoing[node]))
      + degree_bits(members.map(node => incoming[node]))
    bits += if network.direction is :undirected { summed } else { either(summed, separate) }
  }

  bits - pairing_bits(network, labels) + pairing_bits(network, nodes)
}

// What a hot sweep prices: the edges and their bands, given the table and each node's summed
// degree. It leaves out the terms that are the same for every grouping.
pub fn plain_edge_bits(network: Network, labels: [Size]) -> F64 {
  unweighted = without_amounts(network)
  var ends = Map<Size, Int>()
  for (from, to) in unweighted.edges {
    ends.increment(labels[from])
    ends.increment(labels[to])
  }

  ends.values().sum(count => log_factorial(count))
    - pairing_bits(unweighted, labels)
    + band_bits(network, labels)
}

// Returns the network with one edge for each relation, or as it is if it has no amounts.
pub fn without_amounts(network: Network) -> Network {
  rows = network.rows() else return network
  Network(network.direction, network.node_count, relations(network.direction, rows).keys())
}

// Returns each relation's amount.
fn relations(direction: Direction, rows: [Row]) -> Map<(Int, Int), Int> {
  var amounts = Map<(Int, Int), Int>()
  for (from, to, amount) in rows {
    is_turned = direction is :undirected and amounts.has((to, from))
    amounts.get_or_insert(if is_turned { (to, from) } else { (from, to) }, 0) += amount
  }

  amounts
}

// Returns the relations of each band that holds any, by the amount at which it begins.
pub fn plain_bands(network: Network) -> List<(Int, Network)> {
  rows = network.rows() else return []
  amounts = relations(network.direction, rows)
  smallest = amounts.values().min() else return []
  var bands = Map<Int, List<(Int, Int)>>()
  for pair, amount in amounts {
    var start = smallest
    while 4 * start <= amount { start *= 4 }
    bands.get_or_insert(start, []).push(pair)
  }

  bands.keys()
    .sorted()
    .map(start => (start, Network(network.direction, network.node_count, bands[start])))
}

// For each cell, how many of its relations are in each band, and which those are.
fn band_bits(network: Network, labels: [Size]) -> F64 {
  bands = plain_bands(network).map(((_, band)) => recount(band, labels))
  if bands.is_empty() { return 0.0 }
  var bits = 0.0
  for cell, count in recount(without_amounts(network), labels) {
    bits += order_bits([bands.size - 1, count])
      + order_bits(bands.map(band => band.get(cell) else 0))
  }

  bits
}

// Counts the edges between each pair of labels. An undirected pair has its lower label first.
pub fn recount(network: Network, labels: [Size]) -> Map<(Size, Size), Int> {
  var cells = Map<(Size, Size), Int>()
  for (source, target) in network.edges {
    (from, to) = (labels[source], labels[target])
    cells.increment(
      if network.direction is :undirected and from > to { (to, from) } else { (from, to) }
    )
  }

  cells
}

// A histogram, which member has each of its degrees, and which member each edge ends at.
fn degree_bits(degrees: [Int]) -> F64 {
  histogram = degrees.group_by(degree => degree).map((_, same) => Int(same.size))
  log_partitions(degrees.sum(), degrees.size) + order_bits(histogram) + order_bits(degrees)
}

// The orders of each cell's edges, and the ways around that an undirected inner edge can lie.
fn pairing_bits(network: Network, labels: [Size]) -> F64 {
  var bits = 0.0
  for (from, to), count in recount(network, labels) {
    bits += log_factorial(count)
    if from == to and network.direction is :undirected { bits += F64(count) }
  }

  bits
}

// The length for an even chance of either description.
fn either(a: F64, b: F64) -> F64 {
  shorter = min(a, b)
  shorter - (((shorter - a).exp2() + (shorter - b).exp2()) / 2.0).log2()
}

// The bits to choose an order for items, given how many there are of each kind.
fn order_bits(counts: [Int]) -> F64 {
  log_factorial(counts.sum()) - counts.sum(count => log_factorial(count))
}

fn log_factorial(n: Int) -> F64 { F64(n + 1).ln_gamma() / F64(2).ln() }
