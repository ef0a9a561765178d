// The length in bits of a network's description, given its groups.
//
// This is the degree-corrected block model from Peixoto's "Nonparametric Bayesian inference of the
// microcanonical stochastic block model" (2017). To a reader who knows how many nodes and edges
// there are, a description gives the number of groups, their sizes, each node's group, the table of
// links, each group's histogram of degrees, each node's degree and finally the edges. Each of those
// is one choice among all that the earlier ones leave possible.
//
// In a directed network, each group has two ways to give its degrees. It can have separate
// histograms for outgoing and incoming degrees, or one for their sums, and then say which of its
// edges' ends are outgoing. With only the first way, nodes that are busy in both directions would
// be split from their role, and with only the second, those that are busy in one.
//
// With amounts, there's an edge for each relation. Each cell of the table then says how many of its
// relations are in each band, and which those are.

import ./grouping { Grouping }
import ./ledger { BandCount }
import ./link_table { LinkTable, count_bands, count_links }
import ./network { Network }
import ./partitions { ln_2, log_partitions }
import ./pins { Pins }

// The size and summed degrees of some nodes. An undirected network has only outgoing degrees.
pub data Totals { nodes: Size = 0, out_degree: Size = 0, in_degree: Size = 0 }

pub fn Totals.of_node(network: Network, node: Size) -> Totals {
  Totals { nodes: 1, out_degree: network.targets(node).size, in_degree: network.sources(node).size }
}

pub fn Totals.plus(self, other: Totals, times: Int = 1) -> Totals {
  Totals {
    nodes: @nodes + times * other.nodes,
    out_degree: @out_degree + times * other.out_degree,
    in_degree: @in_degree + times * other.in_degree,
  }
}

pub fn group_totals(network: Network, grouping: Grouping) -> List<Totals> {
  var totals = List.filled(grouping.group_count, Totals {})
  for node, group in grouping.group_of {
    totals[group] = totals[group].plus(Totals.of_node(network, node))
  }

  totals
}

// A group's histograms share one list of bins. For each degree, there's a bin for the nodes that
// have it in all, one for those that have it outgoing, and one for those that have it incoming.
const bins_per_degree = 3

// Visits the bins that a node is in.
pub fn each_bin(network: Network, node: Size, visit: fn(Size)) {
  visit(bins_per_degree * network.neighbors(node).size)
  if network.direction is :undirected { return }
  visit(bins_per_degree * network.targets(node).size + 1)
  visit(bins_per_degree * network.sources(node).size + 2)
}

// The bits that a group's bins save, for each way to give its degrees.
pub data BinSavings { summed: F64 = 0.0, separate: F64 = 0.0 }

// Returns the number of nodes in each bin, for each group.
pub fn group_histograms(network: Network, grouping: Grouping) -> List<Map<Size, Size>> {
  var histograms = List.filled(grouping.group_count, Map<Size, Size>())
  for node, group in grouping.group_of {
    each_bin(network, node, bin => { histograms[group].get_or_insert(bin, 0) += 1 })
  }

  histograms
}

// Measures the descriptions of one network.
pub type Codebook {
  pub readonly network: read Network,
  // Holds log2(n!) for each n that a count can reach.
  log_factorials: List<F64>,
  // The part of the length that's the same for every grouping.
  fixed_bits: F64 = 0.0,
  band_count: BandCount,
}

pub fn Codebook.new(network: Network) -> Codebook {
  largest_count = network.node_count + 2 * network.described_edges().size
  log_factorials = List.filled_by(largest_count + 1, count => log_factorial(count))
  var codebook = Codebook { network, log_factorials, band_count: network.band_count() }

  codebook.fixed_bits = codebook.measure_fixed_bits()
  codebook
}

fn Codebook.measure_fixed_bits(self) -> F64 {
  node_count = @network.node_count
  if node_count == 0 { return 0.0 }
  bits = F64(node_count).log2() + @log_factorials[node_count]

  // With a group for each node, the table holds the number of times that each edge is repeated.
  bits + @table_savings(@links(Grouping.finest(Pins.empty(node_count))))
}

pub fn Codebook.bits(self, grouping: Grouping) -> F64 {
  var bits = @fixed_bits + @group_count_bits(grouping.group_count)
  histograms = group_histograms(@network, grouping)
  for group, totals in group_totals(@network, grouping) {
    bits += @group_bits(totals, @histogram_savings(histograms[group]))
  }

  links = @links(grouping)
  rounded(bits - @table_savings(links) + @band_bits(links, @bands(grouping)))
}

const steps_per_bit = F64(1 << 32)

// Two groupings of a tiny network can tie, and still differ in their sums' last digits. This keeps
// such a tie a tie.
fn rounded(bits: F64) -> F64 { (bits * steps_per_bit).round() / steps_per_bit }

// Whether these groups have this length. It keeps the formulas out of the proofs that use it.
pub spec fn Codebook.measures(self, grouping: Grouping, length: F64) -> Bool {
  opaque
  @bits(grouping) returns _ and @bits(grouping) == length
}

// The bits for the groups' sizes and the table, which depend only on how many groups there are.
pub fn Codebook.group_count_bits(self, group_count: Size) -> F64 {
  if group_count == 0 { return 0.0 }
  cell_count = match @network.direction {
    :directed => group_count * group_count
    :undirected => group_count * (group_count + 1) / 2
  }

  log_choose(@network.node_count - 1, group_count - 1)
    + log_choose(cell_count + @network.described_edges().size - 1, @network.described_edges().size)
}

// One group's share of the length, apart from what the table's cells save.
pub fn Codebook.group_bits(self, totals: Totals, savings: BinSavings) -> F64 {
  if totals.nodes == 0 { return 0.0 }
  degree = totals.out_degree + totals.in_degree
  summed = log_partitions(degree, totals.nodes) + @edge_end_bits(totals) - savings.summed
  if @network.direction is :undirected { return summed }

  // Each histogram has to pay for the order of the members. For the first, that cancels what's
  // saved in saying which nodes they are.
  separate = log_partitions(totals.out_degree, totals.nodes)
    + log_partitions(totals.in_degree, totals.nodes)
    + @log_factorials[totals.nodes]
    + @log_factorials[totals.out_degree]
    + @log_factorials[totals.in_degree]
    - savings.separate

  mix(summed, separate)
}

pub fn Codebook.histogram_savings(self, histogram: Map<Size, Size>) -> BinSavings {
  var savings = BinSavings {}
  for bin, count in histogram { @change_bin(edit savings, bin, 0, count) }
  savings
}

// Updates the savings for a bin that gains or loses nodes. The order of a bin's nodes needn't be
// described, and nor does the order of each one's edges.
pub fn Codebook.change_bin(self, edit savings: BinSavings, bin: Size, count: Size, change: Int) {
  bits = @log_growth(count, change) + F64(change) * @log_factorials[bin / bins_per_degree]
  if bin % bins_per_degree == 0 { savings.summed += bits } else { savings.separate += bits }
}

// What a group adds to the bits that say which node each edge ends at, given the summed degrees.
pub fn Codebook.edge_end_bits(self, totals: Totals) -> F64 {
  @log_factorials[totals.out_degree + totals.in_degree]
}

// The bits that are saved by adding edges to a cell of the table. The order of a cell's edges
// needn't be described, and nor does which way around an undirected edge lies inside a group.
pub fn Codebook.cell_savings(self, count: Size, added: Size, is_inside: Bool) -> F64 {
  savings = @log_growth(count, added)
  if is_inside and @network.direction is :undirected { savings + F64(added) } else { savings }
}

// What a cell pays for the bands of the relations that are added to it, before `band_savings`.
pub fn Codebook.band_choice_bits(self, count: Size, added: Size) -> F64 {
  @log_growth(count + @band_count - 1, added)
}

// The bits that are saved by adding relations to one band of a cell, whose order needn't be
// described.
pub fn Codebook.band_savings(self, count: Size, added: Size) -> F64 { @log_growth(count, added) }

pub fn Codebook.links(self, grouping: Grouping) -> LinkTable {
  count_links(@network.direction, @network.described_edges(), grouping)
}

pub fn Codebook.bands(self, grouping: Grouping) -> LinkTable? {
  @network.ledger.map(ledger => count_bands(ledger, grouping))
}

fn Codebook.table_savings(self, links: LinkTable) -> F64 {
  var savings = 0.0
  links.each((from, to, _, count) => { savings += @cell_savings(0, count, from == to) })
  savings
}

fn Codebook.band_bits(self, links: LinkTable, bands: LinkTable?) -> F64 {
  table = bands else return 0.0
  var bits = 0.0
  links.each((_, _, _, count) => { bits += @band_choice_bits(0, count) })
  table.each((_, _, _, count) => { bits -= @band_savings(0, count) })
  bits
}

fn Codebook.log_growth(self, count: Size, change: Int) -> F64 {
  @log_factorials[count + change] - @log_factorials[count]
}

// Returns the length for the mean of two lengths' probabilities.
fn mix(a: F64, b: F64) -> F64 {
  gap = (a - b).abs()

  // Usually the longer one is too unlikely to show in a float, and skipping it saves time.
  shared = if gap > 53.0 { 0.0 } else { (1.0 + (-gap).exp2()).log2() }
  min(a, b) + 1.0 - shared
}

fn log_factorial(n: Int) -> F64 { F64(n + 1).ln_gamma() / ln_2 }

fn log_choose(n: Int, k: Int) -> F64 { log_factorial(n) - log_factorial(n - k) - log_factorial(k) }
