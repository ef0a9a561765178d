// What a ledger's amounts come to, between each two groups of an answer.

import ./grouping { Grouping }
import ./ledger { pair_of }
import ./link_table { LinkTable, count_bands }
import ./network { Network }

// In an undirected network it's symmetric, and counts what's inside a group once.
pub type Amounts {
  pub readonly group_count: Size,
  // The amounts at which the bands begin, in rising order. Each ends just before four times that.
  pub readonly band_starts: List<Int>,
  // Leaves out the pairs of groups that have no edge.
  totals: Map<(Int, Int), Int>,
  bands: LinkTable,
}

// Returns none if the network has no amounts.
pub fn count_amounts(network: Network, grouping: Grouping) -> Amounts? {
  ledger = try network.ledger
  var totals = Map<(Int, Int), Int>()
  for (source, target, amount) in ledger.rows {
    pair = pair_of(network.direction, grouping.group_of[source], grouping.group_of[target])
    totals.get_or_insert(pair, 0) += amount
  }

  Amounts {
    group_count: grouping.group_count,
    band_starts: ledger.band_starts,
    totals,
    bands: count_bands(network.direction, ledger, grouping),
  }
}

// Returns the total amount from one group to another, or to itself.
pub fn Amounts.between(self, from: Int, to: Int) -> Int {
  require 0 <= from < @group_count, 0 <= to < @group_count

  @totals.get(pair_of(@bands.direction, from, to)) else 0
}

// Returns the number of relations in each band, from one group to another, or to itself.
pub fn Amounts.bands_between(self, from: Int, to: Int) -> List<Int> {
  require 0 <= from < @group_count, 0 <= to < @group_count

  List.filled_by(@band_starts.size, band => Int(@bands.in_band(from, to, band)))
}
