// What a ledger's amounts come to, between each two groups of an answer.

import ./grouping { Grouping }
import ./ledger { Row, amount_of, is_within, pair_of }
import ./link_table { LinkTable, count_bands, lies_between }
import ./network { Direction, Network }

// In an undirected network it's symmetric, and counts what's inside a group once.
pub type Amounts {
  pub readonly group_count: Size,
  // The amounts at which the bands begin, in rising order. Each ends just before four times that.
  pub readonly band_starts: List<Int>,
  // Leaves out the pairs of groups that have no edge.
  totals: Map<(Int, Int), Int>,
  bands: LinkTable,
}
  claim @bands.group_count == @group_count and @bands.band_count == @band_starts.size

// Returns none if the network has no amounts.
pub fn count_amounts(network: Network, grouping: Grouping) -> Amounts? {
  claim (result is none) == (network.rows() is none)
  claim if result is some(amounts) {
    amounts.group_count == grouping.group_count and amounts.is_recount(network, grouping.group_of)
  }

  ledger = try network.ledger
  var totals = Map<(Int, Int), Int>()
  for at, (source, target, amount) in ledger.rows {
    invariant every from in 0..grouping.group_count {
      every to in 0..grouping.group_count {
        (totals.get(pair_of(network.direction, from, to)) else 0)
          == total_between(network.direction, ledger.rows[..at], grouping.group_of, from, to)
      }
    }

    pair = pair_of(network.direction, grouping.group_of[source], grouping.group_of[target])
    totals.get_or_insert(pair, 0) += amount
  }

  Amounts {
    group_count: grouping.group_count,
    band_starts: ledger.band_starts,
    totals,
    bands: count_bands(ledger, grouping),
  }
}

// Returns the total amount from one group to another, or to itself.
pub fn Amounts.between(self, from: Int, to: Int) -> Int {
  require 0 <= from < @group_count, 0 <= to < @group_count

  @totals.get(pair_of(@bands.direction, from, to)) else 0
}

// Returns the number of relations in each band, from one group to another, or to itself.
pub fn Amounts.bands_between(self, from: Int, to: Int) -> List<Int> {
  require 0 <= from < @group_count, 0 <= to < @group_count
  claim never panics
  claim result.size == @band_starts.size
  claim every band, count in result { count == @bands.in_band(from, to, band) }

  List.filled_by(@band_starts.size, band => Int(@bands.in_band(from, to, band)))
}

// Whether both readings are a recount of the network's rows. Ledger's claims say what its relations
// and bands are.
pub spec fn Amounts.is_recount(self, network: Network, group_of: [Size]) -> Bool {
  ledger = network.ledger else return false
  @band_starts == ledger.band_starts and every from in 0..@group_count {
    every to in 0..@group_count {
      @between(from, to) == total_between(network.direction, ledger.rows, group_of, from, to)
        and @bands_between(from, to).size == @band_starts.size
        and every band, start in @band_starts {
          @bands_between(from, to)[band] == ledger.relations.count(
            pair => lies_between(network.direction, group_of, pair.0, pair.1, from, to)
              and is_within(start, amount_of(network.direction, ledger.rows, pair))
          )
        }
    }
  }
}

spec fn total_between(
  direction: Direction,
  rows: [Row],
  group_of: [Size],
  from: Int,
  to: Int,
) -> Int {
  rows.sum(row => if lies_between(direction, group_of, row.0, row.1, from, to) { row.2 } else { 0 })
}
