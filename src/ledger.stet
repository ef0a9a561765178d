// Adds up edges with amounts into relations, and sorts the relations into bands by their amounts.

import ./network { Direction }

// An edge with an amount, as (from, to, amount).
pub type Row = (Int, Int, Int)

pub type AmountError =
  // Holds the position of the first such edge.
  | below_one(Int)
  | total_too_large

pub AmountError is Shown {
  fn text(self) -> Text {
    match self {
      :below_one(position) => "the edge at position {position} has an amount under 1"
      :total_too_large => "the amounts can add up to at most 10^18"
    }
  }
}

const max_total = 1_000_000_000_000_000_000

// Each band ends just before this many times its start.
const band_ratio = 4

pub data Band { start: Int, relations: List<(Int, Int)> }

// A relation is all the rows from one node to another. The lists of relations are sorted, so that
// they keep no trace of the rows' order.
pub type Ledger {
  pub readonly rows: List<Row>,
  pub readonly relations: List<(Int, Int)>,
  // Has only the bands that hold a relation, in rising order.
  pub readonly bands: List<Band>,
}

pub fn Ledger.new(direction: Direction, rows: [Row]) -> Ledger fails AmountError {
  check_amounts(rows)
  summed = sum_relations(direction, rows)
  Ledger { rows, relations: ends_of(summed), bands: sort_into_bands(summed) }
}

fn check_amounts(rows: [Row]) fails AmountError {
  if rows.find_where(row => row.2 < 1) is some(position) { fail :below_one(position) }
  var total = 0
  for (_, _, amount) in rows {
    if amount > max_total - total { fail :total_too_large }
    total += amount
  }
}

// Returns one row for each relation, in rising order.
fn sum_relations(direction: Direction, rows: [Row]) -> List<Row> {
  var sums = Map<(Int, Int), Int>()
  for (from, to, amount) in rows {
    sums.get_or_insert(pair_of(direction, from, to), 0) += amount
  }

  sums.map((pair, amount) => (pair.0, pair.1, amount)).sorted()
}

fn sort_into_bands(relations: [Row]) -> List<Band> {
  var start = relations.map(relation => relation.2).min() else return []
  var bands = List<Band>()
  while relations.any(relation => relation.2 >= start) {
    end = start * band_ratio
    held = relations.filter(relation => start <= relation.2 < end)
    if not held.is_empty() { bands.push(Band { start, relations: ends_of(held) }) }
    start = end
  }

  bands
}

pub fn ends_of(rows: [Row]) -> List<(Int, Int)> { rows.map(row => (row.0, row.1)) }

// An undirected pair has its lower number first.
pub fn pair_of(direction: Direction, from: Int, to: Int) -> (Int, Int) {
  if direction is :undirected and from > to { (to, from) } else { (from, to) }
}
