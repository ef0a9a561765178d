// Adds up edges with amounts into relations, and sorts the relations into bands by their amounts.

import ./network { Direction }

// An edge with an amount, as (from, to, amount).
pub type Row = (Int, Int, Int)

pub type AmountError =
  // Holds the position of the first such edge.
  | below_one(Int)
  | total_too_large

pub AmountError is Shown {
  fn text(self) -> Text {
    match self {
      :below_one(position) => "the edge at position {position} has an amount under 1"
      :total_too_large => "the amounts can add up to at most 10^18"
    }
  }
}

const max_total = 1_000_000_000_000_000_000

// Each band ends just before this many times its start.
const band_ratio = 4

// 4^30 is over the largest total.
pub const max_bands = 30

pub type BandCount = Int where 0 <= it <= max_bands

// A relation is all the rows from one node to another. The relations are sorted, so that they
// keep no trace of the rows' order.
pub type Ledger {
  pub readonly rows: List<Row>,
  pub readonly relations: List<(Int, Int)>,
  // The amounts at which the bands begin, in rising order. It has only those that hold a relation.
  pub readonly band_starts: List<Int>,
  // Each relation's band.
  pub readonly band_of: List<Size>,
}

pub fn Ledger.new(direction: Direction, rows: [Row]) -> Ledger fails AmountError {
  check_amounts(rows)
  summed = sum_relations(direction, rows)
  amounts = summed.map(relation => relation.2)
  band_starts = starts_of_bands(amounts)
  band_of = amounts.map(amount => band_holding(band_starts, amount))
  Ledger { rows, relations: ends_of(summed), band_starts, band_of }
}

fn check_amounts(rows: [Row]) fails AmountError {
  if rows.find_where(row => row.2 < 1) is some(position) { fail :below_one(position) }
  var total = 0
  for (_, _, amount) in rows {
    if amount > max_total - total { fail :total_too_large }
    total += amount
  }
}

// Returns one row for each relation, in rising order.
fn sum_relations(direction: Direction, rows: [Row]) -> List<Row> {
  var sums = Map<(Int, Int), Int>()
  for (from, to, amount) in rows {
    sums.get_or_insert(pair_of(direction, from, to), 0) += amount
  }

  sums.map((pair, amount) => (pair.0, pair.1, amount)).sorted()
}

fn starts_of_bands(amounts: [Int]) -> List<Int> {
  var start = amounts.min() else return []
  var starts = List<Int>()
  while amounts.any(amount => amount >= start) {
    if amounts.any(amount => is_in_band(start, amount)) { starts.push(start) }
    start *= band_ratio
  }

  starts
}

fn band_holding(starts: [Int], amount: Int) -> Size {
  starts.find_where(start => is_in_band(start, amount)) else panic("every relation has a band")
}

fn is_in_band(start: Int, amount: Int) -> Bool { start <= amount < band_ratio * start }

pub fn ends_of(rows: [Row]) -> List<(Int, Int)> { rows.map(row => (row.0, row.1)) }

// An undirected pair has its lower number first.
pub fn pair_of(direction: Direction, from: Int, to: Int) -> (Int, Int) {
  if direction is :undirected and from > to { (to, from) } else { (from, to) }
}
