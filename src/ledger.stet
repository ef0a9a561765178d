// Adds up edges with amounts into relations, and sorts the relations into bands by their amounts.

import ./network { Direction, leads }

// An edge with an amount, as (from, to, amount).
pub type Row = (Int, Int, Int)

pub type AmountError =
  // Holds the position of the first such edge.
  | below_one(Int)
  | total_too_large

pub AmountError is Shown {
  fn text(self) -> Text {
    match self {
      :below_one(position) => "the edge at position {position} has an amount under 1"
      :total_too_large => "the amounts can add up to at most 10^18"
    }
  }
}

const max_total = 1_000_000_000_000_000_000

// Each band ends just before this many times its start.
const band_ratio = 4

// 4^30 is over the largest total.
pub const max_bands = 30

pub type BandCount = Int where 0 <= it <= max_bands

// A relation is all the rows from one node to another. The relations are sorted, so that they
// keep no trace of the rows' order.
pub type Ledger {
  pub readonly direction: Direction,
  pub readonly rows: List<Row>,
  pub readonly relations: List<(Int, Int)>,
  // The amounts at which the bands begin, in rising order. It has only those that hold a relation.
  pub readonly band_starts: List<Int>,
  // Each relation's band.
  pub readonly band_of: List<Size>,
}
  claim lists_relations(@direction, @rows, @relations) and @relations.size <= @rows.size
  claim are_bands(@band_starts, @relations.map(pair => amount_of(@direction, @rows, pair)))
  claim @band_of.size == @relations.size and every at, band in @band_of {
    band < @band_starts.size
      and is_within(@band_starts[band], amount_of(@direction, @rows, @relations[at]))
  }

pub fn Ledger.new(direction: Direction, rows: [Row]) -> Ledger fails AmountError {
  claim succeeds == are_valid(rows)
  claim if fails AmountError(error) { is_fault_of(rows, error) }
  claim if succeeds { result.direction == direction and result.rows == rows }

  check_amounts(rows)
  summed = sum_relations(direction, rows)
  amounts = summed.map(relation => relation.2)
  band_starts = starts_of_bands(amounts)
  band_of = amounts.map(amount => band_holding(band_starts, amount))
  Ledger { direction, rows, relations: ends_of(summed), band_starts, band_of }
}

fn check_amounts(rows: [Row]) fails AmountError {
  claim succeeds == are_valid(rows)
  claim if fails AmountError(error) { is_fault_of(rows, error) }

  if rows.find_where(row => row.2 < 1) is some(position) { fail :below_one(position) }
  var total = 0
  for (_, _, amount) in rows {
    if amount > max_total - total { fail :total_too_large }
    total += amount
  }
}

// Returns one row for each relation, in rising order.
fn sum_relations(direction: Direction, rows: [Row]) -> List<Row> {
  proved require every row in rows { row.2 >= 1 }
  claim lists_relations(direction, rows, result.map(row => (row.0, row.1)))
  claim result.size <= rows.size
  claim every relation in result {
    relation.2 >= 1 and relation.2 == amount_of(direction, rows, (relation.0, relation.1))
  }

  var sums = Map<(Int, Int), Int>()
  for at, (from, to, amount) in rows {
    invariant every pair: (Int, Int) {
      if direction is :directed or pair.0 <= pair.1 {
        (sums.get(pair) else 0) == amount_of(direction, rows[..at], pair)
      }
    }

    invariant every pair, sum in sums { sum >= 1 and (direction is :directed or pair.0 <= pair.1) }
    invariant sums.size <= at
    invariant every pair, _ in sums {
      any row in rows { leads(direction, row.0, row.1, pair.0, pair.1) }
    }

    invariant every row in rows[..at] { sums.has(pair_of(direction, row.0, row.1)) }

    sums.get_or_insert(pair_of(direction, from, to), 0) += amount
  }

  sums.map((pair, amount) => (pair.0, pair.1, amount)).sorted()
}

fn starts_of_bands(amounts: [Int]) -> List<Int> {
  proved require every amount in amounts { amount >= 1 }
  claim are_bands(result, amounts)

  var start = amounts.min() else return []
  var starts = List<Int>()
  while amounts.any(amount => amount >= start) {
    invariant start >= 1 and is_scaled(start, amounts.min() else 0)
    invariant every earlier in starts {
      4 * earlier <= start
        and is_scaled(earlier, amounts.min() else 0)
        and amounts.any(amount => is_within(earlier, amount))
    }

    if amounts.any(amount => is_in_band(start, amount)) { starts.push(start) }
    start *= band_ratio
  }

  starts
}

fn band_holding(starts: [Int], amount: Int) -> Size {
  starts.find_where(start => is_in_band(start, amount)) else panic("every relation has a band")
}

fn is_in_band(start: Int, amount: Int) -> Bool { start <= amount < band_ratio * start }

pub fn ends_of(rows: [Row]) -> List<(Int, Int)> { rows.map(row => (row.0, row.1)) }

// An undirected pair has its lower number first.
pub fn pair_of(direction: Direction, from: Int, to: Int) -> (Int, Int) {
  if direction is :undirected and from > to { (to, from) } else { (from, to) }
}

pub spec fn are_valid(rows: [Row]) -> Bool {
  rows.all(row => row.2 >= 1) and rows.sum(row => row.2) <= 1_000_000_000_000_000_000
}

// Whether the error names the first amount under 1, or else the total if there's none.
pub spec fn is_fault_of(rows: [Row], error: AmountError) -> Bool {
  match error {
    :below_one(position) => rows.find_where(row => row.2 < 1) == some(position)
    :total_too_large => rows.all(row => row.2 >= 1)
  }
}

// The sum of the rows from one node to another.
pub spec fn amount_of(direction: Direction, rows: [Row], pair: (Int, Int)) -> Int {
  rows.sum(row => if leads(direction, row.0, row.1, pair.0, pair.1) { row.2 } else { 0 })
}

// Whether the list has just the pairs that a row joins, once each and in rising order.
spec fn lists_relations(direction: Direction, rows: [Row], pairs: [(Int, Int)]) -> Bool {
  is_rising = every at, later in pairs {
    every earlier in pairs[..at] { earlier < later }
  }

  has_all = every row in rows {
    any pair in pairs { leads(direction, row.0, row.1, pair.0, pair.1) }
  }

  is_rising and has_all and every pair in pairs {
    (direction is :directed or pair.0 <= pair.1)
      and any row in rows { leads(direction, row.0, row.1, pair.0, pair.1) }
  }
}

pub spec fn is_within(start: Int, amount: Int) -> Bool { start <= amount < 4 * start }

// Whether the bands rise without overlapping, each holds an amount, and each begins at the smallest
// amount times a power of 4.
spec fn are_bands(starts: [Int], amounts: [Int]) -> Bool {
  every at, start in starts {
    starts[..at].all(earlier => 4 * earlier <= start)
      and amounts.any(amount => is_within(start, amount))
      and every smallest in amounts {
        if amounts.all(amount => smallest <= amount) { is_scaled(start, smallest) }
      }
  }
}

spec fn is_scaled(start: Int, smallest: Int) -> Bool {
  decreases start

  start == smallest or (start > 0 and start % 4 == 0 and is_scaled(start / 4, smallest))
}
