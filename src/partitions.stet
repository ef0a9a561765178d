// Counts the ways to write a number as a sum, ignoring order. That's how many histograms of degrees
// a group can have, given its size and its total degree.

import math { pi }

// Totals up to this are counted exactly. Beyond it, the estimate is within a tenth of a bit.
const max_exact_total = 256

// Returns log2 of the number of ways to write `total` as a sum of at most `parts` positive numbers.
pub fn log_partitions(total: Size, parts: Size) -> F64 {
  require parts >= 1, total <= 1 << 30

  if total <= max_exact_total {
    exact[min(parts, total)][total]
  } else {
    estimate(total, min(parts, total))
  }
}

const exact: List<List<F64>> = count_exactly()

// There are as many sums of at most n parts as there are sums whose parts are at most n.
fn count_exactly() -> List<List<F64>> {
  var ways = List.filled(max_exact_total + 1, 0.0), rows: List<List<F64>> = [[0.0]]
  ways[0] = 1.0
  for part in 1..=max_exact_total {
    for total in part..=max_exact_total { ways[total] += ways[total - part] }
    rows.push(ways.map(count => count.log2()))
  }

  rows
}

// Szekeres (1953) showed that the count is near f(u) / total * exp(g(u) * sqrt(total)), where
// u = parts / sqrt(total). This holds ln f and g for one u.
data Shape { ln_f: F64, g: F64 }

// f and g are slow to work out, so they're tabulated by log2(u). They're constant after the last
// row.
const lowest_octave = -15
const highest_octave = 5
const rows_per_octave = 128
const last_row = (highest_octave - lowest_octave) * rows_per_octave

const shapes: List<Shape> = List.filled_by(
  last_row + 1,
  row => shape_at((F64(lowest_octave) + F64(row) / F64(rows_per_octave)).exp2()),
)

pub const ln_2 = F64(2).ln()

fn estimate(total: Size, parts: Size) -> F64 {
  root = F64(total).sqrt()
  octave = min((F64(parts) / root).log2(), F64(highest_octave))
  position = (octave - F64(lowest_octave)) * F64(rows_per_octave)
  row = position.to_int_clamped(0, last_row - 1)
  below = shapes[row].ln_f + shapes[row].g * root
  above = shapes[row + 1].ln_f + shapes[row + 1].g * root

  // With few parts, the formula has the error of Stirling's for two factorials.
  stirling_error = 1.0 / F64(6 * parts)
  (below + (above - below) * (position - F64(row)) - stirling_error) / ln_2 - F64(total).log2()
}

fn shape_at(u: F64) -> Shape {
  // v solves this equation, and each pass at least halves its error.
  var v = min(u * u, u)
  for _ in 0..30 { v = u * debye_integral(v).sqrt() }

  rest = -(-v).expm1()
  f = v / (pi * u * (8.0 * rest - 4.0 * u * u * (-v).exp()).sqrt())
  Shape { ln_f: f.ln(), g: 2.0 * v / u - u * rest.ln() }
}

// The integral of t / (e^t - 1) from 0 to v.
fn debye_integral(v: F64) -> F64 {
  rest = -(-v).expm1()
  if rest <= 0.5 {
    dilogarithm(rest)
  } else {
    pi * pi / 6.0 + v * rest.ln() - dilogarithm((-v).exp())
  }
}

// The series is only long enough for an x of up to a half.
fn dilogarithm(x: F64) -> F64 {
  var sum = 0.0
  for k in reverse 1..30 { sum = (sum + 1.0 / F64(k * k)) * x }
  sum
}
