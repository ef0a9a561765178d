// Checks that clubs are found whose members link as anyone does, but deal with each other in
// amounts that are 100 times as large. slow/miss_rates.stet runs more seeds and draws.

import random { Rng }
import roles { Direction, Network, Options }

import ./judging { Given, are_draws_found, first_seeds }
import ./planted { Planted, Sketch, one_of }

fn clubs(direction: Direction, sizes: [Int], row_count: Int, start: Int = 1) -> Planted {
  var sketch = Sketch(sizes, start)
  role_of = sketch.role_of()
  rows = List.filled_by(row_count, _ => {
    (from, to) = sketch.draw_stray()
    amount = 1 + sketch.draw_below(1000)
    (from, to, if role_of[from] == role_of[to] { 100 * amount } else { amount })
  })

  Planted { network: Network.with_amounts(direction, role_of.size, rows), role_of }
}

pub fn are_clubs_found(seed_count: Size) -> Bool {
  five = Given.with_length(clubs(:directed, [100; 5], 5000), 43_738.4)
  five.misses(first_seeds(seed_count), Options {}, _ => true).size * 20 <= seed_count
}

// In a club of middling size, there are 2 or 3 rows for each member.
pub fn draw_clubs(edit rng: Rng) -> Planted {
  (count, size) = (rng.between(3, 8), one_of(edit rng, [50, 100, 150]))
  spread = one_of(edit rng, [0, size / 2])
  sizes = List.filled_by(count, _ => rng.between(size - spread, size + spread))
  row_count = rng.between(2, 3) * count * sizes.sum()
  direction: Direction = if rng.chance(0.5) { :directed } else { :undirected }
  clubs(direction, sizes, row_count, start: rng.between(1, 1_000_000))
}

fn main() -> u8 {
  results = [are_clubs_found(8), are_draws_found("ledgers of clubs", 10, draw_clubs)]
  if results.has(false) { 1 } else { 0 }
}
