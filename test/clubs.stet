// Checks that clubs are found whose members link as anyone does, but deal with each other in
// amounts that are 100 times as large. slow/uneven_roles.stet runs more seeds.

import roles { Direction, Network, Options }

import ./five_tiers { first_seeds }
import ./planted { Planted, Sketch }

fn clubs(direction: Direction, sizes: [Int], row_count: Int, start: Int = 1) -> Planted {
  var sketch = Sketch(sizes, start)
  role_of = sketch.role_of()
  rows = List.filled_by(row_count, _ => {
    from = sketch.draws.below(role_of.size)
    to = sketch.draws.below(role_of.size)
    amount = 1 + sketch.draws.below(1000)
    (from, to, if role_of[from] == role_of[to] { 100 * amount } else { amount })
  })

  Planted { network: Network.with_amounts(direction, role_of.size, rows), role_of }
}

pub fn are_clubs_found(seed_count: Size) -> Bool {
  five = clubs(:directed, [100; 5], 5000)
  five.misses(43_738.4, first_seeds(seed_count), Options {}, _ => true) * 20 <= seed_count
}

fn main() -> u8 {
  if are_clubs_found(8) { 0 } else { 1 }
}
