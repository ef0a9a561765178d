// Checks that a few nodes that link only to each other get a group of their own.
// slow/uneven_roles.stet runs more seeds.

import roles { Options }

import ./five_tiers { first_seeds }
import ./planted { Sketch }

pub fn is_circle_found(seed_count: Size) -> Bool {
  var sketch = Sketch([2500, 2500, 10])
  for (from, to, count) in [(0, 0, 15_000), (1, 1, 15_000), (0, 1, 2000)] {
    sketch.link(from, to, count)
  }

  sketch.link_all(2)
  town = sketch.planted(:undirected)
  misses = [Options {}, town.pinning(2, "circle")].map(
    options => town.misses(
      306_887.2,
      first_seeds(seed_count),
      options,
      answer => answer.members(answer.group_of[5000]) == town.members(2),
    )
  )
  misses.sum() == 0
}

fn main() -> u8 {
  if is_circle_found(2) { 0 } else { 1 }
}
