// Checks that a few nodes that link only to each other get a group of their own.
// slow/miss_rates.stet runs more seeds and draws.

import random { Rng }
import roles { Options }

import ./judging { Given, are_draws_found, first_seeds }
import ./planted { Planted, Sketch, one_of }

pub fn is_circle_found(seed_count: Size) -> Bool {
  var sketch = Sketch([2500, 2500, 10])
  for (from, to, count) in [(0, 0, 15_000), (1, 1, 15_000), (0, 1, 2000)] {
    sketch.link(from, to, count)
  }

  sketch.link_all(2)
  town = Given.with_length(sketch.planted(:undirected), 306_887.2)
  missed = [Options {}, town.planted.pinning(2, "circle")].flat_map(
    options => town.misses(
      first_seeds(seed_count),
      options,
      answer => answer.members(answer.group_of[5000]) == town.planted.members(2),
    )
  )
  missed.is_empty()
}

// Up to three circles lie beside communities or tiers. A circle may have a few links to the first.
pub fn draw_circles(edit rng: Rng) -> Planted {
  large_count = rng.between(1, 2)
  size = one_of(edit rng, [500, 1000, 2000])
  circles = List.filled_by(rng.between(1, 3), _ => one_of(edit rng, [6, 7, 8, 10, 12]))
  var sketch = Sketch(List.filled(large_count, size) + circles, start: rng.between(1, 1_000_000))

  // The first circle's degrees don't give it away.
  links = circles[0] * size / 2
  are_tiers = large_count > 1 and rng.chance(0.3)
  for role in 0..large_count {
    if not are_tiers { sketch.link(role, role, links) }
    if role > 0 {
      sketch.link(role - 1, role, if are_tiers { links } else { links / 20 })
    }
  }

  for role in large_count..large_count + circles.size {
    sketch.link_all(role)
    sketch.link(role, 0, one_of(edit rng, [0, 0, 3]))
  }

  sketch.planted(if rng.chance(0.5) { :directed } else { :undirected })
}

fn main() -> u8 {
  results = [is_circle_found(2), are_draws_found("circles", 15, draw_circles)]
  if results.has(false) { 1 } else { 0 }
}
