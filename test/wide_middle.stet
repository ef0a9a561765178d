// Checks chains of five tiers whose second and fourth are hubs, with a large tier between them.
// Those two look alike, and differ only in the end tier that each links to.
// slow/uneven_roles.stet runs more draws.

import random { Rng }

import ./judging { are_draws_found }
import ./planted { Planted, chain }

pub fn draw_wide_middle(edit rng: Rng) -> Planted {
  sizes = [(60, 450), (60, 150), (800, 2000), (60, 150), (60, 450)].map(
    ((least, most)) => rng.between(least, most)
  )
  density = rng.between(3, 5)
  links = List.filled_by(4, tier => density * max(sizes[tier], sizes[tier + 1]))
  chain(:undirected, sizes, links, start: rng.between(1, 1_000_000))
}

// The hardest have two tiers of hubs that are as large as each other.
pub fn draw_twin_hubs(edit rng: Rng) -> Planted {
  (end, hubs, middle) = (rng.between(250, 350), rng.between(125, 145), rng.between(1300, 1500))
  links = [4 * end, 4 * middle, 4 * middle, 4 * end]
  chain(:undirected, [end, hubs, middle, hubs, end], links, start: rng.between(1, 1_000_000))
}

fn main() -> u8 {
  results = [
    are_draws_found("chains with a wide middle", 15, draw_wide_middle),
    are_draws_found("chains with twin hubs", 5, draw_twin_hubs),
  ]

  if results.has(false) { 1 } else { 0 }
}
