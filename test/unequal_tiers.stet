// Checks that chains of five unequal tiers aren't folded into two groups.
// slow/uneven_roles.stet runs more seeds and draws.

import random { Rng }
import roles { Options }

import ./judging { Given, are_draws_found, are_misses_rare, first_seeds }
import ./planted { Planted, chain, one_of }

pub fn are_chains_found(seed_count: Size) -> Bool {
  chains = [
    (chain(:undirected, [10, 50, 250, 1250, 6250], [150, 750, 3750, 18_750]), 232_554.2),
    (chain(:undirected, [30, 30, 30, 2000, 2000], [150, 150, 10_000, 10_000]), 148_963.7),
    (chain(:undirected, [10, 30, 100, 300, 1000], [90, 300, 900, 3000]), 34_266.8),
  ]

  misses = chains.map(
    ((tiers, bits)) => Given.with_length(tiers, bits)
      .misses(first_seeds(seed_count), Options {}, _ => true)
  )
  misses.all(missed => are_misses_rare(missed.size, seed_count))
}

// Of two neighboring tiers, the larger has 3 to 5 links to the other for each of its nodes.
pub fn draw_chain(edit rng: Rng) -> Planted {
  var sizes = List.filled_by(5, _ => one_of(edit rng, [10, 20, 30, 50, 100, 300, 1000, 1500]))
  if rng.chance(0.5) { sizes.sort() }
  density = one_of(edit rng, [3, 3, 4, 5])
  links = List.filled_by(4, tier => density * max(sizes[tier], sizes[tier + 1]))
  chain(:undirected, sizes, links, start: rng.between(1, 1_000_000))
}

fn main() -> u8 {
  results = [are_chains_found(4), are_draws_found("chains", 20, draw_chain)]
  if results.has(false) { 1 } else { 0 }
}
