// Checks that three chains of five unequal tiers aren't folded into two groups.
// slow/uneven_roles.stet gives each 100 seeds.

import roles { Options }

import ./five_tiers { first_seeds }
import ./planted { chain }

pub fn are_chains_found(seed_count: Size) -> Bool {
  chains = [
    (chain([10, 50, 250, 1250, 6250], [150, 750, 3750, 18_750]), 232_554.2),
    (chain([30, 30, 30, 2000, 2000], [150, 150, 10_000, 10_000]), 148_963.7),
    (chain([10, 30, 100, 300, 1000], [90, 300, 900, 3000]), 34_266.8),
  ]

  misses = chains.map(
    ((tiers, bits)) => tiers.misses(bits, first_seeds(seed_count), Options {}, _ => true)
  )
  misses.all(count => count * 100 <= seed_count)
}

fn main() -> u8 {
  if are_chains_found(4) { 0 } else { 1 }
}
