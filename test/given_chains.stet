// Checks each undirected chain of five tiers that one of the owner's cases gave. At most one seed
// in 100 may miss it. slow/miss_rates.stet runs more seeds.

import roles { Options }

import ./judging { Given, are_misses_rare, check, first_seeds }
import ./planted { chain }

const patient = Options { patience: 10 }

// The higher patience gets the seeds that miss, and so many of the first seeds too.
pub fn is_small_chain_found(seed_count: Size, patient_seed_count: Size) -> Bool {
  small = Given { planted: chain(:undirected, [100; 5], [400; 4]), too_long: 11_289.0 }
  check(small.planted.network.edges[..2] == [(71, 194), (86, 137)], "the draw is right")
  missed = small.misses(first_seeds(seed_count), Options {}, _ => true)
  uncured = small.misses(first_seeds(patient_seed_count) + missed, patient, _ => true)
  are_misses_rare(missed.size, seed_count) and uncured.is_empty()
}

fn is_large_chain_found() -> Bool {
  large = Given { planted: chain(:undirected, [1000; 5], [4000; 4]), too_long: 163_434.0 }
  check(large.planted.network.edges[0] == (271, 1794), "the draw is right")
  large.misses([8], patient, _ => true).is_empty()
}

pub fn are_unequal_chains_found(seed_count: Size) -> Bool {
  chains = [
    (chain(:undirected, [10, 50, 250, 1250, 6250], [150, 750, 3750, 18_750]), 232_554.2),
    (chain(:undirected, [30, 30, 30, 2000, 2000], [150, 150, 10_000, 10_000]), 148_963.7),
    (chain(:undirected, [10, 30, 100, 300, 1000], [90, 300, 900, 3000]), 34_266.8),
  ]

  misses = chains.map(
    ((tiers, bits)) => Given.with_length(tiers, bits)
      .misses(first_seeds(seed_count), Options {}, _ => true)
  )
  misses.all(missed => are_misses_rare(missed.size, seed_count))
}

fn main() -> u8 {
  results = [is_small_chain_found(100, 0), is_large_chain_found(), are_unequal_chains_found(4)]
  if results.has(false) { 1 } else { 0 }
}
