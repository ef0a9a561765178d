// Checks that two undirected chains of five tiers aren't folded into two groups.

import roles { Options }

import ./judging { Given, are_misses_rare, check, first_seeds }
import ./planted { chain }

const patient = Options { patience: 10 }

// The higher patience gets the seeds that miss, and so many of the first seeds too.
pub fn is_small_chain_found(seed_count: Size, patient_seed_count: Size) -> Bool {
  small = Given { planted: chain(:undirected, [100; 5], [400; 4]), too_long: 11_289.0 }
  check(small.planted.network.edges[..2] == [(71, 194), (86, 137)], "the draw is right")
  missed = small.misses(first_seeds(seed_count), Options {}, _ => true)
  uncured = small.misses(first_seeds(patient_seed_count) + missed, patient, _ => true)
  are_misses_rare(missed.size, seed_count) and uncured.is_empty()
}

fn is_large_chain_found() -> Bool {
  large = Given { planted: chain(:undirected, [1000; 5], [4000; 4]), too_long: 163_434.0 }
  check(large.planted.network.edges[0] == (271, 1794), "the draw is right")
  large.misses([8], patient, _ => true).is_empty()
}

fn main() -> u8 {
  results = [is_small_chain_found(100, 0), is_large_chain_found()]
  if results.has(false) { 1 } else { 0 }
}
