// Measures how often five tiers are missed, for README.md. It takes minutes:
// `stet build slow/miss_rate.stet && tmp/miss_rate`.

import /test/drawn_chains { are_equal_chains_found }
import /test/five_tiers { is_small_chain_found }

fn main() -> u8 {
  results = [is_small_chain_found(1000, 100), are_equal_chains_found(10)]
  if results.has(false) { 1 } else { 0 }
}
