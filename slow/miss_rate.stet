// Measures how often five tiers are missed, for README.md. It takes minutes:
// `stet build slow/miss_rate.stet && tmp/miss_rate`.

import roles { Options }

import /test/drawn_chains { are_misses_rare }
import /test/five_tiers { first_seeds, missing_seeds, small_bits, small_chain }

fn main() -> u8 {
  chain = small_chain()
  missed = missing_seeds(chain, small_bits, Options {}, first_seeds(1000))
  uncured = missing_seeds(chain, small_bits, Options { patience: 10 }, first_seeds(100) + missed)
  if are_misses_rare(10) and missed.size <= 10 and uncured.is_empty() { 0 } else { 1 }
}
