// Checks that two undirected chains of five tiers aren't folded into two groups.

import random
import roles { Network, Options }

import ./planted

pub fn small_chain() -> Network { planted.chain(:undirected, [100; 5], [400; 4]).network }

pub const small_bits = 11_289.0

// Returns the seeds that don't give five groups in under `bits`.
pub fn missing_seeds(chain: Network, bits: F64, options: Options, seeds: [Int]) -> List<Int> {
  var missing = List<Int>()
  for seed in seeds {
    var rng = random.new(seed)
    found = roles.find(chain, edit rng, options)
    if found.group_count != 5 or found.bits >= bits { missing.push(seed) }
  }

  Console.print(
    "{chain.node_count} nodes, patience {options.patience}: of {seeds.size} seeds, {missing} miss"
  )
  missing
}

pub fn first_seeds(count: Size) -> List<Int> { List.filled_by(count, at => Int(at + 1)) }

fn main() -> u8 {
  chain = small_chain()
  large = planted.chain(:undirected, [1000; 5], [4000; 4]).network
  if chain.edges[..2] != [(71, 194), (86, 137)] or large.edges[0] != (271, 1794) {
    panic("a wrong draw")
  }

  // slow/miss_rate.stet gives all 100 seeds the higher patience.
  patient = Options { patience: 10 }
  missed = missing_seeds(chain, small_bits, Options {}, first_seeds(100))
  uncured = missing_seeds(chain, small_bits, patient, missed)
    + missing_seeds(large, 163_434.0, patient, [8])
  if missed.size <= 1 and uncured.is_empty() { 0 } else { 1 }
}
