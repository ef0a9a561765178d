// Draws undirected chains of five tiers, of several sizes and densities. At most one in 100 may be
// missed at the default patience, and a patience of 10 has to cure those.

import random
import roles { Network, Options, Pin, Roles }

import ./drawn { Tiers }

// Each kind of chain, with how many to draw.
const kinds: List<(Tiers, Int)> = [
  (Tiers { count: 5, size: 50, links: 250 }, 100),
  (Tiers { count: 5, size: 100, links: 400 }, 60),
  (Tiers { count: 5, size: 100, links: 500, strays: 50 }, 20),
  (Tiers { count: 5, size: 300, links: 1200 }, 20),
]

fn found(chain: Network, options: Options, seed: Int) -> Roles {
  var rng = random.new(seed)
  roles.find(chain, edit rng, options)
}

// Another number of groups is right only if it's no longer than the tiers that were drawn.
fn is_missed(tiers: Tiers, options: Options, seed: Int) -> Bool {
  chain = tiers.draw(:undirected, start: 7919 * seed)
  pins = List.filled_by(chain.node_count, node => Pin { node, group: "{node / tiers.size}" })
  answer = found(chain, options, seed)
  answer.group_count != tiers.count and answer.bits > found(chain, Options { pins }, seed).bits
}

pub fn are_misses_rare(repeats: Int) -> Bool {
  var runs = 0, misses = 0, uncured = 0
  for (tiers, count) in kinds {
    for seed in 1..=repeats * count {
      runs += 1
      if not is_missed(tiers, Options {}, seed) { continue }
      misses += 1
      if is_missed(tiers, Options { patience: 10 }, seed) { uncured += 1 }
    }
  }

  Console.print("{misses} of {runs} chains are missed, and {uncured} with a patience of 10")
  misses * 100 <= runs and uncured == 0
}

fn main() -> u8 {
  if are_misses_rare(1) { 0 } else { 1 }
}
