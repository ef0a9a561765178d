// Draws undirected chains of five tiers, of several sizes and densities. At most one in 100 may be
// missed at the default patience, and a patience of 10 has to cure those.

import roles { Options }

import ./planted { chain }

// `count` is how many to draw.
data Kind { size: Int, links: Int, strays: Int = 0, count: Int }

const kinds: List<Kind> = [
  Kind { size: 50, links: 250, count: 100 },
  Kind { size: 100, links: 400, count: 60 },
  Kind { size: 100, links: 500, strays: 50, count: 20 },
  Kind { size: 300, links: 1200, count: 20 },
]

// Another number of groups is right only if it's no longer than the tiers that were drawn.
fn is_missed(kind: Kind, options: Options, seed: Int) -> Bool {
  tiers = chain(:undirected, [kind.size; 5], [kind.links; 4], kind.strays, start: 7919 * seed)
  answer = tiers.found(options, seed)
  answer.group_count != 5 and answer.bits > tiers.bits()
}

pub fn are_misses_rare(repeats: Int) -> Bool {
  var runs = 0, misses = 0, uncured = 0
  for kind in kinds {
    for seed in 1..=repeats * kind.count {
      runs += 1
      if not is_missed(kind, Options {}, seed) { continue }
      misses += 1
      if is_missed(kind, Options { patience: 10 }, seed) { uncured += 1 }
    }
  }

  Console.print("{misses} of {runs} chains are missed, and {uncured} with a patience of 10")
  misses * 100 <= runs and uncured == 0
}

fn main() -> u8 {
  if are_misses_rare(1) { 0 } else { 1 }
}
