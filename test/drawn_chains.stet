// Draws undirected chains of five tiers, of several sizes and densities. At most one in 100 may be
// missed at the default patience, and a patience of 10 has to cure those.

import roles { Options }

import ./judging { are_misses_rare, first_seeds, found, missed_seeds, planted_bits }
import ./planted { chain }

// `count` is how many to draw.
data Kind { size: Int, links: Int, strays: Int = 0, count: Size }

const kinds: List<Kind> = [
  Kind { size: 50, links: 250, count: 100 },
  Kind { size: 100, links: 400, count: 60 },
  Kind { size: 100, links: 500, strays: 50, count: 20 },
  Kind { size: 300, links: 1200, count: 20 },
]

// Another number of groups is right only if it's no longer than the tiers that were drawn.
fn Kind.misses(self, seeds: [Int], options: Options) -> List<Int> {
  title = "drawn tiers of {@size}, {@links} links, patience {options.patience}"
  missed_seeds(title, seeds, seed => {
    tiers = chain(:undirected, [@size; 5], [@links; 4], @strays, start: 7919 * seed)
    answer = found(tiers.network, options, seed)
    answer.group_count == 5 or answer.bits <= planted_bits(tiers)
  })
}

pub fn are_equal_chains_found(repeats: Size) -> Bool {
  var runs = 0, misses = 0, uncured = 0
  for kind in kinds {
    missed = kind.misses(first_seeds(repeats * kind.count), Options {})
    runs += repeats * kind.count
    misses += missed.size
    if not missed.is_empty() {
      uncured += kind.misses(missed, Options { patience: 10 }).size
    }
  }

  are_misses_rare(misses, runs) and uncured == 0
}

fn main() -> u8 {
  if are_equal_chains_found(1) { 0 } else { 1 }
}
