// Draws undirected chains of five tiers, in four shapes. Of each shape, at most one chain in 100
// may be missed. slow/miss_rates.stet runs more draws.

import random { Rng }
import roles { Options }

import ./judging {
  are_draws_found, are_misses_rare, first_seeds, found, missed_seeds, planted_bits,
}
import ./planted { Planted, chain, one_of }

// Five tiers of one size. `count` is how many such chains to draw.
data EqualTiers { size: Int, links: Int, strays: Int = 0, count: Size }

const equal_kinds: List<EqualTiers> = [
  EqualTiers { size: 50, links: 250, count: 100 },
  EqualTiers { size: 100, links: 400, count: 60 },
  EqualTiers { size: 100, links: 500, strays: 50, count: 20 },
  EqualTiers { size: 300, links: 1200, count: 20 },
]

// Another number of groups is right only if it's no longer than the tiers that were drawn.
fn EqualTiers.misses(self, seeds: [Int], options: Options) -> List<Int> {
  title = "drawn tiers of {@size}, {@links} links, patience {options.patience}"
  missed_seeds(title, seeds, seed => {
    tiers = chain(:undirected, [@size; 5], [@links; 4], @strays, start: 7919 * seed)
    answer = found(tiers.network, options, seed)
    answer.group_count == 5 or answer.bits <= planted_bits(tiers)
  })
}

// A patience of 10 has to cure each miss.
pub fn are_equal_chains_found(repeats: Size) -> Bool {
  var runs = 0, misses = 0, uncured = 0
  for kind in equal_kinds {
    missed = kind.misses(first_seeds(repeats * kind.count), Options {})
    runs += repeats * kind.count
    misses += missed.size
    if not missed.is_empty() {
      uncured += kind.misses(missed, Options { patience: 10 }).size
    }
  }

  are_misses_rare(misses, runs) and uncured == 0
}

// Of two neighboring tiers, the larger has 3 to 5 links to the other for each of its nodes.
pub fn draw_unequal_tiers(edit rng: Rng) -> Planted {
  var sizes = List.filled_by(5, _ => one_of(edit rng, [10, 20, 30, 50, 100, 300, 1000, 1500]))
  if rng.chance(0.5) { sizes.sort() }
  density = one_of(edit rng, [3, 3, 4, 5])
  links = List.filled_by(4, tier => density * max(sizes[tier], sizes[tier + 1]))
  chain(:undirected, sizes, links, start: rng.between(1, 1_000_000))
}

// The second and fourth tiers are hubs, with a large tier between them. Those two look alike, and
// differ only in the end tier that each links to.
pub fn draw_wide_middle(edit rng: Rng) -> Planted {
  sizes = [(60, 450), (60, 150), (800, 2000), (60, 150), (60, 450)].map(
    ((least, most)) => rng.between(least, most)
  )
  density = rng.between(3, 5)
  links = List.filled_by(4, tier => density * max(sizes[tier], sizes[tier + 1]))
  chain(:undirected, sizes, links, start: rng.between(1, 1_000_000))
}

// The hardest have two tiers of hubs that are as large as each other.
pub fn draw_twin_hubs(edit rng: Rng) -> Planted {
  (end, hubs, middle) = (rng.between(250, 350), rng.between(125, 145), rng.between(1300, 1500))
  links = [4 * end, 4 * middle, 4 * middle, 4 * end]
  chain(:undirected, [end, hubs, middle, hubs, end], links, start: rng.between(1, 1_000_000))
}

fn main() -> u8 {
  results = [
    are_equal_chains_found(1),
    are_draws_found("unequal tiers", 20, draw_unequal_tiers),
    are_draws_found("chains with a wide middle", 15, draw_wide_middle),
    are_draws_found("chains with twin hubs", 5, draw_twin_hubs),
  ]

  if results.has(false) { 1 } else { 0 }
}
