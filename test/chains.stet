// Checks that undirected chains of five tiers are found. Of the runs on a chain that one of the
// owner's cases gave, at most one in 100 may miss, and so may one drawn chain in 100.
// slow/miss_rates.stet runs more seeds and draws.

import random { Rng }
import roles { Options }

import ./judging {
  Given, are_draws_found, are_misses_rare, check, first_seeds, found, missed_seeds, planted_bits,
}
import ./planted { Planted, chain, one_of }

const patient = Options { patience: 10 }

// The higher patience gets the seeds that miss, and so many of the first seeds too.
pub fn is_small_chain_found(seed_count: Size, patient_seed_count: Size) -> Bool {
  small = Given { planted: chain(:undirected, [100; 5], [400; 4]), too_long: 11_289.0 }
  check(small.planted.network.edges[..2] == [(71, 194), (86, 137)], "the draw is right")
  missed = small.misses(first_seeds(seed_count), Options {}, _ => true)
  uncured = small.misses(first_seeds(patient_seed_count) + missed, patient, _ => true)
  are_misses_rare(missed.size, seed_count) and uncured.is_empty()
}

fn is_large_chain_found() -> Bool {
  large = Given { planted: chain(:undirected, [1000; 5], [4000; 4]), too_long: 163_434.0 }
  check(large.planted.network.edges[0] == (271, 1794), "the draw is right")
  large.misses([8], patient, _ => true).is_empty()
}

pub fn are_unequal_chains_found(seed_count: Size) -> Bool {
  chains = [
    (chain(:undirected, [10, 50, 250, 1250, 6250], [150, 750, 3750, 18_750]), 232_554.2),
    (chain(:undirected, [30, 30, 30, 2000, 2000], [150, 150, 10_000, 10_000]), 148_963.7),
    (chain(:undirected, [10, 30, 100, 300, 1000], [90, 300, 900, 3000]), 34_266.8),
  ]

  misses = chains.map(
    ((tiers, bits)) => Given.with_length(tiers, bits)
      .misses(first_seeds(seed_count), Options {}, _ => true)
  )
  misses.all(missed => are_misses_rare(missed.size, seed_count))
}

// Five tiers of one size. `count` is how many such chains to draw.
data EqualTiers { size: Int, links: Int, strays: Int = 0, count: Size }

const equal_kinds: List<EqualTiers> = [
  EqualTiers { size: 50, links: 250, count: 100 },
  EqualTiers { size: 100, links: 400, count: 60 },
  EqualTiers { size: 100, links: 500, strays: 50, count: 20 },
  EqualTiers { size: 300, links: 1200, count: 20 },
]

// Another number of groups is right only if it's no longer than the tiers that were drawn.
fn EqualTiers.misses(self, seeds: [Int], options: Options) -> List<Int> {
  title = "drawn tiers of {@size}, {@links} links, patience {options.patience}"
  missed_seeds(title, seeds, seed => {
    tiers = chain(:undirected, [@size; 5], [@links; 4], @strays, start: 7919 * seed)
    answer = found(tiers.network, options, seed)
    answer.group_count == 5 or answer.bits <= planted_bits(tiers)
  })
}

// The higher patience has to cure each miss.
pub fn are_equal_draws_found(repeats: Size) -> Bool {
  var runs = 0, misses = 0, uncured = 0
  for kind in equal_kinds {
    missed = kind.misses(first_seeds(repeats * kind.count), Options {})
    runs += repeats * kind.count
    misses += missed.size
    if not missed.is_empty() { uncured += kind.misses(missed, patient).size }
  }

  are_misses_rare(misses, runs) and uncured == 0
}

// Of two neighboring tiers, the larger has 3 to 5 links to the other for each of its nodes.
pub fn draw_unequal_tiers(edit rng: Rng) -> Planted {
  var sizes = List.filled_by(5, _ => one_of(edit rng, [10, 20, 30, 50, 100, 300, 1000, 1500]))
  if rng.chance(0.5) { sizes.sort() }
  density = one_of(edit rng, [3, 3, 4, 5])
  links = List.filled_by(4, tier => density * max(sizes[tier], sizes[tier + 1]))
  chain(:undirected, sizes, links, start: rng.between(1, 1_000_000))
}

// The second and fourth tiers are hubs, with a large tier between them. Those two look alike, and
// differ only in the end tier that each links to.
pub fn draw_wide_middle(edit rng: Rng) -> Planted {
  sizes = [(60, 450), (60, 150), (800, 2000), (60, 150), (60, 450)].map(
    ((least, most)) => rng.between(least, most)
  )
  density = rng.between(3, 5)
  links = List.filled_by(4, tier => density * max(sizes[tier], sizes[tier + 1]))
  chain(:undirected, sizes, links, start: rng.between(1, 1_000_000))
}

// The hardest have two tiers of hubs that are as large as each other.
pub fn draw_twin_hubs(edit rng: Rng) -> Planted {
  (end, hubs, middle) = (rng.between(250, 350), rng.between(125, 145), rng.between(1300, 1500))
  links = [4 * end, 4 * middle, 4 * middle, 4 * end]
  chain(:undirected, [end, hubs, middle, hubs, end], links, start: rng.between(1, 1_000_000))
}

fn main() -> u8 {
  results = [
    is_small_chain_found(100, 0),
    is_large_chain_found(),
    are_unequal_chains_found(4),
    are_equal_draws_found(1),
    are_draws_found("unequal tiers", 20, draw_unequal_tiers),
    are_draws_found("chains with a wide middle", 15, draw_wide_middle),
    are_draws_found("chains with twin hubs", 5, draw_twin_hubs),
  ]

  if results.has(false) { 1 } else { 0 }
}
