// Checks that a few hubs that all link to each other are told from a large fringe.
// slow/miss_rates.stet runs more seeds and draws, and the large core.

import random { Rng }
import roles { Options }

import ./judging { Given, are_draws_found, first_seeds, found }
import ./planted { Planted, Sketch, one_of }

fn core_and_fringe(core_size: Int, fringe_size: Int) -> Planted {
  var sketch = Sketch([core_size, fringe_size])
  sketch.link(1, 1, 5 * fringe_size)
  sketch.link(0, 1, 20 * core_size)
  sketch.link_all(0)
  sketch.planted(:undirected)
}

fn is_found(core: Given, options: Options, seed_count: Size) -> Bool {
  missed = core.misses(first_seeds(seed_count), options, answer => {
    group = answer.members(answer.group_of[0])
    2 * group.size < answer.group_of.size and core.planted.members(0).all(node => group.has(node))
  })

  missed.is_empty()
}

pub fn are_cores_found(seed_count: Size) -> Bool {
  small = Given.with_length(core_and_fringe(20, 2000), 95_078.6)
  results = [
    is_found(small, Options {}, seed_count),
    is_found(small, small.planted.pinning(0, "core"), seed_count),
  ]

  not results.has(false)
}

// Only the retries for small roles find this core, and a patience of 0 allows none.
fn does_core_need_patience() -> Bool {
  core = core_and_fringe(20, 2000)
  first_seeds(3).all(seed => {
    hasty = found(core.network, Options { patience: 0 }, seed)
    patient = found(core.network, Options { patience: 1 }, seed)
    (hasty.group_count, hasty.bits.to_fixed(1)) == (1, "95588.1")
      and (patient.group_count, patient.bits.to_fixed(1)) == (2, "95074.9")
      and min(patient.members(0).size, patient.members(1).size) == 22
  })
}

pub fn is_large_core_found() -> Bool {
  is_found(Given.with_length(core_and_fringe(40, 20_000), 1_253_210.8), Options {}, 4)
}

pub fn draw_core(edit rng: Rng) -> Planted {
  core_size = rng.between(12, 40)
  fringe_size = one_of(edit rng, [500, 1000, 2000, 4000])
  var sketch = Sketch([core_size, fringe_size], start: rng.between(1, 1_000_000))
  sketch.link(1, 1, rng.between(2, 8) * fringe_size)
  sketch.link(0, 1, rng.between(5, 20) * core_size)
  sketch.link(1, 0, rng.between(5, 20) * core_size)
  sketch.link_all(0)
  sketch.planted(if rng.chance(0.5) { :directed } else { :undirected })
}

fn main() -> u8 {
  results = [are_cores_found(3), does_core_need_patience(), are_draws_found("cores", 12, draw_core)]
  if results.has(false) { 1 } else { 0 }
}
