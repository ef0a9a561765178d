// Measures how often planted roles are missed, for README.md. Each kind takes minutes:
// `stet build slow/miss_rates.stet && tmp/miss_rates tiers`.

import /test/chains {
  are_equal_draws_found, are_unequal_chains_found, draw_twin_hubs, draw_unequal_tiers,
  draw_wide_middle, is_small_chain_found,
}
import /test/clubs { are_clubs_found, draw_clubs }
import /test/judging { are_draws_found }
import /test/small_circles { draw_circles, is_circle_found }
import /test/small_cores { are_cores_found, draw_core, is_large_core_found }

fn main() -> u8 {
  results: List<Bool> = match Env.args() {
    ["equal"] => [is_small_chain_found(1000, 100), are_equal_draws_found(10)]
    ["tiers"] => [
      are_unequal_chains_found(100),
      are_draws_found("unequal tiers", 500, draw_unequal_tiers),
    ]
    ["middles"] => [are_draws_found("chains with a wide middle", 300, draw_wide_middle)]
    ["twins"] => [are_draws_found("chains with twin hubs", 200, draw_twin_hubs)]
    ["cores"] => [
      are_cores_found(20),
      is_large_core_found(),
      are_draws_found("cores", 200, draw_core),
    ]
    ["circles"] => [is_circle_found(20), are_draws_found("circles", 200, draw_circles)]
    ["clubs"] => [are_clubs_found(20), are_draws_found("ledgers of clubs", 200, draw_clubs)]
    else => panic("give equal, tiers, middles, twins, cores, circles or clubs")
  }

  if results.has(false) { 1 } else { 0 }
}
