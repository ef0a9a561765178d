// Measures how often roles of uneven sizes are missed, for README.md. Each kind takes minutes:
// `stet build slow/uneven_roles.stet && tmp/uneven_roles tiers`.

import /test/planted { are_misses_rare }
import /test/unequal_tiers { are_chains_found, draw_chain }

fn main() -> u8 {
  results = match Env.args() {
    ["tiers"] => [are_chains_found(100), are_misses_rare("chains", 500, draw_chain)]
    else => panic("give tiers")
  }

  if results.has(false) { 1 } else { 0 }
}
