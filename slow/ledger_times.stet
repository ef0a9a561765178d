// Times README.md's networks with amounts in six bands, beside their relations without amounts. The
// amounts are random, which fills the most cells. The larger ones take up to half an hour:
// `stet build slow/ledger_times.stet && tmp/ledger_times heavy_tails`.

import random
import roles { Network, Options }

import /test/judging { found }
import /test/large_network { draw_tiers, tier_count }
import /test/planted { chain }

import ./heavy_tails { draw_ring }

fn seconds_for(network: Network, options: Options, seed: Int) -> F64 {
  start = Clock.monotonic()
  answer = found(network, options, seed)
  seconds = (Clock.monotonic() - start).float_seconds()
  Console.print("{answer.group_count} groups in {seconds.to_fixed(1)} seconds")
  if answer.group_count < tier_count { panic("some tiers share a group") }
  seconds
}

fn main() -> u8 {
  var rng = random.new(1), options = Options {}, seeds: List<Int> = [1]
  drawn = match Env.args() {
    [] => draw_tiers(10_000, edit rng)
    ["large"] => draw_tiers(100_000, edit rng)
    ["heavy_tails"] => {
      // The seed decides whether the search goes on to part the hubs, which doubles its time.
      seeds = [1, 2, 3, 4]
      draw_ring(edit rng)
    }
    ["many_groups"] => {
      options = Options { min_groups: 1000, max_groups: 1000 }
      chain(:directed, [16; 1000], [48; 1000], strays: 16_000).network
    }
    else => panic("give large, heavy_tails, many_groups or nothing")
  }

  relations = Set.of(drawn.edges).keys().sorted()
  rows = relations.map(((from, to)) => (from, to, Int(1) << rng.below(12)))
  bare = Network(:directed, drawn.node_count, relations)
  ledger = Network.with_amounts(:directed, drawn.node_count, rows)
  without = seeds.sum(seed => seconds_for(bare, options, seed))
  with_amounts = seeds.sum(seed => seconds_for(ledger, options, seed))
  Console.print("amounts take {(with_amounts / without).to_fixed(1)} times as long")
  if with_amounts <= 2.5 * without { 0 } else { 1 }
}
