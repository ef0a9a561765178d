// Times the slower of README.md's two large networks, and checks that its tiers are kept apart.
// It takes minutes: `stet build slow/heavy_tails.stet && tmp/heavy_tails`.
//
// The ring's edges favor the hubs and the stray ones don't, so a tier's hubs really do link
// differently from the rest of it. Each retry that parts a few more of them prolongs the search.

import random { Rng }
import roles { Network }

import /test/large_network { nodes_in_their_tier, tier_count }

const tier_size = 10_000
const node_count = tier_count * tier_size
const ring_edges = 400_000
const stray_edges = 100_000
const pareto_shape = 2.5

// Draws a weight for each node of a tier, and returns their running totals.
fn draw_weights(edit rng: Rng) -> List<F64> {
  var total = 0.0
  List.filled_by(tier_size, _ => {
    total += (1.0 - rng.float()).pow(-1.0 / pareto_shape)
    total
  })
}

fn draw_node(tier: Int, totals: [F64], edit rng: Rng) -> Int {
  point = rng.float() * totals[tier_size - 1]
  tier + tier_count * totals.partition_point(total => total < point)
}

pub fn draw_ring(edit rng: Rng) -> Network {
  weights = List.filled_by(tier_count, _ => draw_weights(edit rng))
  var edges = List<(Int, Int)>()
  for _ in 0..ring_edges {
    from = rng.below(tier_count)
    to = (from + 1) % tier_count
    source = draw_node(from, weights[from], edit rng)
    edges.push((source, draw_node(to, weights[to], edit rng)))
  }

  for _ in 0..stray_edges {
    source = rng.below(node_count)
    edges.push((source, rng.below(node_count)))
  }

  Network(:directed, node_count, edges)
}

fn main() -> u8 {
  var rng = random.new(1)
  network = draw_ring(edit rng)
  start = Clock.monotonic()
  found = roles.find(network, edit rng)
  Console.print("{(Clock.monotonic() - start).seconds()} seconds")

  agreeing = nodes_in_their_tier(found)
  Console.print("{found.group_count} groups, with {agreeing} of {node_count} nodes in their tier")

  // A tier may be parted by degree, but not into more than three groups on average.
  if found.group_count <= 3 * tier_count and agreeing * 100 >= node_count * 97 { 0 } else { 1 }
}
