// Plants ten tiers in a sparse, noisy network with uneven degrees, and checks that they're found.
// An argument sets the number of nodes.

import random
import roles

pub const tier_count = 10
const edges_per_node = 5
const stray_share = 0.2

fn draw_node(tier: Int, node_count: Int, edit rng: random.Rng) -> Int {
  tier_size = node_count / tier_count
  rank = rng.below(if rng.chance(0.3) { tier_size / 20 } else { tier_size })
  tier + tier_count * rank
}

pub fn draw_tiers(node_count: Int, edit rng: random.Rng) -> roles.Network {
  var edges = List<(Int, Int)>()
  for _ in 0..node_count * edges_per_node {
    from = rng.below(tier_count)
    to = if rng.chance(stray_share) { rng.below(tier_count) } else { (from + 1) % tier_count }
    source = draw_node(from, node_count, edit rng)
    edges.push((source, draw_node(to, node_count, edit rng)))
  }

  roles.Network(:directed, node_count, edges)
}

// Counts the nodes whose tier is the commonest in their group.
pub fn nodes_in_their_tier(found: roles.Roles) -> Int {
  var agreeing = 0
  for group in 0..found.group_count {
    var tiers = [0; tier_count]
    for node in found.members(group) { tiers[node % tier_count] += 1 }
    agreeing += tiers.max() else panic("there are tiers")
  }

  agreeing
}

fn main() -> u8 {
  node_count = if Env.args() is [count] {
    count.to_int() else panic("give a number")
  } else {
    10_000
  }

  var rng = random.new(1)
  network = draw_tiers(node_count, edit rng)
  found = roles.find(network, edit rng)
  agreeing = nodes_in_their_tier(found)
  Console.print("{found.group_count} groups, with {agreeing} of {node_count} nodes in their tier")
  if found.group_count == tier_count and agreeing * 100 >= node_count * 97 { 0 } else { 1 }
}
