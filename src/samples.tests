// Networks and helpers that the tests share.

import random

import ./certainty { Membership }
import ./description { Codebook }
import ./grouping { Grouping }
import ./ledger { Row }
import ./network { Direction, Network }
import ./pins { Pin, Pins }

pub const small_size = 7

pub type SmallNode = Int where 0 <= it < small_size

// Even a few rows have amounts in several bands, with gaps between some.
pub data SmallAmount { digit: SmallNode, power: SmallNode }

pub fn SmallAmount.value(self) -> Int { (@digit + 1) << (2 * @power) }

// With so few nodes, generated edges often repeat or are loops.
pub data Small {
  direction: Direction,
  edges: List<(SmallNode, SmallNode, SmallAmount)>,
  labels: [SmallNode; small_size],
}

pub fn Small.network(self) -> Network {
  Network(@direction, small_size, @edges.map(((from, to, _)) => (Int(from), Int(to))))
}

pub fn Small.rows(self) -> List<Row> {
  @edges.map(((from, to, amount)) => (Int(from), Int(to), amount.value()))
}

pub fn Small.with_amounts(self) -> Network { Network.with_amounts(@direction, small_size, @rows()) }

// Gives each edge an amount, which is drawn from six bands.
pub fn with_drawn_amounts(network: Network) -> Network {
  var rng = random.new(7)
  rows = network.edges.map(((from, to)) => (from, to, Int(1) << rng.below(12)))
  Network.with_amounts(network.direction, network.node_count, rows)
}

pub fn Small.grouping(self) -> Grouping { grouped(@labels.map(label => Size(label))) }

pub fn pin(node: Int, group: Str) -> Pin { Pin { node, group } }

pub fn grouped(labels: [Size]) -> Grouping { Grouping(labels, Pins.empty(labels.size)) }

pub fn bits_of(network: Network, labels: [Size]) -> F64 { Codebook(network).bits(grouped(labels)) }

// Checks a ranking by putting each of its nodes in each group, and measuring from scratch.
pub fn expect_fresh_memberships(network: Network, group_of: [Size], ranked: [Membership]) {
  codebook = Codebook(network)
  for rank, membership in ranked {
    home = group_of[membership.node]
    lengths = List.filled_by(Set.of(group_of).size, group => {
      var labels = copy group_of
      labels[membership.node] = group
      codebook.bits(grouped(labels))
    })

    weights = lengths.map(bits => (lengths[home] - bits).exp2())
    second = lengths[membership.runner_up]
    expect (membership.certainty - weights[home] / weights.sum()).abs() < 1e-9
    expect (membership.extra_bits - (second - lengths[home])).abs() < 1e-9
    expect membership.runner_up != home
    for group, bits in lengths { expect group == home or second < bits + 1e-9 }
    if ranked.get(rank - 1) is some(earlier) {
      expect (earlier.certainty, earlier.extra_bits)
        <= (membership.certainty, membership.extra_bits)
    }
  }
}

// Draws a network in which a node's role is its number modulo role_count. Each of the links names
// two roles, and the number of edges from the first to the second.
pub fn planted(
  direction: Direction,
  role_count: Int,
  role_size: Int,
  links: [(Int, Int, Int)],
) -> Network {
  var rng = random.new(7), edges = List<(Int, Int)>()
  for (from, to, count) in links {
    for _ in 0..count {
      source = from + role_count * rng.below(role_size)
      edges.push((source, to + role_count * rng.below(role_size)))
    }
  }

  Network(direction, role_count * role_size, edges)
}

pub fn planted_roles(role_count: Int, role_size: Int) -> List<Size> {
  List.filled_by(role_count * role_size, node => Size(node % role_count))
}

// Twelve tiers, with so few edges that a first descent can get them wrong.
pub fn faint_ring() -> Network {
  planted(:directed, 12, 10, List.filled_by(12, role => (Int(role), (role + 1) % 12, 25)))
}

// Draws a network with no roles. Its lowest nodes are hubs, and some edges are loops or repeats.
pub fn tangle(direction: Direction, node_count: Int) -> Network {
  var rng = random.new(7), edges = List<(Int, Int)>()
  for _ in 0..node_count {
    (hub, other) = (rng.below(20), rng.below(node_count))
    edges.push(if rng.chance(0.5) { (hub, other) } else { (other, hub) })
    edges.push((other, if rng.chance(0.1) { other } else { rng.below(node_count) }))
  }

  Network(direction, node_count, edges + edges[..node_count / 5])
}
