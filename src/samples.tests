// Networks and helpers that the tests share.

import random

import ./description { Codebook }
import ./grouping { Grouping }
import ./network { Direction, Network }
import ./pins { Pins }

pub const small_size = 7

pub type SmallNode = Int where 0 <= it < small_size

// With so few nodes, generated edges often repeat or are loops.
pub data Small {
  direction: Direction,
  edges: List<(SmallNode, SmallNode)>,
  labels: [SmallNode; small_size],
}

pub fn Small.network(self) -> Network {
  Network(@direction, small_size, @edges.map(((from, to)) => (Int(from), Int(to))))
}

pub fn Small.grouping(self) -> Grouping { grouped(@labels.map(label => Size(label))) }

pub fn grouped(labels: [Size]) -> Grouping { Grouping(labels, Pins.empty(labels.size)) }

pub fn bits_of(network: Network, labels: [Size]) -> F64 { Codebook(network).bits(grouped(labels)) }

// Draws a network in which a node's role is its number modulo role_count. Each of the links names
// two roles, and the number of edges from the first to the second.
pub fn planted(
  direction: Direction,
  role_count: Int,
  role_size: Int,
  links: [(Int, Int, Int)],
) -> Network {
  var rng = random.new(7), edges = List<(Int, Int)>()
  for (from, to, count) in links {
    for _ in 0..count {
      source = from + role_count * rng.below(role_size)
      edges.push((source, to + role_count * rng.below(role_size)))
    }
  }

  Network(direction, role_count * role_size, edges)
}

pub fn planted_roles(role_count: Int, role_size: Int) -> List<Size> {
  List.filled_by(role_count * role_size, node => Size(node % role_count))
}
