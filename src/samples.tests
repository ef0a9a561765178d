// Networks and helpers that the tests share.

import ./description { Codebook }
import ./grouping { Grouping }
import ./network { Direction, Network }
import ./pins { Pins }

pub const small_size = 7

pub type SmallNode = Int where 0 <= it < small_size

// With so few nodes, generated edges often repeat or are loops.
pub data Small {
  direction: Direction,
  edges: List<(SmallNode, SmallNode)>,
  labels: [SmallNode; small_size],
}

pub fn Small.network(self) -> Network {
  Network(@direction, small_size, @edges.map(((from, to)) => (Int(from), Int(to))))
}

pub fn Small.grouping(self) -> Grouping { grouped(@labels.map(label => Size(label))) }

pub fn grouped(labels: [Size]) -> Grouping { Grouping(labels, Pins.empty(labels.size)) }

pub fn bits_of(network: Network, labels: [Size]) -> F64 { Codebook(network).bits(grouped(labels)) }
