// The networks and helpers that the tests of `find` share.

import random
import roles { Amounts, Direction, Network, Options, Roles, find }

import /src/samples { planted }

pub type Name = farm | mill | shop

pub fn found(network: Network, options: Options = Options {}, seed: Int = 1) -> Roles {
  var rng = random.new(seed)
  find(network, edit rng, options)
}

pub fn chain(direction: Direction = :directed) -> Network {
  planted(direction, 3, 20, [(0, 1, 120), (1, 2, 130)])
}

pub fn market(supplier_count: Int, node_count: Int) -> Network {
  var edges = List<(Int, Int)>()
  for supplier in 0..supplier_count {
    for buyer in supplier_count..node_count { edges.push((supplier, buyer)) }
  }

  Network(:directed, node_count, edges)
}

pub fn amounts_of(roles: Roles) -> Amounts { roles.amounts else panic("the network has amounts") }

// Returns the links, the amount and the bands' counts from one group to another.
pub fn cell(roles: Roles, from: Int, to: Int) -> (Int, Int, List<Int>) {
  amounts = amounts_of(roles)
  (roles.links.between(from, to), amounts.between(from, to), amounts.bands_between(from, to))
}
