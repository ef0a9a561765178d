// The nodes that a search sees, once any idle ones have been set aside.

import ./network { Network }

// A node that's kept has a place. The places are numbered from 0, in the order of the nodes.
pub type Roster {
  // The node in each place.
  pub readonly nodes: List<Size>,
  // Each node's place, or none if it's set aside.
  pub readonly place_of: List<Size?>,
}
  claim every place, node in @nodes { node < @place_of.size and @place_of[node] == some(place) }
  claim every node, kept in @place_of {
    if kept is some(place) {
      place == kept_among(@place_of[..node]) and @nodes.get(place) == some(node)
    }
  }
  claim @nodes.size == kept_among(@place_of)

pub fn Roster.new(is_kept: [Bool]) -> Roster {
  claim result.place_of.size == is_kept.size
  claim every node, kept in is_kept { (result.place_of[node] is not none) == kept }

  var nodes = List<Size>(), place_of = List<Size?>()
  for node, kept in is_kept {
    place_of.push(if kept { nodes.size } else { none })
    if kept { nodes.push(node) }
  }

  Roster { nodes, place_of }
}

pub fn Roster.of_all(node_count: Size) -> Roster { Roster(List.filled(node_count, true)) }

pub fn Roster.without_idle(network: Network) -> Roster {
  claim result.place_of.size == network.node_count
  claim every node, kept in result.place_of { (kept is none) == is_idle(network.edges, node) }

  var is_kept = List.filled(network.node_count, false)
  for at, (from, to) in network.edges {
    invariant every node, kept in is_kept { kept == not is_idle(network.edges[..at], node) }

    is_kept[from] = true
    is_kept[to] = true
  }

  Roster(is_kept)
}

pub fn Roster.leaves_any_out(self) -> Bool {
  claim result == @place_of.any(kept => kept is none)

  @nodes.size < @place_of.size
}

pub proof fn Roster.keeps_numbers(self) {
  require not @leaves_any_out()
  claim @nodes.size == @place_of.size and every place, node in @nodes { node == place }
}

// Returns the network with its places for nodes, or none if that's the same network.
pub fn Roster.narrow(self, network: Network) -> Network? {
  claim (result is not none) == @leaves_any_out()
  claim if result is some(rest) {
    rest.direction == network.direction
      and rest.node_count == @nodes.size
      and rest.edges.size == network.edges.size
      and every at, edge in rest.edges {
        @nodes[edge.0] == network.edges[at].0 and @nodes[edge.1] == network.edges[at].1
      }
  }

  claim if result is some(rest) {
    rest.rows()?.map(row => row.2) == network.rows()?.map(row => row.2)
  }

  if not @leaves_any_out() { return none }
  if network.rows() is some(rows) {
    placed = rows.map(((from, to, amount)) => (@place(from), @place(to), amount))
    return Network.with_amounts(network.direction, @nodes.size, placed) catch _ {
      panic("the rows have been checked")
    }
  }

  placed = network.edges.map(((from, to)) => (@place(from), @place(to)))
  Network(network.direction, @nodes.size, placed) catch _ { panic("the edges have been checked") }
}

fn Roster.place(self, node: Int) -> Int {
  @place_of[node] else panic("a node with an edge is kept")
}

pub spec fn kept_among(place_of: [Size?]) -> Int { place_of.count(kept => kept is not none) }

pub spec fn is_idle(edges: [(Int, Int)], node: Int) -> Bool {
  every edge in edges { edge.0 != node and edge.1 != node }
}
