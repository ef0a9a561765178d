// The nodes that a search sees, once any idle ones have been set aside.

import ./network { Network }
import ./pins { Pins }

// A node that's kept has a place. The places are numbered from 0, in the order of the nodes.
pub type Roster {
  // The node in each place.
  pub readonly nodes: List<Size>,
  // Each node's place, or none if it's set aside.
  pub readonly place_of: List<Size?>,
}

pub fn Roster.new(is_kept: [Bool]) -> Roster {
  var nodes = List<Size>(), place_of = List<Size?>()
  for node, kept in is_kept {
    place_of.push(if kept { nodes.size } else { none })
    if kept { nodes.push(node) }
  }

  Roster { nodes, place_of }
}

pub fn Roster.of_all(node_count: Size) -> Roster { Roster(List.filled(node_count, true)) }

// Sets aside the nodes that have no edge. One that's pinned is kept, to be in its pin's group.
pub fn Roster.without_idle(network: Network, pins: Pins) -> Roster {
  var is_kept = pins.group_of.map(group => group is not none)
  for (from, to) in network.edges {
    is_kept[from] = true
    is_kept[to] = true
  }

  Roster(is_kept)
}

// There's no idle group if it would be empty.
pub fn Roster.has_idle_group(self) -> Bool { @nodes.size < @place_of.size }

pub fn Roster.idle_group_count(self) -> Size { Int(@has_idle_group()) }

// Returns the network with its places for nodes, or none if that's the same network.
pub fn Roster.narrow(self, network: Network) -> Network? {
  if not @has_idle_group() { return none }
  if network.rows() is some(rows) {
    placed = rows.map(((from, to, amount)) => (@place(from), @place(to), amount))
    return Network.with_amounts(network.direction, @nodes.size, placed) catch _ {
      panic("the rows have been checked")
    }
  }

  placed = network.edges.map(((from, to)) => (@place(from), @place(to)))
  Network(network.direction, @nodes.size, placed) catch _ { panic("the edges have been checked") }
}

fn Roster.place(self, node: Int) -> Int {
  @place_of[node] else panic("a node with an edge is kept")
}
