// Which nodes are kept, and the network that has just those.

part of idle

// The search knows a kept node by its index among the kept nodes.
pub type Roster {
  pub readonly kept_nodes: List<Size>,
  // Each node's index, or none if it's set aside.
  pub readonly index_of: List<Size?>,
}
  claim every index, node in @kept_nodes {
    node < @index_of.size and @index_of[node] == some(index)
  }
  claim every node, kept in @index_of {
    if kept is some(index) {
      index == kept_among(@index_of[..node]) and @kept_nodes.get(index) == some(node)
    }
  }
  claim @kept_nodes.size == kept_among(@index_of)

fn Roster.new(keeps: [Bool]) -> Roster {
  claim result.index_of.size == keeps.size
  claim every node, kept in keeps { (result.index_of[node] is not none) == kept }

  var kept_nodes = List<Size>(), index_of = List<Size?>()
  for node, kept in keeps {
    index_of.push(if kept { kept_nodes.size } else { none })
    if kept { kept_nodes.push(node) }
  }

  Roster { kept_nodes, index_of }
}

fn Roster.of_all(node_count: Size) -> Roster { Roster(List.filled(node_count, true)) }

fn Roster.without_idle(network: Network) -> Roster {
  claim result.index_of.size == network.node_count
  claim every node, kept in result.index_of { (kept is none) == is_idle(network.edges, node) }

  var keeps = List.filled(network.node_count, false)
  for at, (from, to) in network.edges {
    invariant every node, kept in keeps { kept == not is_idle(network.edges[..at], node) }

    keeps[from] = true
    keeps[to] = true
  }

  Roster(keeps)
}

fn Roster.leaves_any_out(self) -> Bool {
  claim result == @index_of.any(kept => kept is none)

  @kept_nodes.size < @index_of.size
}

proof fn Roster.keeps_numbers(self) {
  require not @leaves_any_out()
  claim @kept_nodes.size == @index_of.size and every index, node in @kept_nodes { node == index }
}

// Returns the network of the kept nodes, or none if that's the same network.
pub fn Roster.narrow(self, network: Network) -> Network? {
  claim (result is not none) == @leaves_any_out()
  claim if result is some(rest) {
    rest.direction == network.direction
      and rest.node_count == @kept_nodes.size
      and rest.edges.size == network.edges.size
      and every at, edge in rest.edges {
        @kept_nodes[edge.0] == network.edges[at].0 and @kept_nodes[edge.1] == network.edges[at].1
      }
  }

  claim if result is some(rest) {
    rest.rows()?.map(row => row.2) == network.rows()?.map(row => row.2)
  }

  if not @leaves_any_out() { return none }
  if network.rows() is some(rows) {
    renumbered = rows.map(((from, to, amount)) => (@index(from), @index(to), amount))
    return Network.with_amounts(network.direction, @kept_nodes.size, renumbered) catch _ {
      panic("the rows have been checked")
    }
  }

  renumbered = network.edges.map(((from, to)) => (@index(from), @index(to)))
  Network(network.direction, @kept_nodes.size, renumbered) catch _ {
    panic("the edges have been checked")
  }
}

fn Roster.index(self, node: Int) -> Int {
  @index_of[node] else panic("a node with an edge is kept")
}

spec fn kept_among(index_of: [Size?]) -> Int { index_of.count(kept => kept is not none) }
