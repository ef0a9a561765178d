// The caller's graph, checked once and indexed by node.

import graph { Graph }

import ./ledger { AmountError, BandCount, Ledger, Row, are_valid, ends_of, is_fault_of }

pub type Direction = directed | undirected

pub type NetworkError = negative_node_count | unknown_node(Int) | too_large

pub NetworkError is Shown {
  fn text(self) -> Text {
    match self {
      :negative_node_count => "the number of nodes is negative"
      :unknown_node(node) => "an edge names node {node}, which isn't in the network"
      :too_large => "a network can have at most 2^30 nodes and 2^29 edges"
    }
  }
}

// A graph whose nodes are numbered from 0. Edges may repeat, and may join a node to itself.
pub type Network {
  pub readonly direction: Direction,
  pub readonly node_count: Size,
  pub readonly edges: List<(Int, Int)>,
  // A network has a ledger only if its edges have amounts.
  internal readonly ledger: Ledger? = none,
  // Has every described edge at both of its ends. A node's outgoing edges come first.
  adjacency: Graph,
  out_degrees: List<Size>,
  // With amounts, the band of each of the adjacency's edges.
  adjacent_bands: List<u8> = [],
}
  claim every edge in @edges { 0 <= edge.0 < @node_count and 0 <= edge.1 < @node_count }
  claim if @ledger is some(ledger) { ledger.direction == @direction }
  claim if @ledger is some(ledger) { @edges == ledger.rows.map(row => (row.0, row.1)) }

// Each edge is a (from, to) pair. List an undirected edge once, either way around.
pub fn Network.new(direction: Direction, node_count: Int, edges: [(Int, Int)]) -> Network
    fails NetworkError {
  claim if succeeds {
    result.direction == direction and result.node_count == node_count and result.edges == edges
  }

  claim if succeeds { result.rows() is none }

  claim succeeds
    == (0 <= node_count <= 1 << 30
      and edges.size <= 1 << 29
      and every edge in edges { 0 <= edge.0 < node_count and 0 <= edge.1 < node_count })

  check_edges(node_count, edges)
  indexed(direction, node_count, edges)
}

// Each edge is (from, to, amount), with an amount of at least 1. All the edges from one node to
// another make one relation, whose amount is their sum.
pub fn Network.with_amounts(direction: Direction, node_count: Int, edges: [Row]) -> Network
    fails NetworkError | AmountError {
  claim if succeeds {
    result.direction == direction
      and result.node_count == node_count
      and result.edges == edges.map(row => (row.0, row.1))
      and result.rows() is some(rows)
      and rows == edges
  }

  // What's refused without amounts is refused first, and then the first amount under 1.
  spec is_network = 0 <= node_count <= 1 << 30
    and edges.size <= 1 << 29
    and every row in edges { 0 <= row.0 < node_count and 0 <= row.1 < node_count }
  claim (fails NetworkError) == not is_network
  claim succeeds == (is_network and are_valid(edges))
  claim if fails AmountError(error) { is_fault_of(edges, error) }

  ends = ends_of(edges)
  check_edges(node_count, ends)
  ledger = Ledger(direction, edges)
  network = indexed(direction, node_count, ledger.relations)
  adjacent_bands = bands_in_order(network.adjacency, ledger)
  Network { ..network, edges: ends, ledger, adjacent_bands }
}

// Lists the relations' bands as `indexed` lists the relations: at each node, the outgoing first.
fn bands_in_order(adjacency: Graph, ledger: Ledger) -> List<u8> {
  var bands = List.filled(adjacency.targets.size, u8(0))
  var next = List.filled_by(adjacency.node_count, node => adjacency.first_edge(node))
  for is_outgoing in [true, false] {
    for at, (from, to) in ledger.relations {
      node = if is_outgoing { from } else { to }
      bands[next[node]] = u8(ledger.band_of[at])
      next[node] += 1
    }
  }

  bands
}

// The graph library has to hold each edge twice.
const max_edges = 1 << 29

fn check_edges(node_count: Int, edges: [(Int, Int)]) fails NetworkError {
  if node_count < 0 { fail :negative_node_count }
  if graph.Count.of(node_count) is none { fail :too_large }
  for (from, to) in edges {
    if not (0 <= from < node_count) { fail :unknown_node(from) }
    if not (0 <= to < node_count) { fail :unknown_node(to) }
  }

  if edges.size > max_edges { fail :too_large }
}

fn indexed(direction: Direction, node_count: Size, take edges: List<(Int, Int)>) -> Network {
  proved require node_count <= 1 << 30 and edges.size <= max_edges
  proved require every edge in edges { 0 <= edge.0 < node_count and 0 <= edge.1 < node_count }

  both_ways = edges + edges.map(((from, to)) => (to, from))

  // So the graph library never refuses a network that has been accepted.
  prove Graph.from_edges(node_count, both_ways) is not none
  adjacency = Graph.from_edges(node_count, both_ways) else panic("the edges have been checked")
  var out_degrees = List.filled(node_count, Size(0))
  for (from, to) in edges {
    out_degrees[from] += 1
    if direction is :undirected { out_degrees[to] += 1 }
  }

  Network { direction, node_count, edges, adjacency, out_degrees }
}

// Returns the edges with their amounts, or none if they have none.
pub fn Network.rows(self) -> [Row]? {
  ledger = try @ledger
  ledger.rows
}

// Returns the edges that a description gives, and a search sees. With amounts, that's one for each
// relation.
internal fn Network.described_edges(self) -> [(Int, Int)] {
  if @ledger is some(ledger) { ledger.relations } else { @edges }
}

// A network without amounts has no bands.
internal fn Network.band_count(self) -> BandCount { @ledger?.band_starts.size else 0 }

// Returns the other end of each of a node's described edges. A loop appears twice.
internal fn Network.neighbors(self, node: Size) -> [u32] { @adjacency.successors(node) }

// Returns the band of the relation with each of a node's neighbors. It's only for amounts.
internal fn Network.neighbor_bands(self, node: Size) -> [u8] {
  @adjacent_bands[@adjacency.first_edge(node)..@adjacency.first_edge(node + 1)]
}

// In an undirected network, every neighbor counts as a target, and none as a source.
internal fn Network.targets(self, node: Size) -> [u32] { @neighbors(node)[..@out_degrees[node]] }

internal fn Network.sources(self, node: Size) -> [u32] { @neighbors(node)[@out_degrees[node]..] }

// Returns the nodes that have this one as a target.
internal fn Network.predecessors(self, node: Size) -> [u32] {
  if @direction is :directed { @sources(node) } else { @neighbors(node) }
}

// Whether an edge from source to target counts as one between `from` and `to`.
pub spec fn leads(direction: Direction, source: Int, target: Int, from: Int, to: Int) -> Bool {
  (source == from and target == to)
    or (direction is :undirected and source == to and target == from)
}
