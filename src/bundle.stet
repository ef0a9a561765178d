// The nodes that are about to move together, and the groups that they link to. A move is a bundle
// of one node, and a merge is a bundle of a whole group.

import ./description { Totals, each_bin }
import ./link_table { LinkTable }
import ./network { Network }

// A count for each small number, which can be listed and cleared without visiting its zeros.
pub type Tally {
  pub readonly counts: List<Size> = [],
  pub readonly keys: List<Size> = [],
  pub readonly total: Size = 0,
}

fn Tally.add(edit self, key: Size) {
  if @counts[key] == 0 { @keys.push(key) }
  @counts[key] += 1
  @total += 1
}

fn Tally.clear(edit self) {
  for key in @keys { @counts[key] = 0 }
  @keys.clear()
  @total = 0
}

// Returns the key that would be at this position, if each were listed as many times as it was
// added.
pub fn Tally.key_at(self, position: Size) -> Size {
  var end = 0
  for key in @keys {
    end += @counts[key]
    if position < end { return key }
  }

  panic("the position is below the total")
}

// The edges of a bundle's nodes, counted by the group at their other end.
pub type Reach {
  // These two count the edges that have one end outside the bundle.
  pub readonly targets: Tally,
  pub readonly sources: Tally,
  inner_ends: Size = 0,
}

fn Reach.new(group_count: Size) -> Reach {
  tally = Tally { counts: List.filled(group_count, Size(0)) }
  Reach { targets: tally, sources: tally }
}

fn Reach.fill(edit self, network: Network, group_of: [Size], nodes: [Size]) {
  home = group_of[nodes[0]]
  @inner_ends = 0
  @targets.clear()
  @sources.clear()
  for node in nodes {
    out_degree = network.targets(node).size
    for at, neighbor in network.neighbors(node) {
      group = group_of[neighbor]
      if neighbor == node or (nodes.size > 1 and group == home) {
        @inner_ends += 1
      } else if at < out_degree {
        @targets.add(group)
      } else {
        @sources.add(group)
      }
    }
  }
}

// Visits each cell of the table that the edges would lie in, if the bundle were in this group. It
// gives the cell's two groups, and the number of edges.
pub inline fn Reach.each_cell(self, group: Size, visit: fn(Size, Size, Size)) {
  visit(group, group, @edges_inside(group))
  for target in @targets.keys {
    if target != group { visit(group, target, @targets.counts[target]) }
  }

  for source in @sources.keys {
    if source != group { visit(source, group, @sources.counts[source]) }
  }
}

// The number of the edges that would lie inside this group, if the bundle were there.
fn Reach.edges_inside(self, group: Size) -> Size {
  @targets.counts[group] + @sources.counts[group] + @inner_ends / 2
}

// Returns what a cell of the table counts besides these edges, while the bundle is at home.
pub fn Reach.others_in_cell(self, links: LinkTable, home: Size, from: Size, to: Size) -> Size {
  own = if from == home {
    if to == home { @edges_inside(home) } else { @targets.counts[to] }
  } else if to == home {
    if links.direction is :directed { @sources.counts[from] } else { @targets.counts[from] }
  } else {
    0
  }

  links.between(from, to) - own
}

// A bundle is as large as the number of groups, so make one and fill it many times.
pub type Bundle {
  // The group that the nodes are in now.
  pub readonly home: Size = 0,
  pub readonly totals: Totals = Totals {},
  pub readonly histogram: Tally = Tally {},
  pub readonly links: Reach,
  // The same for each band's relations, if the network has amounts.
  pub readonly bands: List<Reach>,
}

pub fn Bundle.new(network: Network, group_count: Size) -> Bundle {
  Bundle { links: Reach(group_count), bands: network.bands.map(_ => Reach(group_count)) }
}

// Takes either one node, or all the nodes of a group.
pub fn Bundle.fill(edit self, network: Network, group_of: [Size], nodes: [Size]) {
  require not nodes.is_empty()

  @home = group_of[nodes[0]]
  @totals = Totals {}
  @histogram.clear()
  for node in nodes {
    @totals = @totals.plus(Totals.of_node(network, node))
    each_bin(network, node, bin => {
      @histogram.counts.grow_to(bin + 1, 0)
      @histogram.add(bin)
    })
  }

  @links.fill(network, group_of, nodes)
  for at, band in network.bands { @bands[at].fill(band, group_of, nodes) }
}
