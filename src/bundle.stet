// The nodes that are about to move together, and the groups that they link to. A move is a bundle
// of one node, and a merge is a bundle of a whole group.

import ./description { Totals, each_bin }
import ./ledger { max_bands }
import ./link_table { LinkTable }
import ./network { Network }

// A count for each small number, which can be listed and cleared without visiting its zeros.
pub type Tally {
  pub readonly counts: List<Size> = [],
  pub readonly keys: List<Size> = [],
  pub readonly total: Size = 0,
}

fn Tally.add(edit self, key: Size) {
  if @counts[key] == 0 { @keys.push(key) }
  @counts[key] += 1
  @total += 1
}

fn Tally.clear(edit self) {
  for key in @keys { @counts[key] = 0 }
  @keys.clear()
  @total = 0
}

// Returns the key that would be at this position, if each were listed as many times as it was
// added.
pub fn Tally.key_at(self, position: Size) -> Size {
  var end = 0
  for key in @keys {
    end += @counts[key]
    if position < end { return key }
  }

  panic("the position is below the total")
}

// The edges of a bundle's nodes, counted by the group at their other end, and by their band. The
// room for bands is a constant. A room of 1 ignores them, at no cost.
pub type Reach<room> {
  // These two count the edges that have one end outside the bundle, by `group * room + band`.
  pub readonly targets: Tally,
  pub readonly sources: Tally,
  // For each band, the ends of the other edges.
  inner_ends: [Size; room],
}

fn Reach.new(group_count: Size) -> Reach<room> {
  tally = Tally { counts: List.filled(group_count * room, Size(0)) }
  Reach { targets: tally, sources: tally, inner_ends: [0; room] }
}

fn Reach.fill(edit self, network: Network, group_of: [Size], nodes: [Size]) {
  home = group_of[nodes[0]]
  @inner_ends.fill(0)
  @targets.clear()
  @sources.clear()
  for node in nodes {
    out_degree = network.targets(node).size
    bands: [u8] = if room == 1 { [] } else { network.neighbor_bands(node) }
    for at, neighbor in network.neighbors(node) {
      (group, band) = (group_of[neighbor], if room == 1 { 0 } else { Int(bands[at]) })
      if neighbor == node or (nodes.size > 1 and group == home) {
        @inner_ends[band] += 1
      } else if at < out_degree {
        @targets.add(group * room + band)
      } else {
        @sources.add(group * room + band)
      }
    }
  }
}

// Adds up a price for each cell that the edges would lie in, if the bundle left home for this
// group. `price` gets the cell's other edges, these edges, and whether it's inside the group.
pub inline fn Reach.sum_cells(
  self,
  links: LinkTable,
  home: Size,
  group: Size,
  price: fn(Size, Size, Bool) -> F64,
) -> F64 {
  var bits = 0.0
  @each_cell(group, links.band_count, (from, to, band, added) => {
    bits += price(@others_in_cell(links, home, from, to, band), added, from == to)
  })

  bits
}

// Counts the edges in a table as if the bundle were in this group, or takes them out if `times`
// is -1.
pub fn Reach.add_to(self, edit links: LinkTable, group: Size, times: Int) {
  @each_cell(
    group,
    links.band_count,
    (from, to, band, count) => links.add(from, to, times * count, band),
  )
}

// Visits each cell of the table that the edges would lie in, if the bundle were in this group. It
// gives the cell's two groups, a band, and the number of edges.
pub inline fn Reach.each_cell(
  self,
  group: Size,
  band_count: Size,
  visit: fn(Size, Size, Size, Size),
) {
  // Testing the constant takes this loop out of a search without amounts.
  for band in 0..if room == 1 { 1 } else { band_count } {
    count = @edges_inside(group, band)
    if count > 0 { visit(group, group, band, count) }
  }

  for key in @targets.keys {
    (target, band) = (key / room, key % room)
    if target != group { visit(group, target, band, @targets.counts[key]) }
  }

  for key in @sources.keys {
    (source, band) = (key / room, key % room)
    if source != group { visit(source, group, band, @sources.counts[key]) }
  }
}

// The number of a band's edges that would lie inside this group, if the bundle were there.
inline fn Reach.edges_inside(self, group: Size, band: Size) -> Size {
  key = group * room + band
  @targets.counts[key] + @sources.counts[key] + @inner_ends[band] / 2
}

// Returns what a cell of the table counts besides these edges, while the bundle is at home.
inline fn Reach.others_in_cell(
  self,
  links: LinkTable,
  home: Size,
  from: Size,
  to: Size,
  band: Size,
) -> Size {
  own = if from == home {
    if to == home { @edges_inside(home, band) } else { @targets.counts[to * room + band] }
  } else if to == home {
    key = from * room + band
    if links.direction is :directed { @sources.counts[key] } else { @targets.counts[key] }
  } else {
    0
  }

  links.in_band(from, to, band) - own
}

// A bundle is as large as the number of groups, so a model has one and fills it many times.
pub type Bundle {
  // The group that the nodes are in now.
  pub readonly home: Size = 0,
  pub readonly totals: Totals = Totals {},
  pub readonly histogram: Tally = Tally {},
  pub readonly links: Reach<1>,
  // The same edges by their bands. It's none without amounts, or if they're ignored.
  pub readonly bands: Reach<max_bands>?,
}

// Makes an empty bundle that can be counted in these tables.
pub fn Bundle.new(links: LinkTable, bands: LinkTable?) -> Bundle {
  Bundle {
    links: Reach<1>(links.group_count),
    bands: bands.map(table => Reach<max_bands>(table.group_count)),
  }
}

// Takes either one node, or all the nodes of a group.
pub fn Bundle.fill(edit self, network: Network, group_of: [Size], nodes: [Size]) {
  require not nodes.is_empty()

  @home = group_of[nodes[0]]
  @totals = Totals {}
  @histogram.clear()
  for node in nodes {
    @totals = @totals.plus(Totals.of_node(network, node))
    each_bin(network, node, bin => {
      @histogram.counts.grow_to(bin + 1, 0)
      @histogram.add(bin)
    })
  }

  @links.fill(network, group_of, nodes)
  if edit @bands is some(bands) { bands.fill(network, group_of, nodes) }
}
