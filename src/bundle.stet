// The nodes that are about to move together, and the groups that they link to. A move is a bundle
// of one node, and a merge is a bundle of a whole group.

import ./description { Totals, each_bin }
import ./network { Direction, Network }

// A count for each small number, which can be listed and cleared without visiting its zeros.
pub type Tally {
  pub readonly counts: List<Size> = [],
  pub readonly keys: List<Size> = [],
  pub readonly total: Size = 0,
}

fn Tally.add(edit self, key: Size) {
  if @counts[key] == 0 { @keys.push(key) }
  @counts[key] += 1
  @total += 1
}

fn Tally.clear(edit self) {
  for key in @keys { @counts[key] = 0 }
  @keys.clear()
  @total = 0
}

// Returns the key that would be at this position, if each were listed as many times as it was
// added.
pub fn Tally.key_at(self, position: Size) -> Size {
  var end = 0
  for key in @keys {
    end += @counts[key]
    if position < end { return key }
  }

  panic("the position is below the total")
}

// A bundle is as large as the number of groups, so make one and fill it many times.
pub type Bundle {
  // The group that the nodes are in now.
  pub readonly home: Size = 0,
  pub readonly totals: Totals = Totals {},
  pub readonly histogram: Tally = Tally {},
  // These two count the edges that have one end outside the bundle, by that end's group.
  pub readonly targets: Tally,
  pub readonly sources: Tally,
  inner_ends: Size = 0,
}

pub fn Bundle.new(group_count: Size) -> Bundle {
  tally = Tally { counts: List.filled(group_count, Size(0)) }
  Bundle { targets: tally, sources: tally }
}

// Takes either one node, or all the nodes of a group.
pub fn Bundle.fill(edit self, network: Network, group_of: [Size], nodes: [Size]) {
  require not nodes.is_empty()

  home = group_of[nodes[0]]
  @home = home
  @totals = Totals {}
  @inner_ends = 0
  @histogram.clear()
  @targets.clear()
  @sources.clear()
  for node in nodes {
    totals = Totals.of_node(network, node)
    @totals = @totals.plus(totals)
    each_bin(network, node, bin => {
      @histogram.counts.grow_to(bin + 1, 0)
      @histogram.add(bin)
    })

    for at, neighbor in network.neighbors(node) {
      group = group_of[neighbor]
      if neighbor == node or (nodes.size > 1 and group == home) {
        @inner_ends += 1
      } else if at < totals.out_degree {
        @targets.add(group)
      } else {
        @sources.add(group)
      }
    }
  }
}

// The number of the bundle's edges that would lie inside this group, if it were there.
pub fn Bundle.edges_inside(self, group: Size) -> Size {
  @targets.counts[group] + @sources.counts[group] + @inner_ends / 2
}

// The number of the bundle's edges that a cell of the table counts while the bundle is at home.
pub fn Bundle.share_of_cell(self, direction: Direction, from: Size, to: Size) -> Size {
  if from == @home {
    if to == @home { @edges_inside(@home) } else { @targets.counts[to] }
  } else if to == @home {
    if direction is :directed { @sources.counts[from] } else { @targets.counts[from] }
  } else {
    0
  }
}
