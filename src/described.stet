// What `find` claims about the nodes that aren't set aside, and why that holds. It has no code.

import ../roles { Options }

import ./certainty { Membership, is_widened, names_another_group }
import ./grouping { Grouping }
import ./layout { Layout }
import ./network { Network }
import ./roster { is_idle }

// Whether the description has this node, because it has an edge or nothing is set aside.
pub spec fn is_described(network: Network, options: Options, node: Int) -> Bool {
  not (options.set_idle_aside and is_idle(network.edges, node))
}

pub spec fn describes_two_groups(network: Network, options: Options, group_of: [Size]) -> Bool {
  any node, group in group_of {
    any other, other_group in group_of {
      group != other_group
        and is_described(network, options, node)
        and is_described(network, options, other)
    }
  }
}

// Whether the layout has just the caller's pins, and a place for just the nodes that are described.
pub spec fn is_layout_for(network: Network, options: Options, layout: Layout) -> Bool {
  layout.roster.place_of.size == network.node_count
    and layout.pins.are_just(options.pins)
    and every node, kept in layout.roster.place_of {
      (kept is not none) == is_described(network, options, node)
    }
}

pub proof fn counts_described_groups(
  network: Network,
  options: Options,
  layout: Layout,
  grouping: Grouping,
  whole: Grouping,
) {
  require is_layout_for(network, options, layout), grouping.widens_to(layout, whole)
  claim describes_two_groups(network, options, whole.group_of) == (grouping.group_count > 1)

  if grouping.group_count > 1 { prove grouping.group_of.has(0) and grouping.group_of.has(1) }
}

pub proof fn names_have_described_pins(
  network: Network,
  options: Options,
  layout: Layout,
  grouping: Grouping,
  whole: Grouping,
) {
  require is_layout_for(network, options, layout), grouping.widens_to(layout, whole)
  claim every node, group in whole.group_of {
    if group < layout.pins.names.size and is_described(network, options, node) {
      any pin in options.pins {
        is_described(network, options, pin.node) and whole.group_of[pin.node] == group
      }
    }
  } by {
    spec kept = grouping.group_of[layout.roster.place_of[node] else 0]
    prove kept < layout.numbers.size and group == layout.numbers[kept]
    prove layout.kept_pins.group_of.has(some(kept))
    spec pinned = layout.roster.nodes[layout.kept_pins.group_of.find(some(kept)) else 0]
    prove layout.pins.group_of[pinned] == some(group)
    prove is_described(network, options, pinned) and whole.group_of[pinned] == group
    prove options.pins.any(pin => pin.node == pinned)
  }
}

pub proof fn runners_up_are_described(
  network: Network,
  options: Options,
  layout: Layout,
  grouping: Grouping,
  ranked: [Membership],
  whole: Grouping,
  widened: [Membership],
) {
  require is_layout_for(network, options, layout), grouping.widens_to(layout, whole)
  require is_widened(ranked, layout, widened)
  require every membership in ranked {
    names_another_group(membership, grouping.group_of, grouping.group_count)
  }

  claim every at, membership in widened {
    names_another_group(membership, whole.group_of, whole.group_count)
      and any node, group in whole.group_of {
        group == membership.runner_up and is_described(network, options, node)
      }
  } by {
    prove grouping.group_of.has(ranked[at].runner_up)
  }
}
