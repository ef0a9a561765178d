// Sets idle nodes aside. Every node is either *kept* or *set aside*, and without that option
// they're all kept. A search sees only the kept nodes and their pins, so it has its own numbers for
// nodes and groups. A Layout narrows the caller's network for the search, and widens what the
// search finds.

part idle/roster, idle/widening, idle/claims

import ./certainty { Membership, is_ranking, names_another_group }
import ./grouping { Grouping }
import ./network { Network }
import ./pins { Pin, PinError, Pins, are_valid }
import ./trials { Trial, lists_neighbors }

pub type Layout {
  pub readonly roster: Roster,
  pub readonly pins: Pins,
  // The pins that the search sees. They may have fewer names, and in another order.
  pub readonly kept_pins: Pins,
  // The answer's number for each of the search's names.
  pub readonly name_numbers: List<Size>,
  // Counts the names whose pinned nodes are all set aside.
  pub readonly aside_names: Size,
  // The idle group is the one for the nodes that are set aside and have no pin.
  pub readonly has_idle_group: Bool,
}
  claim @pins.group_of.size == @roster.index_of.size
  claim @name_numbers.size == @kept_pins.names.size
    and @name_numbers.size + @aside_names == @pins.names.size
  claim renames(@name_numbers, @kept_pins, @pins, @roster)
  claim @has_idle_group
    == any node, kept in @roster.index_of { kept is none and @pins.is_free(node) }
  claim @roster.leaves_any_out() or every group, number in @name_numbers { number == group }

pub fn Layout.new(network: Network, requested: [Pin], set_idle_aside: Bool) -> Layout
    fails PinError {
  claim succeeds == are_valid(network.node_count, requested)
  claim if succeeds { result.is_for(network, requested, set_idle_aside) }

  pins = Pins(network.node_count, requested)
  roster = if set_idle_aside {
    Roster.without_idle(network)
  } else {
    Roster.of_all(network.node_count)
  }

  (kept_pins, name_numbers) = if roster.leaves_any_out() {
    narrow_pins(roster, pins, requested)
  } else {
    proof roster.keeps_numbers()
    (copy pins, List.filled_by(pins.names.size, group => Size(group)))
  }

  var has_idle_group = false
  for node, kept in roster.index_of {
    invariant has_idle_group
      == any earlier in 0..node { roster.index_of[earlier] is none and pins.is_free(earlier) }

    if kept is none and pins.is_free(node) { has_idle_group = true }
  }

  aside_names = Size(pins.names.size - name_numbers.size)
  Layout { roster, pins, kept_pins, name_numbers, aside_names, has_idle_group }
}

// The names are numbered afresh, since their order affects what a search draws.
fn narrow_pins(roster: Roster, pins: Pins, requested: [Pin]) -> (Pins, List<Size>) {
  proved require pins.group_of.size == roster.index_of.size and pins.are_just(requested)
  claim result.1.size == result.0.names.size and renames(result.1, result.0, pins, roster)

  renumbered =
    requested.filter_map(pin => roster.index_of[pin.node].map(index => Pin { ..pin, node: index }))
  kept_pins = Pins(roster.kept_nodes.size, renumbered) catch _ {
    panic("the pins have been checked")
  }

  numbers = kept_pins.names.map(name => pins.number_of(name) else panic("a pin gave the name"))
  (kept_pins, numbers)
}

// Counts the groups that have only nodes that are set aside, which the search doesn't have.
pub fn Layout.aside_group_count(self) -> Size { @aside_names + Int(@has_idle_group) }
