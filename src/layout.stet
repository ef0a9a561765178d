// How the groups of a search stand among those of the answer. A search sees neither the nodes that
// are set aside nor their pins, so it may have fewer names, and in another order.

import ./pins { Pin, Pins }
import ./roster { Roster }

pub type Layout {
  pub readonly roster: Roster,
  pub readonly pins: Pins,
  // The pins that the search sees, by place.
  pub readonly kept_pins: Pins,
  // The answer's number for each of the search's names.
  pub readonly numbers: List<Size>,
  // Counts the names whose pinned nodes are all set aside.
  pub readonly idle_names: Size,
  pub readonly has_idle_group: Bool,
}
  claim @pins.group_of.size == @roster.place_of.size
  claim @numbers.size == @kept_pins.names.size and @numbers.size + @idle_names == @pins.names.size
  claim renames(@numbers, @kept_pins, @pins, @roster)
  claim @has_idle_group
    == any node, kept in @roster.place_of { kept is none and @pins.is_free(node) }
  claim @roster.leaves_any_out() or every group, number in @numbers { number == group }

// `requested` is what the pins were made from.
pub fn Layout.new(take roster: Roster, take pins: Pins, requested: [Pin]) -> Layout {
  proved require pins.group_of.size == roster.place_of.size and pins.are_just(requested)
  claim identical(result.roster, old roster) and identical(result.pins, old pins)

  (kept_pins, numbers) = if roster.leaves_any_out() {
    narrow_pins(roster, pins, requested)
  } else {
    proof roster.keeps_numbers()
    (copy pins, List.filled_by(pins.names.size, group => Size(group)))
  }

  var has_idle_group = false
  for node, kept in roster.place_of {
    invariant has_idle_group
      == any earlier in 0..node { roster.place_of[earlier] is none and pins.is_free(earlier) }

    if kept is none and pins.is_free(node) { has_idle_group = true }
  }

  idle_names = Size(pins.names.size - numbers.size)
  Layout { roster, pins, kept_pins, numbers, idle_names, has_idle_group }
}

// The names are numbered afresh, since their order affects what a search draws.
fn narrow_pins(roster: Roster, pins: Pins, requested: [Pin]) -> (Pins, List<Size>) {
  proved require pins.group_of.size == roster.place_of.size and pins.are_just(requested)
  claim result.1.size == result.0.names.size and renames(result.1, result.0, pins, roster)

  placed =
    requested.filter_map(pin => roster.place_of[pin.node].map(place => Pin { ..pin, node: place }))
  kept_pins = Pins(roster.nodes.size, placed) catch _ { panic("the pins have been checked") }
  numbers = kept_pins.names.map(name => pins.number_of(name) else panic("a pin gave the name"))
  (kept_pins, numbers)
}

// Returns the answer's number for one of the search's groups.
pub fn Layout.number(self, group: Size) -> Size {
  if group < @numbers.size { @numbers[group] } else { group + @idle_names }
}

// Counts the answer's groups that the search doesn't have.
pub fn Layout.idle_group_count(self) -> Size { @idle_names + Int(@has_idle_group) }

// Whether each place is pinned just as its node is, with each name under a number of its own.
spec fn renames(numbers: [Size], kept_pins: Pins, pins: Pins, roster: Roster) -> Bool {
  are_distinct = every group, number in numbers {
    number < pins.names.size and every other in 0..group { numbers[other] != number }
  }

  are_distinct
    and kept_pins.group_of.size == roster.nodes.size
    and every place, node in roster.nodes {
      node < pins.group_of.size and match kept_pins.group_of[place] {
        some(group) => group < numbers.size and pins.group_of[node] == some(numbers[group])
        none => pins.group_of[node] is none
      }
    }
}
