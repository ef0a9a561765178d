// A division of the nodes into groups that are numbered from 0.

import ./layout { Layout }
import ./pins { Pins }
import ./roster { kept_among }

pub type Grouping { pub readonly group_of: List<Size>, pub readonly group_count: Size }
  claim every group in @group_of { group < @group_count }
  claim every group in 0..@group_count { @group_of.has(group) }

// Groups the nodes that have the same label. Named groups keep their numbers, and the rest follow
// in the order of their first nodes.
pub fn Grouping.new(labels: [Size], pins: Pins) -> Grouping {
  proved require pins.hold_in(labels)
  claim pins.hold_in(result.group_of)

  var numbers = Map<Size, Size>(), group_of = List<Size>(), group_count = pins.names.size
  for label in labels {
    invariant every _, number in numbers { number < group_count }
    invariant every group in pins.names.size..group_count { group_of.has(group) }

    group = if label < pins.names.size { label } else { numbers.get(label) else group_count }
    if group == group_count {
      numbers[label] = group
      group_count += 1
    }

    group_of.push(group)
  }

  Grouping { group_of, group_count }
}

// Gives each node that isn't pinned a group of its own.
pub fn Grouping.finest(pins: Pins) -> Grouping {
  claim pins.hold_in(result.group_of)

  labels = List.filled_by(
    pins.group_of.size,
    node => pins.group_of[node] else Size(pins.names.size + node),
  )
  Grouping(labels, pins)
}

// Turns a search's grouping into the answer's. A node that was set aside goes where it's pinned, or
// else to the idle group, which is the last.
pub fn Grouping.widen(self, layout: Layout) -> Grouping {
  proved require layout.kept_pins.hold_in(@group_of) and layout.numbers.size <= @group_count
  claim @widens_to(layout, result)
  claim layout.roster.leaves_any_out() or result.group_of == @group_of
  claim every node in 0..result.group_of.size { result.group_of[node] == @widened(layout, node) }

  var group_of = List<Size>()
  for node in 0..layout.roster.place_of.size {
    invariant group_of.size == node
    invariant every earlier, group in group_of { group == @widened(layout, earlier) }
    invariant every group in layout.numbers.size..@group_count {
      group_of.count(other => other == group + layout.idle_names)
        == @group_of[..kept_among(layout.roster.place_of[..node])].count(other => other == group)
    }

    group_of.push(@widened(layout, node))
  }

  prove layout.pins.hold_in(group_of)
  prove every group in 0..layout.pins.names.size { group_of.has(group) }
  prove every group in layout.pins.names.size..@group_count + layout.idle_names {
    group_of.has(group)
  } by {
    prove @group_of.has(group - layout.idle_names)
    prove @group_of.count(other => other == group - layout.idle_names) > 0
  }

  prove if layout.has_idle_group { group_of.has(@group_count + layout.idle_names) }
  Grouping { group_of, group_count: @group_count + layout.idle_group_count() }
}

fn Grouping.widened(self, layout: Layout, node: Size) -> Size {
  if layout.roster.place_of[node] is some(place) { return layout.number(@group_of[place]) }
  layout.pins.group_of[node] else Size(@group_count + layout.idle_names)
}

// Whether `whole` has these groups under the layout's numbers, and those with no name are no
// larger.
pub spec fn Grouping.widens_to(self, layout: Layout, whole: Grouping) -> Bool {
  fits = layout.kept_pins.hold_in(@group_of)
    and layout.pins.hold_in(whole.group_of)
    and layout.numbers.size <= @group_count
    and whole.group_count == @group_count + layout.idle_group_count()

  keeps_sizes = every group in layout.numbers.size..@group_count {
    whole.group_of.count(other => other == group + layout.idle_names)
      == @group_of.count(other => other == group)
  }

  fits and keeps_sizes and every place, node in layout.roster.nodes {
    whole.group_of[node] == layout.number(@group_of[place])
  }
}

pub fn Grouping.sizes(self) -> List<Size> {
  claim result.size == @group_count
  claim every group, size in result { size == @group_of.count(other => other == group) }

  var sizes = List.filled(@group_count, Size(0))
  for group in @group_of { sizes[group] += 1 }
  sizes
}

// Returns the nodes of each group, in rising order.
pub fn Grouping.members(self) -> List<List<Size>> {
  claim result.size == @group_count
  claim every group, nodes in result {
    every node in nodes { @group_of.get(node) == some(group) }
  }

  var members = List.filled(@group_count, List<Size>())
  for node, group in @group_of { members[group].push(node) }
  members
}
