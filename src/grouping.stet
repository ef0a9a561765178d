// A division of the nodes into groups that are numbered from 0.

import ./pins { Pins }

pub type Grouping { pub readonly group_of: List<Size>, pub readonly group_count: Size }
  claim every group in @group_of { group < @group_count }
  claim every group in 0..@group_count { @group_of.has(group) }

// Groups the nodes that have the same label. Named groups keep their numbers, and the rest follow
// in the order of their first nodes.
pub fn Grouping.new(labels: [Size], pins: Pins) -> Grouping {
  proved require pins.hold_in(labels)
  claim pins.hold_in(result.group_of)

  var numbers = Map<Size, Size>(), group_of = List<Size>(), group_count = pins.names.size
  for label in labels {
    invariant every _, number in numbers { number < group_count }
    invariant every group in pins.names.size..group_count { group_of.has(group) }

    group = if label < pins.names.size { label } else { numbers.get(label) else group_count }
    if group == group_count {
      numbers[label] = group
      group_count += 1
    }

    group_of.push(group)
  }

  Grouping { group_of, group_count }
}

// Gives each node that isn't pinned a group of its own.
pub fn Grouping.finest(pins: Pins) -> Grouping {
  claim pins.hold_in(result.group_of)

  labels = List.filled_by(
    pins.group_of.size,
    node => pins.group_of[node] else Size(pins.names.size + node),
  )
  Grouping(labels, pins)
}

// Takes groups that are already numbered as they should be.
pub fn Grouping.as_numbered(take group_of: List<Size>, group_count: Size) -> Grouping {
  proved require every group in group_of { group < group_count }
  proved require every group in 0..group_count { group_of.has(group) }
  claim result.group_of == old group_of and result.group_count == group_count

  Grouping { group_of, group_count }
}

pub fn Grouping.sizes(self) -> List<Size> {
  claim result.size == @group_count
  claim every group, size in result { size == @group_of.count(other => other == group) }

  var sizes = List.filled(@group_count, Size(0))
  for group in @group_of { sizes[group] += 1 }
  sizes
}

// Returns the nodes of each group, in rising order.
pub fn Grouping.members(self) -> List<List<Size>> {
  claim result.size == @group_count
  claim every group, nodes in result {
    every node in nodes { @group_of.get(node) == some(group) }
  }

  var members = List.filled(@group_count, List<Size>())
  for node, group in @group_of { members[group].push(node) }
  members
}
