import ./samples { pin }

test "groups are numbered as they're first named, and a pin may be repeated" {
  pins = Pins(4, [pin(3, "mill"), pin(0, "farm"), pin(1, "mill"), pin(0, "farm")])
  expect pins.names == ["mill", "farm"]
  expect pins.group_of == [some(1), some(0), none, some(0)]
}

expect Pins(2, [pin(2, "farm")]) fails :unknown_node(2)
expect Pins(2, [pin(-1, "farm")]) fails :unknown_node(-1)
expect Pins(2, [pin(1, "farm"), pin(1, "mill")]) fails :two_groups(1)

// Searching the names for each pin would take minutes.
test "half a million names are read in time" {
  count = 500_000
  pins = Pins(count, List.filled_by(count, node => pin(node, "firm {node}")))
  expect pins.names.size == count and pins.group_of[count - 1] == count - 1
}
