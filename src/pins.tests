fn pin(node: Int, group: Str) -> Pin { Pin { node, group } }

test "groups are numbered as they're first named, and a pin may be repeated" {
  pins = Pins(4, [pin(3, "mill"), pin(0, "farm"), pin(1, "mill"), pin(0, "farm")])
  expect pins.names == ["mill", "farm"]
  expect pins.group_of == [some(1), some(0), none, some(0)]
}

expect Pins(2, [pin(2, "farm")]) fails :unknown_node(2)
expect Pins(2, [pin(-1, "farm")]) fails :unknown_node(-1)
expect Pins(2, [pin(1, "farm"), pin(1, "mill")]) fails :two_groups(1)
