fn pin(node: Int, group: Str) -> Pin { Pin { node, group } }

fn layout_of(is_kept: [Bool], pins: [Pin]) -> Layout {
  Layout(Roster(is_kept), Pins(is_kept.size, pins), pins)
}

test "the search's names are in the order of the pins that it sees" {
  pins = [pin(0, "mill"), pin(2, "dormant"), pin(3, "farm"), pin(1, "mill")]
  layout = layout_of([false, true, false, true, true], pins)
  expect layout.kept_pins.names == ["farm", "mill"]
  expect layout.kept_pins.group_of == [some(1), some(0), none]
  expect List.filled_by(3, group => layout.number(group)) == [2, 0, 3]
  expect layout.idle_group_count() == 1 and not layout.has_idle_group
}

test "the idle group is for nodes that are set aside and have no pin" {
  layout = layout_of([false, true, false], [pin(0, "dormant")])
  expect layout.has_idle_group and layout.idle_group_count() == 2 and layout.number(0) == 1
}
