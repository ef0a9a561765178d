import ./pins { Pin }

test "nodes share a group exactly when they share a label" (labels: List<Size>) {
  grouping = Grouping(labels, Pins.empty(labels.size))
  members = grouping.members()
  for node, label in labels {
    for other, other_label in labels {
      expect members[grouping.group_of[node]].has(other) == (label == other_label)
    }
  }
}

test "named groups come first" {
  pins = Pins(4, [Pin { node: 2, group: "mill" }])
  expect Grouping([9, 0, 0, 4], pins).members() == [[1, 2], [0], [3]]
  expect Grouping.finest(pins).group_of == [1, 2, 0, 3]
}
