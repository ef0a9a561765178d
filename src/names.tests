import ./pins { Pin }
import ./samples { Small, grouped, planted, planted_roles, small_size }

test "each name goes to its pinned node's role, wherever the names began" {
  network = planted(:directed, 3, 20, [(0, 1, 120), (1, 2, 120), (2, 0, 120)])
  pins = Pins(60, List.filled_by(each(1, 2, 3), node => Pin { node, group: "{node}" }))
  order = each([0, 1, 2], [0, 2, 1], [1, 0, 2], [1, 2, 0], [2, 0, 1], [2, 1, 0])
  labels = List.filled_by(60, node => pins.group_of[node] else Size(order[node % 3]))
  var rng = random.new(1)
  moved = move_names(Codebook(network), pins, Grouping(labels, pins), edit rng)
  expect moved.group_of == planted_roles(3, 20)
}

test "moving names keeps every group and its free nodes, and never lengthens the description" (
  small: Small,
  is_pinned: [Bool; small_size],
  seed: u32,
) {
  network = each(small.network(), small.with_amounts())
  codebook = Codebook(network)
  nodes = List.filled_by(small_size, node => Int(node))
  requested = nodes.map(node => Pin { node, group: "{small.labels[node]}" })
  pins = Pins(small_size, requested.filter(pin => is_pinned[pin.node]))
  labels = small.labels.map(label => Size(pins.names.find("{label}") else (small_size + label)))
  start = Grouping(labels, pins)

  var rng = random.new(seed)
  moved = move_names(codebook, pins, start, edit rng)
  free = nodes.filter(node => not is_pinned[node])
  expect moved.group_count == start.group_count
  expect grouped(free.map(node => moved.group_of[node])) == grouped(free.map(node => labels[node]))
  expect codebook.bits(moved) <= codebook.bits(start) + 1e-9
}
