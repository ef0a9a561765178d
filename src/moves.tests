import ./certainty { rank_memberships }
import ./pins { Pin }
import ./samples { Small, SmallNode, grouped, planted, planted_roles, small_size }

test "sweeps keep every group, and a cold one never lengthens the description" (
  small: Small,
  seed: u32,
) {
  network = each(small.network(), small.with_amounts())
  codebook = Codebook(network)
  var rng = random.new(seed)
  warmed = move_nodes(
    codebook,
    Pins.empty(small_size),
    small.grouping(),
    Schedule { kind: :warm, sweeps: 1 },
    edit rng,
  )
  cooled = move_nodes(codebook, Pins.empty(small_size), warmed, Schedule { sweeps: 1 }, edit rng)
  expect cooled.group_count == small.grouping().group_count
  expect codebook.bits(cooled) <= codebook.bits(warmed) + 1e-9
}

test "moves to runners-up never lengthen the description, or leave too few groups" (
  small: Small,
  spare: SmallNode,
) {
  network = each(small.network(), small.with_amounts())
  codebook = Codebook(network)
  (pins, start) = (Pins.empty(small_size), small.grouping())
  fewest = max(1, start.group_count - spare)
  moved = move_to_runners_up(codebook, pins, start, rank_memberships(codebook, pins, start), fewest)
  expect moved.group_count >= fewest and codebook.bits(moved) <= codebook.bits(start) + 1e-9
}

test "a misplaced node finds its role, among few groups or many" {
  role_count = each(3, 200)
  ring = List.filled_by(role_count, role => (Int(role), (role + 1) % role_count, 60))
  network = planted(:directed, role_count, 6, ring)
  var labels = planted_roles(role_count, 6), rng = random.new(1)
  labels[role_count] = 1
  moved = move_nodes(
    Codebook(network),
    Pins.empty(labels.size),
    grouped(labels),
    Schedule { sweeps: 1 },
    edit rng,
  )
  expect moved.group_of == planted_roles(role_count, 6)
}

test "a node that's pinned in the wrong role stays there" {
  network = planted(:undirected, 2, 4, [(0, 1, 80)])
  pins = Pins(8, [Pin { node: 0, group: "buyer" }, Pin { node: 1, group: "buyer" }])
  start = Grouping([0, 0, 0, 1, 0, 1, 0, 0], pins)
  var rng = random.new(1)
  moved = move_nodes(Codebook(network), pins, start, Schedule { sweeps: 1 }, edit rng)
  expect moved.group_of == [0, 0, 0, 1, 0, 1, 0, 1]
}

test "a warm sweep takes a choice that's two bits dearer one time in five" {
  var rng = random.new(1), taken = 0
  for _ in 0..10_000 {
    dearer = 2.0 + noise(:warm, edit rng)
    if dearer < noise(:warm, edit rng) { taken += 1 }
  }

  expect 1880 < taken < 2120
}

test "hot sweeps find two roles from a start that has three nodes in ten wrong" {
  network = planted(:undirected, 2, 100, [(0, 1, 800)])
  start = grouped(List.filled_by(200, node => Size((node + Int(node >= 140)) % 2)))
  var rng = random.new(1)
  moved = move_nodes(
    Codebook(network),
    Pins.empty(200),
    start,
    Schedule { kind: :hot, sweeps: 20 },
    edit rng,
  )
  expect moved.group_of == planted_roles(2, 100)
}
