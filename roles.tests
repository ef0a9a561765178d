// Checks every rule at once, on generated networks. tests/ has the cases for each part of an
// answer.

import ./src/plain { plain_bands }
import ./src/samples {
  Small, SmallNode, bits_of, expect_fresh_memberships, grouped, pin, small_size, tangle,
  with_drawn_amounts,
}
import ./tests/helpers { Name, found }

type Patience = Int where 0 <= it <= 3

// Makes each move that the options allow, and measures from scratch. It doesn't read the ranking.
fn expect_no_better_move(network: Network, options: Options, roles: Roles) {
  codebook = Codebook(network)
  for node in 0..network.node_count {
    if options.pins.any(pinned => pinned.node == node) { continue }
    for group in 0..roles.group_count {
      var labels = copy roles.group_of
      labels[node] = group
      moved = grouped(labels)
      expect moved.group_count < options.min_groups or codebook.bits(moved) >= roles.bits - 1e-6
    }
  }
}

fn joins(direction: Direction, a: Int, b: Int, sources: [Int], targets: [Int]) -> Bool {
  (sources.has(a) and targets.has(b))
    or (direction is :undirected and sources.has(b) and targets.has(a))
}

fn edges_between(network: Network, sources: [Int], targets: [Int]) -> Int {
  network.edges.count(((a, b)) => joins(network.direction, a, b, sources, targets))
}

test "every answer keeps the rules" (
  small: Small,
  names: [Name?; small_size],
  min_groups: SmallNode,
  spread: SmallNode?,
  patience: Patience,
  seed: u32,
) {
  network = each(small.network(), small.with_amounts())
  var options = Options {
    min_groups,
    max_groups: spread.map(more => Size(min_groups + more)),
    patience,
  }

  for node, name in names {
    if name is some(group) { options.pins.push(pin(node, group.name)) }
  }

  name_count = Name.all.count(name => names.has(name))
  allowed = List
    .filled_by(small_size, at => Int(at + 1))
    .filter(count => name_count <= count <= name_count + small_size - options.pins.size)
    .filter(count => min_groups <= count <= (options.max_groups else small_size))
  if allowed.is_empty() {
    expect found(network, options, seed) fails GroupLimitError { .. }
    return
  }

  roles = found(network, options, seed)
  groups = List.filled_by(roles.group_count, group => roles.members(group))
  expect groups.flat_map(nodes => nodes).sorted() == [0, 1, 2, 3, 4, 5, 6]
  expect groups.all(nodes => not nodes.is_empty())
  expect options.pins.all(pinned => roles.names[roles.group_of[pinned.node]] == pinned.group)

  bands = plain_bands(network)
  expect (roles.amounts is none) == (network.rows() is none)
  for from, sources in groups {
    for to, targets in groups {
      expect roles.links.between(from, to) == edges_between(network, sources, targets)
      amounts = roles.amounts else continue
      rows = small.rows().filter(((a, b, _)) => joins(small.direction, a, b, sources, targets))
      expect amounts.between(from, to) == rows.sum(row => row.2)
      expect amounts.band_starts == bands.map(((start, _)) => start)
      expect amounts.bands_between(from, to)
        == bands.map(((_, band)) => edges_between(band, sources, targets))
    }
  }

  expect roles.bits.is_near(bits_of(network, roles.group_of), 1e-9)
  expect roles.tried.has(Trial { group_count: roles.group_count, bits: roles.bits })
  expect roles.tried.all(trial => trial.bits >= roles.bits and allowed.has(trial.group_count))
  for count in allowed {
    is_owed =
      count == allowed.first() or count == allowed.last() or (count - roles.group_count).abs() == 1
    expect not is_owed or roles.tried.any(trial => trial.group_count == count)
  }

  for node, name in names {
    expect roles.least_certain.count(membership => membership.node == node)
      == Int(name is none and groups.size > 1)
  }

  expect_fresh_memberships(network, roles.group_of, roles.least_certain)
  expect_no_better_move(network, options, roles)
  expect found(network, options, seed) == roles
}

test "no move shortens an answer with many groups, and the numbers next to it were tried" {
  set_time_limit(120s)
  bare = tangle(each(Direction.all), 48)
  network = each(bare, with_drawn_amounts(bare))
  (name_count, min_groups) = each((0, 18), (2, 30), (20, 0), (18, 22))
  options = Options {
    pins: List.filled_by(name_count, at => pin(2 * at, "{at}")),
    min_groups,
    max_groups: 36,
    patience: each(0, 2),
  }

  roles = found(network, options, seed: each(1..3))
  expect_no_better_move(network, options, roles)
  for count in [roles.group_count - 1, roles.group_count + 1] {
    expect roles.tried.any(trial => trial.group_count == count)
      == (max(name_count, min_groups) <= count <= 36)
  }
}
