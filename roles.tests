import random

import ./src/link_table { max_dense_groups }
import ./src/plain { plain_bands, plain_bits, recount, without_amounts }
import ./src/samples {
  Small, SmallNode, bits_of, expect_fresh_memberships, faint_ring, grouped, pin, planted,
  small_size, tangle, with_drawn_amounts,
}

fn found(network: Network, options: Options = Options {}, seed: Int = 1) -> Roles {
  var rng = random.new(seed)
  find(network, edit rng, options)
}

fn chain(direction: Direction = :directed) -> Network {
  planted(direction, 3, 20, [(0, 1, 120), (1, 2, 130)])
}

// Makes each move that the options allow, and measures from scratch. It doesn't read the ranking.
fn expect_no_better_move(network: Network, options: Options, roles: Roles) {
  codebook = Codebook(network)
  for node in 0..network.node_count {
    if options.pins.any(pinned => pinned.node == node) { continue }
    for group in 0..roles.group_count {
      var labels = copy roles.group_of
      labels[node] = group
      moved = grouped(labels)
      expect moved.group_count < options.min_groups or codebook.bits(moved) >= roles.bits - 1e-6
    }
  }
}

fn joins(direction: Direction, a: Int, b: Int, sources: [Int], targets: [Int]) -> Bool {
  (sources.has(a) and targets.has(b))
    or (direction is :undirected and sources.has(b) and targets.has(a))
}

fn edges_between(network: Network, sources: [Int], targets: [Int]) -> Int {
  network.edges.count(((a, b)) => joins(network.direction, a, b, sources, targets))
}

type Name = farm | mill | shop
type Patience = Int where 0 <= it <= 3

test "every answer keeps the rules" (
  small: Small,
  names: [Name?; small_size],
  min_groups: SmallNode,
  spread: SmallNode?,
  patience: Patience,
  seed: u32,
) {
  network = each(small.network(), small.with_amounts())
  var options = Options {
    min_groups,
    max_groups: spread.map(more => Size(min_groups + more)),
    patience,
  }

  for node, name in names {
    if name is some(group) { options.pins.push(pin(node, group.name)) }
  }

  name_count = Name.all.count(name => names.has(name))
  allowed = List
    .filled_by(small_size, at => Int(at + 1))
    .filter(count => name_count <= count <= name_count + small_size - options.pins.size)
    .filter(count => min_groups <= count <= (options.max_groups else small_size))
  if allowed.is_empty() {
    expect found(network, options, seed) fails GroupLimitError { .. }
    return
  }

  roles = found(network, options, seed)
  groups = List.filled_by(roles.group_count, group => roles.members(group))
  expect groups.flat_map(nodes => nodes).sorted() == [0, 1, 2, 3, 4, 5, 6]
  expect groups.all(nodes => not nodes.is_empty())
  expect options.pins.all(pinned => roles.names[roles.group_of[pinned.node]] == pinned.group)

  bands = plain_bands(network)
  expect (roles.amounts is none) == (network.rows() is none)
  for from, sources in groups {
    for to, targets in groups {
      expect roles.links.between(from, to) == edges_between(network, sources, targets)
      amounts = roles.amounts else continue
      rows = small.rows().filter(((a, b, _)) => joins(small.direction, a, b, sources, targets))
      expect amounts.between(from, to) == rows.sum(row => row.2)
      expect amounts.band_starts == bands.map(((start, _)) => start)
      expect amounts.bands_between(from, to)
        == bands.map(((_, band)) => edges_between(band, sources, targets))
    }
  }

  expect roles.bits.is_near(bits_of(network, roles.group_of), 1e-9)
  expect roles.tried.has(Trial { group_count: roles.group_count, bits: roles.bits })
  expect roles.tried.all(trial => trial.bits >= roles.bits and allowed.has(trial.group_count))
  for count in allowed {
    is_owed =
      count == allowed.first() or count == allowed.last() or (count - roles.group_count).abs() == 1
    expect not is_owed or roles.tried.any(trial => trial.group_count == count)
  }

  for node, name in names {
    expect roles.least_certain.count(membership => membership.node == node)
      == Int(name is none and groups.size > 1)
  }

  expect_fresh_memberships(network, roles.group_of, roles.least_certain)
  expect_no_better_move(network, options, roles)
  expect found(network, options, seed) == roles
}

test "no move shortens an answer with many groups, and the numbers next to it were tried" {
  set_time_limit(120s)
  bare = tangle(each(Direction.all), 48)
  network = each(bare, with_drawn_amounts(bare))
  (name_count, min_groups) = each((0, 18), (2, 30), (20, 0), (18, 22))
  options = Options {
    pins: List.filled_by(name_count, at => pin(2 * at, "{at}")),
    min_groups,
    max_groups: 36,
    patience: each(0, 2),
  }

  roles = found(network, options, seed: each(1..3))
  expect_no_better_move(network, options, roles)
  for count in [roles.group_count - 1, roles.group_count + 1] {
    expect roles.tried.any(trial => trial.group_count == count)
      == (max(name_count, min_groups) <= count <= 36)
  }
}

test "the table shows the flow between tiers" {
  roles = found(chain(), seed: each(0..10))
  table = List.filled_by(3, from => List.filled_by(3, to => roles.links.between(from, to)))
  expect roles.group_count == 3 and table == [[0, 120, 0], [0, 0, 130], [0, 0, 0]]
}

fn market(supplier_count: Int, node_count: Int) -> Network {
  var edges = List<(Int, Int)>()
  for supplier in 0..supplier_count {
    for buyer in supplier_count..node_count { edges.push((supplier, buyer)) }
  }

  Network(:directed, node_count, edges)
}

test "the README's suppliers are told from their buyers" {
  roles = found(market(8, 40), Options { pins: [pin(0, "suppliers")] })
  expect roles.members(0) == [0, 1, 2, 3, 4, 5, 6, 7] and roles.links.between(0, 1) == 256
}

test "a tiny market is shorter as one group, but has its two sides if they're asked for" {
  free = found(market(4, 10))
  forced = found(market(4, 10), Options { min_groups: 2 })
  expect free.group_count == 1 and free.bits < forced.bits
  expect forced.group_count == 2 and forced.members(0) == [0, 1, 2, 3]
}

test "the certainties are for the groups returned, which pins have renumbered" {
  network = chain()
  pins = [pin(59, "shop"), pin(4, "mill"), pin(3, "mill")]
  roles = found(network, Options { pins, min_groups: each(0, 18) })
  expect roles.group_of[59] == 0 and roles.least_certain.size == 57
  expect_fresh_memberships(network, roles.group_of, roles.least_certain)
}

test "of the nodes that are wholly certain, the cheapest to move come first" {
  network = planted(each(Direction.all), 2, 10, [(0, 1, 500), (1, 0, 500)])
  ranked = found(network).least_certain
  extra_bits = ranked.map(membership => membership.extra_bits)
  expect ranked.size == 20 and ranked.all(membership => membership.certainty == 1.0)
  expect extra_bits.is_sorted() and extra_bits[0] < extra_bits[19]
}

test "one pin names a whole role" {
  roles = found(chain(), Options { pins: [pin(5, "shop")] })
  expect roles.names == ["shop"] and roles.members(0) == List.filled_by(20, at => 3 * at + 2)
}

// Each role links to the one that's `step` further around a ring, and one edge in six is a stray.
fn noisy_ring(direction: Direction, role_count: Int, role_size: Int, step: Int) -> Network {
  links = List.filled_by(role_count, role => (Int(role), (role + step) % role_count, 5 * role_size))
  ring = planted(direction, role_count, role_size, links)
  strays = planted(direction, 1, ring.node_count, [(0, 0, ring.node_count)])
  Network(direction, ring.node_count, ring.edges + strays.edges)
}

test "the group that one pinned farm names holds the farms, in a noisy network too" {
  roles = found(noisy_ring(:directed, 3, 400, 1), Options { pins: [pin(0, "farm")] })
  expect roles.members(0).count(node => node % 3 == 0) >= 390
}

test "pins that agree with an answer name its roles, and don't lengthen its description" {
  set_time_limit(120s)
  (direction, step) = each((Direction.directed, 1), (Direction.undirected, 0))
  (role_count, role_size) = each((3, 300), (8, 80), (20, 50))
  (name_count, pins_per_name) = each((1, 1), (role_count, 1), (role_count, 2))
  network = noisy_ring(direction, role_count, role_size, step)
  var options =
    each(Options {}, Options { min_groups: role_count, max_groups: role_count, patience: 0 })
  free = found(network, options)

  var rng = random.new(1)
  for group in 0..name_count {
    members = free.members(group)
    for _ in 0..pins_per_name {
      options.pins.push(pin(members[rng.below(members.size)], "{group}"))
    }
  }

  // Two searches may differ on a few doubtful nodes. One misplaced name costs over 10 bits.
  pinned = found(network, options, seed: 2)
  for group in 0..name_count {
    members = free.members(group)
    expect members.count(node => pinned.group_of[node] == group) * 10 >= members.size * 9
  }

  expect pinned.bits < free.bits + 5.0
}

test "pins win against the edges" {
  roles = found(chain(), Options { pins: [pin(0, "a"), pin(1, "a"), pin(3, "b")] })
  expect roles.group_of[0] == 0 and roles.group_of[1] == 0 and roles.group_of[3] == 1
}

test "two groups that the merges find aren't lost to one group with a longer description" {
  edges = [(6, 3), (6, 1), (0, 2)].flat_map(edge => List.filled(8, edge))
  network = Network(:directed, 7, edges)
  roles = found(network)
  expect roles.group_count > 1 and roles.bits <= bits_of(network, [0, 0, 1, 0, 0, 0, 1])
}

test "a node that's alone joins another group, if that's shorter" {
  network = Network(:directed, 8, [(1, 6), (5, 3)].flat_map(edge => List.filled(12, edge)))
  roles = found(network)
  expect roles.group_count == 2 and roles.bits.to_fixed(4) == "48.6295"
}

test "a node that only min_groups keeps alone is ranked, at what its move would save" {
  roles = found(Network(:undirected, 3, [(0, 1), (1, 2)]), Options { min_groups: 3 })
  expect roles.group_count == 3 and roles.bits.to_fixed(4) == "8.5622"
  expect roles.least_certain.map(membership => membership.node) == [0, 2, 1]
  for end in roles.least_certain[..2] {
    expect end.certainty.is_near(0.3, 1e-9) and end.extra_bits.to_fixed(4) == "-0.8074"
  }
}

test "a tie goes to fewer groups, though its two lengths are summed differently" {
  // With three groups there are 5 * 6 * 20 descriptions to choose from, and with five, 5 * 1 * 120.
  pins = [pin(0, "a"), pin(1, "b"), pin(2, "c")]
  roles = found(Network(:undirected, 5, []), Options { pins })
  expect roles.group_count == 3 and roles.bits.is_near(F64(600).log2(), 1e-9)
}

// Seed 105 was picked because its first retries for large and for small roles gain nothing, so a
// patience of 1 stops 32 bits short. A change to what the search draws may need another such seed.
test "more patience finds a shorter description" {
  hasty = found(faint_ring(), Options { patience: 1 }, seed: 105)
  patient = found(faint_ring(), Options { patience: 2 }, seed: 105)
  expect patient.bits < hasty.bits - 1.0
}

test "the number of groups can be fixed" {
  count = each(1, 2, 17, 60)
  roles = found(chain(), Options { min_groups: count, max_groups: count })
  expect roles.group_count == count and roles.tried.size == 1
}

test "an answer can have too many groups for a dense table" {
  set_time_limit(120s)
  count = max_dense_groups + 1
  bare = tangle(each(Direction.all), count + 200)
  network = each(bare, with_drawn_amounts(bare))
  pins = [pin(1200, "a"), pin(0, "b"), pin(1, "a")]
  roles = found(network, Options { pins, min_groups: count, max_groups: count, patience: 0 })
  expect roles.group_count == count and roles.least_certain.size == network.node_count - 3
  expect roles.group_of[..2] == [1, 0] and roles.group_of[1200] == 0
  expect (roles.bits - plain_bits(network, roles.group_of)).abs() < 1e-6
  amounts = roles.amounts else return
  for band, (_, relations) in plain_bands(network) {
    for (from, to), held in recount(relations, roles.group_of) {
      expect amounts.bands_between(from, to)[band] == held
    }
  }
}

test "a network with no edges is one group, and one with no nodes has none" {
  node_count = each(0, 1, 2, 2000)
  roles = found(Network(each(Direction.all), node_count, []))
  expect roles.group_count == min(node_count, 1) and roles.least_certain.is_empty()
}

test "a star has a hub and a fringe" {
  star = Network(each(Direction.all), 1201, List.filled_by(1200, leaf => (0, Int(leaf + 1))))
  roles = found(star)
  expect roles.group_count == 2 and roles.members(0) == [0]
}

expect found(chain(), Options { pins: [pin(60, "a")] }) fails PinError.unknown_node(60)
expect found(chain(), Options { min_groups: 61 }) fails GroupLimitError { fewest: 1, most: 60 }

expect found(chain(), Options {
  pins: [pin(0, "a"), pin(1, "b"), pin(2, "b")],
  max_groups: 1,
}) fails GroupLimitError { fewest: 2, most: 59 }

test "the first bad pin is refused before the limits are, and a refusal says why" {
  (options, message) = each(
    (
      Options { pins: [pin(0, "a"), pin(0, "b"), pin(9, "a")], min_groups: 7 },
      "node 0 is pinned to two different groups",
    ),
    (
      Options { pins: [pin(9, "a"), pin(0, "a"), pin(0, "b")], min_groups: 7 },
      "node 9 is pinned, but isn't in the network",
    ),
    (
      Options { min_groups: 3, max_groups: 2 },
      "min_groups and max_groups have to allow a number of groups from 1 to 3",
    ),
  )

  _ = found(Network(:directed, 3, [(0, 1)]), options) catch error {
    expect "{error}" == message
    return
  }

  panic("it's refused")
}

test "a node joins the buyers whose amounts are like its own" {
  (amount, home, runner_up) = each((1000, "large", "small"), (10, "small", "large"))
  edges = [(0, 1, 1000), (0, 2, 1000), (0, 3, 10), (0, 4, 10), (0, 5, amount)]
  pins = [pin(0, "seller"), pin(1, "large"), pin(2, "large"), pin(3, "small"), pin(4, "small")]
  roles = found(Network.with_amounts(:directed, 6, edges), Options { pins })
  expect roles.group_count == 3 and roles.bits.to_fixed(4) == "28.3135"
  expect roles.tried.map(trial => trial.bits.to_fixed(4)) == ["28.3135", "33.4890"]

  [doubt] = roles.least_certain else panic("only one node is free")
  expect roles.names[roles.group_of[5]] == home and roles.names[doubt.runner_up] == runner_up
  expect doubt.certainty.to_fixed(4) == "0.7310" and doubt.extra_bits.to_fixed(4) == "1.5850"
}

test "a network can have every band that its total allows" {
  edges = List.filled_by(30, at => (Int(at % 6), Int(at / 6), Int(1) << (2 * at)))
  network = Network.with_amounts(:directed, 6, edges)
  roles = found(network, Options { min_groups: 3 })
  expect roles.bits.is_near(plain_bits(network, roles.group_of), 1e-9)
  expect_fresh_memberships(network, roles.group_of, roles.least_certain)
}

fn Roles.ledger(self) -> Amounts { @amounts else panic("the network has amounts") }

// Returns the links, the amount and the bands' counts from one group to another.
fn Roles.cell(self, from: Int, to: Int) -> (Int, Int, List<Int>) {
  (@links.between(from, to), @ledger().between(from, to), @ledger().bands_between(from, to))
}

fn four_firms(direction: Direction) -> Network {
  edges = [(0, 2, 100), (0, 2, 300), (2, 0, 100), (1, 2, 399), (1, 3, 6400), (3, 3, 1599)]
  Network.with_amounts(direction, 4, edges)
}

fn two_pairs() -> Options {
  Options { pins: [pin(0, "a"), pin(1, "a"), pin(2, "b"), pin(3, "b")] }
}

test "a directed ledger has its links, amounts and bands between groups" {
  roles = found(four_firms(:directed), two_pairs())
  expect roles.ledger().band_starts == [100, 400, 6400]
  expect roles.cell(0, 1) == (4, 7199, [1, 1, 1]) and roles.cell(1, 0) == (1, 100, [1, 0, 0])
  expect roles.cell(1, 1) == (1, 1599, [0, 1, 0]) and roles.cell(0, 0) == (0, 0, [0, 0, 0])
  expect roles.bits.to_fixed(4) == "29.0756"

  bare = found(without_amounts(four_firms(:directed)), two_pairs())
  expect bare.bits.to_fixed(4) == "19.9988" and bare.amounts is none
}

test "an undirected ledger's tables are symmetric, and count what's inside a group once" {
  roles = found(four_firms(:undirected), two_pairs())
  expect roles.ledger().band_starts == [399, 1596, 6384]
  expect roles.cell(0, 1) == (5, 7299, [2, 0, 1]) and roles.cell(1, 0) == roles.cell(0, 1)
  expect roles.cell(1, 1) == (1, 1599, [0, 1, 0]) and roles.bits.to_fixed(4) == "23.4756"
}

test "amounts are placed and added up exactly, beyond what a float holds" {
  power = Int(4).pow(29)
  roles = found(Network.with_amounts(:directed, 4, [(0, 1, 1), (1, 2, power - 1), (2, 3, power)]))
  expect roles.ledger().band_starts == [1, power / 4, power]
  expect roles.group_count == 1 and roles.bits.to_fixed(4) == "18.0451"
  expect roles.cell(0, 0) == (3, 576_460_752_303_423_488, [1, 1, 1])
}

test "one band adds nothing to the length, and a second begins at four times the first" {
  var rows: List<(Int, Int, Int)> = [(0, 1, 10), (0, 1, 29), (1, 0, 10), (2, 3, 25)]
  one = found(Network.with_amounts(:directed, 4, rows))
  expect one.ledger().band_starts == [10]
  expect one.group_count == 1 and one.bits.to_fixed(4) == "12.1382"
  expect found(Network(:directed, 4, [(0, 1), (1, 0), (2, 3)])).bits == one.bits

  rows[1] = (0, 1, 30)
  two = found(Network.with_amounts(:directed, 4, rows))
  expect two.ledger().band_starts == [10, 40] and two.cell(0, 0) == (4, 75, [2, 1])
  expect two.group_count == 1 and two.bits.to_fixed(4) == "15.7232"
}

test "a ledger with no edges has amounts, but no bands" {
  roles = found(Network.with_amounts(:directed, 3, []))
  expect roles.group_count == 1 and roles.bits.to_fixed(4) == "1.5850"
  expect roles.ledger().band_starts.is_empty() and roles.cell(0, 0) == (0, 0, [])
  expect found(Network.with_amounts(:directed, 0, [])).ledger().group_count == 0
}

test "the unit, the order of the rows and how they're split don't change an answer" {
  var rng = random.new(each(1..=3))
  network = with_drawn_amounts(tangle(each(Direction.all), 48))
  factor = each(1, 3, 1_000_000_007)
  var rows = List<(Int, Int, Int)>()
  for (from, to, amount) in network.rows() else panic("it has amounts") {
    first = rng.between(1, amount * factor)
    for part in [first, amount * factor - first] {
      is_turned = network.direction is :undirected and rng.chance(0.5)
      if part > 0 {
        rows.push(if is_turned { (to, from, part) } else { (from, to, part) })
      }
    }
  }

  rng.shuffle(edit rows)
  options = each(Options {}, Options { pins: [pin(3, "a")], min_groups: 20, patience: 0 })
  roles = found(network, options)
  again = found(Network.with_amounts(network.direction, 48, rows), options)
  expect again.group_of == roles.group_of and again.bits == roles.bits
  expect again.tried == roles.tried and again.least_certain == roles.least_certain
  expect again.ledger().band_starts == roles.ledger().band_starts.map(start => start * factor)
}

test "the README's wholesale buyers are told from its retail ones" {
  rows = market(10, 100).edges.flat_map(((seller, buyer)) => {
    cents = if buyer < 30 { 50_000 } else { 500 }
    [(seller, buyer, cents), (seller, buyer, cents + buyer)]
  })

  roles = found(Network.with_amounts(:directed, 100, rows))
  expect roles.members(1) == List.filled_by(20, at => at + 10)
  expect roles.ledger().band_starts == [1030, 65_920]
  expect roles.cell(0, 1) == (400, 20_003_900, [0, 200]) and roles.cell(0, 2).2 == [700, 0]
}

const idle_aside = Options { set_idle_aside: true }

fn Roles.lengths(self) -> List<(Size, Text)> {
  @tried.map(trial => (trial.group_count, trial.bits.to_fixed(4)))
}

fn nodes_in(first: Int, last: Int) -> List<Int> {
  List.filled_by(last - first + 1, at => first + at)
}

// Ten of its 50 nodes are idle, and they lie before, between and after the two sides.
fn quiet_market() -> Network {
  edges = nodes_in(5, 12).flat_map(from => nodes_in(15, 46).map(to => (from, to)))
  Network(:directed, 50, edges)
}

test "idle nodes have the last group, and aren't described or ranked" {
  roles = found(quiet_market(), idle_aside)
  expect roles.group_count == 3 and roles.bits.to_fixed(4) == "387.2085"
  expect roles.members(0) == nodes_in(5, 12) and roles.members(1) == nodes_in(15, 46)
  expect roles.idle_group == 2 and roles.members(2) == [0, 1, 2, 3, 4, 13, 14, 47, 48, 49]

  table = List.filled_by(3, from => List.filled_by(3, to => roles.links.between(from, to)))
  expect table == [[0, 256, 0], [0, 0, 0], [0, 0, 0]]
  expect roles.lengths().first() == (2, "407.0556") and roles.lengths().last() == (41, "1233.2905")
  expect roles.least_certain.map(membership => Int(membership.node)).sorted()
    == nodes_in(5, 12) + nodes_in(15, 46)
}

test "idle nodes join a role unless they're set aside" {
  roles = found(quiet_market())
  expect roles.group_count == 2 and roles.bits.to_fixed(4) == "422.0998"
  expect roles.members(0) == nodes_in(0, 4) + nodes_in(13, 49) and roles.idle_group is none
}

test "the idle group counts against the limits" {
  roles = found(quiet_market(), Options { ..idle_aside, max_groups: 2 })
  expect roles.members(0) == nodes_in(5, 12) + nodes_in(15, 46) and roles.idle_group == 1
  expect roles.links.between(0, 0) == 256 and roles.bits.to_fixed(4) == "407.0556"
  expect roles.least_certain.is_empty()

  unmet = each(Options { ..idle_aside, max_groups: 1 }, Options { ..idle_aside, min_groups: 42 })
  expect found(quiet_market(), unmet) fails GroupLimitError { fewest: 2, most: 41 }
}

test "a node with only a loop isn't idle" {
  roles = found(Network(:undirected, 4, [(1, 1), (2, 3)]), idle_aside)
  expect roles.group_of == [1, 0, 0, 0] and roles.idle_group == 1
  expect roles.links.between(0, 0) == 2 and roles.least_certain.is_empty()
  expect roles.lengths() == [(2, "6.7549"), (3, "7.7549"), (4, "8.5622")]
}

test "the idle group has no name and no amounts, and pins keep the caller's numbers" {
  edges = [(0, 1, 1000), (0, 2, 1000), (0, 4, 10), (0, 5, 10), (0, 7, 1000)]
  pins = [pin(0, "seller"), pin(1, "large"), pin(2, "large"), pin(4, "small"), pin(5, "small")]
  roles = found(Network.with_amounts(:directed, 8, edges), Options { ..idle_aside, pins })
  expect roles.group_count == 4 and roles.lengths() == [(4, "28.3135"), (5, "33.4890")]
  expect roles.names == ["seller", "large", "small"]
  expect roles.idle_group == 3 and roles.members(3) == [3, 6]
  expect roles.ledger().band_starts == [10, 640]
  expect roles.cell(0, 1) == (3, 3000, [0, 3]) and roles.cell(0, 3) == (0, 0, [0, 0])

  [doubt] = roles.least_certain else panic("only one node has a choice")
  expect doubt.node == 7 and roles.group_of[7] == 1 and doubt.runner_up == 2
  expect doubt.certainty.to_fixed(4) == "0.7310"
}

test "with no edges, the idle group is the only one" {
  network = each(Network(:directed, 3, []), Network.with_amounts(:undirected, 3, []))
  roles = found(network, idle_aside)
  expect roles.group_of == [0, 0, 0] and roles.idle_group == 0 and roles.bits == 0.0
  expect roles.tried == [Trial { group_count: 1, bits: 0.0 }] and roles.least_certain.is_empty()

  unmet = each(Options { ..idle_aside, min_groups: 2 }, Options { ..idle_aside, max_groups: 0 })
  expect found(network, unmet) fails GroupLimitError { fewest: 1, most: 1 }
}

test "without idle nodes there's no idle group, and none counts against the limits" {
  network = each(market(8, 40), Network(:directed, 0, []))
  options = Options { max_groups: each(1, 2) }
  expect found(network, Options { ..options, set_idle_aside: true }) == found(network, options)
}

test "a pinned idle node stays with its name, and a name with only those counts as a group" {
  // The idle supplier is pinned before the one that deals, or after it.
  (dormant, idle_supplier, first, second) = each((0, 1, 1, 5), (49, 0, 5, 0))
  pins = [pin(dormant, "dormant"), pin(first, "supplier"), pin(second, "supplier")]
  unpinned = [0, 1, 2, 3, 4, 13, 14, 47, 48, 49].filter(node => pins.all(held => held.node != node))
  options = Options { ..idle_aside, pins }
  roles = found(quiet_market(), options)
  expect roles.group_count == 4 and roles.bits.to_fixed(4) == "387.2085"
  expect roles.names == ["dormant", "supplier"] and roles.members(0) == [dormant]
  expect roles.members(1) == [idle_supplier] + nodes_in(5, 12)
    and roles.members(2) == nodes_in(15, 46)
  expect roles.idle_group == 3 and roles.members(3) == unpinned

  table = List.filled_by(4, from => List.filled_by(4, to => roles.links.between(from, to)))
  expect table == [[0, 0, 0, 0], [0, 0, 256, 0], [0, 0, 0, 0], [0, 0, 0, 0]]
  expect roles.lengths().first() == (3, "407.0556") and roles.lengths().last() == (42, "1233.2905")
  expect roles.least_certain.map(membership => Int(membership.node)).sorted()
    == nodes_in(6, 12) + nodes_in(15, 46)
  expect roles.least_certain.all(membership => membership.runner_up is 1 | 2)

  expect found(quiet_market(), Options { ..options, max_groups: 2 }) fails GroupLimitError {
    fewest: 3,
    most: 42,
  }

  lumped = found(quiet_market(), Options { ..options, max_groups: 3 })
  expect lumped.members(1) == [idle_supplier] + nodes_in(5, 12) + nodes_in(15, 46)
  expect lumped.least_certain.is_empty()
}

test "with no edges, each name is a group, and the nodes with no pin are the idle group" {
  network = Network(:undirected, 3, [])
  options = Options { ..idle_aside, pins: [pin(0, "a"), pin(1, "b"), pin(2, "a")] }
  roles = found(network, options)
  expect roles.group_of == [0, 1, 0] and roles.idle_group is none and roles.least_certain.is_empty()
  expect roles.tried == [Trial { group_count: 2, bits: 0.0 }]
  expect found(network, Options { ..options, min_groups: 3 }) fails GroupLimitError {
    fewest: 2,
    most: 2,
  }

  unpinned = found(network, Options { ..idle_aside, pins: options.pins[..2] })
  expect unpinned.group_of == [0, 1, 2] and unpinned.idle_group == 2
}

test "nodes that min_groups keeps alone are ranked among the groups that have edges" {
  options = Options { ..idle_aside, pins: [pin(3, "dormant")], min_groups: 5 }
  roles = found(Network(:undirected, 5, [(1, 2), (2, 4)]), options)
  expect roles.group_of == [4, 1, 2, 0, 3] and roles.idle_group == 4
  expect roles.bits.to_fixed(4) == "8.5622"

  ranked = roles.least_certain
  expect ranked.map(
    doubt => (doubt.node, doubt.certainty.to_fixed(4), doubt.extra_bits.to_fixed(4))
  ) == [(1, "0.3000", "-0.8074"), (4, "0.3000", "-0.8074"), (2, "0.4615", "0.7776")]
  expect ranked[0].runner_up == roles.group_of[4] and ranked[1].runner_up == roles.group_of[1]
}

test "a ledger's tables follow the caller's order of names, though idle nodes gave it" {
  rows = [(1, 2, 5), (2, 1, 5), (2, 4, 40), (4, 4, 39)]
  pins = [pin(0, "mill"), pin(5, "dormant"), pin(1, "farm"), pin(2, "mill"), pin(4, "mill")]
  roles = found(Network.with_amounts(:undirected, 6, rows), Options { ..idle_aside, pins })
  expect roles.names == ["mill", "dormant", "farm"] and roles.group_of == [0, 2, 0, 3, 0, 1]
  expect roles.idle_group == 3 and roles.bits.to_fixed(4) == "14.9837"
  expect roles.ledger().band_starts == [10, 40]
  for from in 0..4 {
    for to in 0..4 {
      expect roles.cell(from, to) == match (from, to) {
        (0, 0) => (2, 79, [1, 1])
        (0, 2) | (2, 0) => (2, 10, [1, 0])
        else => (0, 0, [0, 0])
      }
    }
  }
}

test "a bad pin is refused by the caller's number, though nodes are set aside" {
  stray = Options { ..idle_aside, pins: [pin(50, "a")] }
  torn = Options { ..idle_aside, pins: [pin(48, "a"), pin(48, "b")] }
  expect found(quiet_market(), stray) fails PinError.unknown_node(50)
  expect found(quiet_market(), torn) fails PinError.two_groups(48)
}

// Copies a network, and gives each of `old_nodes` the number that `new_nodes` has in its position.
fn renumbered(network: Network, node_count: Int, old_nodes: [Int], new_nodes: [Int]) -> Network {
  numbers = Map.of_pairs(List.filled_by(old_nodes.size, at => (old_nodes[at], new_nodes[at])))
  rows = network.rows() else {
    edges = network.edges.map(((from, to)) => (numbers[from], numbers[to]))
    return Network(network.direction, node_count, edges)
  }

  moved = rows.map(((from, to, amount)) => (numbers[from], numbers[to], amount))
  Network.with_amounts(network.direction, node_count, moved)
}

// The names in the order that the pins first give them.
fn names_of(pins: [Pin]) -> List<Text> { Set.of(pins.map(pinned => pinned.group)).keys() }

// The first answer had these pins, and set idle nodes aside. `kept` has its number for each node of
// the second, which had no idle nodes.
fn expect_same_but_for_idle(roles: Roles, pins: [Pin], plain: Roles, kept: [Int]) {
  names = names_of(pins)
  idle_names = names.size - plain.names.size
  numbers = List.filled_by(plain.group_count, group => {
    name = plain.names.get(group) else return Size(group + idle_names)
    names.find(name) else panic("no name is made up")
  })

  var groups = List.filled(roles.group_of.size, Size(plain.group_count + idle_names))
  for pinned in pins {
    groups[pinned.node] = names.find(pinned.group) else panic("it's a name")
  }

  for at, node in kept { groups[node] = numbers[plain.group_of[at]] }
  expect roles.group_of == groups and roles.names == names

  has_idle_group = groups.has(plain.group_count + idle_names)
  idle_groups = idle_names + Int(has_idle_group)
  expect roles.group_count == plain.group_count + idle_groups
  expect roles.idle_group == if has_idle_group { Size.of(roles.group_count - 1) } else { none }

  expect roles.bits == plain.bits
  expect roles.tried.map(trial => (trial.group_count - idle_groups, trial.bits))
    == plain.tried.map(trial => (Int(trial.group_count), trial.bits))
  expect roles.least_certain == plain.least_certain.map(doubt => Membership {
    ..doubt,
    node: kept[doubt.node],
    runner_up: numbers[doubt.runner_up],
  })

  for from in 0..roles.group_count {
    for to in 0..roles.group_count {
      if numbers.find(from) is some(source) and numbers.find(to) is some(target) {
        expect roles.links.between(from, to) == plain.links.between(source, target)
        expect plain.amounts is none or roles.cell(from, to) == plain.cell(source, target)
      } else {
        expect roles.links.between(from, to) == 0
        amounts = plain.amounts else continue
        expect roles.cell(from, to) == (0, 0, amounts.band_starts.map(_ => 0))
      }
    }
  }
}

test "setting idle nodes aside is like taking them and their pins out by hand" (
  small: Small,
  names: [Name?; small_size],
  limits: (SmallNode, SmallNode)?,
  seed: u32,
) {
  network = each(small.network(), small.with_amounts())
  kept = nodes_in(0, small_size - 1)
    .filter(node => network.edges.any(((from, to)) => from == node or to == node))
  by_hand = renumbered(network, kept.size, kept, nodes_in(0, kept.size - 1))

  // Spreading the nodes out lists more idle ones, before, between and after them.
  stride = each(1, 3)
  spread = kept.map(node => stride * node + stride / 2)
  listed = renumbered(network, stride * small_size, kept, spread)

  var options = idle_aside, plain_options = Options {}
  for node, pinned in names {
    name = pinned else continue
    options.pins.push(pin(stride * node + stride / 2, name.name))
    if kept.find(node) is some(at) { plain_options.pins.push(pin(at, name.name)) }
  }

  idle_pins = options.pins.size - plain_options.pins.size
  idle_groups = names_of(options.pins).size
    - names_of(plain_options.pins).size
    + Int(kept.size + idle_pins < listed.node_count)

  if limits is some((least, more)) {
    options = Options {
      ..options,
      min_groups: least + idle_groups,
      max_groups: least + more + idle_groups,
    }

    plain_options = Options { ..plain_options, min_groups: least, max_groups: least + more }
  }

  plain = found(by_hand, plain_options, seed) catch GroupLimitError(range) {
    (fewest, most) = (range.fewest + idle_groups, range.most + idle_groups)
    expect found(listed, options, seed) fails GroupLimitError(error)
      and error == GroupLimitError { fewest, most }
    return
  }

  expect_same_but_for_idle(found(listed, options, seed), options.pins, plain, spread)
}

test "listing or pinning idle nodes changes nothing for the others, in a network with roles" {
  bare = chain(each(Direction.all))
  network = each(bare, with_drawn_amounts(bare))
  spread = nodes_in(0, 59).map(node => node * node)
  listed = renumbered(network, each(3482, 5000), nodes_in(0, 59), spread)
  seed = each(1..=3)
  expect_same_but_for_idle(found(listed, idle_aside, seed), [], found(network, seed: seed), spread)

  // The pins on idle nodes add a name, and give the others in another order.
  plain = found(network, Options { pins: [pin(0, "farm"), pin(2, "shop")] }, seed)
  pins = [pin(2, "shop"), pin(3, "dormant"), pin(0, "farm"), pin(4, "shop"), pin(5, "farm")]
  expect_same_but_for_idle(found(listed, Options { ..idle_aside, pins }, seed), pins, plain, spread)
}
