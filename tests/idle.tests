// Answers with idle nodes, which may be set aside.

import roles {
  Direction, GroupLimitError, Membership, Network, Options, Pin, PinError, Roles, Trial,
}

import /src/samples { Small, SmallNode, pin, small_size, with_drawn_amounts }

import ./helpers { Name, amounts_of, cell, chain, found, market }

const idle_aside = Options { set_idle_aside: true }

fn Roles.lengths(self) -> List<(Size, Text)> {
  @tried.map(trial => (trial.group_count, trial.bits.to_fixed(4)))
}

fn nodes_in(first: Int, last: Int) -> List<Int> {
  List.filled_by(last - first + 1, at => first + at)
}

// Ten of its 50 nodes are idle, and they lie before, between and after the two sides.
fn quiet_market() -> Network {
  edges = nodes_in(5, 12).flat_map(from => nodes_in(15, 46).map(to => (from, to)))
  Network(:directed, 50, edges)
}

// Copies a network, and gives each of `old_nodes` the number that `new_nodes` has in its position.
fn renumbered(network: Network, node_count: Int, old_nodes: [Int], new_nodes: [Int]) -> Network {
  numbers = Map.of_pairs(List.filled_by(old_nodes.size, at => (old_nodes[at], new_nodes[at])))
  rows = network.rows() else {
    edges = network.edges.map(((from, to)) => (numbers[from], numbers[to]))
    return Network(network.direction, node_count, edges)
  }

  moved = rows.map(((from, to, amount)) => (numbers[from], numbers[to], amount))
  Network.with_amounts(network.direction, node_count, moved)
}

// The names in the order that the pins first give them.
fn names_of(pins: [Pin]) -> List<Text> { Set.of(pins.map(pinned => pinned.group)).keys() }

// The first answer had these pins, and set idle nodes aside. `kept` has its number for each node of
// the second, which had no idle nodes.
fn expect_same_but_for_idle(roles: Roles, pins: [Pin], plain: Roles, kept: [Int]) {
  names = names_of(pins)
  idle_names = names.size - plain.names.size
  numbers = List.filled_by(plain.group_count, group => {
    name = plain.names.get(group) else return Size(group + idle_names)
    names.find(name) else panic("no name is made up")
  })

  var groups = List.filled(roles.group_of.size, Size(plain.group_count + idle_names))
  for pinned in pins {
    groups[pinned.node] = names.find(pinned.group) else panic("it's a name")
  }

  for at, node in kept { groups[node] = numbers[plain.group_of[at]] }
  expect roles.group_of == groups and roles.names == names

  has_idle_group = groups.has(plain.group_count + idle_names)
  idle_groups = idle_names + Int(has_idle_group)
  expect roles.group_count == plain.group_count + idle_groups
  expect roles.idle_group == if has_idle_group { Size.of(roles.group_count - 1) } else { none }

  expect roles.bits == plain.bits
  expect roles.tried.map(trial => (trial.group_count - idle_groups, trial.bits))
    == plain.tried.map(trial => (Int(trial.group_count), trial.bits))
  expect roles.least_certain == plain.least_certain.map(doubt => Membership {
    ..doubt,
    node: kept[doubt.node],
    runner_up: numbers[doubt.runner_up],
  })

  for from in 0..roles.group_count {
    for to in 0..roles.group_count {
      if numbers.find(from) is some(source) and numbers.find(to) is some(target) {
        expect roles.links.between(from, to) == plain.links.between(source, target)
        expect plain.amounts is none or cell(roles, from, to) == cell(plain, source, target)
      } else {
        expect roles.links.between(from, to) == 0
        amounts = plain.amounts else continue
        expect cell(roles, from, to) == (0, 0, amounts.band_starts.map(_ => 0))
      }
    }
  }
}

test "idle nodes have the last group, and aren't described or ranked" {
  roles = found(quiet_market(), idle_aside)
  expect roles.group_count == 3 and roles.bits.to_fixed(4) == "387.2085"
  expect roles.members(0) == nodes_in(5, 12) and roles.members(1) == nodes_in(15, 46)
  expect roles.idle_group == 2 and roles.members(2) == [0, 1, 2, 3, 4, 13, 14, 47, 48, 49]

  table = List.filled_by(3, from => List.filled_by(3, to => roles.links.between(from, to)))
  expect table == [[0, 256, 0], [0, 0, 0], [0, 0, 0]]
  expect roles.lengths().first() == (2, "407.0556") and roles.lengths().last() == (41, "1233.2905")
  expect roles.least_certain.map(membership => Int(membership.node)).sorted()
    == nodes_in(5, 12) + nodes_in(15, 46)
}

test "idle nodes join a role unless they're set aside" {
  roles = found(quiet_market())
  expect roles.group_count == 2 and roles.bits.to_fixed(4) == "422.0998"
  expect roles.members(0) == nodes_in(0, 4) + nodes_in(13, 49) and roles.idle_group is none
}

test "the idle group counts against the limits" {
  roles = found(quiet_market(), Options { ..idle_aside, max_groups: 2 })
  expect roles.members(0) == nodes_in(5, 12) + nodes_in(15, 46) and roles.idle_group == 1
  expect roles.links.between(0, 0) == 256 and roles.bits.to_fixed(4) == "407.0556"
  expect roles.least_certain.is_empty()

  unmet = each(Options { ..idle_aside, max_groups: 1 }, Options { ..idle_aside, min_groups: 42 })
  expect found(quiet_market(), unmet) fails GroupLimitError { fewest: 2, most: 41 }
}

test "a node with only a loop isn't idle" {
  roles = found(Network(:undirected, 4, [(1, 1), (2, 3)]), idle_aside)
  expect roles.group_of == [1, 0, 0, 0] and roles.idle_group == 1
  expect roles.links.between(0, 0) == 2 and roles.least_certain.is_empty()
  expect roles.lengths() == [(2, "6.7549"), (3, "7.7549"), (4, "8.5622")]
}

test "the idle group has no name and no amounts, and pins keep the caller's numbers" {
  edges = [(0, 1, 1000), (0, 2, 1000), (0, 4, 10), (0, 5, 10), (0, 7, 1000)]
  pins = [pin(0, "seller"), pin(1, "large"), pin(2, "large"), pin(4, "small"), pin(5, "small")]
  roles = found(Network.with_amounts(:directed, 8, edges), Options { ..idle_aside, pins })
  expect roles.group_count == 4 and roles.lengths() == [(4, "28.3135"), (5, "33.4890")]
  expect roles.names == ["seller", "large", "small"]
  expect roles.idle_group == 3 and roles.members(3) == [3, 6]
  expect amounts_of(roles).band_starts == [10, 640]
  expect cell(roles, 0, 1) == (3, 3000, [0, 3]) and cell(roles, 0, 3) == (0, 0, [0, 0])

  [doubt] = roles.least_certain else panic("only one node has a choice")
  expect doubt.node == 7 and roles.group_of[7] == 1 and doubt.runner_up == 2
  expect doubt.certainty.to_fixed(4) == "0.7310"
}

test "with no edges, the idle group is the only one" {
  network = each(Network(:directed, 3, []), Network.with_amounts(:undirected, 3, []))
  roles = found(network, idle_aside)
  expect roles.group_of == [0, 0, 0] and roles.idle_group == 0 and roles.bits == 0.0
  expect roles.tried == [Trial { group_count: 1, bits: 0.0 }] and roles.least_certain.is_empty()

  unmet = each(Options { ..idle_aside, min_groups: 2 }, Options { ..idle_aside, max_groups: 0 })
  expect found(network, unmet) fails GroupLimitError { fewest: 1, most: 1 }
}

test "without idle nodes there's no idle group, and none counts against the limits" {
  network = each(market(8, 40), Network(:directed, 0, []))
  options = Options { max_groups: each(1, 2) }
  expect found(network, Options { ..options, set_idle_aside: true }) == found(network, options)
}

test "a pinned idle node stays with its name, and a name with only those counts as a group" {
  // The idle supplier is pinned before the one that deals, or after it.
  (dormant, idle_supplier, first, second) = each((0, 1, 1, 5), (49, 0, 5, 0))
  pins = [pin(dormant, "dormant"), pin(first, "supplier"), pin(second, "supplier")]
  unpinned = [0, 1, 2, 3, 4, 13, 14, 47, 48, 49].filter(node => pins.all(held => held.node != node))
  options = Options { ..idle_aside, pins }
  roles = found(quiet_market(), options)
  expect roles.group_count == 4 and roles.bits.to_fixed(4) == "387.2085"
  expect roles.names == ["dormant", "supplier"] and roles.members(0) == [dormant]
  expect roles.members(1) == [idle_supplier] + nodes_in(5, 12)
    and roles.members(2) == nodes_in(15, 46)
  expect roles.idle_group == 3 and roles.members(3) == unpinned

  table = List.filled_by(4, from => List.filled_by(4, to => roles.links.between(from, to)))
  expect table == [[0, 0, 0, 0], [0, 0, 256, 0], [0, 0, 0, 0], [0, 0, 0, 0]]
  expect roles.lengths().first() == (3, "407.0556") and roles.lengths().last() == (42, "1233.2905")
  expect roles.least_certain.map(membership => Int(membership.node)).sorted()
    == nodes_in(6, 12) + nodes_in(15, 46)
  expect roles.least_certain.all(membership => membership.runner_up is 1 | 2)

  expect found(quiet_market(), Options { ..options, max_groups: 2 }) fails GroupLimitError {
    fewest: 3,
    most: 42,
  }

  lumped = found(quiet_market(), Options { ..options, max_groups: 3 })
  expect lumped.members(1) == [idle_supplier] + nodes_in(5, 12) + nodes_in(15, 46)
  expect lumped.least_certain.is_empty()
}

test "with no edges, each name is a group, and the nodes with no pin are the idle group" {
  network = Network(:undirected, 3, [])
  options = Options { ..idle_aside, pins: [pin(0, "a"), pin(1, "b"), pin(2, "a")] }
  roles = found(network, options)
  expect roles.group_of == [0, 1, 0] and roles.idle_group is none and roles.least_certain.is_empty()
  expect roles.tried == [Trial { group_count: 2, bits: 0.0 }]
  expect found(network, Options { ..options, min_groups: 3 }) fails GroupLimitError {
    fewest: 2,
    most: 2,
  }

  unpinned = found(network, Options { ..idle_aside, pins: options.pins[..2] })
  expect unpinned.group_of == [0, 1, 2] and unpinned.idle_group == 2
}

test "nodes that min_groups keeps alone are ranked among the groups that have edges" {
  options = Options { ..idle_aside, pins: [pin(3, "dormant")], min_groups: 5 }
  roles = found(Network(:undirected, 5, [(1, 2), (2, 4)]), options)
  expect roles.group_of == [4, 1, 2, 0, 3] and roles.idle_group == 4
  expect roles.bits.to_fixed(4) == "8.5622"

  ranked = roles.least_certain
  expect ranked.map(
    doubt => (doubt.node, doubt.certainty.to_fixed(4), doubt.extra_bits.to_fixed(4))
  ) == [(1, "0.3000", "-0.8074"), (4, "0.3000", "-0.8074"), (2, "0.4615", "0.7776")]
  expect ranked[0].runner_up == roles.group_of[4] and ranked[1].runner_up == roles.group_of[1]
}

test "a ledger's tables follow the caller's order of names, though idle nodes gave it" {
  rows = [(1, 2, 5), (2, 1, 5), (2, 4, 40), (4, 4, 39)]
  pins = [pin(0, "mill"), pin(5, "dormant"), pin(1, "farm"), pin(2, "mill"), pin(4, "mill")]
  roles = found(Network.with_amounts(:undirected, 6, rows), Options { ..idle_aside, pins })
  expect roles.names == ["mill", "dormant", "farm"] and roles.group_of == [0, 2, 0, 3, 0, 1]
  expect roles.idle_group == 3 and roles.bits.to_fixed(4) == "14.9837"
  expect amounts_of(roles).band_starts == [10, 40]
  for from in 0..4 {
    for to in 0..4 {
      expect cell(roles, from, to) == match (from, to) {
        (0, 0) => (2, 79, [1, 1])
        (0, 2) | (2, 0) => (2, 10, [1, 0])
        else => (0, 0, [0, 0])
      }
    }
  }
}

test "a bad pin is refused by the caller's number, though nodes are set aside" {
  stray = Options { ..idle_aside, pins: [pin(50, "a")] }
  torn = Options { ..idle_aside, pins: [pin(48, "a"), pin(48, "b")] }
  expect found(quiet_market(), stray) fails PinError.unknown_node(50)
  expect found(quiet_market(), torn) fails PinError.two_groups(48)
}

test "setting idle nodes aside is like taking them and their pins out by hand" (
  small: Small,
  names: [Name?; small_size],
  limits: (SmallNode, SmallNode)?,
  seed: u32,
) {
  network = each(small.network(), small.with_amounts())
  kept = nodes_in(0, small_size - 1)
    .filter(node => network.edges.any(((from, to)) => from == node or to == node))
  by_hand = renumbered(network, kept.size, kept, nodes_in(0, kept.size - 1))

  // Spreading the nodes out lists more idle ones, before, between and after them.
  stride = each(1, 3)
  spread = kept.map(node => stride * node + stride / 2)
  listed = renumbered(network, stride * small_size, kept, spread)

  var options = idle_aside, plain_options = Options {}
  for node, pinned in names {
    name = pinned else continue
    options.pins.push(pin(stride * node + stride / 2, name.name))
    if kept.find(node) is some(at) { plain_options.pins.push(pin(at, name.name)) }
  }

  idle_pins = options.pins.size - plain_options.pins.size
  idle_groups = names_of(options.pins).size
    - names_of(plain_options.pins).size
    + Int(kept.size + idle_pins < listed.node_count)

  if limits is some((least, more)) {
    options = Options {
      ..options,
      min_groups: least + idle_groups,
      max_groups: least + more + idle_groups,
    }

    plain_options = Options { ..plain_options, min_groups: least, max_groups: least + more }
  }

  plain = found(by_hand, plain_options, seed) catch GroupLimitError(range) {
    (fewest, most) = (range.fewest + idle_groups, range.most + idle_groups)
    expect found(listed, options, seed) fails GroupLimitError(error)
      and error == GroupLimitError { fewest, most }
    return
  }

  expect_same_but_for_idle(found(listed, options, seed), options.pins, plain, spread)
}

test "listing or pinning idle nodes changes nothing for the others, in a network with roles" {
  bare = chain(each(Direction.all))
  network = each(bare, with_drawn_amounts(bare))
  spread = nodes_in(0, 59).map(node => node * node)
  listed = renumbered(network, each(3482, 5000), nodes_in(0, 59), spread)
  seed = each(1..=3)
  expect_same_but_for_idle(found(listed, idle_aside, seed), [], found(network, seed: seed), spread)

  // The pins on idle nodes add a name, and give the others in another order.
  plain = found(network, Options { pins: [pin(0, "farm"), pin(2, "shop")] }, seed)
  pins = [pin(2, "shop"), pin(3, "dormant"), pin(0, "farm"), pin(4, "shop"), pin(5, "farm")]
  expect_same_but_for_idle(found(listed, Options { ..idle_aside, pins }, seed), pins, plain, spread)
}
