// Which groups `find` returns, and how it ranks their nodes.

import roles { Direction, Network, Options }

import /src/samples { bits_of, expect_fresh_memberships, faint_ring, pin, planted }

import ./helpers { chain, found, market }

test "the table shows the flow between tiers" {
  roles = found(chain(), seed: each(0..10))
  table = List.filled_by(3, from => List.filled_by(3, to => roles.links.between(from, to)))
  expect roles.group_count == 3 and table == [[0, 120, 0], [0, 0, 130], [0, 0, 0]]
}

test "the README's suppliers are told from their buyers" {
  roles = found(market(8, 40), Options { pins: [pin(0, "suppliers")] })
  expect roles.members(0) == [0, 1, 2, 3, 4, 5, 6, 7] and roles.links.between(0, 1) == 256
}

test "a star has a hub and a fringe" {
  star = Network(each(Direction.all), 1201, List.filled_by(1200, leaf => (0, Int(leaf + 1))))
  roles = found(star)
  expect roles.group_count == 2 and roles.members(0) == [0]
}

test "a network with no edges is one group, and one with no nodes has none" {
  node_count = each(0, 1, 2, 2000)
  roles = found(Network(each(Direction.all), node_count, []))
  expect roles.group_count == min(node_count, 1) and roles.least_certain.is_empty()
}

test "two groups that the merges find aren't lost to one group with a longer description" {
  edges = [(6, 3), (6, 1), (0, 2)].flat_map(edge => List.filled(8, edge))
  network = Network(:directed, 7, edges)
  roles = found(network)
  expect roles.group_count > 1 and roles.bits <= bits_of(network, [0, 0, 1, 0, 0, 0, 1])
}

test "a node that's alone joins another group, if that's shorter" {
  network = Network(:directed, 8, [(1, 6), (5, 3)].flat_map(edge => List.filled(12, edge)))
  roles = found(network)
  expect roles.group_count == 2 and roles.bits.to_fixed(4) == "48.6295"
}

test "a tie goes to fewer groups, though its two lengths are summed differently" {
  // With three groups there are 5 * 6 * 20 descriptions to choose from, and with five, 5 * 1 * 120.
  pins = [pin(0, "a"), pin(1, "b"), pin(2, "c")]
  roles = found(Network(:undirected, 5, []), Options { pins })
  expect roles.group_count == 3 and roles.bits.is_near(F64(600).log2(), 1e-9)
}

// Seed 105 was picked because its first retries for large and for small roles gain nothing, so a
// patience of 1 stops 32 bits short. A change to what the search draws may need another such seed.
test "more patience finds a shorter description" {
  hasty = found(faint_ring(), Options { patience: 1 }, seed: 105)
  patient = found(faint_ring(), Options { patience: 2 }, seed: 105)
  expect patient.bits < hasty.bits - 1.0
}

test "the certainties are for the groups returned, which pins have renumbered" {
  network = chain()
  pins = [pin(59, "shop"), pin(4, "mill"), pin(3, "mill")]
  roles = found(network, Options { pins, min_groups: each(0, 18) })
  expect roles.group_of[59] == 0 and roles.least_certain.size == 57
  expect_fresh_memberships(network, roles.group_of, roles.least_certain)
}

test "of the nodes that are wholly certain, the cheapest to move come first" {
  network = planted(each(Direction.all), 2, 10, [(0, 1, 500), (1, 0, 500)])
  ranked = found(network).least_certain
  extra_bits = ranked.map(membership => membership.extra_bits)
  expect ranked.size == 20 and ranked.all(membership => membership.certainty == 1.0)
  expect extra_bits.is_sorted() and extra_bits[0] < extra_bits[19]
}

test "a node that only min_groups keeps alone is ranked, at what its move would save" {
  roles = found(Network(:undirected, 3, [(0, 1), (1, 2)]), Options { min_groups: 3 })
  expect roles.group_count == 3 and roles.bits.to_fixed(4) == "8.5622"
  expect roles.least_certain.map(membership => membership.node) == [0, 2, 1]
  for end in roles.least_certain[..2] {
    expect end.certainty.is_near(0.3, 1e-9) and end.extra_bits.to_fixed(4) == "-0.8074"
  }
}
