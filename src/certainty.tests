import ./network { Network }
import ./pins { Pin }
import ./samples { Small, expect_fresh_memberships, planted, planted_roles, small_size }

test "each membership is what moving the node and measuring afresh gives" (small: Small) {
  network = each(small.network(), small.with_amounts())
  grouping = small.grouping()
  ranked = rank_memberships(Codebook(network), Pins.empty(small_size), grouping)
  nodes = ranked.map(membership => membership.node).sorted()
  expect if grouping.group_count == 1 { nodes.is_empty() } else { nodes == [0, 1, 2, 3, 4, 5, 6] }
  expect_fresh_memberships(network, grouping.group_of, ranked)
}

test "a node that deals with both sides is the least certain, unless it's pinned" {
  sides = planted(:undirected, 2, 20, [(0, 1, 200), (0, 0, 3), (1, 1, 3)])
  network = Network(:undirected, 41, sides.edges + [(40, 0), (40, 1)])
  is_pinned = each(false, true)
  pins = if is_pinned { Pins(41, [Pin { node: 40, group: "buyer" }]) } else { Pins.empty(41) }
  ranked = rank_memberships(Codebook(network), pins, Grouping(planted_roles(2, 20) + [0], pins))
  expect ranked.find_where(membership => membership.node == 40)
    == if is_pinned { none } else { some(0) }
}

// Differences that are too large for 2^bits still give a probability.
expect weigh(0, 0, [5000.0, 0.0])?.certainty == 0.0
expect weigh(0, 0, [0.0, 5000.0])?.certainty == 1.0
