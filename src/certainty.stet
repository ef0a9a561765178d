// How firmly each node belongs to its group, if all the other nodes stay where they are.

import ./description { Codebook }
import ./grouping { Grouping }
import ./model { Model }
import ./pins { Pins }

pub data Membership {
  node: Size,
  // The probability of the node's own group, where each group is weighted by 2^-bits.
  certainty: F64,
  // The likeliest of the other groups, and how much longer the description would be with it there.
  // In an answer, that's below -0.000001 only for a node that `min_groups` keeps alone.
  runner_up: Size,
  extra_bits: F64,
} where 0.0 <= certainty <= 1.0 and extra_bits.is_finite()

// Lists the nodes from the least certain to the most. It leaves out those that have no choice,
// because they're pinned or there's only one group.
pub fn rank_memberships(codebook: Codebook, pins: Pins, grouping: Grouping) -> List<Membership> {
  require pins.group_of.size == grouping.group_of.size
  claim is_ranking(result, pins, grouping)

  var model = Model(codebook, grouping), memberships = List<Membership>()
  for node, home in grouping.group_of {
    invariant every other in 0..grouping.group_of.size {
      memberships.count(membership => membership.node == other)
        == Int(other < node and pins.is_free(other) and grouping.group_count > 1)
    }

    if not pins.is_free(node) { continue }
    model.pick_up(codebook, [node])
    costs = List.filled_by(grouping.group_count, group => model.cost(codebook, group))
    if weigh(node, home, costs) is some(membership) { memberships.push(membership) }
  }

  // Many certainties round to 1, and the bits still tell those apart.
  memberships.sort_by(membership => (membership.certainty, membership.extra_bits))
  memberships
}

fn weigh(node: Size, home: Size, costs: [F64]) -> Membership? {
  require home < costs.size
  claim (result is none) == (costs.size == 1)
  claim if result is some(membership) {
    membership.node == node and membership.runner_up != home and membership.runner_up < costs.size
  }

  others = List.filled_by(costs.size, group => Size(group)).filter(group => group != home)
  runner_up = try others.min_by(group => costs[group])
  certainty = 1.0 / costs.sum(cost => (costs[home] - cost).exp2())
  Membership { node, certainty, runner_up, extra_bits: costs[runner_up] - costs[home] }
}

// Whether this lists just the nodes that have a choice, once each and in order.
pub spec fn is_ranking(ranked: [Membership], pins: Pins, grouping: Grouping) -> Bool {
  has_each_once = every node in 0..grouping.group_of.size {
    ranked.count(membership => membership.node == node)
      == Int(pins.is_free(node) and grouping.group_count > 1)
  }

  has_each_once and is_least_certain_first(ranked) and every membership in ranked {
    names_another_group(membership, grouping.group_of, grouping.group_count)
      and pins.is_free(membership.node)
  }
}

// Whether no node comes before one that's less certain, or as certain but cheaper to move.
pub spec fn is_least_certain_first(ranked: [Membership]) -> Bool {
  every at, later in ranked {
    every earlier in ranked[..at] {
      earlier.certainty < later.certainty
        or (earlier.certainty == later.certainty and earlier.extra_bits <= later.extra_bits)
    }
  }
}

// Whether the node exists, and its runner-up is a group that it isn't in.
pub spec fn names_another_group(
  membership: Membership,
  group_of: [Size],
  group_count: Int,
) -> Bool {
  group_of.get(membership.node) is some(home)
    and membership.runner_up != home
    and membership.runner_up < group_count
}
