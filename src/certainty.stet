// How firmly each node belongs to its group, if all the other nodes stay where they are.

import ./bundle { Bundle }
import ./description { Codebook }
import ./grouping { Grouping }
import ./model { Model }
import ./pins { Pins }

pub data Membership {
  node: Size,
  // The probability of the node's own group, where each group is weighted by 2^-bits.
  certainty: F64,
  // The likeliest of the other groups, and how much longer the description would be with it there.
  // That's negative if the search left a better move unmade, as it must to keep `min_groups`.
  runner_up: Size,
  extra_bits: F64,
}

// Lists the nodes from the least certain to the most. It leaves out those that have no choice,
// because they're pinned or there's only one group.
pub fn rank_memberships(codebook: Codebook, pins: Pins, grouping: Grouping) -> List<Membership> {
  model = Model(codebook, grouping)
  var bundle = Bundle(grouping.group_count), memberships = List<Membership>()
  for node, home in grouping.group_of {
    if not pins.is_free(node) { continue }
    bundle.fill(codebook.network, grouping.group_of, [node])
    costs = List.filled_by(grouping.group_count, group => model.cost(codebook, bundle, group))
    if weigh(node, home, costs) is some(membership) { memberships.push(membership) }
  }

  // Many certainties round to 1, and the bits still tell those apart.
  memberships.sort_by(membership => (membership.certainty, membership.extra_bits))
  memberships
}

fn weigh(node: Size, home: Size, costs: [F64]) -> Membership? {
  others = List.filled_by(costs.size, group => Size(group)).filter(group => group != home)
  runner_up = try others.min_by(group => costs[group])
  certainty = 1.0 / costs.sum(cost => (costs[home] - cost).exp2())
  Membership { node, certainty, runner_up, extra_bits: costs[runner_up] - costs[home] }
}
