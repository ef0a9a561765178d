// Splits each group, since merges and moves can't part two roles that share a group.

import random { Rng }

import ./description { Totals, group_totals }
import ./grouping { Grouping }
import ./network { Network }
import ./pins { Pins }

pub type Cut =
  // Takes out the nodes whose degree is above their group's mean, which is a guess at its core.
  // With amounts, those whose bands are above the mean make a third piece, since a few large
  // dealers are as easily lost among the rest.
  | by_degree
  // Halves each group, or cuts it finer if there are few.
  | at_random

// A chain of tiers can fold into two groups, each with several tiers in it. Halves can't part
// those, so few groups are cut into about this many pieces in all.
const random_pieces = 16

pub fn split_groups(
  network: Network,
  pins: Pins,
  start: Grouping,
  cut: Cut,
  edit rng: Rng,
) -> Grouping {
  proved require pins.hold_in(start.group_of)
  claim pins.hold_in(result.group_of)

  totals = group_totals(network, start)
  has_large_amounts = above_mean_band(network, start, totals)
  var labels = copy start.group_of
  for node, group in start.group_of {
    whole = totals[group]
    piece = match cut {
      :by_degree if has_large_amounts[node] => 2
      :by_degree =>
        Int(network.neighbors(node).size * whole.nodes > whole.out_degree + whole.in_degree)
      :at_random => rng.below(max(2, random_pieces / start.group_count))
    }

    if pins.is_free(node) { labels[node] = piece * start.group_count + group }
  }

  Grouping(labels, pins)
}

// Returns whether each node's relations are in higher bands, on average, than its group's.
fn above_mean_band(network: Network, grouping: Grouping, totals: [Totals]) -> List<Bool> {
  if network.ledger is none { return List.filled(network.node_count, false) }
  node_sums = List.filled_by(network.node_count, node => network.neighbor_bands(node).sum())
  var group_sums = List.filled(grouping.group_count, 0)
  for node, group in grouping.group_of { group_sums[group] += node_sums[node] }
  List.filled_by(network.node_count, node => {
    group = grouping.group_of[node]
    ends = totals[group].out_degree + totals[group].in_degree
    i128(node_sums[node]) * ends > i128(group_sums[group]) * network.neighbors(node).size
  })
}
