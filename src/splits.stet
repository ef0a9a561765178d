// Splits each group, since merges and moves can't part two roles that share a group.

import random { Rng }

import ./description { group_totals }
import ./grouping { Grouping }
import ./network { Network }
import ./pins { Pins }

pub type Cut =
  // Takes out the nodes whose degree is above their group's mean, which is a guess at its core.
  | by_degree
  // Halves each group, or cuts it finer if there are few.
  | at_random

// A chain of tiers can fold into two groups, each with several tiers in it. Halves can't part
// those, so few groups are cut into about this many pieces in all.
const random_pieces = 16

pub fn split_groups(
  network: Network,
  pins: Pins,
  start: Grouping,
  cut: Cut,
  edit rng: Rng,
) -> Grouping {
  proved require pins.hold_in(start.group_of)
  claim pins.hold_in(result.group_of)

  totals = group_totals(network, start)
  var labels = copy start.group_of
  for node, group in start.group_of {
    whole = totals[group]
    piece = match cut {
      :by_degree =>
        Int(network.neighbors(node).size * whole.nodes > whole.out_degree + whole.in_degree)
      :at_random => rng.below(max(2, random_pieces / start.group_count))
    }

    if pins.is_free(node) { labels[node] = piece * start.group_count + group }
  }

  Grouping(labels, pins)
}
