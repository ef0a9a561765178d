// Splits each group in two, since merges and moves can't part two roles that share a group.

import random { Rng }

import ./description { group_totals }
import ./grouping { Grouping }
import ./network { Network }
import ./pins { Pins }

pub type Cut =
  // Takes out the nodes whose degree is above their group's mean, which is a guess at its core.
  | by_degree
  | at_random

pub fn split_groups(
  network: Network,
  pins: Pins,
  start: Grouping,
  cut: Cut,
  edit rng: Rng,
) -> Grouping {
  proved require pins.hold_in(start.group_of)
  claim pins.hold_in(result.group_of)

  totals = group_totals(network, start)
  var labels = copy start.group_of
  for node, group in start.group_of {
    whole = totals[group]
    leaves = match cut {
      :by_degree => network.neighbors(node).size * whole.nodes > whole.out_degree + whole.in_degree
      :at_random => rng.below(2) == 1
    }

    if leaves and pins.is_free(node) { labels[node] = start.group_count + group }
  }

  Grouping(labels, pins)
}
