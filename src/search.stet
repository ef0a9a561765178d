// Decides which numbers of groups to try, and fits each one by merges and moves.

import random { Rng }

import ./description { Codebook }
import ./grouping { Grouping }
import ./merges { merge_groups }
import ./moves { Schedule, move_nodes }
import ./pins { Pins }
import ./trials { Fit, Trials }

const settling = Schedule { warm: 3, cold: 5 }

// Tries numbers of groups from `fewest` to `most`. Those always include both limits, and the
// numbers next to the best.
pub fn search(codebook: Codebook, pins: Pins, fewest: Size, most: Size, edit rng: Rng) -> Trials {
  var grouping = shrink_to(codebook, pins, Grouping.finest(pins), most, edit rng)
  var trials = Trials(measure(codebook, grouping))
  while grouping.group_count > fewest {
    grouping = shrink(codebook, pins, grouping, fewest, edit rng)
    trials.record(measure(codebook, grouping))
  }

  while trials.next_group_count() is some(group_count) {
    start = trials.above(group_count) else panic("a gap has a fit on each side")
    trials.record(
      measure(codebook, shrink_to(codebook, pins, start.grouping, group_count, edit rng))
    )
  }

  trials
}

fn measure(codebook: Codebook, grouping: Grouping) -> Fit {
  Fit { grouping, bits: codebook.bits(grouping) }
}

fn shrink_to(
  codebook: Codebook,
  pins: Pins,
  start: Grouping,
  group_count: Size,
  edit rng: Rng,
) -> Grouping {
  var grouping = start
  while grouping.group_count > group_count {
    grouping = shrink(codebook, pins, grouping, group_count, edit rng)
  }

  grouping
}

fn shrink(
  codebook: Codebook,
  pins: Pins,
  start: Grouping,
  fewest: Size,
  edit rng: Rng,
) -> Grouping {
  merged = merge_groups(codebook, pins, start, fewest, edit rng)
  move_nodes(codebook, pins, merged, settling, edit rng)
}
