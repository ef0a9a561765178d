// The plan of a search. It has four stages, which this file gives in order:
// 1. It descends by merges and sweeps from a group for each node, which finds most roles.
// 2. It retries for large roles. Each retry splits the best groups, and joins the pieces again.
// 3. It retries for small roles, which only stand out against the large ones. Each retry sifts
//    small pieces out of the best groups, and then unfolds them if they're few.
// 4. It makes the last moves of single nodes, and ranks the nodes.

part search/steps, search/claims

import random { Rng }

import ./certainty { Membership, is_ranking, rank_memberships }
import ./cuts { Cut, cut_groups }
import ./description { Codebook }
import ./grouping { Grouping }
import ./merges { merge_groups }
import ./moves { Schedule, Sweep, move_nodes, move_to_runners_up }
import ./names { move_names }
import ./pins { Pins }
import ./trials { Fit, Trials }

pub data Search {
  codebook: read Codebook,
  pins: read Pins,
  // The limits on the number of groups. The pins have to allow every number between them.
  fewest: Size,
  most: Size,
}

// Runs stages 1 to 3. Both limits are always tried, and so are the numbers next to the best.
pub fn Search.explore(self, patience: Size, edit rng: Rng) -> Trials {
  claim @is_sound(result)
  claim covers_all_measured(result)
  claim @measures_all_built()
  claim Search.cool_best called

  var trials = @descend(Grouping.finest(@pins), @fewest, :hot, edit rng)
  @retry(edit trials, :large_roles, patience, edit rng)
  @fill_gaps_and_cool(edit trials, edit rng)
  prove covers_all_measured(trials) and @measures_all_built()
  @retry(edit trials, :small_roles, patience, edit rng)
  trials
}

type Goal = large_roles | small_roles

// Retries until `patience` retries in a row have gained next to nothing.
fn Search.retry(self, edit trials: Trials, goal: Goal, patience: Size, edit rng: Rng) {
  proved require @is_sound(trials)
  claim @is_sound(trials) and @loses_nothing(old trials, trials)

  var retries = 0, misses = 0
  while misses < patience {
    invariant @is_sound(trials) and @loses_nothing(old trials, trials)

    before = trials.best().bits
    match goal {
      :large_roles => @split(edit trials, Split.all[retries % Split.all.size], edit rng)
      :small_roles => @seek_small_roles(edit trials, edit rng)
    }

    retries += 1
    misses = if is_progress(before, trials.best().bits) { 0 } else { misses + 1 }
  }
}

// A smaller gain is kept too, but in a large network there's always another to be had.
fn is_progress(before: F64, after: F64) -> Bool { before - after > max(1.0, before / 10_000.0) }

// Stage 2's retries take turns at these. The first parts roles that differ in how much they deal,
// such as a large core and its fringe, and the second those that differ only in whom they deal
// with.
table Split  | cut: Cut    | kind: Sweep {
  by_volume  | :above_mean | :warm
  by_partner | :at_random  | :hot
}

fn Search.split(self, edit trials: Trials, split: Split, edit rng: Rng) {
  proved require @is_sound(trials)
  claim @is_sound(trials) and @loses_nothing(old trials, trials)

  best = trials.best().grouping
  pieces = @cut(edit trials, best, [split.cut], edit rng)
  @rejoin(edit trials, pieces, best.group_count, split.kind, edit rng)
}

// A chain that has folded, with alternate tiers together, leaves no more groups than this.
const max_folded_groups = 4

// Makes one of stage 3's retries.
fn Search.seek_small_roles(self, edit trials: Trials, edit rng: Rng) {
  proved require @is_sound(trials)
  claim @is_sound(trials) and @loses_nothing(old trials, trials)

  before = trials.best().bits
  @sift(edit trials, edit rng)
  if trials.best().grouping.group_count <= max_folded_groups { @unfold(edit trials, edit rng) }
  prove @loses_nothing(old trials, trials)
  if trials.best().bits < before { @fill_gaps_and_cool(edit trials, edit rng) }
}

// A sifting's pieces are merged until they're this many more than the groups that they came from.
// Warm sweeps among more are slow, and can melt a small network's roles.
const max_sifted_pieces = 12

// Finds small cores, circles, clubs and tiers. It makes every cut at once, since a chain's small
// tiers may only pay if several come out together. Knots are told best while the groups are whole.
fn Search.sift(self, edit trials: Trials, edit rng: Rng) {
  proved require @is_sound(trials)
  claim @is_sound(trials) and @loses_nothing(old trials, trials)

  best = trials.best().grouping
  pieces = @cut(edit trials, best, [:clubs, :knots, :degree_classes], edit rng)
  fewer = @merge_without_sweeps(edit trials, pieces, best.group_count + max_sifted_pieces, edit rng)
  prove @loses_nothing(old trials, trials)
  @rejoin(edit trials, fewer, best.group_count, :warm, edit rng)
}

// Parts the tiers of a folded chain. Two tiers of hubs may differ only in the small tiers that they
// link to. Random pieces find that once those have been cut from the rest by their degrees.
fn Search.unfold(self, edit trials: Trials, edit rng: Rng) {
  proved require @is_sound(trials)
  claim @is_sound(trials) and @loses_nothing(old trials, trials)

  best = trials.best().grouping
  pieces = @cut(edit trials, best, [:above_mean, :at_random], edit rng)
  swept = @sweep_at_length(edit trials, pieces, edit rng)
  prove @loses_nothing(old trials, trials)
  @rejoin(edit trials, swept, best.group_count, :warm, edit rng)
}

// Stage 4. Sweeps skip a node that's alone, and may price only a sample of the groups. So this
// ranks the best fit's nodes, which prices every move, and makes the better moves until the limits
// allow no more. It returns the last ranking, which can be slow to repeat.
pub fn Search.make_last_moves(self, edit trials: Trials, edit rng: Rng) -> List<Membership> {
  proved require @is_sound(trials)
  claim @is_sound(trials) and @loses_nothing(old trials, trials)
  claim trials.next_group_count() is none
  claim rank_memberships(_, _, trials.best().grouping) returned result
  claim is_ranking(result, @pins, trials.best().grouping)
  claim every membership in result { @may_stay(trials.best().grouping, membership) }

  loop {
    invariant @is_sound(trials) and @loses_nothing(old trials, trials)

    // The moves may have left fewer groups, with a new gap beside them.
    @fill_gaps(edit trials, :warm, edit rng)
    best = trials.best().grouping
    ranked = rank_memberships(@codebook, @pins, best)
    misplaced = @misplaced(best, ranked)
    if misplaced.is_empty() { return ranked }
    @move_misplaced(edit trials, misplaced, edit rng)
  }
}

fn Search.move_misplaced(self, edit trials: Trials, misplaced: [Membership], edit rng: Rng) {
  proved require @is_sound(trials)
  proved require every membership in misplaced { @pins.is_free(membership.node) }
  claim @is_sound(trials) and @loses_nothing(old trials, trials)

  before = trials.best().bits
  moved = move_to_runners_up(@codebook, @pins, trials.best().grouping, misplaced, @fewest)
  @consider(edit trials, moved)

  // Without a gain, `make_last_moves` would find the same moves forever.
  if trials.best().bits >= before { panic("a move that's priced as a saving is shorter") }

  // One move leads to others, and sweeps find most of those for far less than a ranking costs.
  @cool_best(edit trials, edit rng)
}

// A move that saves no more than this may be a tie that rounding has split.
const negligible_bits = 0.000001

// Returns the nodes that would be better off elsewhere, and that the limits allow to go.
fn Search.misplaced(self, grouping: Grouping, ranked: [Membership]) -> List<Membership> {
  claim every membership in result { ranked.has(membership) }
  claim if result.is_empty() {
    every membership in ranked { @may_stay(grouping, membership) }
  }

  sizes = grouping.sizes()
  ranked.filter(
    membership => membership.extra_bits < -negligible_bits
      and (grouping.group_count > @fewest or sizes[grouping.group_of[membership.node]] > 1)
  )
}
