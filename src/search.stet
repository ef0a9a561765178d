// Decides which numbers of groups to try, and fits each one by merges and moves.

import random { Rng }

import ./certainty { Membership, is_ranking, rank_memberships }
import ./cuts { Cut, cut_groups }
import ./description { Codebook }
import ./grouping { Grouping }
import ./merges { merge_groups }
import ./moves { Schedule, Sweep, move_nodes, move_to_runners_up }
import ./names { move_names }
import ./pins { Pins }
import ./trials { Fit, Trials }

// These were tuned on planted networks of 50 to 50,000 nodes.
const exploring_sweeps = 10
const cold_sweeps = 2
const final_sweeps = 30
const stirring_rounds = 6

// A sifting's pieces are merged until they're this many more than the groups that they came from.
// Warm sweeps among more are slow, and can melt a small network's roles.
const max_sifted_pieces = 12

// A chain that has folded leaves no more groups than this.
const max_folded_groups = 4

// The cuts that take out small pieces. Knots are told best while the groups are still whole.
const sieves: List<Cut> = [:clubs, :knots, :degree_classes]

// The retries take turns to look for these.
table Goal    | cut: Cut    | kind: Sweep {
  cores       | :above_mean | :warm
  other_roles | :at_random  | :hot
}

pub data Search {
  codebook: read Codebook,
  pins: read Pins,
  // The limits on the number of groups. The pins have to allow every number between them.
  fewest: Size,
  most: Size,
}

// Merges down from a group for each node. It then splits the best groups and merges down again,
// until `patience` such retries in a row have gained next to nothing. Then it sifts them for small
// roles, with the same patience. Both limits are always tried, and so are the numbers next to the
// best.
pub fn Search.run(self, patience: Size, edit rng: Rng) -> Trials {
  claim @is_sound(result)
  claim covers_all_measured(result)
  claim @measures_all_built()
  claim Search.polish called

  var trials = @descend(Grouping.finest(@pins), @fewest, :hot, edit rng)
  var retries = 0, misses = 0
  while misses < patience {
    invariant covers_all_measured(trials) and @measures_all_built()

    before = trials.best().bits
    @retry(edit trials, Goal.all[retries % Goal.all.size], edit rng)
    retries += 1
    misses = if is_progress(before, trials.best().bits) { 0 } else { misses + 1 }
  }

  @tidy(edit trials, edit rng)
  prove covers_all_measured(trials) and @measures_all_built()
  @seek_small_roles(edit trials, patience, edit rng)
  trials
}

// This comes last, since it's against the large roles that a small one stands out.
fn Search.seek_small_roles(self, edit trials: Trials, patience: Size, edit rng: Rng) {
  proved require @is_sound(trials)
  claim @is_sound(trials) and @loses_nothing(old trials, trials)

  var misses = 0
  while misses < patience {
    invariant @is_sound(trials) and @loses_nothing(old trials, trials)

    before = trials.best().bits
    @sift(edit trials, edit rng)
    prove @loses_nothing(old trials, trials)
    if trials.best().grouping.group_count <= max_folded_groups { @unfold(edit trials, edit rng) }
    prove @loses_nothing(old trials, trials)
    if trials.best().bits < before { @tidy(edit trials, edit rng) }
    misses = if is_progress(before, trials.best().bits) { 0 } else { misses + 1 }
  }
}

fn Search.tidy(self, edit trials: Trials, edit rng: Rng) {
  proved require @is_sound(trials)
  claim @is_sound(trials) and @loses_nothing(old trials, trials)
  claim Search.polish called

  @fill_gaps(edit trials, :warm, edit rng)
  @polish(edit trials, edit rng)
}

// Sweeps skip a node that's alone, and may price only a sample of the groups. So this ranks the
// best fit's nodes, which prices every move, and makes the better moves until the limits allow no
// more. It returns the last ranking, which can be slow to repeat.
pub fn Search.finish(self, edit trials: Trials, edit rng: Rng) -> List<Membership> {
  proved require @is_sound(trials)
  claim @is_sound(trials) and @loses_nothing(old trials, trials)
  claim trials.next_group_count() is none
  claim rank_memberships(_, _, trials.best().grouping) returned result
  claim is_ranking(result, @pins, trials.best().grouping)
  claim every membership in result { @may_stay(trials.best().grouping, membership) }

  loop {
    invariant @is_sound(trials) and @loses_nothing(old trials, trials)

    // The moves may have left fewer groups, with a new gap beside them.
    @fill_gaps(edit trials, :warm, edit rng)
    best = trials.best().grouping
    ranked = rank_memberships(@codebook, @pins, best)
    misplaced = @misplaced(best, ranked)
    if misplaced.is_empty() { return ranked }
    @move_misplaced(edit trials, misplaced, edit rng)
  }
}

fn Search.move_misplaced(self, edit trials: Trials, misplaced: [Membership], edit rng: Rng) {
  proved require @is_sound(trials)
  proved require every membership in misplaced { @pins.is_free(membership.node) }
  claim @is_sound(trials) and @loses_nothing(old trials, trials)

  before = trials.best().bits
  moved = move_to_runners_up(@codebook, @pins, trials.best().grouping, misplaced, @fewest)
  @consider(edit trials, moved)

  // Without a gain, `finish` would find the same moves forever.
  if trials.best().bits >= before { panic("a move that's priced as a saving is shorter") }

  // One move leads to others, and sweeps find most of those for far less than a ranking costs.
  @polish(edit trials, edit rng)
}

// A move that saves no more than this may be a tie that rounding has split.
const negligible_bits = 0.000001

// Returns the nodes that would be better off elsewhere, and that the limits allow to go.
fn Search.misplaced(self, grouping: Grouping, ranked: [Membership]) -> List<Membership> {
  claim every membership in result { ranked.has(membership) }
  claim if result.is_empty() {
    every membership in ranked { @may_stay(grouping, membership) }
  }

  sizes = grouping.sizes()
  ranked.filter(
    membership => membership.extra_bits < -negligible_bits
      and (grouping.group_count > @fewest or sizes[grouping.group_of[membership.node]] > 1)
  )
}

// Gives the best fit some more cold sweeps.
fn Search.polish(self, edit trials: Trials, edit rng: Rng) {
  proved require @is_sound(trials)
  claim @is_sound(trials) and @loses_nothing(old trials, trials)

  schedule = Schedule { sweeps: final_sweeps }
  finished = move_nodes(@codebook, @pins, trials.best().grouping, schedule, edit rng)
  @consider(edit trials, finished)
}

// A smaller gain is kept too, but in a large network there's always another to be had.
fn is_progress(before: F64, after: F64) -> Bool { before - after > max(1.0, before / 10_000.0) }

fn Search.retry(self, edit trials: Trials, goal: Goal, edit rng: Rng) {
  proved require @is_sound(trials)
  claim @is_sound(trials) and @loses_nothing(old trials, trials)

  best = trials.best().grouping
  pieces = @split(edit trials, best, goal.cut, edit rng)
  @rejoin(edit trials, pieces, best.group_count, goal.kind, edit rng)
}

// Two tiers of hubs may differ only in the small tiers that they link to. Random pieces find that
// once those have been cut from the rest by their degrees.
fn Search.unfold(self, edit trials: Trials, edit rng: Rng) {
  proved require @is_sound(trials)
  claim @is_sound(trials) and @loses_nothing(old trials, trials)

  best = trials.best().grouping
  halves = @split(edit trials, best, :above_mean, edit rng)
  pieces = @split(edit trials, halves, :at_random, edit rng)
  prove @loses_nothing(old trials, trials)
  stirred = @stir(edit trials, pieces, edit rng)
  prove @loses_nothing(old trials, trials)
  @rejoin(edit trials, stirred, best.group_count, :warm, edit rng)
}

// Tiers that are nearly alike take many hot sweeps to drift apart.
fn Search.stir(self, edit trials: Trials, start: Grouping, edit rng: Rng) -> Grouping {
  proved require @is_sound(trials) and @pins.hold_in(start.group_of)
  claim @is_sound(trials) and @loses_nothing(old trials, trials)
  claim @pins.hold_in(result.group_of)

  var grouping = start
  for _ in 0..stirring_rounds {
    invariant @is_sound(trials) and @loses_nothing(old trials, trials)

    grouping = @settle(edit trials, grouping, :hot, edit rng)
  }

  grouping
}

fn Search.split(self, edit trials: Trials, start: Grouping, cut: Cut, edit rng: Rng) -> Grouping {
  proved require @is_sound(trials) and @pins.hold_in(start.group_of)
  claim @is_sound(trials) and @loses_nothing(old trials, trials)
  claim @pins.hold_in(result.group_of)

  pieces = cut_groups(@codebook, @pins, start, cut, edit rng)
  @consider(edit trials, pieces)
  pieces
}

fn Search.sift(self, edit trials: Trials, edit rng: Rng) {
  proved require @is_sound(trials)
  claim @is_sound(trials) and @loses_nothing(old trials, trials)

  best = trials.best().grouping
  pieces = @sifted(edit trials, best, edit rng)
  fewer = @merge_to(edit trials, pieces, best.group_count + max_sifted_pieces, edit rng)
  prove @loses_nothing(old trials, trials)
  @rejoin(edit trials, fewer, best.group_count, :warm, edit rng)
}

// Uses every sieve at once, since a chain's small tiers may only pay if several come out together.
fn Search.sifted(self, edit trials: Trials, start: Grouping, edit rng: Rng) -> Grouping {
  proved require @is_sound(trials) and @pins.hold_in(start.group_of)
  claim @is_sound(trials) and @loses_nothing(old trials, trials)
  claim @pins.hold_in(result.group_of)

  var grouping = start
  for sieve in sieves {
    invariant @is_sound(trials) and @loses_nothing(old trials, trials)

    grouping = cut_groups(@codebook, @pins, grouping, sieve, edit rng)
    @consider(edit trials, grouping)
  }

  grouping
}

// Unlike `shrink_to`, it makes no sweeps.
fn Search.merge_to(
  self,
  edit trials: Trials,
  start: Grouping,
  count: Size,
  edit rng: Rng,
) -> Grouping {
  proved require @is_sound(trials) and @pins.hold_in(start.group_of)
  claim @is_sound(trials) and @loses_nothing(old trials, trials)
  claim @pins.hold_in(result.group_of)

  var grouping = start
  while grouping.group_count > count {
    invariant @is_sound(trials) and @loses_nothing(old trials, trials)

    grouping = @merge(edit trials, grouping, count, edit rng)
  }

  grouping
}

// Settles the pieces that so many groups were split into, and merges them down to one group fewer.
fn Search.rejoin(
  self,
  edit trials: Trials,
  split: Grouping,
  group_count: Size,
  kind: Sweep,
  edit rng: Rng,
) {
  proved require @is_sound(trials) and @pins.hold_in(split.group_of)
  claim @is_sound(trials) and @loses_nothing(old trials, trials)

  start = @settle(edit trials, split, kind, edit rng)
  found = @descend(start, max(@fewest, group_count - 1), kind, edit rng)
  spec earlier = trials
  for at, fit in found.fits {
    invariant trials.covers_all(found.fits[..at]) and trials.covers_all(earlier.fits)

    trials.record(fit)
  }
}

// Each descent has its own trials, so that an earlier, poorer fit doesn't close a gap to it.
fn Search.descend(self, start: Grouping, lowest: Size, kind: Sweep, edit rng: Rng) -> Trials {
  proved require @pins.hold_in(start.group_of)
  claim @is_sound(result)
  claim covers_all_measured(result) and @measures_all_built() and @has_considered(start)

  var trials = Trials()
  @consider(edit trials, start)
  highest = @shrink_to(edit trials, start, @most, kind, edit rng)
  _ = @shrink_to(edit trials, highest, lowest, kind, edit rng)
  @fill_gaps(edit trials, kind, edit rng)
  trials
}

fn Search.fill_gaps(self, edit trials: Trials, kind: Sweep, edit rng: Rng) {
  proved require @is_sound(trials)
  claim @is_sound(trials) and @loses_nothing(old trials, trials)
  claim trials.next_group_count() is none

  while trials.next_group_count() is some(group_count) {
    invariant @is_sound(trials) and @loses_nothing(old trials, trials)

    start = trials.above(group_count) else panic("a gap has a fit on each side")
    _ = @shrink_to(edit trials, start.grouping, group_count, kind, edit rng)
  }
}

fn Search.shrink_to(
  self,
  edit trials: Trials,
  start: Grouping,
  count: Size,
  kind: Sweep,
  edit rng: Rng,
) -> Grouping {
  proved require @is_sound(trials) and @pins.hold_in(start.group_of)
  claim @is_sound(trials) and @loses_nothing(old trials, trials)
  claim @pins.hold_in(result.group_of)

  var grouping = start
  while grouping.group_count > count {
    invariant @is_sound(trials) and @loses_nothing(old trials, trials)

    grouping = @shrink(edit trials, grouping, count, kind, edit rng)
  }

  grouping
}

fn Search.shrink(
  self,
  edit trials: Trials,
  start: Grouping,
  lowest: Size,
  kind: Sweep,
  edit rng: Rng,
) -> Grouping {
  proved require @is_sound(trials) and @pins.hold_in(start.group_of)
  claim @is_sound(trials) and @loses_nothing(old trials, trials)
  claim @pins.hold_in(result.group_of)

  merged = @merge(edit trials, start, lowest, edit rng)

  // While the table has more cells than there are edges, hot sweeps are slow and find little.
  is_sparse = merged.group_count * merged.group_count > @codebook.network.described_edges().size
  if kind is :hot and is_sparse { merged } else { @settle(edit trials, merged, kind, edit rng) }
}

fn Search.merge(
  self,
  edit trials: Trials,
  start: Grouping,
  lowest: Size,
  edit rng: Rng,
) -> Grouping {
  proved require @is_sound(trials) and @pins.hold_in(start.group_of)
  claim @is_sound(trials) and @loses_nothing(old trials, trials)
  claim @pins.hold_in(result.group_of)

  merged = merge_groups(@codebook, @pins, start, lowest, edit rng)
  @consider(edit trials, merged)
  merged
}

// The sweeps explore, so the result may be longer than the start.
fn Search.settle(
  self,
  edit trials: Trials,
  start: Grouping,
  kind: Sweep,
  edit rng: Rng,
) -> Grouping {
  proved require @is_sound(trials) and @pins.hold_in(start.group_of)
  claim @is_sound(trials) and @loses_nothing(old trials, trials)
  claim @pins.hold_in(result.group_of)

  schedule = Schedule { kind, sweeps: exploring_sweeps, then_cold: cold_sweeps }
  swept = move_nodes(@codebook, @pins, start, schedule, edit rng)
  @consider(edit trials, swept)
  if @pins.names.is_empty() { return swept }

  renamed = move_names(@codebook, @pins, swept, edit rng)
  @consider(edit trials, renamed)
  renamed
}

// Records a grouping, if the limits allow it as an answer.
fn Search.consider(self, edit trials: Trials, grouping: Grouping) {
  proved require @is_sound(trials) and @pins.hold_in(grouping.group_of)
  claim @is_sound(trials) and @has_considered(grouping)
  claim covers_all_measured(trials) and trials.covers_all(old trials.fits)

  if @allows(grouping) { trials.record(@measure(grouping)) }
}

fn Search.allows(self, grouping: Grouping) -> Bool { @fewest <= grouping.group_count <= @most }

fn Search.measure(self, grouping: Grouping) -> Fit {
  claim result.grouping == grouping and @codebook.measures(grouping, result.bits)

  Fit { grouping, bits: @codebook.bits(grouping) }
}

// Whether every fit keeps the pins and the limits, and has the length of its own groups.
pub spec fn Search.is_sound(self, trials: Trials) -> Bool {
  every fit in trials.fits {
    @pins.hold_in(fit.grouping.group_of)
      and @allows(fit.grouping)
      and @codebook.measures(fit.grouping, fit.bits)
  }
}

// Whether a node's best move would save next to nothing, or leave too few groups.
pub spec fn Search.may_stay(self, grouping: Grouping, membership: Membership) -> Bool {
  membership.extra_bits >= -negligible_bits
    or (grouping.group_count <= @fewest
      and grouping.group_of.count(group => group == grouping.group_of[membership.node]) == 1)
}

// A ranked node that's alone has a group with no name, so the pins would allow one group fewer.
pub proof fn Search.only_limit_keeps_alone(self, best: Grouping, ranked: [Membership]) {
  require @pins.hold_in(best.group_of), @fewest <= best.group_count, is_ranking(ranked, @pins, best)
  require every membership in ranked { @may_stay(best, membership) }
  claim every membership in ranked {
    membership.extra_bits >= -negligible_bits
      or (best.group_count == @fewest
        and @fewest > max(@pins.names.size, 1)
        and best.group_of[membership.node] >= @pins.names.size
        and best.group_of.count(group => group == best.group_of[membership.node]) == 1)
  }

  @pins.accompany_free_nodes(best.group_of)
}

// Whether the trials still account for what they held, and for all that the call has built since.
spec fn Search.loses_nothing(self, earlier: Trials, trials: Trials) -> Bool {
  trials.covers_all(earlier.fits) and covers_all_measured(trials) and @measures_all_built()
}

// Whether the trials account for every length that the call has worked out, in any of its helpers.
spec fn covers_all_measured(trials: Trials) -> Bool {
  every Codebook.bits(_, grouping) returned bits { trials.covers(grouping.group_count, bits) }
}

// Whether the call has measured every grouping that it built, unless the limits rule that one out.
spec fn Search.measures_all_built(self) -> Bool {
  after Grouping.new returned built { @has_considered(built) }
}

spec fn Search.has_considered(self, grouping: Grouping) -> Bool {
  not @allows(grouping) or Codebook.bits(_, grouping) returned _
}
