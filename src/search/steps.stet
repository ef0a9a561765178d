// The steps that the search's stages are made of, from the largest to the smallest. Each records
// every grouping that it builds in the trials.

part of search

// These were tuned on planted networks of 50 to 50,000 nodes.
const exploring_sweeps = 10
const cold_sweeps = 2
const final_sweeps = 30
const lengthy_rounds = 6

// Sweeps the pieces that so many groups were cut into, and descends to one group fewer.
fn Search.rejoin(
  self,
  edit trials: Trials,
  pieces: Grouping,
  group_count: Size,
  kind: Sweep,
  edit rng: Rng,
) {
  proved require @is_sound(trials) and @pins.hold_in(pieces.group_of)
  claim @is_sound(trials) and @loses_nothing(old trials, trials)

  start = @sweep(edit trials, pieces, kind, edit rng)
  found = @descend(start, max(@fewest, group_count - 1), kind, edit rng)
  spec earlier = trials
  for at, fit in found.fits {
    invariant trials.covers_all(found.fits[..at]) and trials.covers_all(earlier.fits)

    trials.record(fit)
  }
}

// Goes down to the most groups that are allowed, then to `lowest`, and then fills the gaps. Each
// descent has its own trials, so that an earlier, poorer fit doesn't close a gap to it.
fn Search.descend(self, start: Grouping, lowest: Size, kind: Sweep, edit rng: Rng) -> Trials {
  proved require @pins.hold_in(start.group_of)
  claim @is_sound(result)
  claim covers_all_measured(result) and @measures_all_built() and @has_considered(start)

  var trials = Trials()
  @consider(edit trials, start)
  highest = @merge_with_sweeps(edit trials, start, @most, kind, edit rng)
  _ = @merge_with_sweeps(edit trials, highest, lowest, kind, edit rng)
  @fill_gaps(edit trials, kind, edit rng)
  trials
}

fn Search.fill_gaps_and_cool(self, edit trials: Trials, edit rng: Rng) {
  proved require @is_sound(trials)
  claim @is_sound(trials) and @loses_nothing(old trials, trials)
  claim Search.cool_best called

  @fill_gaps(edit trials, :warm, edit rng)
  @cool_best(edit trials, edit rng)
}

// Tries more numbers of groups, until those next to the best have been tried.
fn Search.fill_gaps(self, edit trials: Trials, kind: Sweep, edit rng: Rng) {
  proved require @is_sound(trials)
  claim @is_sound(trials) and @loses_nothing(old trials, trials)
  claim trials.next_group_count() is none

  while trials.next_group_count() is some(group_count) {
    invariant @is_sound(trials) and @loses_nothing(old trials, trials)

    start = trials.above(group_count) else panic("a gap has a fit on each side")
    _ = @merge_with_sweeps(edit trials, start.grouping, group_count, kind, edit rng)
  }
}

// Gives the best fit some more cold sweeps.
fn Search.cool_best(self, edit trials: Trials, edit rng: Rng) {
  proved require @is_sound(trials)
  claim @is_sound(trials) and @loses_nothing(old trials, trials)

  schedule = Schedule { sweeps: final_sweeps }
  cooled = move_nodes(@codebook, @pins, trials.best().grouping, schedule, edit rng)
  @consider(edit trials, cooled)
}

// Makes rounds of merges until there are `count` groups, with sweeps after each.
fn Search.merge_with_sweeps(
  self,
  edit trials: Trials,
  start: Grouping,
  count: Size,
  kind: Sweep,
  edit rng: Rng,
) -> Grouping {
  proved require @is_sound(trials) and @pins.hold_in(start.group_of)
  claim @is_sound(trials) and @loses_nothing(old trials, trials)
  claim @pins.hold_in(result.group_of)

  var grouping = start
  while grouping.group_count > count {
    invariant @is_sound(trials) and @loses_nothing(old trials, trials)

    grouping = merge_groups(@codebook, @pins, grouping, count, edit rng)
    @consider(edit trials, grouping)

    // While the table has more cells than there are edges, hot sweeps are slow and find little.
    is_sparse =
      grouping.group_count * grouping.group_count > @codebook.network.described_edges().size
    if not (kind is :hot and is_sparse) { grouping = @sweep(edit trials, grouping, kind, edit rng) }
  }

  grouping
}

fn Search.merge_without_sweeps(
  self,
  edit trials: Trials,
  start: Grouping,
  count: Size,
  edit rng: Rng,
) -> Grouping {
  proved require @is_sound(trials) and @pins.hold_in(start.group_of)
  claim @is_sound(trials) and @loses_nothing(old trials, trials)
  claim @pins.hold_in(result.group_of)

  var grouping = start
  while grouping.group_count > count {
    invariant @is_sound(trials) and @loses_nothing(old trials, trials)

    grouping = merge_groups(@codebook, @pins, grouping, count, edit rng)
    @consider(edit trials, grouping)
  }

  grouping
}

// Makes each of these cuts in the pieces that the last one left.
fn Search.cut(self, edit trials: Trials, start: Grouping, cuts: [Cut], edit rng: Rng) -> Grouping {
  proved require @is_sound(trials) and @pins.hold_in(start.group_of)
  claim @is_sound(trials) and @loses_nothing(old trials, trials)
  claim @pins.hold_in(result.group_of)

  var grouping = start
  for cut in cuts {
    invariant @is_sound(trials) and @loses_nothing(old trials, trials)

    grouping = cut_groups(@codebook, @pins, grouping, cut, edit rng)
    @consider(edit trials, grouping)
  }

  grouping
}

// Makes many rounds of hot sweeps, which tiers that are nearly alike need to drift apart.
fn Search.sweep_at_length(self, edit trials: Trials, start: Grouping, edit rng: Rng) -> Grouping {
  proved require @is_sound(trials) and @pins.hold_in(start.group_of)
  claim @is_sound(trials) and @loses_nothing(old trials, trials)
  claim @pins.hold_in(result.group_of)

  var grouping = start
  for _ in 0..lengthy_rounds {
    invariant @is_sound(trials) and @loses_nothing(old trials, trials)

    grouping = @sweep(edit trials, grouping, :hot, edit rng)
  }

  grouping
}

// Makes a round of sweeps that ends cold, and then moves the names. The sweeps explore, so the
// result may be longer than the start.
fn Search.sweep(
  self,
  edit trials: Trials,
  start: Grouping,
  kind: Sweep,
  edit rng: Rng,
) -> Grouping {
  proved require @is_sound(trials) and @pins.hold_in(start.group_of)
  claim @is_sound(trials) and @loses_nothing(old trials, trials)
  claim @pins.hold_in(result.group_of)

  schedule = Schedule { kind, sweeps: exploring_sweeps, then_cold: cold_sweeps }
  swept = move_nodes(@codebook, @pins, start, schedule, edit rng)
  @consider(edit trials, swept)
  if @pins.names.is_empty() { return swept }

  renamed = move_names(@codebook, @pins, swept, edit rng)
  @consider(edit trials, renamed)
  renamed
}

// Records a grouping, if the limits allow it as an answer.
fn Search.consider(self, edit trials: Trials, grouping: Grouping) {
  proved require @is_sound(trials) and @pins.hold_in(grouping.group_of)
  claim @is_sound(trials) and @has_considered(grouping)
  claim covers_all_measured(trials) and trials.covers_all(old trials.fits)

  if @allows(grouping) { trials.record(@measure(grouping)) }
}

fn Search.allows(self, grouping: Grouping) -> Bool { @fewest <= grouping.group_count <= @most }

fn Search.measure(self, grouping: Grouping) -> Fit {
  claim result.grouping == grouping and @codebook.measures(grouping, result.bits)

  Fit { grouping, bits: @codebook.bits(grouping) }
}
