// The groupings that a search has tried, and the choice among them.

import ./grouping { Grouping }

pub type Bits = F64 where it.is_finite()

// A number of groups that was tried, with the shortest description that was found for it.
pub data Trial { group_count: Size, bits: Bits }

pub data Fit { grouping: Grouping, bits: Bits }

// Keeps the best fit for each number of groups.
pub type Trials { pub readonly fits: List<Fit> }
  claim @fits.all_distinct(fit => fit.grouping.group_count)

pub fn Trials.new() -> Trials { Trials { fits: [] } }

pub fn Trials.record(edit self, take fit: Fit) {
  // Nothing is forgotten, except for a fit that's no better than one with as many groups.
  claim @covers(old fit.grouping.group_count, old fit.bits)
  claim @covers_all(old @fits)
  claim every kept in @fits {
    identical(kept, old fit) or any earlier in old @fits { identical(kept, earlier) }
  }

  at = @fits.find_where(kept => kept.grouping.group_count == fit.grouping.group_count) else {
    @fits.push(fit)
    return
  }

  if fit.bits < @fits[at].bits { @fits[at] = fit }
}

// Whether there's a fit with this many groups that's at least this short.
pub spec fn Trials.covers(self, group_count: Int, bits: F64) -> Bool {
  any kept in @fits {
    kept.grouping.group_count == group_count and kept.bits <= bits
  }
}

pub spec fn Trials.covers_all(self, fits: [Fit]) -> Bool {
  every fit in fits { @covers(fit.grouping.group_count, fit.bits) }
}

// Returns the fit with the shortest description. A tie goes to the one with fewer groups.
pub fn Trials.best(self) -> read Fit {
  claim @fits.has(result)
  claim every fit in @fits { result.bits <= fit.bits }
  claim every fit in @fits {
    result.bits < fit.bits or result.grouping.group_count <= fit.grouping.group_count
  }

  @fits.min_by(fit => (fit.bits, fit.grouping.group_count)) else panic("a fit has been recorded")
}

// Returns the fit with the fewest groups, among those that have more than this many.
pub fn Trials.above(self, group_count: Size) -> read Fit? {
  nearest = try @group_counts().filter(count => count > group_count).min()
  @fits.first_where(fit => fit.grouping.group_count == nearest)
}

// Returns the number of groups in the middle of the wider untried gap beside the best fit, or none
// if there's no gap on either side.
pub fn Trials.next_group_count(self) -> Size? {
  claim if result is none { @has_no_gap_beside(@best().grouping.group_count) }

  best = @best().grouping.group_count
  below = @group_counts().filter(count => count < best).max() else best
  above = @group_counts().filter(count => count > best).min() else best
  (low, high) = if above - best >= best - below { (best, above) } else { (below, best) }
  if high - low > 1 { (low + high) / 2 } else { none }
}

// Whether the next number was tried, on each side of this one where any was.
pub spec fn Trials.has_no_gap_beside(self, group_count: Int) -> Bool {
  every fit in @fits {
    any next in @fits {
      next.grouping.group_count == group_count + (fit.grouping.group_count - group_count).sign()
    }
  }
}

fn Trials.group_counts(self) -> List<Size> { @fits.map(fit => fit.grouping.group_count) }

// Lists the trials from the fewest groups to the most.
pub fn Trials.summary(self) -> List<Trial> {
  claim every fit in @fits {
    any trial in result { reports(trial, fit) }
  }

  claim every trial in result {
    any fit in @fits { reports(trial, fit) }
  }

  claim every fit in @fits {
    if @has_no_gap_beside(fit.grouping.group_count) {
      lists_neighbors(result, fit.grouping.group_count)
    }
  }

  claim every at in 1..result.size { result[at - 1].group_count < result[at].group_count }

  @fits
    .map(fit => Trial { group_count: fit.grouping.group_count, bits: fit.bits })
    .sorted_by(trial => trial.group_count)
}

spec fn reports(trial: Trial, fit: Fit) -> Bool {
  trial.group_count == fit.grouping.group_count and trial.bits == fit.bits
}

// Whether the list has the next number, on each side of this one where it has any.
pub spec fn lists_neighbors(tried: [Trial], group_count: Int) -> Bool {
  every trial in tried {
    any next in tried {
      next.group_count == group_count + (trial.group_count - group_count).sign()
    }
  }
}
