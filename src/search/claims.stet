// The terms that the search's claims use, and a lemma about them.

part of search

// Whether every fit keeps the pins and the limits, and has the length of its own groups.
pub spec fn Search.is_sound(self, trials: Trials) -> Bool {
  every fit in trials.fits {
    @pins.hold_in(fit.grouping.group_of)
      and @allows(fit.grouping)
      and @codebook.measures(fit.grouping, fit.bits)
  }
}

// Whether a node's best move would save next to nothing, or leave too few groups.
pub spec fn Search.may_stay(self, grouping: Grouping, membership: Membership) -> Bool {
  membership.extra_bits >= -negligible_bits
    or (grouping.group_count <= @fewest
      and grouping.group_of.count(group => group == grouping.group_of[membership.node]) == 1)
}

// A ranked node that's alone has a group with no name, so the pins would allow one group fewer.
pub proof fn Search.only_limit_keeps_alone(self, best: Grouping, ranked: [Membership]) {
  require @pins.hold_in(best.group_of), @fewest <= best.group_count, is_ranking(ranked, @pins, best)
  require every membership in ranked { @may_stay(best, membership) }
  claim every membership in ranked {
    membership.extra_bits >= -negligible_bits
      or (best.group_count == @fewest
        and @fewest > max(@pins.names.size, 1)
        and best.group_of[membership.node] >= @pins.names.size
        and best.group_of.count(group => group == best.group_of[membership.node]) == 1)
  }

  @pins.accompany_free_nodes(best.group_of)
}

// Whether the trials still account for what they held, and for all that the call has built since.
spec fn Search.loses_nothing(self, earlier: Trials, trials: Trials) -> Bool {
  trials.covers_all(earlier.fits) and covers_all_measured(trials) and @measures_all_built()
}

// Whether the trials account for every length that the call has worked out, in any of its helpers.
spec fn covers_all_measured(trials: Trials) -> Bool {
  every Codebook.bits(_, grouping) returned bits { trials.covers(grouping.group_count, bits) }
}

// Whether the call has measured every grouping that it built, unless the limits rule that one out.
spec fn Search.measures_all_built(self) -> Bool {
  after Grouping.new returned built { @has_considered(built) }
}

spec fn Search.has_considered(self, grouping: Grouping) -> Bool {
  not @allows(grouping) or Codebook.bits(_, grouping) returned _
}
