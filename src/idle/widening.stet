// Turns what a search found into the answer, which has the nodes that were set aside too.

part of idle

// A node that was set aside goes where it's pinned, or else to the idle group, which is the last.
pub fn Layout.widen_grouping(self, grouping: Grouping) -> Grouping {
  proved require @kept_pins.hold_in(grouping.group_of)
    and @name_numbers.size <= grouping.group_count
  claim @widens_grouping(grouping, result)
  claim @roster.leaves_any_out() or result.group_of == grouping.group_of
  claim every node in 0..result.group_of.size { result.group_of[node] == @group_of(grouping, node) }

  var group_of = List<Size>()
  for node in 0..@roster.index_of.size {
    invariant group_of.size == node
    invariant every earlier, group in group_of { group == @group_of(grouping, earlier) }
    invariant every group in @name_numbers.size..grouping.group_count {
      group_of.count(other => other == group + @aside_names)
        == grouping.group_of[..kept_among(@roster.index_of[..node])].count(other => other == group)
    }

    group_of.push(@group_of(grouping, node))
  }

  prove @pins.hold_in(group_of)
  prove every group in 0..@pins.names.size { group_of.has(group) }
  prove every group in @pins.names.size..grouping.group_count + @aside_names {
    group_of.has(group)
  } by {
    prove grouping.group_of.has(group - @aside_names)
    prove grouping.group_of.count(other => other == group - @aside_names) > 0
  }

  prove if @has_idle_group { group_of.has(grouping.group_count + @aside_names) }
  Grouping.as_numbered(group_of, grouping.group_count + @aside_group_count())
}

fn Layout.group_of(self, grouping: Grouping, node: Size) -> Size {
  if @roster.index_of[node] is some(index) { return @widen_group(grouping.group_of[index]) }
  @pins.group_of[node] else Size(grouping.group_count + @aside_names)
}

// Returns the answer's number for one of the search's groups.
fn Layout.widen_group(self, group: Size) -> Size {
  if group < @name_numbers.size { @name_numbers[group] } else { group + @aside_names }
}

pub fn Layout.widen_trials(self, tried: [Trial]) -> List<Trial> {
  claim result.size == tried.size
  claim every at, trial in result { @widens_trial(tried[at], trial) }
  claim every trial in tried {
    any widened in result { @widens_trial(trial, widened) }
  }

  claim every trial in tried {
    if lists_neighbors(tried, trial.group_count) {
      lists_neighbors(result, trial.group_count + @aside_group_count())
    }
  }

  tried.map(trial => Trial { ..trial, group_count: trial.group_count + @aside_group_count() })
}

pub fn Layout.widen_ranking(self, ranked: [Membership]) -> List<Membership> {
  claim @widens_ranking(ranked, result)

  ranked.map(membership => @widen_membership(membership))
}

fn Layout.widen_membership(self, membership: Membership) -> Membership {
  Membership {
    ..membership,
    node: @roster.kept_nodes[membership.node],
    runner_up: @widen_group(membership.runner_up),
  }
}
