// The terms for claims about nodes that are set aside, and why a search's claims still hold once
// those nodes are back. It has no code.

part of idle

pub spec fn is_idle(edges: [(Int, Int)], node: Int) -> Bool {
  every edge in edges { edge.0 != node and edge.1 != node }
}

pub spec fn is_kept(network: Network, set_idle_aside: Bool, node: Int) -> Bool {
  not (set_idle_aside and is_idle(network.edges, node))
}

// Whether the kept nodes are in more than one group.
pub spec fn keeps_two_groups(network: Network, set_idle_aside: Bool, group_of: [Size]) -> Bool {
  any node, group in group_of {
    any other, other_group in group_of {
      group != other_group
        and is_kept(network, set_idle_aside, node)
        and is_kept(network, set_idle_aside, other)
    }
  }
}

// Whether the layout has just the caller's pins, and keeps just the nodes that it should.
pub spec fn Layout.is_for(self, network: Network, requested: [Pin], set_idle_aside: Bool) -> Bool {
  @roster.index_of.size == network.node_count
    and @pins.are_just(requested)
    and every node, kept in @roster.index_of {
      (kept is not none) == is_kept(network, set_idle_aside, node)
    }
}

// Whether each kept node is pinned just as the caller pinned it, with each name under a number of
// its own.
spec fn renames(numbers: [Size], kept_pins: Pins, pins: Pins, roster: Roster) -> Bool {
  are_distinct = every group, number in numbers {
    number < pins.names.size and every other in 0..group { numbers[other] != number }
  }

  are_distinct
    and kept_pins.group_of.size == roster.kept_nodes.size
    and every index, node in roster.kept_nodes {
      node < pins.group_of.size and match kept_pins.group_of[index] {
        some(group) => group < numbers.size and pins.group_of[node] == some(numbers[group])
        none => pins.group_of[node] is none
      }
    }
}

// Whether `whole` has these groups under the answer's numbers, and those with no name are no
// larger.
spec fn Layout.widens_grouping(self, grouping: Grouping, whole: Grouping) -> Bool {
  fits = @kept_pins.hold_in(grouping.group_of)
    and @pins.hold_in(whole.group_of)
    and @name_numbers.size <= grouping.group_count
    and whole.group_count == grouping.group_count + @aside_group_count()

  keeps_sizes = every group in @name_numbers.size..grouping.group_count {
    whole.group_of.count(other => other == group + @aside_names)
      == grouping.group_of.count(other => other == group)
  }

  fits and keeps_sizes and every index, node in @roster.kept_nodes {
    whole.group_of[node] == @widen_group(grouping.group_of[index])
  }
}

spec fn Layout.widens_trial(self, trial: Trial, widened: Trial) -> Bool {
  widened.group_count == trial.group_count + @aside_group_count() and widened.bits == trial.bits
}

spec fn Layout.widens_ranking(self, ranked: [Membership], widened: [Membership]) -> Bool {
  keeps_counts = every node, kept in @roster.index_of {
    widened.count(membership => membership.node == node)
      == if kept is some(index) { ranked.count(membership => membership.node == index) } else { 0 }
  }

  keeps_counts and widened.size == ranked.size and every at, membership in widened {
    @roster.kept_nodes.get(ranked[at].node) == some(membership.node)
      and membership.runner_up == @widen_group(ranked[at].runner_up)
      and membership.certainty == ranked[at].certainty
      and membership.extra_bits == ranked[at].extra_bits
  }
}

// Whether no move would save over a millionth of a bit, except by emptying a group that's forced.
spec fn only_forced_would_move(ranked: [Membership], group_of: [Size], is_forced: Bool) -> Bool {
  every membership in ranked {
    membership.extra_bits >= -0.000001
      or (is_forced
        and group_of.get(membership.node) is some(home)
        and group_of.count(group => group == home) == 1)
  }
}

// What a search claims of its groups and its ranking still holds once they're widened. `is_forced`
// says that the caller's limit allows no fewer groups.
pub proof fn Layout.carries_claims_over(
  self,
  network: Network,
  requested: [Pin],
  set_idle_aside: Bool,
  grouping: Grouping,
  ranked: [Membership],
  whole: Grouping,
  widened: [Membership],
  is_forced: Bool,
) {
  require @is_for(network, requested, set_idle_aside), @widens_grouping(grouping, whole)
  require is_ranking(ranked, @kept_pins, grouping), @widens_ranking(ranked, widened)
  require only_forced_would_move(ranked, grouping.group_of, is_forced)
  require every membership in ranked {
    membership.extra_bits >= -0.000001 or grouping.group_of[membership.node] >= @name_numbers.size
  }

  // A node that's kept never gets a name that only nodes that are set aside were pinned to.
  claim every node, group in whole.group_of {
    if group < @pins.names.size and is_kept(network, set_idle_aside, node) {
      any pin in requested {
        is_kept(network, set_idle_aside, pin.node) and whole.group_of[pin.node] == group
      }
    }
  } by {
    spec kept = grouping.group_of[@roster.index_of[node] else 0]
    prove kept < @name_numbers.size and group == @name_numbers[kept]
    prove @kept_pins.group_of.has(some(kept))
  }

  // Each runner-up has a node that's kept.
  claim every at, membership in widened {
    names_another_group(membership, whole.group_of, whole.group_count)
      and any node, group in whole.group_of {
        group == membership.runner_up and is_kept(network, set_idle_aside, node)
      }
  } by {
    prove grouping.group_of.has(ranked[at].runner_up)
  }

  // Each kept node that has a choice is ranked once.
  claim every node in 0..network.node_count {
    widened.count(membership => membership.node == node) == Int(
      keeps_two_groups(network, set_idle_aside, whole.group_of)
        and requested.all(pin => pin.node != node)
        and is_kept(network, set_idle_aside, node)
    )
  } by {
    @counts_kept_groups(network, requested, set_idle_aside, grouping, whole)
    if @roster.index_of[node] is some(index) {
      prove @kept_pins.is_free(index) == @pins.is_free(node)
    }
  }

  claim only_forced_would_move(widened, whole.group_of, is_forced) by {
    @leaves_alone(grouping, ranked, whole, widened, is_forced)
  }
}

proof fn Layout.counts_kept_groups(
  self,
  network: Network,
  requested: [Pin],
  set_idle_aside: Bool,
  grouping: Grouping,
  whole: Grouping,
) {
  require @is_for(network, requested, set_idle_aside), @widens_grouping(grouping, whole)
  claim keeps_two_groups(network, set_idle_aside, whole.group_of) == (grouping.group_count > 1)

  if grouping.group_count > 1 { prove grouping.group_of.has(0) and grouping.group_of.has(1) }
}

// A node that's alone in a group with no name is still alone once the others are back.
proof fn Layout.leaves_alone(
  self,
  grouping: Grouping,
  ranked: [Membership],
  whole: Grouping,
  widened: [Membership],
  is_forced: Bool,
) {
  require @widens_grouping(grouping, whole), @widens_ranking(ranked, widened)
  require only_forced_would_move(ranked, grouping.group_of, is_forced)
  require every membership in ranked {
    membership.extra_bits >= -0.000001 or grouping.group_of[membership.node] >= @name_numbers.size
  }

  claim only_forced_would_move(widened, whole.group_of, is_forced)

  prove every at, membership in widened {
    if membership.extra_bits < -0.000001 {
      is_forced
        and whole.group_of.get(membership.node) is some(home)
        and whole.group_of.count(group => group == home) == 1
    }
  } by {
    prove ranked[at].extra_bits < -0.000001
    spec home = grouping.group_of[ranked[at].node]
    prove grouping.group_of.count(group => group == home) == 1
    prove @name_numbers.size <= home < grouping.group_count
    prove whole.group_of[membership.node] == home + @aside_names
    prove whole.group_of.count(group => group == home + @aside_names) == 1
  }
}
