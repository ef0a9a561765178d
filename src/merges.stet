// Lowers the number of groups, by merging those that are most alike.

import random { Rng }

import ./candidates { Candidates }
import ./description { Codebook }
import ./grouping { Grouping }
import ./model { Model, Pricing }
import ./pins { Pins }

// With more groups than this, they're mostly scraps of roles, and a round may pile several
// together. With fewer, that can join whole roles, which sweeps can't part again.
const max_groups_to_pair = 16

// With more groups than this, a round ignores the bands. A large network takes many rounds before
// its first sweep, and chance likenesses of amounts would wear away what its links say.
const max_groups_for_bands = 4096

data Merge { group: Size, into: Size, bits: F64 }

// Makes one round of merges, which takes away up to half of the groups, but stops when only
// `fewest` are left. A named group may take in others, but is never taken away.
pub fn merge_groups(
  codebook: Codebook,
  pins: Pins,
  start: Grouping,
  fewest: Size,
  edit rng: Rng,
) -> Grouping {
  require max(1, pins.names.size) <= fewest < start.group_count
  proved require pins.hold_in(start.group_of)
  claim pins.hold_in(result.group_of)

  members = start.members()
  pricing: Pricing = if start.group_count <= max_groups_for_bands {
    :with_bands
  } else {
    :without_bands
  }

  var model = Model(codebook, start, pricing)
  var candidates = Candidates(codebook.network, model), merges = List<Merge>()
  for group in 0..start.group_count {
    invariant every merge in merges { merge.group >= pins.names.size }

    model.pick_up(codebook, members[group])
    candidates.draw(model.bundle, edit rng)
    if cheapest_merge(codebook, pins, model, candidates.groups) is some(merge) {
      merges.push(merge)
    }
  }

  merges.sort_by(merge => merge.bits)
  for merge in merges[..merges.size.ceil_div(2)] {
    if model.group_count == fewest { break }
    nodes = members[merge.group]

    // A group that has grown since it was priced waits for the next round.
    if model.size_of(merge.group) != nodes.size { continue }

    // Among few groups, so does one whose partner has changed.
    is_stale = model.size_of(merge.into) != members[merge.into].size
    if is_stale and start.group_count <= max_groups_to_pair { continue }
    model.pick_up(codebook, nodes)

    // The partner may have been merged away by now, so this follows one of its nodes.
    model.move(codebook, nodes, model.group_of[members[merge.into][0]])
  }

  Grouping(model.group_of, pins)
}

// A named group looks for a partner too, since a large role would seldom draw a small group.
// Returns none if the bundle's group and all the others are named.
fn cheapest_merge(codebook: Codebook, pins: Pins, model: Model, groups: [Size]) -> Merge? {
  claim if result is some(merge) { merge.group >= pins.names.size }

  home = model.bundle.home
  partners = groups.filter(group => group != home and max(group, home) >= pins.names.size)
  partner = try partners.min_by(group => model.cost(codebook, group))
  bits = model.cost(codebook, partner) - model.cost(codebook, home)
  if home < pins.names.size {
    Merge { group: partner, into: home, bits }
  } else {
    Merge { group: home, into: partner, bits }
  }
}
