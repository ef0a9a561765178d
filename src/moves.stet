// Shortens a description by moving one node at a time.

import random { Rng }

import ./candidates { Candidates }
import ./certainty { Membership }
import ./description { Codebook }
import ./grouping { Grouping }
import ./model { Model }
import ./pins { Pins }

// A cold sweep gives each node its best group. A warm one draws the group by its probability, which
// lets it out of a poor arrangement that no single move improves. A hot one does that by the edges
// alone. That's what finds roles in a large, sparse network, where warm sweeps tend to sort the
// nodes by degree and get stuck. But it dissolves a core, which warm sweeps find.
pub type Sweep = hot | warm | cold

// So many sweeps of one kind, and then some cold ones. They stop when a cold one moves no node.
pub data Schedule { kind: Sweep = :cold, sweeps: Size, then_cold: Size = 0 }

// Each sweep visits the nodes that aren't pinned, in the order that they lie in memory. It never
// changes the number of groups.
pub fn move_nodes(
  codebook: Codebook,
  pins: Pins,
  start: Grouping,
  schedule: Schedule,
  edit rng: Rng,
) -> Grouping {
  proved require pins.hold_in(start.group_of)
  claim pins.hold_in(result.group_of)

  var model = Model(codebook, start)
  var candidates = Candidates(codebook.network, model)
  for done in 0..schedule.sweeps + schedule.then_cold {
    sweep: Sweep = if done < schedule.sweeps { schedule.kind } else { :cold }
    var has_moved = false
    for node in 0..start.group_of.size {
      if not pins.is_free(node) or model.size_of(model.group_of[node]) == 1 { continue }
      model.pick_up(codebook, [node])
      candidates.draw(model.bundle, edit rng)
      group = choose_group(codebook, model, candidates.groups, sweep, edit rng)
      if group == model.bundle.home { continue }
      model.move(codebook, [node], group)
      has_moved = true
    }

    if sweep is :cold and not has_moved { break }
  }

  Grouping(model.group_of, pins)
}

// Moves each of these nodes to its runner-up, unless an earlier move has taken the gain away. A
// node that's alone goes too, while there are more than `fewest` groups.
pub fn move_to_runners_up(
  codebook: Codebook,
  pins: Pins,
  start: Grouping,
  misplaced: [Membership],
  fewest: Size,
) -> Grouping {
  proved require pins.hold_in(start.group_of)
  proved require every membership in misplaced { pins.is_free(membership.node) }
  claim pins.hold_in(result.group_of)

  var model = Model(codebook, start)
  for membership in misplaced {
    (node, group) = (membership.node, membership.runner_up)
    home = model.group_of[node]
    is_held = model.size_of(home) == 1 and model.group_count == fewest
    if is_held or model.size_of(group) == 0 { continue }
    model.pick_up(codebook, [node])
    if model.cost(codebook, group) < model.cost(codebook, home) {
      model.move(codebook, [node], group)
    }
  }

  Grouping(model.group_of, pins)
}

// Noise is slow to draw, and makes up this many bits about one time in 30,000.
const hopeless_bits = 15.0

fn choose_group(
  codebook: Codebook,
  model: Model,
  groups: [Size],
  sweep: Sweep,
  edit rng: Rng,
) -> Size {
  home = model.bundle.home
  var chosen = home
  var lowest = price(codebook, model, home, sweep) + noise(sweep, edit rng)
  for group in groups {
    if group == home { continue }
    cost = price(codebook, model, group, sweep)
    if cost > lowest + hopeless_bits { continue }
    noisy = cost + noise(sweep, edit rng)
    if noisy < lowest { (chosen, lowest) = (group, noisy) }
  }

  chosen
}

// With more groups than this, hot sweeps ignore the bands. They'd fit each cell's chance mix of
// amounts, and miss the roles in a large, sparse network.
const max_groups_for_hot_bands = 64

fn price(codebook: Codebook, model: Model, group: Size, sweep: Sweep) -> F64 {
  match sweep {
    :hot if model.group_count > max_groups_for_hot_bands =>
      model.edge_cost(codebook, group, :without_bands)
    :hot => model.edge_cost(codebook, group, :with_bands)
    :warm | :cold => model.cost(codebook, group)
  }
}

// With this Gumbel noise added to each cost, a group's chance to be lowest is in proportion to
// 2^-cost.
fn noise(sweep: Sweep, edit rng: Rng) -> F64 {
  match sweep {
    :hot | :warm => (-rng.float().ln()).log2()
    :cold => 0.0
  }
}
