// Shortens a description by moving one node at a time, without changing the number of groups.

import random { Rng }

import ./bundle { Bundle }
import ./candidates { Candidates }
import ./description { Codebook }
import ./grouping { Grouping }
import ./model { Model }
import ./pins { Pins }

// A warm sweep draws each node's group by its probability, which lets it out of a poor arrangement
// that no single move improves. A cold sweep takes the best group.
type Sweep = warm | cold

// How many sweeps of each kind to make. The cold ones come last, and stop once no node moves.
pub data Schedule { warm: Size, cold: Size }

// Each sweep visits the nodes that aren't pinned, in a random order.
pub fn move_nodes(
  codebook: Codebook,
  pins: Pins,
  start: Grouping,
  schedule: Schedule,
  edit rng: Rng,
) -> Grouping {
  proved require pins.hold_in(start.group_of)
  claim pins.hold_in(result.group_of)

  var model = Model(codebook, start), bundle = Bundle(start.group_count)
  var candidates = Candidates(codebook.network, start)
  var order = List.filled_by(start.group_of.size, node => Size(node))
  rng.shuffle(edit order)
  for done in 0..schedule.warm + schedule.cold {
    sweep: Sweep = if done < schedule.warm { :warm } else { :cold }
    var has_moved = false
    for node in order {
      if not pins.is_free(node) or model.size_of(model.group_of[node]) == 1 { continue }
      bundle.fill(codebook.network, model.group_of, [node])
      candidates.draw(bundle, edit rng)
      group = choose_group(codebook, model, bundle, candidates.groups, sweep, edit rng)
      if group == bundle.home { continue }
      model.move(codebook, [node], bundle, group)
      has_moved = true
    }

    if sweep is :cold and not has_moved { break }
  }

  Grouping(model.group_of, pins)
}

fn choose_group(
  codebook: Codebook,
  model: Model,
  bundle: Bundle,
  groups: [Size],
  sweep: Sweep,
  edit rng: Rng,
) -> Size {
  var chosen = bundle.home
  var lowest = model.cost(codebook, bundle, bundle.home) + noise(sweep, edit rng)
  for group in groups {
    if group == bundle.home { continue }
    cost = model.cost(codebook, bundle, group) + noise(sweep, edit rng)
    if cost < lowest { (chosen, lowest) = (group, cost) }
  }

  chosen
}

// With this Gumbel noise added to each cost, a group's chance to be lowest is in proportion to
// 2^-cost.
fn noise(sweep: Sweep, edit rng: Rng) -> F64 {
  match sweep {
    :warm => (-rng.float().ln()).log2()
    :cold => 0.0
  }
}
