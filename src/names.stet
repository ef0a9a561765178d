// Gives each name to the role that its pinned nodes play.
//
// Merges and sweeps never move a pinned node, so another role can gather around it and take its
// name. They can't undo that, since the whole role would have to move at once. Here the pinned
// nodes move instead, and take their name along.

import random { Rng }

import ./candidates { Candidates }
import ./description { Codebook }
import ./grouping { Grouping }
import ./model { Model }
import ./pins { Pins }

// Trying a trade moves all the nodes that are pinned in a group. Without a limit, a name with many
// pins would be moved once for each of the other names.
const max_tries_per_group = 4

// Offers each name the group where its pinned nodes fit best. If that group has a name, the two
// trade places. It keeps the trades that shorten the description, and never empties a group.
pub fn move_names(codebook: Codebook, pins: Pins, start: Grouping, edit rng: Rng) -> Grouping {
  proved require pins.hold_in(start.group_of)
  claim pins.hold_in(result.group_of)

  model = Model(codebook, start)
  candidates = Candidates(codebook.network, model)
  var naming = Naming {
    codebook,
    model,
    candidates,
    pinned: start.members().map(nodes => nodes.filter(node => not pins.is_free(node))),
    labels: List.filled_by(start.group_count, group => Size(group)),
  }

  var tries = List.filled(start.group_count, 0)
  for node in naming.pinned.filter_map(nodes => nodes.first()) {
    home = naming.model.group_of[node]
    group = naming.best_group(home, edit rng)
    if group == home or not naming.can_trade(home, group) { continue }
    tries[group] += 1
    if tries[group] > max_tries_per_group { continue }
    if naming.trade(home, group) >= 0.0 { _ = naming.trade(home, group) }
  }

  labels = List.filled_by(
    pins.group_of.size,
    node => pins.group_of[node] else naming.labels[naming.model.group_of[node]],
  )
  Grouping(labels, pins)
}

type Naming {
  codebook: read Codebook,
  model: Model,
  candidates: Candidates,
  // For each of the model's groups, the nodes that are pinned in it, and the number that it will
  // have.
  pinned: List<List<Size>>,
  labels: List<Size>,
}

// Returns where a group's pinned nodes would cost the least, if each moved alone.
fn Naming.best_group(edit self, home: Size, edit rng: Rng) -> Size {
  guide = rng.choice(@pinned[home]) else panic("a named group has a pinned node")
  @model.pick_up(@codebook, [guide])
  @candidates.draw(@model.bundle, edit rng)
  groups = [home] + @candidates.groups
  var costs = List.filled(groups.size, 0.0)
  for node in @pinned[home] {
    @model.pick_up(@codebook, [node])
    for at, group in groups { costs[at] += @model.cost(@codebook, group) }
  }

  groups[costs.find_min_by(cost => cost) else panic("home is among the groups")]
}

fn Naming.has_free_nodes(self, group: Size) -> Bool { @model.size_of(group) > @pinned[group].size }

// Whether a trade would change the groups, and leave a node in each.
fn Naming.can_trade(self, named: Size, other: Size) -> Bool {
  @has_free_nodes(named) or (@has_free_nodes(other) and not @pinned[other].is_empty())
}

// Swaps two groups' pinned nodes and names, and returns how much longer that makes the description.
// A second call undoes the first.
fn Naming.trade(edit self, a: Size, b: Size) -> F64 {
  // A group that's emptied is gone, so the first to give has to be one that keeps some nodes.
  (first, second) = if @has_free_nodes(a) { (a, b) } else { (b, a) }
  var bits = 0.0
  for (from, to) in [(first, second), (second, first)] {
    for node in @pinned[from] {
      @model.pick_up(@codebook, [node])
      bits += @model.cost(@codebook, to) - @model.cost(@codebook, from)
      @model.move(@codebook, [node], to)
    }
  }

  @pinned.swap(a, b)
  @labels.swap(a, b)
  bits
}
