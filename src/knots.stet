// Finds knots: nodes that link among themselves far more than their groups would lead one to
// expect. A closed circle is one, and so are two small tiers at the end of a chain.

import random { Rng }

import ./clusters { Weighting, each_level }
import ./description { Codebook }
import ./grouping { Grouping }
import ./model { Model }

// Each level of clusters gives this many knots, or one for every so many groups if that's more.
const min_knots_per_level = 2
const groups_per_knot = 4

// `bits` is what it would add to take the nodes out of their groups, apart from having more groups.
data Knot { nodes: List<Size>, bits: F64 }

// Numbers the likeliest knots from 1, and returns each node's, or 0 if it's in none. It takes a
// level's best even if they save nothing, since sweeps can make a role of a rough guess.
pub fn number_knots(
  codebook: Codebook,
  grouping: Grouping,
  weighting: Weighting,
  edit rng: Rng,
) -> List<Size> {
  per_level = max(min_knots_per_level, grouping.group_count / groups_per_knot)
  var scales = Scales(codebook, grouping)
  var knot_of = List.filled(grouping.group_of.size, Size(0)), knot_count = 0
  each_level(codebook.network, weighting, edit rng, clusters => {
    var knots = clusters.filter_map(cluster => scales.weigh(cluster))
    knots.retain(knot => knot.nodes.any(node => knot_of[node] == 0))
    knots.sort_by(knot => knot.bits)
    for knot in knots.first_items(per_level) {
      knot_count += 1
      for node in knot.nodes {
        if knot_of[node] == 0 { knot_of[node] = knot_count }
      }
    }
  })

  knot_of
}

// Each group has a spare, `group_count` further on, which is empty between weighings.
type Scales { codebook: read Codebook, group_count: Size, model: Model }

fn Scales.new(codebook: Codebook, grouping: Grouping) -> Scales {
  group_count = grouping.group_count
  var model = Model(codebook, grouping)
  model.add_empty_groups(codebook, group_count)
  Scales { codebook, group_count, model }
}

// Takes a cluster out of its groups, and lets each node that's better off there go back. Returns
// those that stay out, unless they're too few to link.
fn Scales.weigh(edit self, cluster: [Size]) -> Knot? {
  if cluster.size < 2 { return none }
  var knot = Knot { nodes: [], bits: 0.0 }
  for node in cluster { knot.bits += @switch(node) }
  for node in cluster {
    if @price(node) < 0.0 { knot.bits += @switch(node) } else { knot.nodes.push(node) }
  }

  for node in knot.nodes { _ = @switch(node) }
  if knot.nodes.size < 2 { none } else { knot }
}

// Moves a node from its group to that group's spare, or back, and returns the price.
fn Scales.switch(edit self, node: Size) -> F64 {
  bits = @price(node)
  @model.move(@codebook, [node], @other_side())
  bits
}

fn Scales.price(edit self, node: Size) -> F64 {
  @model.pick_up(@codebook, [node])
  @model.fit_cost(@codebook, @other_side()) - @model.fit_cost(@codebook, @model.bundle.home)
}

fn Scales.other_side(self) -> Size { (@model.bundle.home + @group_count) % (2 * @group_count) }
