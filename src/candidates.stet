// Chooses which groups to price for a bundle, when there are too many to price them all.

import random { Rng }

import ./bundle { Bundle, Reach }
import ./model { Model }
import ./network { Network }

const max_exhaustive_groups = 16
const draws = 8

pub type Candidates {
  // The network with each node replaced by its group, or with amounts, one such for each band. It's
  // only a guide, so it ignores later moves. It's empty if there are few groups.
  between_groups: List<Network>,
  pub readonly groups: List<Size>,
}

// It draws for this model's bundle, and follows the bands just if that does.
pub fn Candidates.new(network: Network, model: Model) -> Candidates {
  if model.group_count <= max_exhaustive_groups {
    groups = List.filled_by(model.group_count, group => Size(group))
    return Candidates { between_groups: [], groups }
  }

  has_bands = model.bundle.bands is not none
  layer_count = if has_bands { max(1, network.band_count()) } else { 1 }
  var layers = List.filled(layer_count, List<(Int, Int)>())
  for at, (from, to) in network.described_edges() {
    band = if has_bands and network.ledger is some(ledger) { ledger.band_of[at] } else { 0 }
    layers[band].push((model.group_of[from], model.group_of[to]))
  }

  between_groups = layers.map(
    edges => Network(network.direction, model.group_count, edges) catch _ {
      panic("a valid network stays valid when its nodes are grouped")
    }
  )

  Candidates { between_groups, groups: [] }
}

// Sets `groups` to the ones to try for this bundle. If it has anywhere to go, one isn't its home.
pub fn Candidates.draw(edit self, bundle: Bundle, edit rng: Rng) {
  network = @between_groups.first() else return
  @groups.clear()

  // One draw ignores the links, so that every other group can be reached.
  @groups.push((bundle.home + rng.between(1, network.node_count - 1)) % network.node_count)
  for _ in 1..draws {
    similar = if bundle.bands is some(bands) {
      similar_group(@between_groups, bands, edit rng)
    } else {
      similar_group(@between_groups, bundle.links, edit rng)
    }

    @groups.push_unique(similar else rng.below(network.node_count))
  }
}

// Follows one of the bundle's links, and comes back along another in the same band. That finds a
// group that deals with the same others, whether or not it deals with the bundle.
fn similar_group<room>(between_groups: [Network], reach: Reach<room>, edit rng: Rng) -> Size? {
  link_count = reach.targets.total + reach.sources.total
  if link_count == 0 { return none }

  link = rng.below(link_count)
  peers = if link < reach.targets.total {
    key = reach.targets.key_at(link)
    between_groups[key % room].predecessors(key / room)
  } else {
    key = reach.sources.key_at(link - reach.targets.total)
    between_groups[key % room].targets(key / room)
  }

  Size(try rng.choice(peers))
}
