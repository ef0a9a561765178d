// Chooses which groups to price for a bundle, when there are too many to price them all.

import random { Rng }

import ./bundle { Bundle, Reach }
import ./grouping { Grouping }
import ./network { Network }

const max_exhaustive_groups = 16
const draws = 8

pub type Candidates {
  // The network with each node replaced by its group. It's only a guide, so it ignores later moves.
  between_groups: Network?,
  pub readonly groups: List<Size>,
}

pub fn Candidates.new(network: Network, grouping: Grouping) -> Candidates {
  if grouping.group_count <= max_exhaustive_groups {
    groups = List.filled_by(grouping.group_count, group => Size(group))
    return Candidates { between_groups: none, groups }
  }

  edges = network.described_edges()
    .map(((from, to)) => (Int(grouping.group_of[from]), Int(grouping.group_of[to])))
  between_groups = Network(network.direction, grouping.group_count, edges) catch _ {
    panic("a valid network stays valid when its nodes are grouped")
  }

  Candidates { between_groups, groups: [] }
}

// Sets `groups` to the ones to try for this bundle. If it has anywhere to go, one isn't its home.
pub fn Candidates.draw(edit self, bundle: Bundle, edit rng: Rng) {
  network = @between_groups else return
  @groups.clear()

  // One draw ignores the links, so that every other group can be reached.
  @groups.push((bundle.home + rng.between(1, network.node_count - 1)) % network.node_count)
  for _ in 1..draws {
    @groups.push_unique(similar_group(network, bundle.links, edit rng))
  }
}

// Follows one of the bundle's links, and comes back along another. That finds a group that deals
// with the same others, whether or not it deals with the bundle.
fn similar_group(between_groups: Network, reach: Reach<1>, edit rng: Rng) -> Size {
  link_count = reach.targets.total + reach.sources.total
  if link_count == 0 { return rng.below(between_groups.node_count) }

  link = rng.below(link_count)
  peers = if link < reach.targets.total {
    between_groups.predecessors(reach.targets.key_at(link))
  } else {
    between_groups.targets(reach.sources.key_at(link - reach.targets.total))
  }

  if rng.choice(peers) is some(peer) { peer } else { rng.below(between_groups.node_count) }
}
