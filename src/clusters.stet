// Gathers the nodes that link to each other into ever larger clusters, by the Louvain method
// (Blondel and others, 2008). A cluster is only a guess at a role, and ignores directions.

import random { Rng }

import ./network { Network }

const passes = 4

// Whether links count alike, or by where their bands begin. Without amounts, that's the same.
pub type Weighting = alike | by_amount

// All the links from one part to another, or to itself. A part is a cluster of the level below.
data Tie { other: Size, weight: F64 }

// Visits each level's clusters, from the finest. Unlinked nodes never share one.
pub fn each_level(network: Network, weighting: Weighting, edit rng: Rng, visit: fn([List<Size>])) {
  var clusters = List.filled_by(network.node_count, node => List.filled(1, Size(node)))
  var ties = List.filled_by(network.node_count, node => ties_of(network, node, weighting))

  // At a steady resolution the levels would end with a sparse community still in several clusters.
  var resolution = 1.0
  loop {
    gathered = gather(ties, resolution, edit rng)
    if gathered.size == ties.size { return }
    clusters = gathered.map(parts => parts.flat_map(part => clusters[part]))
    ties = ties_between(gathered, ties)
    visit(clusters)
    resolution /= 2.0
  }
}

fn ties_of(network: Network, node: Size, weighting: Weighting) -> List<Tie> {
  neighbors = network.neighbors(node)
  if weighting is :by_amount and network.ledger is some(ledger) {
    // These ratios are powers of 4, whatever the caller's unit.
    (starts, bands) = (ledger.band_starts[..], network.neighbor_bands(node))
    List.filled_by(neighbors.size, at => Tie {
      other: neighbors[at],
      weight: F64(starts[bands[at]] / starts[0]),
    })
  } else {
    neighbors.map(other => Tie { other, weight: 1.0 })
  }
}

// Moves each part to the cluster that it's tied to most, beyond `resolution` times what chance
// would give. Returns the parts of each cluster.
fn gather(ties: [List<Tie>], resolution: F64, edit rng: Rng) -> List<List<Size>> {
  weights = ties.map(own => own.sum(tie => tie.weight))
  total = weights.sum()
  var cluster_of = List.filled_by(ties.size, part => Size(part)), order = copy cluster_of
  var cluster_weights = copy weights, pulls = List.filled(ties.size, 0.0)
  rng.shuffle(edit order)
  for _ in 0..passes {
    for part in order {
      var best = cluster_of[part]
      cluster_weights[best] -= weights[part]
      for tie in ties[part] {
        if tie.other != part { pulls[cluster_of[tie.other]] += tie.weight }
      }

      for tie in ties[part] {
        cluster = cluster_of[tie.other]
        by_chance = (cluster_weights[cluster] - cluster_weights[best]) * weights[part] / total
        if pulls[cluster] - pulls[best] > resolution * by_chance { best = cluster }
      }

      for tie in ties[part] { pulls[cluster_of[tie.other]] = 0.0 }
      cluster_of[part] = best
      cluster_weights[best] += weights[part]
    }
  }

  var gathered = List.filled(ties.size, List<Size>())
  for part, cluster in cluster_of { gathered[cluster].push(part) }
  gathered.retain(parts => not parts.is_empty())
  gathered
}

// Adds up the parts' ties into their clusters'.
fn ties_between(gathered: [List<Size>], ties: [List<Tie>]) -> List<List<Tie>> {
  var cluster_of = List.filled(ties.size, Size(0))
  for cluster, parts in gathered {
    for part in parts { cluster_of[part] = cluster }
  }

  gathered.map(parts => {
    var weights = Map<Size, F64>()
    for part in parts {
      for tie in ties[part] {
        weights.get_or_insert(cluster_of[tie.other], 0.0) += tie.weight
      }
    }

    weights.map((other, weight) => Tie { other, weight })
  })
}
