// Takes small pieces out of the groups. A split's pieces are large, and a small role is lost in
// one.

import random { Rng }

import ./description { Codebook, group_totals }
import ./grouping { Grouping }
import ./knots { number_knots }
import ./network { Network }
import ./pins { Pins }

// A search uses these in order. Knots are told best while the groups are still whole.
pub type Sieve =
  // Takes out the nodes that deal among themselves in large amounts, however they link.
  | clubs
  // Takes out the nodes that link among themselves, such as a closed circle.
  | knots
  // Takes out the nodes whose degree is far from their group's mean, such as a core or a small
  // tier.
  | degrees

pub fn sift_groups(
  codebook: Codebook,
  pins: Pins,
  start: Grouping,
  sieve: Sieve,
  edit rng: Rng,
) -> Grouping {
  proved require pins.hold_in(start.group_of)
  claim pins.hold_in(result.group_of)

  piece_of = match sieve {
    :clubs if codebook.network.band_count() < 2 => return start
    :clubs => number_knots(codebook, start, :by_amount, edit rng)
    :knots => number_knots(codebook, start, :alike, edit rng)
    :degrees => degree_classes(codebook.network, start, edit rng)
  }

  cut_into(piece_of, pins, start)
}

// Class 0 is far below the group's mean degree, class 1 is around it, and each later class is
// higher than the last by one ratio. That's drawn, so that a retry may part two tiers that shared a
// class.
fn degree_classes(network: Network, grouping: Grouping, edit rng: Rng) -> List<Size> {
  octaves_per_class = 0.5 + 0.5 * rng.float()
  totals = group_totals(network, grouping)
  List.filled_by(network.node_count, node => {
    whole = totals[grouping.group_of[node]]

    // The ones keep the ratio finite where there are no edges.
    ratio = F64(network.neighbors(node).size * whole.nodes + 1)
      / F64(whole.out_degree + whole.in_degree + 1)
    steps = (ratio.log2() / octaves_per_class).trunc().to_int() else panic("the ratio is finite")
    Size(if steps < 0 { 0 } else { steps + 1 })
  })
}

// Gives each piece of each group a group of its own. A name goes to the piece that has the most of
// its pinned nodes, since otherwise a small role that's pinned could never leave a large one.
fn cut_into(piece_of: [Size], pins: Pins, start: Grouping) -> Grouping {
  claim pins.hold_in(result.group_of)

  var votes = List.filled(pins.names.size, Map<Size, Int>())
  for node, pinned in pins.group_of {
    if pinned is some(group) { votes[group].increment(piece_of[node]) }
  }

  named_pieces = votes.map(
    counts => counts.entry_list().max_by(entry => entry.value)?.key else panic("a name has a pin")
  )
  labels = List.filled_by(pins.group_of.size, node => {
    (group, piece) = (start.group_of[node], piece_of[node])
    is_named = named_pieces.get(group) == piece
    pins.group_of[node]
      else Size(if is_named { group } else { (piece + 1) * start.group_count + group })
  })

  Grouping(labels, pins)
}
