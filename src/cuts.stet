// Cuts the groups into pieces, since merges and moves can't part two roles that share a group.

import random { Rng }

import ./description { Codebook, Totals, group_totals }
import ./grouping { Grouping }
import ./knots { number_knots }
import ./network { Network }
import ./pins { Pins }

// Which piece of a named group keeps the name. All its pinned nodes go there.
type Heir =
  // Large pieces are only a rough start, and the sweeps that follow move each name to its role.
  | first_piece
  // Otherwise a small role that's pinned could never leave a large one.
  | most_pinned

// The first two cut large pieces. A small role is lost in one of those, so the rest take out small
// ones.
pub table Cut    | heir: Heir {
  // Takes out the nodes whose degree is above their group's mean. With amounts, those whose bands
  // are above the mean make a third piece, since a few large dealers are as easily lost.
  above_mean     | :first_piece
  // Halves each group, or cuts it finer if there are few.
  at_random      | :first_piece
  // Takes out the nodes that deal among themselves in large amounts, however they link.
  clubs          | :most_pinned
  // Takes out the nodes that link among themselves, such as a closed circle.
  knots          | :most_pinned
  // Takes out the nodes whose degree is far from their group's mean, such as a small core or tier.
  degree_classes | :most_pinned
}

pub fn cut_groups(
  codebook: Codebook,
  pins: Pins,
  start: Grouping,
  cut: Cut,
  edit rng: Rng,
) -> Grouping {
  proved require pins.hold_in(start.group_of)
  claim pins.hold_in(result.group_of)

  network = codebook.network
  piece_of = match cut {
    :above_mean => pieces_above_mean(network, start)
    :at_random => random_pieces(start, edit rng)
    :clubs if network.band_count() < 2 => return start
    :clubs => number_knots(codebook, start, :by_amount, edit rng)
    :knots => number_knots(codebook, start, :alike, edit rng)
    :degree_classes => degree_classes(network, start, edit rng)
  }

  group_pieces(piece_of, pins, start, cut.heir)
}

// Gives each piece of each group a group of its own.
fn group_pieces(piece_of: [Size], pins: Pins, start: Grouping, heir: Heir) -> Grouping {
  claim pins.hold_in(result.group_of)

  named_pieces = match heir {
    :first_piece => List.filled(pins.names.size, Size(0))
    :most_pinned => most_pinned_pieces(piece_of, pins)
  }

  labels = List.filled_by(pins.group_of.size, node => {
    (group, piece) = (start.group_of[node], piece_of[node])
    is_named = named_pieces.get(group) == piece
    pins.group_of[node]
      else Size(if is_named { group } else { (piece + 1) * start.group_count + group })
  })

  Grouping(labels, pins)
}

// Returns the piece that has the most of each name's pinned nodes.
fn most_pinned_pieces(piece_of: [Size], pins: Pins) -> List<Size> {
  var votes = List.filled(pins.names.size, Map<Size, Int>())
  for node, pinned in pins.group_of {
    if pinned is some(group) { votes[group].increment(piece_of[node]) }
  }

  votes.map(
    counts => counts.entry_list().max_by(entry => entry.value)?.key else panic("a name has a pin")
  )
}

// A chain of tiers can fold into two groups, each with several tiers in it. Halves can't part
// those, so few groups are cut into about this many pieces in all.
const random_piece_count = 16

fn random_pieces(grouping: Grouping, edit rng: Rng) -> List<Size> {
  grouping.group_of.map(_ => Size(rng.below(max(2, random_piece_count / grouping.group_count))))
}

// Returns a node's degree and its group's mean degree, both times the group's size so that they're
// whole numbers.
fn degree_and_mean(network: Network, node: Size, group: Totals) -> (Int, Int) {
  (network.neighbors(node).size * group.nodes, group.out_degree + group.in_degree)
}

fn pieces_above_mean(network: Network, grouping: Grouping) -> List<Size> {
  totals = group_totals(network, grouping)
  has_large_amounts = above_mean_band(network, grouping, totals)
  List.filled_by(network.node_count, node => {
    (degree, mean) = degree_and_mean(network, node, totals[grouping.group_of[node]])
    Size(if has_large_amounts[node] { 2 } else { Int(degree > mean) })
  })
}

// Returns whether each node's relations are in higher bands, on average, than its group's.
fn above_mean_band(network: Network, grouping: Grouping, totals: [Totals]) -> List<Bool> {
  if network.ledger is none { return List.filled(network.node_count, false) }
  node_sums = List.filled_by(network.node_count, node => network.neighbor_bands(node).sum())
  var group_sums = List.filled(grouping.group_count, 0)
  for node, group in grouping.group_of { group_sums[group] += node_sums[node] }
  List.filled_by(network.node_count, node => {
    group = grouping.group_of[node]
    ends = totals[group].out_degree + totals[group].in_degree
    i128(node_sums[node]) * ends > i128(group_sums[group]) * network.neighbors(node).size
  })
}

// Class 0 is far below the group's mean degree, class 1 is around it, and each later class is
// higher than the last by one ratio. That's drawn, so that a retry may part two tiers that shared a
// class.
fn degree_classes(network: Network, grouping: Grouping, edit rng: Rng) -> List<Size> {
  octaves_per_class = 0.5 + 0.5 * rng.float()
  totals = group_totals(network, grouping)
  List.filled_by(network.node_count, node => {
    (degree, mean) = degree_and_mean(network, node, totals[grouping.group_of[node]])

    // The ones keep the ratio finite where there are no edges.
    ratio = F64(degree + 1) / F64(mean + 1)
    steps = (ratio.log2() / octaves_per_class).trunc().to_int() else panic("the ratio is finite")
    Size(if steps < 0 { 0 } else { steps + 1 })
  })
}
