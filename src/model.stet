// A grouping that's being changed, with the running counts that make a change quick to price.
// The functions marked `inline` are in a sweep's innermost loop, where a call's cost shows.

import ./bundle { Bundle, Reach }
import ./description { BinSavings, Codebook, Totals, group_histograms, group_totals }
import ./grouping { Grouping }
import ./ledger { max_bands }
import ./link_table { LinkTable }

// A group's share of the description, and what that's worked out from.
data Share { totals: Totals, savings: BinSavings, bits: F64 }

fn Share.new(codebook: Codebook, totals: Totals, savings: BinSavings) -> Share {
  Share { totals, savings, bits: codebook.group_bits(totals, savings) }
}

// Groups keep their numbers here, so one that has been merged away stays behind, empty.
pub type Model {
  pub readonly group_of: List<Size>,
  shares: List<Share>,
  histograms: List<Map<Size, Size>>,
  links: LinkTable,
  // The same links by their bands. It's none without amounts, or if they're ignored.
  bands: LinkTable?,
  // Counts only the groups that have nodes.
  pub readonly group_count: Size,
  // What having one group fewer would save, apart from where its nodes go.
  merge_savings: F64,
  // The nodes that are being priced. It's made to fit the tables, so it has bands just if they do.
  pub readonly bundle: Bundle,
}

// Whether prices count the bands. Without amounts, it makes no difference.
pub type Pricing = with_bands | without_bands

pub fn Model.new(codebook: Codebook, grouping: Grouping, pricing: Pricing = :with_bands) -> Model {
  claim result.group_of == grouping.group_of

  totals = group_totals(codebook.network, grouping)
  histograms = group_histograms(codebook.network, grouping)
  shares = List.filled_by(
    totals.size,
    group => Share(codebook, totals[group], codebook.histogram_savings(histograms[group])),
  )

  links = codebook.links(grouping)
  bands = if pricing is :with_bands { codebook.bands(grouping) } else { none }
  bundle = Bundle(links, bands)
  Model {
    group_of: copy grouping.group_of,
    shares,
    histograms,
    links,
    bands,
    group_count: grouping.group_count,
    merge_savings: merge_savings(codebook, grouping.group_count),
    bundle,
  }
}

// Adds so many groups with no nodes, which follow the others.
pub fn Model.add_empty_groups(edit self, codebook: Codebook, count: Size) {
  @shares.grow_by(count, Share(codebook, Totals {}, BinSavings {}))
  @histograms.grow_by(count, Map())
  @links = @links.with_more_groups(count)
  @bands = @bands.map(bands => bands.with_more_groups(count))
  @bundle = Bundle(@links, @bands)
}

fn merge_savings(codebook: Codebook, group_count: Size) -> F64 {
  if group_count <= 1 { return 0.0 }
  codebook.group_count_bits(group_count) - codebook.group_count_bits(group_count - 1)
}

pub fn Model.size_of(self, group: Size) -> Size { @shares[group].totals.nodes }

// Fills the bundle with either one node, or all the nodes of a group.
pub inline fn Model.pick_up(edit self, codebook: Codebook, nodes: [Size]) {
  @bundle.fill(codebook.network, @group_of, nodes)
}

// Returns the description's length with the bundle in this group, less an amount that's the same
// for every group, including its home. It takes a step for each group that the bundle links to.
pub inline fn Model.cost(self, codebook: Codebook, group: Size) -> F64 {
  require @size_of(group) > 0

  is_merge = group != @bundle.home and @bundle.totals.nodes == @size_of(@bundle.home)
  @fit_cost(codebook, group, saved: if is_merge { @merge_savings } else { 0.0 })
}

// The part of `cost` that doesn't depend on the number of groups, less what's `saved` on that. This
// group may be empty. The order of the terms decides their rounding, and so how ties are broken.
pub inline fn Model.fit_cost(self, codebook: Codebook, group: Size, saved: F64 = 0.0) -> F64 {
  @share_cost(codebook, group) - saved - @link_savings(codebook, group)
}

fn Model.share_cost(self, codebook: Codebook, group: Size) -> F64 {
  if group == @bundle.home {
    @shares[group].bits - @share_with(codebook, group, -1).bits
  } else {
    @share_with(codebook, group, 1).bits - @shares[group].bits
  }
}

// The part of `cost` that describes the edges and their bands, once the groups, the table and the
// degrees are known.
pub fn Model.edge_cost(self, codebook: Codebook, group: Size, pricing: Pricing) -> F64 {
  totals = @shares[group].totals
  others = if group == @bundle.home { totals.plus(@bundle.totals, -1) } else { totals }
  ends = codebook.edge_end_bits(others.plus(@bundle.totals)) - codebook.edge_end_bits(others)
  match pricing {
    :with_bands => ends - @link_savings(codebook, group)
    :without_bands => ends - @bare_link_savings(codebook, group)
  }
}

// Returns what a group's share would be with the bundle added, or taken out if `times` is -1.
inline fn Model.share_with(self, codebook: Codebook, group: Size, times: Int) -> Share {
  var savings = @shares[group].savings
  for bin in @bundle.histogram.keys {
    count = @histograms[group].get(bin) else 0
    codebook.change_bin(edit savings, bin, count, times * @bundle.histogram.counts[bin])
  }

  Share(codebook, @shares[group].totals.plus(@bundle.totals, times), savings)
}

// What the bundle's edges save in the table's cells, with the bands if the model has them.
fn Model.link_savings(self, codebook: Codebook, group: Size) -> F64 {
  if @bundle.bands is some(reach) and @bands is some(bands) {
    @banded_link_savings(codebook, group, reach, bands)
  } else {
    @bare_link_savings(codebook, group)
  }
}

fn Model.bare_link_savings(self, codebook: Codebook, group: Size) -> F64 {
  @bundle.links.sum_cells(
    @links,
    @bundle.home,
    group,
    (count, added, is_inside) => codebook.cell_savings(count, added, is_inside),
  )
}

fn Model.banded_link_savings(
  self,
  codebook: Codebook,
  group: Size,
  reach: Reach<max_bands>,
  bands: LinkTable,
) -> F64 {
  var others = 0
  bits = @bundle.links.sum_cells(@links, @bundle.home, group, (count, added, is_inside) => {
    others += count
    codebook.cell_savings(count, added, is_inside) - codebook.band_choice_bits(count, added)
  })

  // Among many groups the cells are often all empty, and the larger table is slow to read.
  if others == 0 {
    return bits + savings_in_empty_bands(codebook, group, reach, bands.band_count)
  }

  bits + reach.sum_cells(
    bands,
    @bundle.home,
    group,
    (count, added, _) => codebook.band_savings(count, added),
  )
}

fn savings_in_empty_bands(
  codebook: Codebook,
  group: Size,
  reach: Reach<max_bands>,
  band_count: Size,
) -> F64 {
  var savings = 0.0
  reach.each_cell(group, band_count, (_, _, _, added) => {
    savings += codebook.band_savings(0, added)
  })

  savings
}

// Moves nodes to a group. They must have been picked up since the last move.
pub fn Model.move(edit self, codebook: Codebook, nodes: [Size], group: Size) {
  claim @group_of.size == old @group_of.size
  claim every node in 0..@group_of.size {
    @group_of[node] == if nodes.has(node) { group } else { (old @group_of)[node] }
  }

  opened = Int(@size_of(group) == 0)
  @count_bundle(codebook, @bundle.home, -1)
  @count_bundle(codebook, group, 1)
  for node in nodes { @group_of[node] = group }
  closed = Int(@size_of(@bundle.home) == 0)
  if opened != closed {
    @group_count += opened - closed
    @merge_savings = merge_savings(codebook, @group_count)
  }
}

fn Model.count_bundle(edit self, codebook: Codebook, group: Size, times: Int) {
  @shares[group] = @share_with(codebook, group, times)
  for bin in @bundle.histogram.keys {
    @histograms[group].get_or_insert(bin, 0) += times * @bundle.histogram.counts[bin]
  }

  @bundle.links.add_to(edit @links, group, times)
  if @bundle.bands is some(reach) and edit @bands is some(bands) {
    reach.add_to(edit bands, group, times)
  }
}
