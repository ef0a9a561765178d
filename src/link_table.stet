// How many edges lead from each group to each group.

import ./grouping { Grouping }
import ./ledger { BandCount, Ledger, amount_of, is_within }
import ./network { Direction, leads }

// Up to this many groups, a table has a cell for every pair, which is the fastest to read. A search
// begins with a group for each node, so larger tables leave out their zeros.
pub const max_dense_groups = 1024

// A row has a count for each band of the first group, then for each of the second, and so on.
type Rows = dense(List<List<u32>>) | sparse(List<Map<Size, u32>>)

// An undirected table is symmetric, and counts an edge inside a group once.
pub type LinkTable {
  pub readonly direction: Direction,
  pub readonly group_count: Size,
  // A table that ignores amounts has all its edges in one band.
  internal readonly band_count: BandCount,
  rows: Rows,
}
  claim match @rows {
    :dense(rows) => rows.size == @group_count
      and every row in rows { row.size == @group_count * @band_count }
    :sparse(rows) => rows.size == @group_count
  }

// Returns the number of edges from one group to another, or to itself.
pub fn LinkTable.between(self, from: Int, to: Int) -> Size {
  require 0 <= from < @group_count, 0 <= to < @group_count
  claim if @band_count == 1 { result == @in_band(from, to, 0) }

  var count = 0
  for band in 0..@band_count { count += @in_band(from, to, band) }

  count
}

internal inline fn LinkTable.in_band(self, from: Size, to: Size, band: Size) -> Size {
  column = to * @band_count + band
  match @rows {
    :dense(rows) => rows[from][column]
    :sparse(rows) => rows[from].get(column) else 0
  }
}

fn LinkTable.empty(
  direction: Direction,
  group_count: Size,
  band_count: BandCount = 1,
) -> LinkTable {
  rows: Rows = if group_count <= max_dense_groups {
    :dense(List.filled(group_count, List.filled(group_count * band_count, u32(0))))
  } else {
    :sparse(List.filled(group_count, Map<Size, u32>()))
  }

  LinkTable { direction, group_count, band_count, rows }
}

pub fn count_links(direction: Direction, edges: [(Int, Int)], grouping: Grouping) -> LinkTable {
  claim result.group_count == grouping.group_count and result.direction == direction
  claim result.is_recount(edges, grouping.group_of)

  var table = LinkTable.empty(direction, grouping.group_count)
  for at, (source, target) in edges {
    invariant table.band_count == 1 and table.is_recount(edges[..at], grouping.group_of)

    table.add(grouping.group_of[source], grouping.group_of[target], 1)
  }

  table
}

// Counts a ledger's relations, with each band apart.
pub fn count_bands(ledger: Ledger, grouping: Grouping) -> LinkTable {
  claim result.group_count == grouping.group_count and result.direction == ledger.direction
  claim result.is_recount_by_band(ledger, ledger.relations, grouping.group_of)

  var table = LinkTable.empty(ledger.direction, grouping.group_count, ledger.band_starts.size)
  for at, (source, target) in ledger.relations {
    invariant table.is_recount_by_band(ledger, ledger.relations[..at], grouping.group_of)

    table.add(grouping.group_of[source], grouping.group_of[target], 1, ledger.band_of[at])
  }

  table
}

// Counts more edges from one group to another, or fewer if the change is negative.
internal fn LinkTable.add(edit self, source: Size, target: Size, change: Int, band: Size = 0) {
  require source < @group_count, target < @group_count, band < @band_count
  claim @group_count == old @group_count and @direction == old @direction
  claim @band_count == old @band_count
  claim every from in 0..@group_count {
    every to in 0..@group_count {
      every other in 0..@band_count {
        @in_band(from, to, other)
          == (old self).in_band(from, to, other)
            + if other == band and leads(@direction, source, target, from, to) { change } else { 0 }
      }
    }
  }

  @add_to_cell(source, target, band, change)
  if @direction is :undirected and source != target { @add_to_cell(target, source, band, change) }
}

fn LinkTable.add_to_cell(edit self, from: Size, to: Size, band: Size, change: Int) {
  column = to * @band_count + band
  match edit @rows {
    :dense(rows) => rows[from][column] = u32(rows[from][column] + change)
    :sparse(rows) => {
      edit count = rows[from].get_or_insert(column, 0)
      count = u32(count + change)
      if count == 0 { rows[from].swap_remove(column) }
    }
  }
}

// Returns a copy that has so many more groups, with no links.
internal fn LinkTable.with_more_groups(self, more: Size) -> LinkTable {
  var table = LinkTable.empty(@direction, @group_count + more, @band_count)
  @each((from, to, band, count) => table.add(from, to, count, band))
  table
}

// Visits each count that isn't 0, after its two groups and its band. An undirected pair is visited
// once.
internal fn LinkTable.each(self, visit: fn(Size, Size, Size, Size)) {
  for from in 0..@group_count {
    first = if @direction is :directed { 0 } else { from * @band_count }
    match @rows {
      :dense(rows) => for column, count in rows[from] {
        if column >= first and count > 0 {
          visit(from, column / @band_count, column % @band_count, count)
        }
      }
      :sparse(rows) => for column, count in rows[from] {
        if column >= first {
          visit(from, column / @band_count, column % @band_count, count)
        }
      }
    }
  }
}

pub spec fn LinkTable.is_recount(self, edges: [(Int, Int)], group_of: [Size]) -> Bool {
  every from in 0..@group_count {
    every to in 0..@group_count {
      @between(from, to)
        == edges.count(edge => lies_between(@direction, group_of, edge.0, edge.1, from, to))
    }
  }
}

// Whether each band's cells count just the relations whose amounts lie in that band.
spec fn LinkTable.is_recount_by_band(
  self,
  ledger: Ledger,
  relations: [(Int, Int)],
  group_of: [Size],
) -> Bool {
  @band_count == ledger.band_starts.size and every from in 0..@group_count {
    every to in 0..@group_count {
      every band, start in ledger.band_starts {
        @in_band(from, to, band) == relations.count(
          pair => lies_between(@direction, group_of, pair.0, pair.1, from, to)
            and is_within(start, amount_of(ledger.direction, ledger.rows, pair))
        )
      }
    }
  }
}

// Whether an edge from the node source to the node target leads from one group to the other.
pub spec fn lies_between(
  direction: Direction,
  group_of: [Size],
  source: Int,
  target: Int,
  from: Int,
  to: Int,
) -> Bool {
  group_of.get(source) is some(a)
    and group_of.get(target) is some(b)
    and leads(direction, a, b, from, to)
}
