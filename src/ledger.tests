const rows: List<Row> = [
  (3, 3, 1599),
  (0, 2, 100),
  (2, 0, 100),
  (1, 2, 399),
  (1, 3, 6400),
  (0, 2, 300),
]

test "the rows from one node to another add up, and an empty band is left out" {
  ledger = Ledger(:directed, rows)
  expect ledger.relations == [(0, 2), (1, 2), (1, 3), (2, 0), (3, 3)]
  expect ledger.bands.map(band => (band.start, band.relations))
    == [(100, [(1, 2), (2, 0)]), (400, [(0, 2), (3, 3)]), (6400, [(1, 3)])]
}

test "without directions, either way around is the same relation" {
  ledger = Ledger(:undirected, rows)
  expect ledger.relations == [(0, 2), (1, 2), (1, 3), (3, 3)]
  expect ledger.bands.map(band => (band.start, band.relations))
    == [(399, [(0, 2), (1, 2)]), (1596, [(3, 3)]), (6384, [(1, 3)])]
}

test "a band ends just before the next, at any size" {
  smallest = each(1, 3, 7)
  edge = smallest * Int(4).pow(each(2..=28))
  ledger = Ledger(:directed, [(0, 1, smallest), (1, 2, edge - 1), (2, 3, edge / 4)])
  expect ledger.bands.map(band => band.start) == [smallest, edge / 4]
  beyond = Ledger(:directed, [(0, 1, smallest), (2, 3, edge)])
  expect beyond.bands.map(band => band.start) == [smallest, edge]
}

expect Ledger(:directed, []).bands.is_empty()
expect Ledger(:directed, [(0, 1, max_total)]).bands.size == 1
expect Ledger(:directed, [(0, 1, 1), (1, 2, max_total - 1)]).bands.size == 2
