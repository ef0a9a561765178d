const rows: List<Row> = [
  (3, 3, 1599),
  (0, 2, 100),
  (2, 0, 100),
  (1, 2, 399),
  (1, 3, 6400),
  (0, 2, 300),
]

test "the rows from one node to another add up, and an empty band is left out" {
  ledger = Ledger(:directed, rows)
  expect ledger.relations == [(0, 2), (1, 2), (1, 3), (2, 0), (3, 3)]
  expect ledger.band_starts == [100, 400, 6400] and ledger.band_of == [1, 0, 2, 0, 1]
}

test "without directions, either way around is the same relation" {
  ledger = Ledger(:undirected, rows)
  expect ledger.relations == [(0, 2), (1, 2), (1, 3), (3, 3)]
  expect ledger.band_starts == [399, 1596, 6384] and ledger.band_of == [0, 0, 2, 1]
}

test "a band ends just before the next, at any size" {
  smallest = each(1, 3, 7)
  edge = smallest * Int(4).pow(each(2..=28))
  ledger = Ledger(:directed, [(0, 1, smallest), (1, 2, edge - 1), (2, 3, edge / 4)])
  expect ledger.band_starts == [smallest, edge / 4] and ledger.band_of == [0, 1, 1]
  beyond = Ledger(:directed, [(0, 1, smallest), (2, 3, edge)])
  expect beyond.band_starts == [smallest, edge]
}

expect Ledger(:directed, []).band_starts.is_empty()
expect Ledger(:directed, [(0, 1, max_total)]).band_starts.size == 1
expect Ledger(:directed, [(0, 1, 1), (1, 2, max_total - 1)]).band_starts.size == 2
