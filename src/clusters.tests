import ./network { Direction }
import ./samples { Small, planted }

fn levels_of(network: Network, seed: Int, weighting: Weighting = :alike) -> List<List<List<Size>>> {
  var rng = random.new(seed), levels = List<List<List<Size>>>()
  each_level(
    network,
    weighting,
    edit rng,
    clusters => levels.push(clusters.map(nodes => nodes.sorted())),
  )
  levels
}

test "each level has every node once, and joins whole clusters of the last" (
  small: Small,
  seed: u32,
) {
  var last = List.filled_by(7, node => List.filled(1, Size(node)))
  for level in levels_of(small.network(), seed) {
    expect level.size < last.size
      and level.flat_map(nodes => nodes).sorted() == [0, 1, 2, 3, 4, 5, 6]
    for part in last { expect level.any(nodes => part.all(node => nodes.has(node))) }
    last = level
  }
}

test "the levels end with each sparse community whole, and apart from those it has no link to" {
  network = planted(each(Direction.all), 2, 100, [(0, 0, 400), (1, 1, 400)])
  levels = levels_of(network, each(1..=3))
  expect levels[0].size > 10
  expect levels[levels.size - 1].sorted()
    == List.filled_by(2, role => List.filled_by(100, at => Size(2 * at + role)))
}

test "by amount, a ring's nodes are paired across its large links" {
  rows = List.filled_by(8, at => (Int(at), (at + 1) % 8, if at % 2 == 1 { 300 } else { 3 }))
  levels = levels_of(Network.with_amounts(each(Direction.all), 8, rows), each(1..=5), :by_amount)
  expect levels[0].sorted() == [[0, 7], [1, 2], [3, 4], [5, 6]]
}

expect levels_of(Network(:directed, 3, [(1, 1)]), 1).is_empty()
