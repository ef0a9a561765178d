import ./network { Direction, Network }
import ./samples { Small, grouped, planted, small_size }

test "a knot weighs what measuring afresh gives, and weighing it moves nobody" (
  small: Small,
  is_in: [Bool; small_size],
) {
  network = each(small.network(), small.with_amounts())
  codebook = Codebook(network)
  start = small.grouping()
  var scales = Scales(codebook, start)
  weighed = scales.weigh(List.filled_by(small_size, node => Size(node)).filter(node => is_in[node]))
  expect scales.model.group_of == start.group_of
  knot = weighed else return

  var labels = copy start.group_of
  for node in knot.nodes { labels[node] += small_size }
  cut = grouped(labels)
  added = codebook.group_count_bits(cut.group_count) - codebook.group_count_bits(start.group_count)
  expect (codebook.bits(cut) - codebook.bits(start) - knot.bits - added).abs() < 1e-9
}

// Nodes 300 to 307 link only to each other, and as often as the rest do.
fn with_circle(direction: Direction) -> Network {
  var edges = copy planted(direction, 1, 300, [(0, 0, 1050)]).edges
  for from in 300..308 {
    for to in from + 1..308 { edges.push((from, to)) }
  }

  Network(direction, 308, edges)
}

test "strangers are trimmed from a knot" {
  network = with_circle(each(Direction.all))
  codebook = Codebook(network)
  var scales = Scales(codebook, grouped([0; 308]))
  circle = List.filled_by(8, at => Size(300 + at))
  expect scales.weigh([Size(5)] + circle + [Size(70)]) is some(knot)
    and knot.nodes == circle
    and knot.bits < 0.0
}

test "a closed circle is the first knot" {
  network = with_circle(each(Direction.all))
  var rng = random.new(each(1..=3))
  knot_of = number_knots(Codebook(network), grouped([0; 308]), :alike, edit rng)
  for node, knot in knot_of { expect (knot == 1) == (node >= 300) }
}
