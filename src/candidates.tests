import ./description { Codebook }
import ./samples { grouped }

test "a group's twin is drawn, though stray edges lead everywhere else" {
  // Nodes 0 and 1 both deal mostly with node 2.
  var edges = List.filled(100, (0, 2)) + List.filled(100, (1, 2))
  for other in 3..50 { edges.push((0, other)) }
  if each(false, true) { edges = edges.map(((from, to)) => (to, from)) }
  network = Network(each(:directed, :undirected), 50, edges)
  grouping = grouped(List.filled_by(50, node => Size(node)))
  codebook = Codebook(network)
  var model = Model(codebook, grouping), candidates = Candidates(network, model)
  var rng = random.new(1)
  var hits = 0
  model.pick_up(codebook, [0])
  for _ in 0..100 {
    candidates.draw(model.bundle, edit rng)
    expect candidates.groups.any(group => group != 0)
    if candidates.groups.has(1) { hits += 1 }
  }

  expect hits >= 85
}

test "with amounts, a group's twin is drawn from among all that deal with the same other" {
  var rows = List.filled_by(49, node => (Int(node), 49, if node < 2 { 1000 } else { 1 }))
  if each(false, true) { rows = rows.map(((from, to, amount)) => (to, from, amount)) }
  network = Network.with_amounts(each(:directed, :undirected), 50, rows)
  grouping = grouped(List.filled_by(50, node => Size(node)))
  codebook = Codebook(network)
  var model = Model(codebook, grouping), candidates = Candidates(network, model)
  var rng = random.new(1), hits = 0
  model.pick_up(codebook, [0])
  for _ in 0..100 {
    candidates.draw(model.bundle, edit rng)
    if candidates.groups.has(1) { hits += 1 }
  }

  expect hits >= 95
}
