import ./network { Direction, Network }
import ./samples {
  Small, SmallNode, bits_of, faint_ring, grouped, planted, planted_roles, with_drawn_amounts,
}

// Lends a search with no pins, which allows any number of groups unless it's given limits.
fn with_search<T: Owned>(
  network: Network,
  limits: (Size, Size)? = none,
  use: fn(Search) -> T,
) -> T {
  codebook = Codebook(network)
  pins = Pins.empty(network.node_count)
  (fewest, most) = limits else (1, network.node_count)
  use(Search { codebook, pins, fewest, most })
}

// Returns trials that hold just these groups.
fn Search.starting_from(self, labels: [Size]) -> Trials {
  var trials = Trials()
  @consider(edit trials, grouped(labels))
  trials
}

fn trials_of(network: Network, fewest: Size, most: Size, seed: Int) -> Trials {
  var rng = random.new(seed)
  with_search(network, (fewest, most), search => search.explore(2, edit rng))
}

fn groups_of(network: Network) -> List<Size> {
  trials_of(network, 1, network.node_count, 1).best().grouping.group_of
}

// Gives the edges of a random network amounts, which are large where `is_large` says so.
fn only_amounts(
  direction: Direction,
  node_count: Int,
  edge_count: Int,
  is_large: fn(Int, Int) -> Bool,
) -> Network {
  edges = planted(direction, 1, node_count, [(0, 0, edge_count)]).edges
  rows = edges.map(((from, to)) => (from, to, if is_large(from, to) { 1600 } else { 100 }))
  Network.with_amounts(direction, node_count, rows)
}

fn ring_of_three() -> Network {
  planted(:directed, 3, 20, [(0, 1, 120), (1, 2, 120), (2, 0, 120)])
}

test "tiers are found, though their members never link to each other" {
  network = planted(:directed, 3, 20, [(0, 1, 120), (1, 2, 120)])
  expect groups_of(network) == planted_roles(3, 20)
}

test "the two sides of a market are found without directions" {
  expect groups_of(planted(:undirected, 2, 30, [(0, 1, 240)])) == planted_roles(2, 30)
}

test "a core is told from its fringe" {
  network = planted(:undirected, 2, 200, [(0, 0, 2000), (0, 1, 1200)])
  expect groups_of(network) == planted_roles(2, 200)
}

test "a core that's too small to pay for its description is left with its fringe" {
  network = planted(:undirected, 2, 40, [(0, 0, 400), (0, 1, 240)])
  expect bits_of(network, planted_roles(1, 80)) < bits_of(network, planted_roles(2, 40))
  expect groups_of(network) == planted_roles(1, 80)
}

test "communities are found too" {
  links = [(0, 0, 120), (1, 1, 120), (2, 2, 120), (0, 1, 10), (1, 2, 10)]
  expect groups_of(planted(each(Direction.all), 3, 20, links)) == planted_roles(3, 20)
}

test "no roles are made up for a random network" {
  expect groups_of(planted(each(Direction.all), 1, 60, [(0, 0, 240)])) == planted_roles(1, 60)
}

test "hubs alone make no role, whether they're busy in one direction or both" {
  // Without directions, hubs that were drawn at only one end would shun each other, which is a
  // role.
  (direction, is_busy_both_ways) =
    each((Direction.directed, false), (Direction.directed, true), (Direction.undirected, true))
  var rng = random.new(1), edges = List<(Int, Int)>()
  for _ in 0..4000 {
    source = rng.below(if is_busy_both_ways and rng.chance(0.6) { 60 } else { 500 })
    edges.push((source, rng.below(if rng.chance(0.6) { 60 } else { 500 })))
  }

  expect groups_of(Network(direction, 500, edges)) == planted_roles(1, 500)
}

test "communities that differ only in their amounts are found" {
  network = only_amounts(each(Direction.all), 120, 1200, (from, to) => from % 2 == to % 2)
  expect groups_of(network) == planted_roles(2, 60)
}

test "a few nodes that send large amounts are told from many that link just as they do" {
  network = only_amounts(:directed, 600, 3000, (from, _) => from < 6)
  best = trials_of(network, 1, 600, each(1..=3)).best()
  expect best.grouping.group_of == List.filled_by(600, node => Size(Int(node >= 6)))
}

test "amounts that mean nothing make up no role, and don't hide a core" {
  tangled = with_drawn_amounts(planted(:directed, 1, 60, [(0, 0, 240)]))
  expect groups_of(tangled) == planted_roles(1, 60)
  core = with_drawn_amounts(planted(:undirected, 2, 300, [(0, 0, 3000), (0, 1, 1800)]))

  // A few doubtful nodes are shorter on the other side.
  groups = groups_of(core)
  expect groups.max() == 1 and bits_of(core, groups) <= bits_of(core, planted_roles(2, 300))
  expect List.filled_by(600, node => groups[node] == node % 2).count(agrees => agrees) >= 590
}

test "both limits are tried, and the numbers next to the best, and nothing beyond" (
  small: Small,
  a: SmallNode,
  b: SmallNode,
  seed: u32,
) {
  (fewest, most) = (min(a, b) + 1, max(a, b) + 1)
  trials = trials_of(small.network(), fewest, most, seed)
  counts = trials.summary().map(trial => Int(trial.group_count))
  best = trials.best().grouping.group_count
  expect counts.first() == fewest and counts.last() == most
  expect counts.has(max(best - 1, fewest)) and counts.has(min(best + 1, most))
}

test "a retry parts two roles that were in one group" {
  with_search(ring_of_three(), search => {
    lumped = planted_roles(3, 20).map(role => Size(min(role, 1)))
    var trials = search.starting_from(lumped), rng = random.new(1)
    search.split(edit trials, each(Split.all), edit rng)
    expect trials.best().grouping.group_of == planted_roles(3, 20)
  })
}

test "ten retries unfold a chain whose alternate tiers share a group" {
  tier_count = each(5, 6, 7)
  links = List.filled_by(tier_count - 1, tier => (Int(tier), Int(tier + 1), 250))
  with_search(planted(:undirected, tier_count, 50, links), search => {
    folded = planted_roles(tier_count, 50).map(tier => Size(tier % 2))
    var trials = search.starting_from(folded), rng = random.new(each(1..=5))
    for done in 0..10 {
      if trials.best().grouping.group_count == tier_count { break }
      search.split(edit trials, Split.all[done % 2], edit rng)
    }

    expect trials.best().grouping.group_count == tier_count
  })
}

test "a retry keeps a shorter fit that has as many groups as the best so far" {
  var misplaced = planted_roles(3, 20)
  misplaced.swap(58, 59)
  (fewest, most) = each((1, 60), (3, 3))
  with_search(ring_of_three(), (fewest, most), search => {
    var trials = search.starting_from(misplaced), rng = random.new(1)
    search.split(edit trials, each(Split.all), edit rng)
    expect trials.best().grouping.group_of == planted_roles(3, 20)
  })
}

test "the last sweeps leave no node of a noisy network that would be better off elsewhere" {
  links = [(0, 1, 300), (1, 2, 300), (2, 0, 300), (0, 0, 70), (1, 1, 70), (2, 2, 70), (1, 0, 70)]
  network = planted(:directed, 3, 100, links)
  codebook = Codebook(network)
  trials = trials_of(network, 5, 5, each(1..4))
  best = trials.best()
  for node in 0..network.node_count {
    for group in 0..best.grouping.group_count {
      var labels = copy best.grouping.group_of
      labels[node] = group
      moved = grouped(labels)
      expect moved.group_count < 5 or codebook.bits(moved) > best.bits - 1e-9
    }
  }
}

test "the retries end after `patience` misses in a row, and a gain starts the count again" {
  (patience, retry_count) = each((0, 0), (1, 1), (2, 4), (3, 5))
  with_search(faint_ring(), search => {
    // With this seed, only the second retry gains anything.
    var stepped_rng = random.new(179), rng = random.new(179)
    var stepped = search.descend(Grouping.finest(search.pins), 1, :hot, edit stepped_rng)
    for done in 0..retry_count {
      before = stepped.best().bits
      search.split(edit stepped, Split.all[done % 2], edit stepped_rng)
      expect is_progress(before, stepped.best().bits) == (done == 1)
    }

    search.fill_gaps_and_cool(edit stepped, edit stepped_rng)
    search.retry(edit stepped, :small_roles, patience, edit stepped_rng)
    expect search.explore(patience, edit rng) == stepped and rng.next() == stepped_rng.next()
  })
}

test "the siftings end after `patience` misses in a row, and a gain starts the count again" {
  core = planted(:undirected, 1, 12, [(0, 0, 120)])
  network =
    Network(:undirected, 400, core.edges + planted(:undirected, 1, 400, [(0, 0, 800)]).edges)
  patience = each(1, 2)
  with_search(network, search => {
    var trials = search.starting_from([0; 400]), rng = random.new(1)

    // Only the first sifting gains anything.
    var stepped = copy trials, stepped_rng = copy rng
    for done in 0..=patience {
      before = stepped.best().bits
      search.sift(edit stepped, edit stepped_rng)
      search.unfold(edit stepped, edit stepped_rng)
      expect is_progress(before, stepped.best().bits) == (done == 0)
      if stepped.best().bits < before { search.fill_gaps_and_cool(edit stepped, edit stepped_rng) }
    }

    search.retry(edit trials, :small_roles, patience, edit rng)
    expect trials == stepped and rng.next() == stepped_rng.next()
    expect trials.best().grouping.group_of == List.filled_by(400, node => Size(Int(node >= 12)))
  })
}
