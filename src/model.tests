import random

import ./link_table { max_dense_groups }
import ./network { Direction, Network }
import ./plain { plain_bands, plain_edge_bits, recount, without_amounts }
import ./samples { Small, SmallNode, grouped, tangle, with_drawn_amounts }

// Moves a node, or its whole group, to the group of another node. Returns how far its two prices,
// in all, were from what measuring afresh gives.
fn Model.error_of_move(
  edit self,
  codebook: Codebook,
  mover: Size,
  is_merge: Bool,
  beside: Size,
) -> F64 {
  network = codebook.network
  home = @group_of[mover]
  group = @group_of[beside]
  nodes = List
    .filled_by(network.node_count, node => Size(node))
    .filter(node => node == mover or (is_merge and @group_of[node] == home))
  @pick_up(codebook, nodes)
  price = @cost(codebook, group) - @cost(codebook, home)
  hot_price = @edge_cost(codebook, group, :with_bands) - @edge_cost(codebook, home, :with_bands)
  before = copy @group_of

  @move(codebook, nodes, group)

  change = codebook.bits(grouped(@group_of)) - codebook.bits(grouped(before))
  hot_change = plain_edge_bits(network, @group_of) - plain_edge_bits(network, before)
  (change - price).abs() + (hot_change - hot_price).abs()
}

data Step { node: SmallNode, is_merge: Bool, beside: SmallNode }

test "every move and merge costs what it was priced at, and keeps the table a recount" (
  small: Small,
  steps: List<Step>,
) {
  network = each(small.network(), small.with_amounts())
  codebook = Codebook(network)
  group_count = small.grouping().group_count
  var model = Model(codebook, small.grouping())
  for step in steps {
    expect model.error_of_move(codebook, step.node, step.is_merge, step.beside) < 1e-9
    expect_recounts(network, model)
    ends =
      without_amounts(network).edges.map(((from, to)) => (model.group_of[from], model.group_of[to]))
    for from in 0..group_count {
      for to in 0..group_count {
        expect model.links.between(from, to) == ends.count(
          ((a, b)) => (a == from and b == to)
            or (small.direction is :undirected and a == to and b == from)
        )
      }
    }
  }
}

test "a hot price without the bands is the price for the bare relations" (
  small: Small,
  node: SmallNode,
) {
  prices = [small.with_amounts(), without_amounts(small.with_amounts())].map(network => {
    codebook = Codebook(network)
    var model = Model(codebook, small.grouping())
    model.pick_up(codebook, [node])
    List.filled_by(model.group_count, group => model.edge_cost(codebook, group, :without_bands))
  })

  for group, price in prices[0] { expect (price - prices[1][group]).abs() < 1e-9 }
}

fn expect_recounts(network: Network, model: Model) {
  expect_recount(without_amounts(network), model.group_of, model.links, 0)
  expect (model.bands is none) == (network.ledger is none)
  table = model.bands else return
  bands = plain_bands(network)
  expect table.band_count == bands.size
  for band, (_, relations) in bands { expect_recount(relations, model.group_of, table, band) }
}

fn expect_recount(network: Network, group_of: [Size], links: LinkTable, band: Size) {
  cells = recount(network, group_of)
  for from in 0..links.group_count {
    for to in 0..links.group_count {
      pair = if network.direction is :directed {
        (from, to)
      } else {
        (min(from, to), max(from, to))
      }

      expect links.in_band(from, to, band) == (cells.get(pair) else 0)
    }
  }
}

test "the prices and the recount hold in the sparse table that a large search begins with" {
  set_time_limit(120s)
  node_count = max_dense_groups + 1
  bare = tangle(each(Direction.all), node_count)
  network = each(bare, with_drawn_amounts(bare))
  codebook = Codebook(network)
  var model = Model(codebook, grouped(List.filled_by(node_count, node => Size(node))))
  var rng = random.new(1)
  step_count = if network.ledger is none { 200 } else { 100 }
  for step in 1..=step_count {
    // Moving along edges and among the hubs grows groups that link to themselves and each other.
    (source, target) = network.edges[rng.below(network.edges.size)]
    mover = if rng.chance(0.8) { source } else { rng.below(40) }
    beside = if rng.chance(0.5) { target } else { rng.below(40) }
    expect model.error_of_move(codebook, mover, rng.chance(0.3), beside) < 1e-6
    if step % 50 == 0 { expect_recounts(network, model) }
  }
}

test "a move to any group, even an empty one, costs its price and what the number of groups adds" (
  small: Small,
  moves: List<(SmallNode, SmallNode)>,
) {
  network = each(small.network(), small.with_amounts())
  codebook = Codebook(network)
  var model = Model(codebook, small.grouping())
  model.add_empty_groups(codebook, 7 - model.group_count)
  for (node, group) in moves {
    before = grouped(model.group_of)
    model.pick_up(codebook, [node])
    price = model.fit_cost(codebook, group) - model.fit_cost(codebook, model.bundle.home)
    model.move(codebook, [node], group)

    after = grouped(model.group_of)
    added =
      codebook.group_count_bits(after.group_count) - codebook.group_count_bits(before.group_count)
    expect (codebook.bits(after) - codebook.bits(before) - price - added).abs() < 1e-9
    expect model.group_count == after.group_count
  }
}
