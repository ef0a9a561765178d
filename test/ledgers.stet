// Checks that the roles in two drawn ledgers are found, and that a ledger's form doesn't matter.

import roles { Amounts, Network, Options, Roles }

import ./judging { check, first_seeds, found, missed_seeds }
import ./planted { Sketch }

fn amounts_of(answer: Roles) -> Amounts { answer.amounts else panic("the network has amounts") }

fn relation_count(network: Network) -> Int { Set.of(network.edges).size }

fn without_amounts(network: Network) -> Network {
  Network(network.direction, network.node_count, network.edges)
}

// Whether the groups are runs of nodes with these sizes.
fn has_runs(answer: Roles, sizes: [Int]) -> Bool {
  answer.group_of.map(group => Int(group)) == Sketch(sizes).role_of()
}

// Fifty sellers have 100 wholesale buyers and 300 retail ones, who buy just as often.
fn check_buyers() {
  var sketch = Sketch([50, 100, 300]), rows = List<(Int, Int, Int)>()
  for (buyers, count, least) in [(1, 800, 10_000), (2, 2400, 100)] {
    for _ in 0..count {
      (seller, buyer) = sketch.draw_edge(0, buyers)
      rows.push((seller, buyer, least + sketch.draw_below(9 * least)))
    }
  }

  network = Network.with_amounts(:directed, 450, rows)
  check(rows.first() == (21, 144, 84_886) and rows.last() == (6, 385, 778), "the draw is right")
  check(relation_count(network) == 2987, "the market has 2,987 relations")

  missed = missed_seeds("wholesale and retail", first_seeds(10), seed => {
    bare = found(without_amounts(network), Options {}, seed)
    check(bare.group_count == 2, "bare buyers look alike")
    answer = found(network, Options {}, seed)
    if not has_runs(answer, [50, 100, 300]) or (answer.bits - 16_321.8).abs() > 1.0 { return false }
    sent = [1, 2].map(to => (Int(answer.links.between(0, to)), amounts_of(answer).between(0, to)))
    check(sent == [(800, 44_812_507), (2400, 1_313_663)], "the sellers' totals are right")
    true
  })

  check(missed.size <= 1, "the buyers are told apart")
}

// Five tiers of 100, in which a relation has from 1 to 16 rows.
fn draw_tiers() -> List<(Int, Int, Int)> {
  var sketch = Sketch([100; 5]), rows = List<(Int, Int, Int)>()
  for tier in 0..4 {
    for _ in 0..600 {
      (from, to) = sketch.draw_edge(tier, tier + 1)
      for _ in 0..1 << sketch.draw_below(5) { rows.push((from, to, 100 + sketch.draw_below(9900))) }
    }
  }

  rows
}

fn check_tiers() {
  rows = draw_tiers()
  network = Network.with_amounts(:directed, 500, rows)
  check(rows.first() == (71, 194, 1337) and rows.last() == (398, 441, 850), "the draw is right")
  check(rows.size == 15_436 and relation_count(network) == 2322, "there are 2,322 relations")
  split =
    rows.reversed().flat_map(((from, to, amount)) => [(from, to, 1), (from, to, 100 * amount - 1)])
  reshaped = Network.with_amounts(:directed, 500, split)
  ones = Network.with_amounts(:directed, 500, rows.map(((from, to, _)) => (from, to, 1)))

  seeds = first_seeds(10)
  missed = missed_seeds("five tiers with amounts", seeds, seed => {
    answer = found(network, Options {}, seed)
    starts = amounts_of(answer).band_starts
    check(starts.first() == 161 and starts.size == 6, "six bands begin at 161")
    check_reshaped(answer, found(reshaped, Options {}, seed))
    has_runs(answer, [100; 5]) and (answer.bits - 18_813.1).abs() <= 1.0
  })

  missed_with_ones = missed_seeds(
    "five tiers with amounts of 1",
    seeds,
    seed => has_runs(found(ones, Options {}, seed), [100; 5]),
  )
  check(missed.size <= 1 and missed_with_ones.size <= 1, "the tiers are found")

  shards = seeds.map(seed => found(without_amounts(network), Options {}, seed).group_count)
  check(shards.min() == 53 and shards.max() == 76, "bare rows give 53 to 76 groups")
}

// The second answer is for twice the rows, in another order, and in a hundredth of the unit.
fn check_reshaped(first: Roles, second: Roles) {
  check(second.group_of == first.group_of and second.bits == first.bits, "the groups are the same")
  check(second.tried == first.tried, "the same lengths are tried")
  check(second.least_certain == first.least_certain, "the ranking is the same")

  (before, after) = (amounts_of(first), amounts_of(second))
  check(after.band_starts == before.band_starts.map(start => 100 * start), "the bands scale")
  for from in 0..first.group_count {
    for to in 0..first.group_count {
      check(second.links.between(from, to) == 2 * first.links.between(from, to), "links double")
      check(after.between(from, to) == 100 * before.between(from, to), "the amounts scale")
      check(after.bands_between(from, to) == before.bands_between(from, to), "band counts stay")
    }
  }
}

fn main() {
  check_buyers()
  check_tiers()
}
