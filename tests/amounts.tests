// Answers for networks with amounts.

import random
import roles { Direction, Network, Options }

import /src/plain { plain_bits, without_amounts }
import /src/samples { expect_fresh_memberships, pin, tangle, with_drawn_amounts }

import ./helpers { amounts_of, cell, found, market }

fn four_firms(direction: Direction) -> Network {
  edges = [(0, 2, 100), (0, 2, 300), (2, 0, 100), (1, 2, 399), (1, 3, 6400), (3, 3, 1599)]
  Network.with_amounts(direction, 4, edges)
}

fn two_pairs() -> Options {
  Options { pins: [pin(0, "a"), pin(1, "a"), pin(2, "b"), pin(3, "b")] }
}

test "the README's wholesale buyers are told from its retail ones" {
  rows = market(10, 100).edges.flat_map(((seller, buyer)) => {
    cents = if buyer < 30 { 50_000 } else { 500 }
    [(seller, buyer, cents), (seller, buyer, cents + buyer)]
  })

  roles = found(Network.with_amounts(:directed, 100, rows))
  expect roles.members(1) == List.filled_by(20, at => at + 10)
  expect amounts_of(roles).band_starts == [1030, 65_920]
  expect cell(roles, 0, 1) == (400, 20_003_900, [0, 200]) and cell(roles, 0, 2).2 == [700, 0]
}

test "a node joins the buyers whose amounts are like its own" {
  (amount, home, runner_up) = each((1000, "large", "small"), (10, "small", "large"))
  edges = [(0, 1, 1000), (0, 2, 1000), (0, 3, 10), (0, 4, 10), (0, 5, amount)]
  pins = [pin(0, "seller"), pin(1, "large"), pin(2, "large"), pin(3, "small"), pin(4, "small")]
  roles = found(Network.with_amounts(:directed, 6, edges), Options { pins })
  expect roles.group_count == 3 and roles.bits.to_fixed(4) == "28.3135"
  expect roles.tried.map(trial => trial.bits.to_fixed(4)) == ["28.3135", "33.4890"]

  [doubt] = roles.least_certain else panic("only one node is free")
  expect roles.names[roles.group_of[5]] == home and roles.names[doubt.runner_up] == runner_up
  expect doubt.certainty.to_fixed(4) == "0.7310" and doubt.extra_bits.to_fixed(4) == "1.5850"
}

test "a directed ledger has its links, amounts and bands between groups" {
  roles = found(four_firms(:directed), two_pairs())
  expect amounts_of(roles).band_starts == [100, 400, 6400]
  expect cell(roles, 0, 1) == (4, 7199, [1, 1, 1]) and cell(roles, 1, 0) == (1, 100, [1, 0, 0])
  expect cell(roles, 1, 1) == (1, 1599, [0, 1, 0]) and cell(roles, 0, 0) == (0, 0, [0, 0, 0])
  expect roles.bits.to_fixed(4) == "29.0756"

  bare = found(without_amounts(four_firms(:directed)), two_pairs())
  expect bare.bits.to_fixed(4) == "19.9988" and bare.amounts is none
}

test "an undirected ledger's tables are symmetric, and count what's inside a group once" {
  roles = found(four_firms(:undirected), two_pairs())
  expect amounts_of(roles).band_starts == [399, 1596, 6384]
  expect cell(roles, 0, 1) == (5, 7299, [2, 0, 1]) and cell(roles, 1, 0) == cell(roles, 0, 1)
  expect cell(roles, 1, 1) == (1, 1599, [0, 1, 0]) and roles.bits.to_fixed(4) == "23.4756"
}

test "one band adds nothing to the length, and a second begins at four times the first" {
  var rows: List<(Int, Int, Int)> = [(0, 1, 10), (0, 1, 29), (1, 0, 10), (2, 3, 25)]
  one = found(Network.with_amounts(:directed, 4, rows))
  expect amounts_of(one).band_starts == [10]
  expect one.group_count == 1 and one.bits.to_fixed(4) == "12.1382"
  expect found(Network(:directed, 4, [(0, 1), (1, 0), (2, 3)])).bits == one.bits

  rows[1] = (0, 1, 30)
  two = found(Network.with_amounts(:directed, 4, rows))
  expect amounts_of(two).band_starts == [10, 40] and cell(two, 0, 0) == (4, 75, [2, 1])
  expect two.group_count == 1 and two.bits.to_fixed(4) == "15.7232"
}

test "a network can have every band that its total allows" {
  edges = List.filled_by(30, at => (Int(at % 6), Int(at / 6), Int(1) << (2 * at)))
  network = Network.with_amounts(:directed, 6, edges)
  roles = found(network, Options { min_groups: 3 })
  expect roles.bits.is_near(plain_bits(network, roles.group_of), 1e-9)
  expect_fresh_memberships(network, roles.group_of, roles.least_certain)
}

test "amounts are placed and added up exactly, beyond what a float holds" {
  power = Int(4).pow(29)
  roles = found(Network.with_amounts(:directed, 4, [(0, 1, 1), (1, 2, power - 1), (2, 3, power)]))
  expect amounts_of(roles).band_starts == [1, power / 4, power]
  expect roles.group_count == 1 and roles.bits.to_fixed(4) == "18.0451"
  expect cell(roles, 0, 0) == (3, 576_460_752_303_423_488, [1, 1, 1])
}

test "a ledger with no edges has amounts, but no bands" {
  roles = found(Network.with_amounts(:directed, 3, []))
  expect roles.group_count == 1 and roles.bits.to_fixed(4) == "1.5850"
  expect amounts_of(roles).band_starts.is_empty() and cell(roles, 0, 0) == (0, 0, [])
  expect amounts_of(found(Network.with_amounts(:directed, 0, []))).group_count == 0
}

test "the unit, the order of the rows and how they're split don't change an answer" {
  var rng = random.new(each(1..=3))
  network = with_drawn_amounts(tangle(each(Direction.all), 48))
  factor = each(1, 3, 1_000_000_007)
  var rows = List<(Int, Int, Int)>()
  for (from, to, amount) in network.rows() else panic("it has amounts") {
    first = rng.between(1, amount * factor)
    for part in [first, amount * factor - first] {
      is_turned = network.direction is :undirected and rng.chance(0.5)
      if part > 0 {
        rows.push(if is_turned { (to, from, part) } else { (from, to, part) })
      }
    }
  }

  rng.shuffle(edit rows)
  options = each(Options {}, Options { pins: [pin(3, "a")], min_groups: 20, patience: 0 })
  roles = found(network, options)
  again = found(Network.with_amounts(network.direction, 48, rows), options)
  expect again.group_of == roles.group_of and again.bits == roles.bits
  expect again.tried == roles.tried and again.least_certain == roles.least_certain
  expect amounts_of(again).band_starts == amounts_of(roles).band_starts.map(start => start * factor)
}
