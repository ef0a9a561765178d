// Limits on the number of groups, and what `find` refuses.

import roles { Direction, GroupLimitError, Network, Options, PinError }

import /src/link_table { max_dense_groups }
import /src/plain { plain_bands, plain_bits, recount }
import /src/samples { pin, tangle, with_drawn_amounts }

import ./helpers { chain, found, market }

test "a tiny market is shorter as one group, but has its two sides if they're asked for" {
  free = found(market(4, 10))
  forced = found(market(4, 10), Options { min_groups: 2 })
  expect free.group_count == 1 and free.bits < forced.bits
  expect forced.group_count == 2 and forced.members(0) == [0, 1, 2, 3]
}

test "the number of groups can be fixed" {
  count = each(1, 2, 17, 60)
  roles = found(chain(), Options { min_groups: count, max_groups: count })
  expect roles.group_count == count and roles.tried.size == 1
}

test "an answer can have too many groups for a dense table" {
  set_time_limit(120s)
  count = max_dense_groups + 1
  bare = tangle(each(Direction.all), count + 200)
  network = each(bare, with_drawn_amounts(bare))
  pins = [pin(1200, "a"), pin(0, "b"), pin(1, "a")]
  roles = found(network, Options { pins, min_groups: count, max_groups: count, patience: 0 })
  expect roles.group_count == count and roles.least_certain.size == network.node_count - 3
  expect roles.group_of[..2] == [1, 0] and roles.group_of[1200] == 0
  expect (roles.bits - plain_bits(network, roles.group_of)).abs() < 1e-6
  amounts = roles.amounts else return
  for band, (_, relations) in plain_bands(network) {
    for (from, to), held in recount(relations, roles.group_of) {
      expect amounts.bands_between(from, to)[band] == held
    }
  }
}

expect found(chain(), Options { pins: [pin(60, "a")] }) fails PinError.unknown_node(60)
expect found(chain(), Options { min_groups: 61 }) fails GroupLimitError { fewest: 1, most: 60 }

expect found(chain(), Options {
  pins: [pin(0, "a"), pin(1, "b"), pin(2, "b")],
  max_groups: 1,
}) fails GroupLimitError { fewest: 2, most: 59 }

test "the first bad pin is refused before the limits are, and a refusal says why" {
  (options, message) = each(
    (
      Options { pins: [pin(0, "a"), pin(0, "b"), pin(9, "a")], min_groups: 7 },
      "node 0 is pinned to two different groups",
    ),
    (
      Options { pins: [pin(9, "a"), pin(0, "a"), pin(0, "b")], min_groups: 7 },
      "node 9 is pinned, but isn't in the network",
    ),
    (
      Options { min_groups: 3, max_groups: 2 },
      "min_groups and max_groups have to allow a number of groups from 1 to 3",
    ),
  )

  _ = found(Network(:directed, 3, [(0, 1)]), options) catch error {
    expect "{error}" == message
    return
  }

  panic("it's refused")
}
