// What pins do to an answer.

import random
import roles { Direction, Network, Options }

import /src/samples { pin, planted }

import ./helpers { chain, found }

// Each role links to the one that's `step` further around a ring, and one edge in six is a stray.
fn noisy_ring(direction: Direction, role_count: Int, role_size: Int, step: Int) -> Network {
  links = List.filled_by(role_count, role => (Int(role), (role + step) % role_count, 5 * role_size))
  ring = planted(direction, role_count, role_size, links)
  strays = planted(direction, 1, ring.node_count, [(0, 0, ring.node_count)])
  Network(direction, ring.node_count, ring.edges + strays.edges)
}

test "one pin names a whole role" {
  roles = found(chain(), Options { pins: [pin(5, "shop")] })
  expect roles.names == ["shop"] and roles.members(0) == List.filled_by(20, at => 3 * at + 2)
}

test "the group that one pinned farm names holds the farms, in a noisy network too" {
  roles = found(noisy_ring(:directed, 3, 400, 1), Options { pins: [pin(0, "farm")] })
  expect roles.members(0).count(node => node % 3 == 0) >= 390
}

test "pins that agree with an answer name its roles, and don't lengthen its description" {
  set_time_limit(120s)
  (direction, step) = each((Direction.directed, 1), (Direction.undirected, 0))
  (role_count, role_size) = each((3, 300), (8, 80), (20, 50))
  (name_count, pins_per_name) = each((1, 1), (role_count, 1), (role_count, 2))
  network = noisy_ring(direction, role_count, role_size, step)
  var options =
    each(Options {}, Options { min_groups: role_count, max_groups: role_count, patience: 0 })
  free = found(network, options)

  var rng = random.new(1)
  for group in 0..name_count {
    members = free.members(group)
    for _ in 0..pins_per_name {
      options.pins.push(pin(members[rng.below(members.size)], "{group}"))
    }
  }

  // Two searches may differ on a few doubtful nodes. One misplaced name costs over 10 bits.
  pinned = found(network, options, seed: 2)
  for group in 0..name_count {
    members = free.members(group)
    expect members.count(node => pinned.group_of[node] == group) * 10 >= members.size * 9
  }

  expect pinned.bits < free.bits + 5.0
}

test "pins win against the edges" {
  roles = found(chain(), Options { pins: [pin(0, "a"), pin(1, "a"), pin(3, "b")] })
  expect roles.group_of[0] == 0 and roles.group_of[1] == 0 and roles.group_of[3] == 1
}
