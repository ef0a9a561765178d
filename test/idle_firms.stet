// Checks that five tiers are found in a register that lists many idle firms, pinned or not.

import roles { Network, Options, Pin, Roles }

import ./judging { check, found }
import ./planted { chain }

const active_count = 500
const idle_aside = Options { set_idle_aside: true }

// The second answer is for the same edges, with every node's number doubled.
fn check_doubled(first: Roles, second: Roles) {
  check(second.group_count == 6 and second.idle_group == 5, "the idle group is the sixth")
  check(second.members(5).size == 99_500, "the other nodes are idle")
  for node in 0..active_count {
    check(second.group_of[2 * node] == first.group_of[node], "the groups are the same")
  }

  ranked = first.least_certain.map(doubt => roles.Membership { ..doubt, node: 2 * doubt.node })
  check(ranked.size == active_count and second.least_certain == ranked, "the ranking is the same")
  check(second.bits == first.bits and second.tried == first.tried, "the lengths are the same")
  for from in 0..6 {
    for to in 0..6 {
      check(second.links.between(from, to) == first.links.between(from, to), "the links stay")
    }
  }
}

fn pinning(nodes: [Int], name: Str) -> Options {
  Options { ..idle_aside, pins: nodes.map(node => Pin { node, group: name }) }
}

fn check_pins(register: Network, seed: Int) {
  idle = List.filled_by(500, at => active_count + at)
  dormant = found(register, pinning(idle, "dormant"), seed)
  groups = List.filled_by(1000, node => Size(if node < active_count { 1 + node / 100 } else { 0 }))
  check(dormant.group_of == groups and dormant.idle_group is none, "just idle firms are dormant")
  check((dormant.bits - 14_926.1).abs() <= 1.0, "dormant firms aren't described")

  partly = found(register, pinning(idle[..50], "dormant"), seed)
  check(partly.group_of == groups[..550] + List.filled(450, Size(6)), "the rest are set aside")
  check(partly.idle_group == 6 and partly.bits == dormant.bits, "they're the idle group")

  farm = found(register, pinning([0] + idle, "farm"), seed)
  tiers = List.filled_by(1000, node => Size(if node < active_count { node / 100 } else { 0 }))
  check(farm.group_of == tiers and farm.idle_group is none, "the farms are one tier, and the idle")
  check((farm.bits - 14_926.1).abs() <= 1.0, "idle farms aren't described")

  plain = found(Network(:directed, active_count, register.edges), pinning([0], "farm"), seed)
  check(
    farm.tried == plain.tried and farm.least_certain == plain.least_certain,
    "they change nothing",
  )
}

fn main() {
  edges = chain(:directed, [100; 5], [600; 4]).network.edges
  check(edges.first() == (71, 194) and edges.last() == (356, 435), "the draw is right")
  register = Network(:directed, 1000, edges)
  doubled = Network(:directed, 100_000, edges.map(((from, to)) => (2 * from, 2 * to)))
  tiers = List.filled_by(1000, node => Size(min(node / 100, 5)))

  for seed in 1..=10 {
    answer = found(register, idle_aside, seed)
    check(answer.group_of == tiers and answer.idle_group == 5, "the five tiers are found")
    check((answer.bits - 14_926.1).abs() <= 1.0, "they take 14,926.1 bits")
    check_doubled(answer, found(doubled, idle_aside, seed))
    check_pins(register, seed)
    check(found(register, Options {}, seed).group_count == 4, "idle firms otherwise hide a tier")
  }

  Console.print("10 of 10 seeds find five tiers, among 500 idle firms and among 99,500")
}
