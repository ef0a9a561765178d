// Draws networks with known roles for the scripts. judging.stet says whether those are found.

import random { Rng }
import roles { Direction, Network, Options, Pin }

// The nodes are numbered in order through the roles. `state` is that of a Lehmer generator, which
// is easy to repeat in any language.
pub data Sketch { sizes: List<Int>, state: Int, edges: List<(Int, Int)> = [] }

pub fn Sketch.new(sizes: [Int], start: Int = 1) -> Sketch { Sketch { sizes, state: start } }

pub fn Sketch.draw_below(edit self, limit: Int) -> Int {
  @state = @state * 48_271 % 2_147_483_647
  @state % limit
}

fn Sketch.first_node(self, role: Int) -> Int { @sizes[..role].sum() }

// Draws a node of the first role, and then one of the second.
pub fn Sketch.draw_edge(edit self, from: Int, to: Int) -> (Int, Int) {
  source = @first_node(from) + @draw_below(@sizes[from])
  (source, @first_node(to) + @draw_below(@sizes[to]))
}

// Draws an edge between any two nodes.
pub fn Sketch.draw_stray(edit self) -> (Int, Int) {
  node_count = @sizes.sum()
  source = @draw_below(node_count)
  (source, @draw_below(node_count))
}

// Adds so many drawn edges from one role to another, or to itself.
pub fn Sketch.link(edit self, from: Int, to: Int, count: Int) {
  for _ in 0..count { @edges.push(@draw_edge(from, to)) }
}

// Adds an edge from each node of a role to each later one.
pub fn Sketch.link_all(edit self, role: Int) {
  end = @first_node(role + 1)
  for from in @first_node(role)..end {
    for to in from + 1..end { @edges.push((from, to)) }
  }
}

pub fn Sketch.role_of(self) -> List<Int> {
  List.filled_by(@sizes.size, role => List.filled(@sizes[role], Int(role))).flat_map(run => run)
}

pub data Planted { network: Network, role_of: List<Int> }

pub fn Sketch.planted(self, direction: Direction) -> Planted {
  Planted { network: Network(direction, @sizes.sum(), @edges), role_of: @role_of() }
}

// Each tier has so many `links` to the next, and `strays` more join any two nodes. If the last tier
// has links too, they lead to the first, which makes a ring.
pub fn chain(
  direction: Direction,
  sizes: [Int],
  links: [Int],
  strays: Int = 0,
  start: Int = 1,
) -> Planted {
  var sketch = Sketch(sizes, start)
  for tier, count in links { sketch.link(tier, (tier + 1) % sizes.size, count) }
  for _ in 0..strays { sketch.edges.push(sketch.draw_stray()) }
  sketch.planted(direction)
}

pub fn Planted.members(self, role: Int) -> List<Int> {
  List.filled_by(@role_of.size, node => Int(node)).filter(node => @role_of[node] == role)
}

pub fn Planted.pinning(self, role: Int, name: Str) -> Options {
  Options { pins: @members(role).map(node => Pin { node, group: name }) }
}

// Numbers the nodes at random, so that their order is no help.
pub fn Planted.shuffled(self, edit rng: Rng) -> Planted {
  var numbers = List.filled_by(@role_of.size, node => Int(node)), role_of = copy @role_of
  rng.shuffle(edit numbers)
  for node, role in @role_of { role_of[numbers[node]] = role }
  network = if @network.rows() is some(rows) {
    moved = rows.map(((from, to, amount)) => (numbers[from], numbers[to], amount))
    Network.with_amounts(@network.direction, numbers.size, moved)
  } else {
    moved = @network.edges.map(((from, to)) => (numbers[from], numbers[to]))
    Network(@network.direction, numbers.size, moved)
  }

  Planted { network, role_of }
}

pub fn one_of(edit rng: Rng, choices: [Int]) -> Int { choices[rng.below(choices.size)] }
