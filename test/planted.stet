// Draws networks whose roles have any sizes, and counts the seeds that miss those roles.

import random
import roles { Direction, Network, Options, Pin, Roles }

import ./drawn { Lehmer }

// The nodes are numbered in order through the roles.
pub data Sketch { sizes: List<Int>, draws: Lehmer, edges: List<(Int, Int)> = [] }

pub fn Sketch.new(sizes: [Int], start: Int = 1) -> Sketch {
  Sketch { sizes, draws: Lehmer { state: start } }
}

fn Sketch.first_node(self, role: Int) -> Int { @sizes[..role].sum() }

// Draws so many edges from one role to another, or to itself.
pub fn Sketch.link(edit self, from: Int, to: Int, count: Int) {
  for _ in 0..count {
    source = @first_node(from) + @draws.below(@sizes[from])
    target = @first_node(to) + @draws.below(@sizes[to])
    @edges.push((source, target))
  }
}

fn Sketch.role_of(self) -> List<Int> {
  List.filled_by(@sizes.size, role => List.filled(@sizes[role], Int(role))).flat_map(run => run)
}

pub data Planted { network: Network, role_of: List<Int> }

pub fn Sketch.planted(self, direction: Direction) -> Planted {
  Planted { network: Network(direction, @sizes.sum(), @edges), role_of: @role_of() }
}

// An undirected chain, with so many edges from each tier to the next.
pub fn chain(sizes: [Int], links: [Int], start: Int = 1) -> Planted {
  var sketch = Sketch(sizes, start)
  for tier, count in links { sketch.link(tier, tier + 1, count) }
  sketch.planted(:undirected)
}

pub fn Planted.found(self, options: Options, seed: Int) -> Roles {
  var rng = random.new(seed)
  roles.find(@network, edit rng, options)
}

// The length of the description with the planted roles.
pub fn Planted.bits(self) -> F64 {
  pins = List.filled_by(@role_of.size, node => Pin { node, group: "{@role_of[node]}" })
  @found(Options { pins, patience: 0 }, 1).bits
}

// Checks the network's planted length, and counts the seeds whose answer has another number of
// groups, is over a bit longer, or isn't right in some other way.
pub fn Planted.misses(
  self,
  bits: F64,
  seeds: [Int],
  options: Options,
  is_right: fn(Roles) -> Bool,
) -> Int {
  if (@bits() - bits).abs() > 0.1 { panic("a wrong draw") }
  missed = seeds.filter(seed => {
    answer = @found(options, seed)
    answer.group_count != Set.of(@role_of).size or answer.bits > bits + 1.0 or not is_right(answer)
  })

  Console.print(
    "{@role_of.size} nodes, {options.pins.size} pins: of {seeds.size} seeds, {missed} miss"
  )
  missed.size
}
