// Runs searches for the scripts, and counts those that miss the planted roles.

import cores
import random { Rng }
import roles { AmountError, Network, NetworkError, Options, Pin, Roles }

import ./planted { Planted }

pub fn found(network: Network, options: Options, seed: Int) -> Roles {
  var rng = random.new(seed)
  roles.find(network, edit rng, options)
}

pub fn check(holds: Bool, what: Str) {
  if not holds { panic("it isn't so that {what}") }
}

pub fn first_seeds(count: Size) -> List<Int> { List.filled_by(count, at => Int(at + 1)) }

// The length of the description with the planted roles.
pub fn planted_bits(planted: Planted) -> F64 {
  pins =
    List.filled_by(planted.role_of.size, node => Pin { node, group: "{planted.role_of[node]}" })
  found(planted.network, Options { pins, patience: 0 }, 1).bits
}

// Returns the seeds whose run didn't find what it should, and prints them. The runs share the
// machine's cores, which keeps a script under a minute.
pub fn missed_seeds<E: Copy>(
  title: Str,
  seeds: [Int],
  is_found: concurrent fn(Int) -> Bool fails E,
) -> List<Int> {
  missed =
    cores.map(seeds, seed => (seed, is_found(seed))).filter(run => not run.1).map(run => run.0)
  Console.print("{title}: of {seeds.size} seeds, {missed} miss")
  missed
}

pub fn are_misses_rare(misses: Int, runs: Int) -> Bool { misses * 100 <= runs }

// A network that one of the owner's cases gave. An answer misses it if it has another number of
// groups, or a length of `too_long` or more.
pub data Given { planted: Planted, too_long: F64 }

// Checks that the planted roles have this length, and allows an answer a bit more.
pub fn Given.with_length(take planted: Planted, bits: F64) -> Given {
  check((planted_bits(planted) - bits).abs() <= 0.1, "the draw is right")
  Given { planted, too_long: bits + 1.0 }
}

// Returns the seeds that miss it, or whose answer isn't right in some other way.
pub fn Given.misses(
  self,
  seeds: [Int],
  options: Options,
  is_right: concurrent fn(Roles) -> Bool,
) -> List<Int> {
  Planted { network, role_of } = @planted
  title = "{role_of.size} nodes, {options.pins.size} pins, patience {options.patience}"
  missed_seeds(title, seeds, seed => {
    answer = found(network, options, seed)
    answer.group_count == Set.of(role_of).size and answer.bits < @too_long and is_right(answer)
  })
}

// Draws networks of one kind, and says whether misses are rare. Here a miss is over a bit longer
// than the planted roles. An answer may have other groups, since a drawn role may not pay for
// itself.
pub fn are_draws_found(
  kind: Str,
  count: Size,
  draw: concurrent fn(edit Rng) -> Planted fails NetworkError | AmountError,
) -> Bool {
  missed = missed_seeds("drawn {kind}", first_seeds(count), seed => {
    var rng = random.new(seed)
    planted = draw(edit rng).shuffled(edit rng)
    excess = found(planted.network, Options {}, seed).bits - planted_bits(planted)
    if excess > 1.0 {
      Console.print("draw {seed} is {excess.to_fixed(1)} bits too long")
    }

    excess <= 1.0
  })

  are_misses_rare(missed.size, count)
}
