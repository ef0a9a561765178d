// Checks that no move would shorten the answers for a noisy ring of 40 roles, which is too many for
// a sweep to price them all.

import roles { Options, Pin, Roles }

import ./judging { check, found }
import ./planted { chain }

fn fault_of(answer: Roles, pins: [Pin]) -> Text? {
  if answer.least_certain.first_where(doubt => doubt.extra_bits < -0.000001) is some(doubt) {
    return "moving node {doubt.node} would save {-doubt.extra_bits} bits"
  }

  for pin in pins {
    if answer.names.find(pin.group) != answer.group_of[pin.node] {
      return "node {pin.node} has moved"
    }
  }

  for count in [answer.group_count - 1, answer.group_count + 1] {
    if answer.tried.all(trial => trial.group_count != count) { return "{count} wasn't tried" }
  }

  none
}

fn main() -> u8 {
  ring = chain(:directed, [50; 40], [150; 40], strays: 1000).network
  check(ring.edges.first() == (21, 94) and ring.edges.last() == (1175, 1871), "the draw is right")

  pins: List<Pin> = [Pin { node: 0, group: "first" }, Pin { node: 50, group: "second" }]
  var has_failed = false
  for options in [Options {}, Options { pins, patience: 0 }] {
    for seed in 1..=10 {
      if fault_of(found(ring, options, seed), options.pins) is some(fault) {
        Console.print("seed {seed}, with {options.pins.size} pins: {fault}")
        has_failed = true
      }
    }
  }

  if has_failed { 1 } else { 0 }
}
