// Groups the nodes of a network that link to the same kinds of others, by fitting a stochastic
// block model. That reveals cores, fringes and tiers, even where members never link to each other.

pub module

import random { Rng }

import ./src/amounts as summing { count_amounts }
import ./src/certainty
import ./src/description { Codebook }
import ./src/grouping { Grouping }
import ./src/idle { Layout, is_idle, is_kept, keeps_two_groups }
import ./src/ledger
import ./src/link_table { count_links }
import ./src/network as networks
import ./src/pins as pinning { Pins }
import ./src/search { Search }
import ./src/trials as fitting

pub type AmountError = ledger.AmountError
pub type Amounts = summing.Amounts
pub type Bits = fitting.Bits
pub type Direction = networks.Direction
pub type LinkTable = link_table.LinkTable
pub type Membership = certainty.Membership
pub type Network = networks.Network
pub type NetworkError = networks.NetworkError
pub type Pin = pinning.Pin
pub type PinError = pinning.PinError
pub type Trial = fitting.Trial

pub data Options {
  pins: List<Pin> = [],
  min_groups: Size = 0,
  max_groups: Size? = none,
  // Each stage of the search ends after this many retries in a row have gained next to nothing.
  patience: Size = 2,
  // Leaves the nodes that have no edge out of the description. Those with no pin get a last group.
  set_idle_aside: Bool = false,
}

// The nodes and pins allow from `fewest` to `most` groups, and the options allow none of those.
pub data GroupLimitError { fewest: Size, most: Size }

pub GroupLimitError is Shown {
  fn text(self) -> Text {
    "min_groups and max_groups have to allow a number of groups from {@fewest} to {@most}"
  }
}

pub data Roles {
  // Each node's group. The groups are numbered from 0, and none is empty.
  group_of: List<Size>,
  group_count: Size,
  // The names of the first groups, which are those that the pins named.
  names: List<Text>,
  links: LinkTable,
  // The amounts and bands between the groups, if the network has amounts.
  amounts: Amounts? = none,
  // The length of the network's description with these groups.
  bits: F64,
  // Each number of groups that was tried, in rising order.
  tried: List<Trial>,
  // Every node that could be in another group, with the least certain first.
  least_certain: List<Membership>,
  // The last group, if `set_idle_aside` has put any nodes there.
  idle_group: Size? = none,
}

// Returns the nodes of a group, in rising order.
pub fn Roles.members(self, group: Int) -> List<Int> {
  require 0 <= group < @group_count
  claim every node: Int {
    result.has(node) == (0 <= node < @group_of.size and @group_of[node] == group)
  }

  List.filled_by(@group_of.size, node => Int(node)).filter(node => @group_of[node] == group)
}

// Searches for the groups that give the network its shortest description.
pub fn find(network: Network, edit rng: Rng, options: Options = Options {}) -> Roles
    fails PinError | GroupLimitError {
  // Only bad pins, or a limit that the caller set, can be refused. Bad pins always are.
  claim (fails PinError) == not pinning.are_valid(network.node_count, options.pins)
  claim if fails GroupLimitError(_) { options.min_groups > 0 or options.max_groups is not none }

  // Every node has exactly one group, and no group is empty.
  claim if succeeds { result.group_of.size == network.node_count }
  claim if succeeds {
    every group in result.group_of { group < result.group_count }
  }

  claim if succeeds {
    every group in 0..result.group_count { result.group_of.has(group) }
  }

  // The table is a recount of the edges.
  claim if succeeds {
    result.links.group_count == result.group_count
      and result.links.direction == network.direction
      and result.links.is_recount(network.edges, result.group_of)
  }

  // Just a network with amounts has them in its answer, and they're a recount too.
  claim if succeeds { (result.amounts is none) == (network.rows() is none) }
  claim if succeeds and result.amounts is some(amounts) {
    amounts.group_count == result.group_count and amounts.is_recount(network, result.group_of)
  }

  // Each pinned node is in the group that has its pin's name.
  claim if succeeds {
    every pin in options.pins {
      result.names.find(pin.group) == some(result.group_of[pin.node])
    }
  }

  // Just the idle nodes without a pin are in the idle group, and only if the caller asks.
  claim if succeeds {
    every node, group in result.group_of {
      (result.idle_group == group)
        == (options.set_idle_aside
          and is_idle(network.edges, node)
          and options.pins.all(pin => pin.node != node))
    }
  }

  // The idle group is the last, has no name and is never a runner-up. No edge begins or ends there.
  claim if succeeds and result.idle_group is some(last) {
    last == result.group_count - 1
      and result.names.size <= last
      and result.least_certain.all(membership => membership.runner_up != last)
      and every edge in network.edges {
        result.group_of[edge.0] != last and result.group_of[edge.1] != last
      }
  }

  // A node that deals never gets a name that only nodes that are set aside were pinned to.
  claim if succeeds {
    every node, group in result.group_of {
      if group < result.names.size and is_kept(network, options.set_idle_aside, node) {
        any pin in options.pins {
          is_kept(network, options.set_idle_aside, pin.node) and result.group_of[pin.node] == group
        }
      }
    }
  }

  // Nor is such a name ever a runner-up.
  claim if succeeds {
    every membership in result.least_certain {
      any node, group in result.group_of {
        group == membership.runner_up and is_kept(network, options.set_idle_aside, node)
      }
    }
  }

  // The number of groups is within the limits.
  claim if succeeds { options.min_groups <= result.group_count }
  claim if succeeds and options.max_groups is some(most) { result.group_count <= most }

  // The length is the one that this network has with these groups.
  spec keeps_all = every node in 0..network.node_count {
    is_kept(network, options.set_idle_aside, node)
  }

  claim if succeeds and keeps_all {
    any grouping: Grouping {
      grouping.group_of == result.group_of and Codebook(network).measures(grouping, result.bits)
    }
  }

  // With nodes set aside, it's the one that the rest of the network has with the rest of the
  // groups.
  claim if succeeds and not keeps_all {
    any layout: Layout {
      any grouping: Grouping {
        layout.is_for(network, options.pins, options.set_idle_aside)
          and layout.kept_pins.hold_in(grouping.group_of)
          and layout.name_numbers.size <= grouping.group_count
          and layout.widen_grouping(grouping).group_of == result.group_of
          and layout.roster.narrow(network) is some(rest)
          and Codebook(rest).measures(grouping, result.bits)
      }
    }
  }

  // The answer is one of those that were tried, and none of them was shorter.
  claim if succeeds {
    any trial in result.tried {
      trial.group_count == result.group_count and trial.bits == result.bits
    }
  }

  claim if succeeds {
    every trial in result.tried { result.bits <= trial.bits }
  }

  // A tie goes to fewer groups.
  claim if succeeds {
    every trial in result.tried {
      result.bits < trial.bits or result.group_count <= trial.group_count
    }
  }

  // If fewer groups were tried, so was one fewer, and if more were, so was one more.
  claim if succeeds {
    every trial in result.tried {
      any next in result.tried {
        next.group_count == result.group_count + (trial.group_count - result.group_count).sign()
      }
    }
  }

  // Each number of groups is in `tried` once, in rising order.
  claim if succeeds {
    every at in 1..result.tried.size {
      result.tried[at - 1].group_count < result.tried[at].group_count
    }
  }

  // Every length that the search measured is in `tried`, or else one as short for as many groups.
  claim if succeeds {
    any layout: Layout {
      layout.is_for(network, options.pins, options.set_idle_aside)
        and every Codebook.bits(_, grouping) returned bits {
          any trial in result.tried {
            trial.group_count == grouping.group_count + layout.aside_group_count()
              and trial.bits <= bits
          }
        }
    }
  }

  // Each node that could be in another group is ranked once, and the least certain come first.
  claim if succeeds {
    every node in 0..network.node_count {
      result.least_certain.count(membership => membership.node == node) == Int(
        keeps_two_groups(network, options.set_idle_aside, result.group_of)
          and options.pins.all(pin => pin.node != node)
          and is_kept(network, options.set_idle_aside, node)
      )
    }
  }

  claim if succeeds { certainty.is_least_certain_first(result.least_certain) }
  claim if succeeds {
    every membership in result.least_certain {
      certainty.names_another_group(membership, result.group_of, result.group_count)
    }
  }

  // No node's move is priced to save over a millionth of a bit, unless `min_groups` forbids it.
  claim if succeeds {
    every membership in result.least_certain {
      membership.extra_bits >= -0.000001
        or (result.group_count == options.min_groups
          and result.group_of.count(group => group == result.group_of[membership.node]) == 1)
    }
  }

  // The search sees only the nodes that are kept.
  layout = Layout(network, options.pins, options.set_idle_aside)
  (fewest, most) = group_limits(layout.kept_pins, layout.aside_group_count(), options)
  narrowed = layout.roster.narrow(network)
  codebook = Codebook(narrowed else network)
  search = Search { codebook, pins: layout.kept_pins, fewest, most }

  var trials = search.explore(options.patience, edit rng)
  ranked = search.make_last_moves(edit trials, edit rng)
  best = trials.best()

  whole = layout.widen_grouping(best.grouping)
  tried = layout.widen_trials(trials.summary())
  least_certain = layout.widen_ranking(ranked)

  proof search.only_limit_keeps_alone(best.grouping, ranked)
  proof layout.carries_claims_over(
    network,
    options.pins,
    options.set_idle_aside,
    best.grouping,
    ranked,
    whole,
    least_certain,
    whole.group_count == options.min_groups,
  )
  prove every Codebook.bits(_, grouping) returned bits { trials.covers(grouping.group_count, bits) }

  Roles {
    group_of: whole.group_of,
    group_count: whole.group_count,
    names: layout.pins.names,
    links: count_links(network.direction, network.edges, whole),
    amounts: count_amounts(network, whole),
    bits: best.bits,
    tried,
    least_certain,
    idle_group: if layout.has_idle_group { Size(whole.group_count - 1) } else { none },
  }
}

// Returns the limits for the search. The caller's limits and the error also count `aside_groups`.
fn group_limits(pins: Pins, aside_groups: Size, options: Options) -> (Size, Size) {
  claim if succeeds {
    result.0 + aside_groups == options.min_groups or result.0 <= max(pins.names.size, 1)
  }

  fewest = max(pins.names.size, min(1, pins.group_of.size)) + aside_groups
  most = pins.names.size + pins.group_of.count(group => group is none) + aside_groups
  low = max(fewest, options.min_groups)
  high = min(most, options.max_groups else most)
  if low > high { fail GroupLimitError { fewest, most } }
  (low - aside_groups, high - aside_groups)
}
