// Finds the tiers of a supply chain from who delivers to whom. No two firms in a tier ever trade.

import random
import roles { Network, Options, Pin, Roles }

const tier_size = 20

// Farms deliver to mills, and mills to shops. The last firm takes from one farm and one mill.
fn supply_chain(edit rng: random.Rng) -> (List<Text>, Network) {
  var firms = List<Text>(), deliveries = List<(Int, Int)>()
  for kind in ["farm", "mill", "shop"] {
    for number in 1..=tier_size { firms.push("{kind}{number}") }
  }

  for supplier in 0..2 * tier_size {
    next_tier = (supplier / tier_size + 1) * tier_size
    for _ in 0..4 {
      deliveries.push((supplier, next_tier + rng.below(tier_size)))
    }
  }

  deliveries.extend([(0, firms.size), (tier_size, firms.size)])
  firms.push("bakery")
  (firms, Network(:directed, firms.size, deliveries))
}

fn title(found: Roles, group: Int) -> Text { found.names.get(group) else "group {group}" }

fn print_table(found: Roles) {
  titles = List.filled_by(found.group_count, group => title(found, group))
  Console.print("from / to" + titles.map(name => name.pad_start(9)).join(""))
  for from, name in titles {
    cells = List.filled_by(titles.size, to => "{found.links.between(from, to)}".pad_start(9))
    Console.print(name.pad_end(9) + cells.join(""))
  }
}

fn main() {
  var rng = random.new(1)
  (firms, network) = supply_chain(edit rng)
  found = roles.find(network, edit rng, Options { pins: [Pin { node: 0, group: "growers" }] })

  for group in 0..found.group_count {
    members = found.members(group).map(node => firms[node])
    sample = members.first_items(4).join(", ")
    Console.print("{title(found, group)} has {members.size} firms, such as {sample}")
  }

  Console.print("")
  print_table(found)

  Console.print("\nLeast certain:")
  for doubt in found.least_certain.first_items(2) {
    percent = (100.0 * doubt.certainty).to_fixed(0)
    Console.print("  {firms[doubt.node]}: {percent}% sure, or else {title(found, doubt.runner_up)}")
  }

  Console.print("\nTried:")
  for trial in found.tried.first_items(4) {
    Console.print(
      "  {trial.group_count.with_noun("group", "groups")}: {trial.bits.to_fixed(1)} bits"
    )
  }
}
