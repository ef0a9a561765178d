# roles

This Stet package groups the nodes of a network by the kinds of others that they link to. Suppliers may
never deal with each other and still play the same role, so it finds tiers, cores and fringes as well as
ordinary communities.

It looks for the groups that give the network its shortest *description*, measured in bits by a
degree-corrected stochastic block model. Each group has to pay for itself in bits, so you needn't say
how many there are.

## Finding roles

Add this folder to your project with `stet add DIR local/roles`, and give `find` a network and random
numbers. [demo/main.stet](demo/main.stet) is a longer example.

```stet
import random
import local/roles { Network, Options, Pin }

fn main() {
  // Nodes 0 to 7 each supply nodes 8 to 39.
  var edges = List<(Int, Int)>()
  for supplier in 0..8 {
    for buyer in 8..40 { edges.push((supplier, buyer)) }
  }

  network = Network(:directed, 40, edges)
  var rng = random.new(1)
  found = roles.find(network, edit rng, Options { pins: [Pin { node: 0, group: "suppliers" }] })

  Console.print("{found.names[0]}: {found.members(0)}")  // suppliers: [0, 1, 2, 3, 4, 5, 6, 7]
  Console.print("{found.links.between(0, 1)} links to the other group")  // 256
}
```

A network is `:directed` or `:undirected`, and its nodes are numbered from 0. List an undirected edge
once. Edges may be loops, and may repeat. But each repeat counts as fresh evidence, so five tiers with up
to 16 edges for a pair came out as some 60 groups. To avoid that, give each edge an
[amount](#edges-with-amounts) of 1.

| The answer has | |
|-|-|
| `group_of[node]`, `group_count`, `members(group)` | The groups are numbered from 0. Named groups come first, and the rest are in the order of their first nodes. |
| `names` | These name the first groups, in the order that the pins first give them. |
| `links.between(from, to)` | This counts the edges from one group to another. An undirected table is symmetric, and counts an edge inside a group once. |
| `least_certain` | This ranks the nodes that aren't pinned, unless there's only one group. Each has a `certainty` from 0 to 1, a `runner_up` group, and the `extra_bits` that moving there would cost. |
| `bits`, `tried` | These give the description's length, and the shortest that was found for each number of groups. |
| `amounts`, `idle_group` | These are `none` unless you use [amounts](#edges-with-amounts) or [set idle nodes aside](#idle-nodes). |

| Option | Default | |
|-|-|-|
| `pins` | `[]` | A pin keeps a node in a named group, which others may join. Different names are always different groups. |
| `min_groups`, `max_groups` | No limit | These limit the number of groups. Make them equal to fix it. |
| `patience` | 2 | More patience finds more, and less stops sooner. See below. |
| `set_idle_aside` | `false` | This leaves the nodes that have no edges [out of the search](#idle-nodes). |

The search has four *stages*. It first merges down from a group for each node. It then makes *retries*,
each of which cuts the best groups into pieces and joins them again. The second stage's retries seek
large roles, and the third's seek small ones. Each of those two ends when `patience` retries in a row
have gained next to nothing. The last stage moves single nodes, and ranks them.

`Network` refuses an edge to a node that isn't there, and over 2^30 nodes or 2^29 edges. `find` refuses a
pin on a node that isn't there or is pinned to another group, and then limits that the nodes and pins
can't meet.

## Edges with amounts

If your edges have amounts, as a ledger's rows do, pass every row as it is to `Network.with_amounts`.

```stet
import random
import local/roles { Network }

fn main() {
  // Each row is (from, to, cents). Sellers 0 to 9 deal twice with each of the buyers 10 to 99.
  var rows = List<(Int, Int, Int)>()
  for seller in 0..10 {
    for buyer in 10..100 {
      cents = if buyer < 30 { 50_000 } else { 500 }
      rows.extend([(seller, buyer, cents), (seller, buyer, cents + buyer)])
    }
  }

  var rng = random.new(1)
  found = roles.find(Network.with_amounts(:directed, 100, rows), edit rng)
  amounts = found.amounts else panic("the network has amounts")

  Console.print("{found.members(1).size} buy wholesale")  // 20
  Console.print("{found.links.between(0, 1)} rows")  // 400
  Console.print("{amounts.between(0, 1)} cents")  // 20003900
  Console.print("bands begin at {amounts.band_starts}")  // [1030, 65920]
  Console.print("wholesale: {amounts.bands_between(0, 1)}")  // [0, 200]
  Console.print("retail: {amounts.bands_between(0, 2)}")  // [700, 0]
}
```

All the rows from one node to another make one *relation*, whose amount is their sum. Without
directions, either way around is the same relation. *Bands* begin at the smallest relation's amount, and
at 4, 16, 64 and so on times that. Each ends just before four times its start, and only those that hold
a relation count. The description has one edge for each relation and says which band it's in, so roles
can differ in their amounts alone.

`amounts.between` gives the exact total from one group to another, and `bands_between` counts the
relations in each band. Like `links`, they're symmetric without directions, and count what's inside a
group once. `links` and the limit of 2^29 edges still count every row, and `network.rows()` returns the
rows.

`with_amounts` first refuses what `Network` does. Then it fails with an `AmountError`, which is
`:below_one(position)` for the first amount under 1, or else `:total_too_large` for a total over 10^18.

## Idle nodes

A node is *idle* if it has no edges, not even a loop. Turn on `set_idle_aside` if you list more nodes
than took part, as with a register of firms and one month's dealings. Otherwise idle nodes are slow to
search, may join a real role and be called nearly certain, and in large numbers can make two roles merge.
Leave it off if having no edges is evidence of a role, as on a fringe whose members seldom deal.

```stet
import random
import local/roles { Network, Options }

fn main() {
  // Of 50 firms, 5 to 12 each supply 15 to 46.
  var edges = List<(Int, Int)>()
  for supplier in 5..=12 {
    for buyer in 15..=46 { edges.push((supplier, buyer)) }
  }

  var rng = random.new(1)
  found = roles.find(Network(:directed, 50, edges), edit rng, Options { set_idle_aside: true })
  if found.idle_group is some(idle) {
    Console.print("{idle}: {found.members(idle)}")  // 2: [0, 1, 2, 3, 4, 13, 14, 47, 48, 49]
  }
}
```

- The idle nodes that have no pin make up the `idle_group`, which is the last and has no name. There's
  none if it would be empty.
- A pinned idle node stays in its named group. A name with only idle nodes is a group of just those.
- Both kinds of group have zeros in every table. Nothing moves into or out of them, and they're never a
  runner-up. But they count in `group_count`, `tried`, your limits and a `GroupLimitError`, so with an
  idle group, a limit of six leaves five for the others.
- No idle node is ranked, and nobody is if all the others are in one group.
- The description leaves out every idle node, so don't compare `bits` with a run that has the option off.
  If no node is idle, the option changes nothing.

## What it can miss

The search may miss the shortest description, and nothing in the answer says so. Raise `patience`, or try
other seeds and keep the answer with the fewest `bits`.

At the default options, it finds small cores, small closed circles, and clubs whose dealings with each
other are 100 times as large. It misses an undirected chain of five tiers in at most one run in 100, if
each tier links only to its neighbors, with three or more edges for each node of the larger. More
patience cures such a miss. The one in 100 is counted over drawn chains taken together, and holds for
each fixed chain in [test/chains.stet](test/chains.stet). It isn't promised for every single network.

[slow/miss_rates.stet](slow/miss_rates.stet) counted the answers that were over a bit longer than the
planted roles. For equal tiers, it counted those that were longer and had another number of groups.

| Drawn networks | Missed |
|-|-|
| Undirected chains of five equal tiers | 0 of 2,000 |
| Undirected chains of five tiers, each of 10 to 1,500 nodes | 0 of 500 |
| Such chains whose second and fourth tiers are hubs, around a large third | 0 of 300 |
| The hardest of those, with about 300, 135, 1,400, 135 and 300 nodes | 2 of 200, by 8 and 43 bits |
| A core of 12 to 40, with a fringe of 500 to 4,000 | 0 of 200 |
| One to three circles of 6 to 12, among 500 to 4,000 others | 0 of 200 |
| Three to eight clubs | 0 of 200 |

It often lumps roles together in two other kinds of network:

- Sparse roles that each link to all the others are hard. Four undirected roles of 1,000, with 4,000
  edges between each two, came back as one group for all of 10 seeds. Three of 2,000, with 8,000, were
  found.
- So is a noisy ring of large amounts. Ten roles of 200 had 40,000 random rows, which were 100 times as
  large if they led to the next role, except that 5% had the other amount. Seven seeds of 10 missed them.

## Reading an answer

- Roles with too little evidence share a group, so a tiny network often has only one. In a chain of
  three small tiers, the first and the last may share one, since both deal only with the middle.
- A certainty assumes that every other node stays where it is. It doesn't say how sure the groups
  themselves are.
- `extra_bits` is below -0.000001 only for a node that `min_groups` keeps alone in its group. It tells you
  that you've forced a group too many.

## Time and memory

The search goes on for as long as its retries gain, so these figures for one core aren't upper limits.
With four groups or fewer, most of the time goes to seeking small roles. Many forced groups are slow,
since the ranking prices each node in every group, and is repeated until it finds no better move.

| Network | Time | Memory |
|-|-|-|
| [Ten clear tiers](test/large_network.stet) with 50,000 edges | 9 seconds | |
| The same with 500,000 edges | 110 seconds | 150 to 170 MB |
| [Ten tiers whose hubs link differently](slow/heavy_tails.stet), with 500,000 edges, which gave 20 groups | 240 seconds | 150 to 170 MB |
| 16,000 nodes that are forced into 1,000 groups | 1 minute | |
| The clear tiers, [with amounts in six bands](slow/ledger_times.stet) | 1.5 times as long | 180 MB for the larger |
| The 1,000 groups, with such amounts | Twice as long | |
| 20 million further rows in the same relations | 3 seconds more | 1.3 GB, or 2 GB if nodes are set aside |
| **A million nodes with 2,400 edges** | **Over 15 minutes,** or under a second with `set_idle_aside` | |
| 100 million nodes that are set aside | 2 seconds more | 3 GB |

From about 100 million edges, or relations if they have amounts, a float can't hold a length to a
millionth of a bit. Rounding may then price a tie as a saving, and `find` panics. That size is an
estimate, and hasn't been run.

## What's proved

The proofs assume the claims of the graph, random and standard libraries. `Network` and `with_amounts`
refuse just what's said above, and an `AmountError` names the first amount under 1, if there is one.
`find` fails with a `PinError` just when the pins are bad, and with a `GroupLimitError` only if you set a
limit. Whenever it returns an answer, these hold:

- Every node has exactly one group, no group is empty, and `members` has just that group's nodes.
- Every pinned node is in the group that has its pin's name, and the number of groups is within your
  limits.
- Every cell of `links` equals a recount of your edges. The answer has `amounts` just if your network
  does, and its totals and bands' counts are a recount too.
- The bands rise, and each begins at the smallest relation's amount times a power of 4. Each holds a
  relation, and every relation is in one.
- There's an idle group only with `set_idle_aside`. It has just the nodes with no edge and no pin, is the
  last and has no name. With that option, a name whose pinned nodes are all idle has no node with an
  edge. Neither group is ever a `runner_up`.
- `bits` is what the package's formula gives for your network and the groups returned, once any nodes
  that are set aside have been taken out of both, and the rest renumbered in order.
- `tried` has each number of groups once, in rising order. The answer is its shortest, and a tie goes to
  fewer groups. If any smaller or larger number was tried, so was the next one on that side.
- No grouping that the search built, with a number of groups that it allows, is shorter than what
  `tried` gives for that number. The states partway through a round of merges or moves don't count.
- `least_certain` has just the nodes that aren't pinned or set aside, once each, or nobody if all that
  aren't set aside are in one group. It's in order of `certainty`, and then of `extra_bits`. A
  `runner_up` is never the node's own group.

Some rules are checked on every call. `find` moves nodes until no `extra_bits` is below -0.000001, except
where `min_groups` keeps a node alone, and panics if those moves don't shorten the description. It also
panics on an index that's out of range, a sum that overflows, a length or `extra_bits` that isn't finite,
or a certainty that isn't from 0 to 1.

## What's only tested

- `find` does return for valid input, and gives the same answer for the same seed.
- It finds planted tiers, cores, communities, circles and clubs, and roles that differ only in their
  amounts. A random network gets one group, and a name goes to the role that its pinned nodes play.
- It allows every number of groups that your limits, nodes and pins do. It tries both limits, and so the
  numbers next to the answer. `patience` ends the retries.
- The formula is right, with and without bands. The lengths of all tiny networks make up a complete code,
  and ties among them are exact. Networks of 7 and 1,324 nodes match a plain version, which shares only a
  count of histograms. That's compared with exact counts.
- Each move's price matches a count from scratch, on 7 nodes and with over 1,024 groups. So does each
  `certainty`, `runner_up` and `extra_bits`, on up to 60 nodes.
- At any `patience`, you can't shorten an answer by more than a millionth of a bit by moving one node to
  another of its groups, where your pins and limits allow that, and neither group has only nodes that
  are set aside. Every such move is tried on up to 48 nodes.
- The groups, lengths and ranking don't depend on your unit, on the order of your rows, on which way
  around an undirected one is, or on how a relation is split into rows.
- Setting idle nodes aside gives the others the answer, or the range in a refusal, that they'd get if you
  took out those nodes and their pins by hand, and renumbered the rest in order. Only the numbers of
  nodes and groups differ, and the answer uses your own numbers for nodes.
