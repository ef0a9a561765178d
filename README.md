# roles

A Stet package that groups the nodes of a network by the kinds of others that they link to. It finds
tiers, cores and fringes, whose members may never link to each other, as well as ordinary communities.

It fits a degree-corrected stochastic block model: it moves nodes, and merges and splits groups, to
shorten a description of the network. Each group has to pay for itself in bits, so you needn't say
how many there are.

## Using it

Add this folder to your project with `stet add DIR local/roles`.

```stet
import random
import local/roles { Network, Options, Pin }

fn main() {
  // Nodes 0 to 7 each supply nodes 8 to 39.
  var edges = List<(Int, Int)>()
  for supplier in 0..8 {
    for buyer in 8..40 { edges.push((supplier, buyer)) }
  }

  network = Network(:directed, 40, edges)
  var rng = random.new(1)
  found = roles.find(network, edit rng, Options { pins: [Pin { node: 0, group: "suppliers" }] })

  Console.print("{found.names[0]}: {found.members(0)}")  // suppliers: [0, 1, 2, 3, 4, 5, 6, 7]
  Console.print("{found.links.between(0, 1)} links to the other group")  // 256
}
```

[demo/main.stet](demo/main.stet) is a longer example, which prints every part of an answer.

A network is `:directed` or `:undirected`, and its nodes are numbered from 0. List an undirected edge
once. Edges may repeat, and may be loops. But without amounts, each repeat counts as fresh evidence,
so repeats can shatter roles: five tiers with up to 16 edges for a pair came out as some 60 groups.
To avoid that, give each edge an amount of 1, [as for a ledger](#a-ledger).

| `find` returns | |
|-|-|
| `group_of[node]`, `group_count`, `members(group)` | The groups, numbered from 0. Named groups come first, and the rest are in the order of their first nodes, except that an idle group is last. |
| `idle_group` | The group of the nodes that were [set aside](#idle-nodes) and have no pin, or `none` if there are none. |
| `names` | The names of the first groups, in the order that the pins first give them. |
| `links.between(from, to)` | The number of edges from one group to another. An undirected table is symmetric, and counts an edge inside a group once. |
| `amounts` | The amounts and bands between the groups, or `none` if the network has no amounts. See below. |
| `least_certain` | The nodes that aren't pinned or set aside, least certain first. Each has its `certainty` from 0 to 1, its `runner_up` group, and the `extra_bits` that moving there would cost. It's empty if all the nodes that aren't set aside are in one group. |
| `bits`, `tried` | The length of the description, and the shortest that was found for each number of groups. |

| Option | Default | |
|-|-|-|
| `pins` | `[]` | Keeps nodes in named groups, which other nodes may join. Different names are different groups. |
| `min_groups`, `max_groups` | No limit | Limits the number of groups. Make them equal to fix it. |
| `patience` | 2 | The search retries for large roles, and then for small ones. Each stage ends after this many retries in a row have gained next to nothing. The retries are what find cores, circles and clubs. |
| `set_idle_aside` | `false` | Leaves the nodes that have no edges [out of the search](#idle-nodes). Those with no pin get a group of their own. |

`Network` fails on an edge to a node that isn't there, and on over 2^30 nodes or 2^29 edges. With
amounts, that counts your rows, and not their relations. `find` fails on a pin to such a node, on a node
that's pinned to two groups, and on limits that the nodes and pins can't meet.

## A ledger

If your edges have amounts, pass every row as it is, with `Network.with_amounts`.

```stet
import random
import local/roles { Network }

fn main() {
  // Each row is (from, to, cents). Sellers 0 to 9 deal twice with each of the buyers 10 to 99.
  var rows = List<(Int, Int, Int)>()
  for seller in 0..10 {
    for buyer in 10..100 {
      cents = if buyer < 30 { 50_000 } else { 500 }
      rows.extend([(seller, buyer, cents), (seller, buyer, cents + buyer)])
    }
  }

  var rng = random.new(1)
  found = roles.find(Network.with_amounts(:directed, 100, rows), edit rng)
  amounts = found.amounts else panic("the network has amounts")

  Console.print("{found.members(1).size} buy wholesale")  // 20
  Console.print("{found.links.between(0, 1)} rows")  // 400
  Console.print("{amounts.between(0, 1)} cents")  // 20003900
  Console.print("bands begin at {amounts.band_starts}")  // [1030, 65920]
  Console.print("wholesale: {amounts.bands_between(0, 1)}")  // [0, 200]
  Console.print("retail: {amounts.bands_between(0, 2)}")  // [700, 0]
}
```

All the edges from one node to another make one *relation*, whose amount is their sum. Without
directions, either way around is the same relation. *Bands* begin at the smallest relation's amount, and
at 4, 16, 64 and so on times that. Only those that hold a relation count. The description gives one edge
for each relation, and says which band it's in, so roles can differ in their amounts alone.

| `amounts` has | |
|-|-|
| `between(from, to)` | The exact total amount from one group to another. |
| `band_starts` | The amounts at which the bands begin, in rising order. A band ends just before four times its start. |
| `bands_between(from, to)` | The number of relations in each band, from one group to another. |

Without directions these are symmetric, and count what's inside a group once. `links` still counts every
edge that you gave, and `network.rows()` returns them with their amounts.

The groups, lengths and ranking don't depend on your unit, on the order of your rows, on which way
around an undirected one is, or on how a relation is split into rows.

`with_amounts` first refuses what `Network` does. Then it fails with an `AmountError`, which is
`:below_one(position)` for the first amount under 1, or else `:total_too_large` for a total over 10^18.

## Idle nodes

A node is *idle* if it has no edges, and a loop is an edge. Turn on `set_idle_aside` when your nodes come
from a list that's longer than those who took part, such as a register of firms with one month's
dealings. Otherwise idle nodes are described like any others. They may join a real role, where they're
called nearly certain, and many of them can make two roles merge. Leave it off if having no edges is
evidence of a node's role, as on a fringe whose members seldom deal.

**A long register is slow unless idle nodes are set aside.** A million nodes with 2,400 edges took
over 15 minutes with the option off, and under a second with it on.

```stet
import random
import local/roles { Network, Options }

fn main() {
  // Of 50 firms, 5 to 12 each supply 15 to 46.
  var edges = List<(Int, Int)>()
  for supplier in 5..=12 {
    for buyer in 15..=46 { edges.push((supplier, buyer)) }
  }

  var rng = random.new(1)
  found = roles.find(Network(:directed, 50, edges), edit rng, Options { set_idle_aside: true })
  if found.idle_group is some(idle) {
    Console.print("{idle}: {found.members(idle)}")  // 2: [0, 1, 2, 3, 4, 13, 14, 47, 48, 49]
  }
}
```

- The idle group has the idle nodes that aren't pinned, and there's none if it would be empty. It's the
  last, has no name, and has zeros in the tables of links, amounts and bands. Nothing moves into or out
  of it, its nodes aren't ranked, and it's never a runner-up.
- A pinned idle node stays in its named group, but the description leaves it out. A name whose pinned
  nodes are all idle is a group of just those nodes. It keeps its place among the names, and is
  otherwise like the idle group.
- The nodes with edges get the groups, lengths and ranking that they would, with the same random numbers,
  if you took out every idle node and its pins, and renumbered the rest in order. Only the groups'
  numbers may differ, and the answer uses your own numbers for nodes. Since the description leaves nodes
  out, don't compare `bits` with a run that has the option off.
- The idle group, and each name that has only idle nodes, counts as one group in `group_count`, in
  `tried`, against `min_groups` and `max_groups`, and in a `GroupLimitError`. So with an idle group, a
  limit of six leaves five for the others.
- If no node is idle, the answer is the same as with the option off.

## What to expect

- The search may miss the shortest description of all, and nothing in the answer says so. Raise
  `patience`, or try other seeds and keep the answer with the fewest `bits`.
- At the default options, the search finds a small core, a small closed circle, and clubs whose dealings
  with each other are 100 times as large. It misses an undirected chain of five tiers with plain links in
  at most one run in 100, and more patience cures a miss. That's counted over drawn chains taken together,
  and holds for each of the fixed chains in the tests. It isn't promised for every single network.
- These were measured at the default options ([slow/miss_rates.stet](slow/miss_rates.stet)). A miss
  is an answer that's over a bit longer than the planted roles.

  | Drawn networks | Missed |
  |-|-|
  | Undirected chains of five tiers, each of 10 to 1,500 nodes | 0 of 500 |
  | Such chains whose second and fourth tiers are hubs, around a large third | 0 of 300 |
  | The hardest of those, with about 300, 135, 1,400, 135 and 300 nodes | 2 of 200 |
  | A core of 12 to 40, with a fringe of 500 to 4,000 | 0 of 200 |
  | One to three circles of 6 to 12, among 500 to 4,000 others | 0 of 200 |
  | Three to eight clubs, whose amounts among themselves are 100 times as large | 0 of 200 |

  Of 2,000 chains of five equal tiers, none came back with another number of groups and a longer
  description ([slow/miss_rates.stet](slow/miss_rates.stet)).
- The search can still miss these, and then lumps roles together:
  - Sparse roles that each link to all the others. Four undirected roles of 1,000, with 4,000 edges
    between each two, came back as one group for all of 10 seeds. Three of 2,000, with 8,000, were found.
  - A noisy ring of large amounts. Ten roles of 200 had 40,000 random rows, which were 100 times as large
    if they led to the next role, except that 5% had the other amount. 7 seeds of 10 missed them.
  - Five tiers whose second and fourth are hubs of one size, around a large third. The table's two misses
    were 8 and 43 bits too long.
- Roles with too little evidence share a group, so a tiny network often has only one. In a chain of
  three small tiers, the first and the last may share one, since both deal only with the middle.
- A certainty assumes that every other node stays where it is. It doesn't say how sure the groups
  themselves are.
- You can't shorten an answer by more than a millionth of a bit by moving one node to another of its
  groups, where your pins and limits allow that, and neither group has only nodes that are set aside.
  This holds at any `patience`.
- From about 100 million edges, or with amounts relations, a float can't hold a length to a millionth
  of a bit. Rounding may then price a tie as a saving, and `find` panics rather than break that rule.
  The size is an estimate, and hasn't been run.
- `extra_bits` is below -0.000001 for just one kind of node: one that only
  `min_groups` keeps alone in its group. It tells you that you've forced a group too many.
- The time depends on the network as well as its size, since the search goes on for as long as its
  retries gain. On one core, ten clear tiers with 50,000 edges took about 9 seconds, and with 500,000
  about 110 ([test/large_network.stet](test/large_network.stet)). Ten tiers with 500,000 edges whose
  hubs link differently came out as 20 groups, and took about 240 seconds
  ([slow/heavy_tails.stet](slow/heavy_tails.stet)). At that size, they used 150 to 170 MB. These aren't
  upper limits. Lower `patience` to stop sooner. With four groups or fewer, most of the time goes to
  seeking small roles.
- Ranking the nodes prices each in every group, and is repeated until it finds no better move. So
  it's slow if limits or pins force many groups: 16,000 nodes in 1,000 groups took about a minute.
- With random amounts in six bands, the clear tiers took about 1.5 times as long as without amounts, and
  the larger used about 180 MB. The 1,000 groups took about twice as long
  ([slow/ledger_times.stet](slow/ledger_times.stet)).
- Further rows in a relation are only added up: 20 million took about 3 seconds and 1.3 GB.
- Nodes that are set aside aren't searched: 100 million added about 2 seconds and 3 GB. The rest of the
  network is copied, so 20 million rows then took about 2 GB.

## What's proved

Of refusals:

- `Network` refuses just the networks that have a bad size or an edge to a node that isn't there.
- `with_amounts` refuses those too. Of the rest, it refuses just those with an amount under 1 or a total
  over 10^18. Its error names the first amount under 1, if there is one.
- `find` fails with a `PinError` just when the pins are bad, and with a `GroupLimitError` only if you set
  a limit.

Whenever `find` returns an answer:

- Every node has exactly one group, and no group is empty. `members` has just that group's nodes.
- Every cell of `links` equals a recount of your edges.
- The answer has `amounts` just if your network does. Each total between groups is the sum of your edges'
  amounts, and each band's count is the number of relations between those groups that lie in the band.
- The bands rise, and each begins at the smallest relation's amount times a power of 4. Each holds a
  relation, and every relation is in one.
- Every pinned node is in the group that has its pin's name.
- With `set_idle_aside`, the idle group has just the nodes with no edge and no pin. Without it, there's
  none. The idle group is the last, has no name and is never a `runner_up`.
- With `set_idle_aside`, a name whose pinned nodes are all idle has just those, and is never a `runner_up`.
- The number of groups is within `min_groups` and `max_groups`.
- The number of groups and its length are in `tried`, and nothing in `tried` is shorter. A tie goes to
  fewer groups, and `tried` has each number once, in rising order.
- If any smaller number of groups was tried, so was the number just below the answer's. If any larger
  one was, so was the number just above.
- No grouping that the search built, with a number of groups that it allows, is shorter than what
  `tried` gives for that number. It builds one at the end of each step, such as a round of merges. The
  states partway through a step don't count.
- `bits` is what the package's formula gives for your network and the groups returned. With
  `set_idle_aside`, every idle node, pinned or not, is first taken out of both, and the rest are
  renumbered in order.
- `least_certain` has just the nodes that aren't pinned or set aside, once each. It's empty if all
  the nodes that aren't set aside are in one group. It's in order of `certainty`, and equal certainties
  are in order of `extra_bits`. A `runner_up` is never the node's own group.
- No `extra_bits` is below -0.000001, unless its node is alone and there are just `min_groups` groups.
  This rule is checked on every call: `find` moves nodes until it holds, and panics if that doesn't help.

It's only tested that the formula, a `certainty`, a `runner_up` or an `extra_bits` is right, and so that
no move would really shorten your answer. It's also only tested that the search finds good groups, and
that it allows every number of groups that your limits do. The proofs assume the claims of the graph,
random and standard libraries.

## What's checked as it runs

`find` panics rather than go on with an index that's out of range, a sum that overflows, a length or
`extra_bits` that isn't finite, a certainty that isn't from 0 to 1, or last moves that were priced as
a saving but don't shorten the description.

## What's only tested

- That `find` does return for valid input, and repeats for the same seed.
- That the unit, the rows' order and direction, and how they're split don't change an answer.
- That setting idle nodes aside gives the answer, or the range in a refusal, that taking them and their
  pins out by hand would, and so that listing or pinning more of them changes nothing for the others.
  That five tiers are found among 99,500 idle firms ([test/idle_firms.stet](test/idle_firms.stet)).
- That it allows every number of groups that your limits, nodes and pins do.
- That both limits are tried, which is what makes sure of the numbers next to the answer, and that
  `patience` ends the retries.
- The formula. The lengths of all tiny networks add up to a complete code, and those of networks of 7
  and 1,324 nodes match a plain version. Both use one count of histograms, which is compared with
  exact counts. Groupings of tiny networks that tie get the very same length.
- The bands' part of the formula, in the same ways. The next three checks are made with amounts too,
  the second of them on 7 nodes.
- That each move's price and the running tables match a count from scratch, on 7 nodes and in the
  sparse table that's used for over 1,024 groups.
- Each `certainty`, `runner_up` and `extra_bits` that `find` returns, with and without pins, by moving
  the node and measuring afresh, on up to 60 nodes.
- That no allowed move shortens an answer, by making each one and measuring afresh, on up to 48 nodes.
- That a name goes to the role that its pinned nodes play, on noisy networks of up to 20 roles.
- That planted tiers, cores and communities are found, and that a random network gets one group.
- That roles which differ only in their amounts are found, and tiers whose relations have many rows
  ([test/ledgers.stet](test/ledgers.stet)).
- That at most one undirected chain of five tiers in 100 is missed, equal or unequal, and that retries
  unfold one.
- That small cores and closed circles are found, pinned or not, and clubs with large amounts.
