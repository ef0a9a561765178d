# Notes

## Open questions
- Is rule 12's "one run in 100" over all such chains, or for each one? It's measured over drawn chains,
  and for the three that I gave. The hardest shape that was found, which README.md names, is missed in
  just 1 draw in 100, so one such network may well be missed more often.

## Rules that must always hold
1. Every node has exactly one group, and no group is empty.
2. The table of links equals a recount of my edges. With amounts, so do the amounts and the bands'
   counts between groups.
3. A node that I pinned is in the group that I pinned it to.
4. I get the number of groups whose description was the shortest among those tried, and the smaller
   number if two tie. No grouping that the search built, within my limits, was shorter. The numbers
   next to mine were tried, where my limits allow them.
5. The length that I'm told is the length for the groups that I got. It leaves out the nodes that
   are set aside, pinned or not.
6. The nodes that are called least certain are the least certain. Of equals, the cheapest to move is
   first. Nodes that are set aside aren't ranked, and a group of only those is never a runner-up.
7. The same network, options and random numbers give me the same answer.
8. I can't shorten my answer by more than a millionth of a bit by moving one node to another of its
   groups, where my pins and limits allow that move. That includes a node that's alone in its group,
   and a network with amounts. The millionth doesn't grow with the network. Nothing moves into or out
   of a group that has only nodes that are set aside.
9. With amounts, my groups, lengths and ranking don't depend on my unit, on the order of my edges, on
   which way around an undirected one is, or on how a relation is split into edges.
10. A node with an edge is never set aside, and a loop is an edge.
11. With `set_idle_aside` and no limits, listing or pinning more idle nodes never changes which of the
    others share a group, or their lengths or ranking. They get what they would, with the same random
    numbers, if I took out every idle node and its pins, and renumbered the rest in order. Only the
    groups' numbers may differ.
12. An undirected chain of five tiers, equal or unequal, is missed in at most one run in 100 at the
    default options, if its links are plain: each tier links only to its neighbors, with three or more
    edges for each node of the larger of the two.

## Other rules
- The description is the degree-corrected microcanonical block model (Peixoto, 2017), with a histogram
  of degrees for each group. So hubs alone don't make a core: its links have to differ from what
  degrees predict. In a directed network, a group may also give its degrees as sums
  (src/description.stet). Where lumping small roles together is shorter, that's the right answer.
- With amounts, the length is that of the network with one edge for each relation, plus a term for
  each cell of the table. For n relations, with n1 to nK in the K bands that hold any, the term is
  log2((n + K − 1)! / ((K − 1)! × n1! × … × nK!)). An undirected pair of groups is one cell.
- A network with amounts is refused first for its size or nodes, then for its first amount under 1, and
  then for a total over 10^18. Pins and limits are judged later, by `find`.
- With amounts in six bands, a search may take about twice as long as its relations take without them.
- Every length that's compared or reported counts the bands. Only the search's rough early steps, among
  very many groups, ignore them.
- A pin names its group by text. Different names are different groups, which are never merged.
- What's tried is each whole grouping that the search builds. Pricing a move isn't.
- A node that only `min_groups` keeps alone is in `least_certain`, priced as if it could move.
- More patience cures a missed chain of five tiers.
- A small core, a small closed circle, and clubs whose dealings with each other are 100 times as large
  are found at the default options. Pinning a core or a circle to a name doesn't bring strangers into it.
- The fewest and the most groups that are allowed are always tried.
- A network with no nodes has no groups, and a description of 0 bits.
- A pin may be repeated. Pinned nodes are described like any others, so `bits` can be compared between
  runs with and without pins.
- A length is exact up to rounding, except that each count of histograms is estimated, to a tenth of a
  bit, once a group's degrees add up to more than 256.
- Lengths are rounded to steps of 2^-32 bits, and two tie if they're then equal.
- A network can have at most 2^30 nodes and 2^29 edges, which is what the graph library holds. With
  amounts, that counts the edges that I give, and not their relations.
