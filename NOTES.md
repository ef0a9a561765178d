# Notes

## Rules that must always hold
1. Every node has exactly one group, and no group is empty.
2. The table of links equals a recount of my edges. With amounts, so do the amounts and the bands'
   counts between groups.
3. A node that I pinned is in the group that I pinned it to.
4. I get the number of groups whose description was the shortest among those tried, and the smaller
   number if two tie. No whole grouping that the search built, within my limits, was shorter. Pricing a
   move doesn't count as building one. The fewest and the most groups that are allowed were tried, and
   so were the numbers next to mine, where my limits allow them.
5. The length that I'm told is the length for the groups that I got.
6. The nodes that are called least certain are the least certain. Of equals, the cheapest to move is
   first.
7. I can't shorten my answer by more than a millionth of a bit by moving one node to another of its
   groups, where my pins and limits allow that move. That includes a node that's alone in its group,
   and a network with amounts. The millionth doesn't grow with the network.
8. The same network, options and random numbers give me the same answer.
9. With amounts, my groups, lengths and ranking don't depend on my unit, on the order of my edges, on
   which way around an undirected one is, or on how a relation is split into edges.
10. Nodes that are set aside take no part in the search, pinned or not, and rules 5 to 7 are about the
    others. A node with an edge is never set aside, and a loop is an edge.
    - They're left out of the length and the ranking. A group that has only such nodes is never a
      runner-up, and nothing moves into or out of it.
    - With no limits, the others get the groups, lengths and ranking that they would, with the same
      random numbers, if I took out every idle node and its pins, and renumbered the rest in order. Only
      the groups' numbers may differ. So listing or pinning more idle nodes changes nothing for them.
11. An undirected chain of five tiers, equal or unequal, is missed in at most one run in 100 at the
    default options, if its links are plain: each tier links only to its neighbors, with three or more
    edges for each node of the larger of the two. That's counted over drawn chains taken together, and
    holds for each chain that one of my cases gave (test/chains.stet). It isn't promised for every single
    network.

## Other rules
- The description is the degree-corrected microcanonical block model (Peixoto, 2017), with a histogram
  of degrees for each group. So hubs alone don't make a core: its links have to differ from what
  degrees predict. In a directed network, a group may also give its degrees as sums
  (src/description.stet). Where lumping small roles together is shorter, that's the right answer.
- With amounts, the length is that of the network with one edge for each relation, plus a term for
  each cell of the table. For n relations, with n1 to nK in the K bands that hold any, the term is
  log2((n + K − 1)! / ((K − 1)! × n1! × … × nK!)). An undirected pair of groups is one cell.
- Every length that's compared or reported counts the bands. Only the search's rough early steps, among
  very many groups, ignore them.
- With amounts in six bands, a search may take about twice as long as its relations take without them.
- A length is exact up to rounding, except that each count of histograms is estimated, to a tenth of a
  bit, once a group's degrees add up to more than 256.
- Lengths are rounded to steps of 2^-32 bits, and two tie if they're then equal.
- A network with no nodes has no groups, and a description of 0 bits.
- A pin may be repeated. Pinned nodes are described like any others, so `bits` can be compared between
  runs with and without pins.
- Pinning a small core or a closed circle to a name doesn't bring strangers into it.
