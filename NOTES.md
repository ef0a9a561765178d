# Notes

## Open questions
- The spec doesn't say which description to shorten. This uses the degree-corrected microcanonical
  block model (Peixoto, 2017), with a histogram of degrees for each group. So hubs alone don't make a
  core: its links have to differ from what degrees predict. To keep that true of directed networks,
  a group may give its degrees as sums, which that paper doesn't have (src/description.stet).
- The spec doesn't say how a pin identifies its group. Here it gives a name, since the number of
  groups isn't known beforehand. Different names are different groups, which are never merged.
- The spec doesn't say what counts as tried. Here it's each whole grouping that the search builds.
  Pricing a move isn't, so `least_certain` can name a move that would shorten the answer. The search
  could go on until there's none, at the cost of pricing every node in every group on each pass.
- The spec doesn't say whether a limit makes a node certain. Here a node that's alone in its group is
  ranked by its links, even if `min_groups` holds it there. It could be left out, as a pinned one is.

## Rules that must always hold
1. Every node has exactly one group, and no group is empty.
2. The table of links equals a recount of my edges.
3. A node that I pinned is in the group that I pinned it to.
4. I get the number of groups whose description was the shortest among those tried, and the smaller
   number if two tie. No grouping that the search built, within my limits, was shorter.
5. The length that I'm told is the length for the groups that I got.
6. The nodes that are called least certain are the least certain. Of equals, the cheapest to move is
   first.
7. The same network, options and random numbers give me the same answer.

## Other rules
- The fewest and the most groups that are allowed are always tried, and so are the numbers next to the
  one returned.
- A network with no nodes has no groups, and a description of 0 bits.
- A pin may be repeated. Pinned nodes are described like any others, so `bits` can be compared between
  runs with and without pins.
- A length is exact up to rounding, except that each count of histograms is estimated, to a tenth of a
  bit, once a group's degrees add up to more than 256.
- Lengths are rounded to steps of 2^-32 bits, and two tie if they're then equal.
- A network can have at most 2^30 nodes and 2^29 edges, which is what the graph library holds.
