# Notes

## Open questions
- The spec doesn't say which description to shorten. This uses the degree-corrected microcanonical
  block model (Peixoto, 2017), with a histogram of degrees for each group. So hubs alone don't make a
  core: its links have to differ from what degrees predict.
- The spec doesn't say how a pin identifies its group. Here it gives a name, since the number of
  groups isn't known beforehand. Different names are different groups, which are never merged.

## Rules that must always hold
1. Every node has exactly one group, and no group is empty.
2. The table of links equals a recount of my edges.
3. A node that I pinned is in the group that I pinned it to.
4. I get the number of groups whose description was the shortest among those tried.
5. The length that I'm told is the length for the groups that I got.
6. The nodes that are called least certain are the least certain.
7. The same network, options and random numbers give me the same answer.
