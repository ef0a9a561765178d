# Reviews

## 2027-01-08, after "Set idle nodes aside"

No bug was found.

### What was tried
All of it went through a separate caller, which isn't committed.

- 20,000 random networks of up to 30 nodes, with loops, repeats, ties, amounts, pins, limits and idle
  nodes. Every length, table, certainty, runner-up and refused range matched a version of the formula
  written apart from the package. So did the lengths, and a sample of the moves, in four answers with
  1,060 groups.
- The 16,000 of those that weren't refused, again with another unit, split, shuffled and reversed rows,
  and more idle nodes, wherever the rules say that these change nothing. Nothing changed.
- 600 planted chains, rings, trees, markets, cores and communities, with two seeds each, and some with
  pins or limits. Just 8 of the 1,200 runs were over 20 bits longer than the planted groups.
- Stars, paths, grids, cliques and matchings of up to 20,000 nodes, 30 bands, 1,000 names, and up to
  1,990 forced groups. None panicked. The slowest took 78 seconds, with four runs at a time: 1,000 names
  on 10,000 nodes, and 198,000 idle nodes that weren't set aside (0.9 seconds when they were).
- The rounding panic that the README warns of. It didn't come in 30 networks built to tie, with 30
  million repeated edges, or in 7 with 111 to 120 million. The worst tie was priced at -0.00000012 bits.
  Those took 11.5 GB, so the limits of 2^29 edges and 2^30 nodes weren't run.
- The README's three examples, from a new project.

### For the owner to decide
These are documented, but each can give a misleading answer with no warning. "The tiers" are the 2,400
directed edges of case 3 in "Set idle nodes aside", among nodes 0 to 499, with seeds 1 to 3.

1. **Pins on idle nodes undo `set_idle_aside`.** Take the tiers among 1,000 nodes, with the option on,
   and pin nodes 500 to 999 to "dormant". There are four groups and no idle group, and "dormant" also
   holds the first and last tiers, which are 200 firms that do deal. Pinning them and node 0 to "farm"
   merges the same two tiers. Anyone who pins from a register can meet this. It's the open question in
   NOTES.md. Should such a node be left out of the description, or its pin refused?
2. **A limit means one more role when nobody is idle.** Take the tiers with the option on, and both
   limits at 6. With 501 nodes, that's the five tiers and the idle group. With 500 there's no idle
   group, so a sixth role is forced. Is that wanted of a program that runs each month with fixed limits?
3. **Repeated edges without amounts shatter roles.** With each edge of the tiers listed 8 times, there
   are 33 to 58 groups. With an amount of 1 on each, there are five. Is the README's warning enough?
4. **Roles that differ only in whom their large amounts go to can be missed altogether.** Take 2,000
   nodes in ten roles of 200, and 40,000 random directed rows. A row to the next role in a ring is for
   1000, and any other for 10, with 5% of rows given the other amount. Seeds 1 to 5 gave one or two
   groups, over 3,200 bits longer than the ten roles. A patience of 10 found them. Should the default be
   higher with amounts?
