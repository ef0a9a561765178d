# Reviews

## 2027-01-08, after "Set idle nodes aside"

No bug was found.

### What was tried
All of it went through a separate caller, which isn't committed.

- 20,000 random networks of up to 30 nodes, with loops, repeats, ties, amounts, pins, limits and idle
  nodes. Every length, table, certainty, runner-up and refused range matched a version of the formula
  written apart from the package. So did the lengths, and a sample of the moves, in four answers with
  1,060 groups.
- The 16,000 of those that weren't refused, again with another unit, split, shuffled and reversed rows,
  and more idle nodes, wherever the rules say that these change nothing. Nothing changed.
- 600 planted chains, rings, trees, markets, cores and communities, with two seeds each, and some with
  pins or limits. Just 8 of the 1,200 runs were over 20 bits longer than the planted groups.
- Stars, paths, grids, cliques and matchings of up to 20,000 nodes, 30 bands, 1,000 names, and up to
  1,990 forced groups. None panicked. The slowest took 78 seconds, with four runs at a time: 1,000 names
  on 10,000 nodes, and 198,000 idle nodes that weren't set aside (0.9 seconds when they were).
- The rounding panic that the README warns of. It didn't come in 30 networks built to tie, with 30
  million repeated edges, or in 7 with 111 to 120 million. The worst tie was priced at -0.00000012 bits.
  Those took 11.5 GB, so the limits of 2^29 edges and 2^30 nodes weren't run.
- The README's three examples, from a new project.

### For the owner to decide
These are documented, but each can give a misleading answer with no warning. "The tiers" are the 2,400
directed edges of case 3 in "Set idle nodes aside", among nodes 0 to 499, with seeds 1 to 3.

1. **Pins on idle nodes undo `set_idle_aside`.** Take the tiers among 1,000 nodes, with the option on,
   and pin nodes 500 to 999 to "dormant". There are four groups and no idle group, and "dormant" also
   holds the first and last tiers, which are 200 firms that do deal. Pinning them and node 0 to "farm"
   merges the same two tiers. Anyone who pins from a register can meet this. It's the open question in
   NOTES.md. Should such a node be left out of the description, or its pin refused?
2. **A limit means one more role when nobody is idle.** Take the tiers with the option on, and both
   limits at 6. With 501 nodes, that's the five tiers and the idle group. With 500 there's no idle
   group, so a sixth role is forced. Is that wanted of a program that runs each month with fixed limits?
3. **Repeated edges without amounts shatter roles.** With each edge of the tiers listed 8 times, there
   are 33 to 58 groups. With an amount of 1 on each, there are five. Is the README's warning enough?
4. **Roles that differ only in whom their large amounts go to can be missed altogether.** Take 2,000
   nodes in ten roles of 200, and 40,000 random directed rows. A row to the next role in a ring is for
   1000, and any other for 10, with 5% of rows given the other amount. Seeds 1 to 5 gave one or two
   groups, over 3,200 bits longer than the ten roles. A patience of 10 found them. Should the default be
   higher with amounts?

## 2027-01-08, a second review: roles of very different sizes

Three bugs were found. In each, the search misses plain roles that have a much shorter description, and
nothing in the answer warns of it. The README allows a miss, and says to raise `patience` or try other
seeds. In bugs 1 and 3 neither helped, and bug 2 breaks a rule in NOTES.md.

### Bugs
All three networks are undirected, and have no amounts. Options are the defaults unless stated, and a
seed is given to `random.new`. To draw a network, start at x = 1. Each draw sets x to
x × 48271 mod 2147483647, and gives the new x. An edge draws its first end and then its second. The
length of a planted grouping is what `find` returns with every node pinned.

1. **A small core isn't found, by any seed that was tried.**
   - Input: 2,020 nodes. Draw 10,000 edges (20 + draw mod 2000, 20 + draw mod 2000), and then 400 edges
     (draw mod 20, 20 + draw mod 2000). The first is (291, 1814), and the last is (3, 835). Then add
     (a, b) for each a < b < 20, in rising order.
   - Right answer: two groups, the core and its fringe, at 95,078.6 bits or less. Nodes 0 to 19 all link
     to each other. Each has a degree of at least 31, and no other node has over 22. SPEC.md promises
     cores and fringes, and the README says that the retries find cores.
   - What it did: each of seeds 1 to 100 gave one group, at 95,588.1 bits. For seed 1, `tried` has two
     groups as longer, at 95,819.4. Seeds 1 to 8 gave one group with a patience of 100 too, and with the
     whole core pinned to one name. With both limits at 2, they all found the core, at 95,075.
   - The same draw with a core of 40, a fringe of 20,000, and 100,000 and 800 edges gave one group for
     seeds 1 to 20, which is 4,258 bits too long. Directed cores with links both ways to their fringe
     were missed likewise.
2. **Five tiers of unequal sizes come back as two, in up to 46 runs of 100.**
   - Input: 7,810 nodes, numbered in order through tiers of 10, 50, 250, 1,250 and 6,250. From each tier
     to the next, draw 150, 750, 3,750 and 18,750 edges. An end is its tier's first node plus a draw mod
     the tier's size. The first edge is (1, 54), and the last is (838, 2416).
   - Right answer: five groups, at 232,554.2 bits or less. NOTES.md says that an undirected chain of five
     tiers is missed in at most one run in 100, and that more patience cures a miss.
   - What it did: 39 of seeds 1 to 100, such as 3, 4 and 6, gave two groups at 234,359.7 bits. Seed 3 has
     alternate tiers together, and `tried` has five groups as longer, at 234,595.1. A patience of 10
     cured 2 of the 39. A patience of 100 cured five of eight more, but not seeds 11, 12 and 18.
   - Tiers of 30, 30, 30, 2,000 and 2,000, with 150, 150, 10,000 and 10,000 edges, were missed by 46 seeds
     of 100, such as 2 to 5, and by 467 bits. A patience of 10 cured none, and one of 100 none of eight.
   - Tiers of 10, 30, 100, 300 and 1,000, with 90, 300, 900 and 3,000 edges, were missed by 12 seeds of
     100, such as 2 and 13, and by 416 bits. A patience of 10 cured those. At 1,440 nodes, that's a size
     for which the README gives 2 misses in 2,000.
3. **A small closed circle is put in a community that it has no link to, and called certain.**
   - Input: 5,010 nodes. Draw 15,000 edges (draw mod 2500, draw mod 2500), 15,000 edges
     (2500 + draw mod 2500, 2500 + draw mod 2500), and 2,000 edges (draw mod 2500, 2500 + draw mod 2500).
     The first is (771, 794), and the last is (1823, 4613). Then add (a, b) for each 5000 ≤ a < b < 5010,
     in rising order.
   - Right answer: three groups, at 306,887.2 bits or less. The last ten nodes all link to each other,
     and to nobody else.
   - What it did: each of seeds 1 to 20 gave two groups, at about 307,209 bits. Seed 1 has the ten with
     the first community, and gives node 5000 a certainty of 0.99999999997. Seeds 1 to 4 gave two groups
     with a patience of 50 too. With all ten pinned to one name, 2,500 strangers joined them. With both
     limits at 3, just one of those four seeds found the circle.
   - With communities of 10,000, four times the drawn edges and a circle of 20, it was missed by 13 seeds
     of 20, and by 1,680 bits. Directed circles, and circles beside five tiers, were missed too.

### What else was tried
All of it went through a separate caller, which isn't committed. Nothing panicked.

- Planted chains, markets and communities of 20 to 200 equal roles, with and without directions. Of 48
  runs, one was longer than the planted groups.
- 120 planted networks with roles of 30 to 1,000 nodes, some with amounts. Two were missed by over 50
  bits. Each was run again in seven ways, with pins or limits that agree with its answer. Of those 840
  runs, 11 were over 50 bits longer than without, and the worst by 1,541.
- Four small published networks, with and without amounts. Trees, hypercubes, small worlds and networks
  with hubs, of up to 20,000 nodes. Mutual edges, a loop on every node, the same network twice, up to
  960,000 repeated edges, and a hub with 100,000 relations in 15 bands. None took over 45 seconds.
- 4,000 names on 10,000 nodes, which took 3 minutes, with four runs at a time.
- A development build against an optimized one, on 12 networks. The groups, lengths and rankings were
  the same.

### For the owner to decide
The four questions above are still open. These are two more.

5. **A long register takes minutes with `set_idle_aside` off.** "The tiers" above, among 1,000,000 nodes,
   took 236 seconds and gave four groups. With the option on, they took 0.1 seconds. The README's reasons
   to turn it on don't include time. Should they?
6. **Sparse roles that each link to all the others can come back as one group.** Take three undirected
   roles of 2,000, with 8,000 random edges between each two. Two of four seeds gave one group, 4,043 bits
   longer than the roles, and a patience of 10 cured one. Four roles of 1,000, with 4,000 edges between
   each two, gave one group for all four seeds at either patience, 1,319 bits longer. With twice the
   edges they were found. Such networks may be hard for any search. Should the README name them?
