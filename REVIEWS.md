# Reviews

## 2027-01-09, at dacb441

I found no wrong answer and no panic. I found two bugs of speed, and one misleading message.

**What I tried,** from another project that imports the package, built with `stet build`.
- 40,000 drawn calls of all four kinds, on up to 25 nodes, with ties, self-loops, extreme numbers and faulty lists. A separate program confirmed each answer and each refusal by counting, and the groups by README.md's recipe. Shuffling the required list or the kept tree changed nothing.
- About 140 shapes of 100,000 edges through all four calls, among them rings, grids, cliques, leaves and spines, and unions of known trees. Then hundreds of drawn graphs with many parallel edges, and four shapes of a million edges.
- Several pricings and numbers of trees on the same graph, to compare times. Three cheapest trees never took a second at 100,000 edges.
- README.md's three examples print what it says, and a caller with `must terminate` and `must not panic` is proved.

### Bugs, worst first

**1. The cheapest trees take minutes, even to refuse a request that counting the edges rules out.** Join every pair of n nodes, listing `(a, b)` for each a and then each b above it. Let that edge cost `a + b`, as when each site has a price for a port.

| Nodes | Edges | Trees asked for | Outcome | Time | With every cost 1 |
|-:|-:|-:|-|-:|-:|
| 700 | 244,650 | 351 | `TooFewEdges` | 150 s | 0.12 s |
| 700, and one more with no edges | 244,650 | 350 | `TooFewEdges` | 177 s | |
| 1,000, and one more with no edges | 499,500 | 500 | `TooFewEdges` | 13 minutes | |
| 447 | 99,681 | 223 | The trees | 20 s | |
| 700 | 244,650 | 350 | The trees | 179 s | 0.17 s |
| 1,000 | 499,500 | 500 | The trees | 13 minutes | 0.37 s |

The outcomes are right, but should take seconds. In the first row, 351 trees need 245,349 edges, which is more than there are. In the second the graph isn't connected, which `pack_trees` shows in 0.1 s. Neither refusal depends on the costs. In the last three the trees take every edge, so any full packing is the cheapest, and `pack_trees` finds one in under 0.5 s. README.md warns that more trees take longer, but gives 2 s for the fourth row's graph and trees, and 7 s as its worst at that size.

It isn't only cliques. At about 100,000 edges, with all the trees that fit, 200 nodes each joined to 500 others took 12 to 32 s under five of seven pricings, and a fat tree of 58-port switches took up to 14 s.

**2. Keeping a tree takes 15 to 20 s on 100,000 edges, and packing takes minutes on 400,000.** Take 98 nodes in a line, with trunks to their near neighbors. For each v from 1 to 97, and each i below `1040 - v / 4`, add the edge `(v, v - 1 - i % min(v, 5))`. That's 99,728 edges. Keep the tree of each v's first edge.
- `pack_trees_keeping` returns the right 1,016 trees after 15.5 s, or 20 s on a busy machine. `pack_trees` takes 8.3 s, and layering 3.2 s. The ticket and NOTES.md ask for seconds at most, and README.md's slowest is 2.5 s.
- With 111 nodes and 920 in place of 1040, there are as many edges, and keeping a tree takes 0.9 s.
- With 81 nodes and 5010 in place of 1040, there are 400,020 edges, and `pack_trees` takes 112 s. NOTES.md accepts 100 s for a million.

**3. A mistyped tree is refused in the words of another call.** On the ticket's graph K, `pack_trees_keeping(graph, [0, 3, 9])` rightly fails with `NoSuchEdge`, but prints "edge 9 is required, but isn't in the graph". This call has no required edges, so the message should only say that edge 9 isn't in the graph. It's minor, since the type and the number are right.

### For the owner to decide
- **An ordinary tree in service is refused.** On the ticket's 32 leaves and 8 spines, a shortest-path tree from a spine fails with `TreeInTheWay`. It leaves room for no other tree, where the graph has 6. That's NOTES.md's open question. The ticket lists four failures, so a caller who handles just those will meet a fifth.
- **A million edges can take more than the 100 s that NOTES.md accepts.** Packing a grid of 125 by 125 with 32 parallel edges for each link took 137 s. Packing 33,333 scattered sites, each linked to all those within a radius (978,002 edges), took 121 s. Both were timed with other runs going.
- **A graph within the limits can still run out of memory,** as README.md says. Layering 30 million nodes and two edges took 700 MB. A caller who passes raw ids near 2^30 gets no refusal, and would need about 25 GB. I didn't run that size.

## 2027-01-09, second review, at f0240fd

I found no wrong answer and no panic. I found two more bugs of speed. The code hasn't changed since the review above, so its bugs are still open.

**What I tried,** from other projects that import the package.
- A caller built by `stet release`, on every graph of 4 nodes with up to two edges for each pair, and every simple graph of 5 nodes. I kept each of their spanning trees in turn, and asked for 1 to 4 cheapest trees with ties, extreme costs and required lists. All 44,206 outcomes agreed with a separate program that tries every partition and every set of nodes.
- The ticket's "same answers". On 1,500 calls, packing, layering and the cheapest trees gave just what they did before it, at cfc9412, in both kinds of build.
- One to three cheapest trees on 25 shapes of about 100,000 edges, with ten pricings and three kinds of required list. None with 10,000 nodes took a second. Then sparser graphs, of up to a million edges.
- Packing and layering about 400 shapes of 100,000 edges, none of which took over 1.5 s, and 105 shapes of a million. Memory on four shapes of a million edges was close to README.md's figures.
- Passing an answer's tree back in, growing a network around a kept tree, eight tasks packing one graph at once, and `nodes_in` on groups that make no sense.

### Bugs, worst first

**1. Just three cheapest trees take minutes on a sparse network.** The first bug above needs hundreds of trees and a dense graph. This one has three or four edges for each node.
- *Grown:* for each v from 1 up, add three edges from v to earlier nodes, drawn at random, and distinct once v is 3 or more. Of m edges, edge i costs `m - i`, so newer links are cheaper.
- *Even chords:* a ring of 250,000 nodes, and three chords from each node to random others. Costs are drawn from 0 to a million.
- *Uneven chords:* the same ring and costs, with 750,000 chords between random pairs.

| Graph | Edges | Outcome for 3 trees | Time | For comparison |
|-|-:|-|-:|-|
| Grown, 33,333 nodes | 99,996 | The trees | 3.9 s | 0.02 s if edge i costs i |
| Grown, 100,000 nodes | 299,997 | The trees | 53 s | 0.07 s if edge i costs i |
| Grown, 333,334 nodes | 999,999 | The trees | 18 minutes* | 0.5 s if edge i costs i |
| Even chords | 1,000,000 | The trees | 110 s | 0.7 s with equal costs |
| Uneven chords | 1,000,000 | `TooFewEdges` | 275 s* | `pack_trees` shows in 0.7 s that there's only one tree |

The starred runs shared the machine with two or three others, which doubled the time of the fourth row.

These should take seconds. A grown graph has just enough edges for three trees, so any full packing is the cheapest, and `pack_trees` finds one in under a second. The refusal doesn't depend on the costs. README.md's slowest time for three trees is 0.16 s at 100,000 edges and 30 s at a million, and under its table it only warns about more trees.

**2. README.md's way to confirm the groups "for a large graph" takes minutes.** Take 10 spines, numbered 0 to 9, and 100,000 leaves, numbered from 10. Join each leaf to every spine, let the edge `(a, b)` cost `a + b`, and ask for three trees.
- The call takes 0.4 s, and returns 99,998 groups, which nest deeply.
- I then found each edge's smallest group as README.md says, by replacing the lower number by its parent until they meet. That took 119 s in a built Stet program, for 50 billion steps. With 10,000 leaves it took 1.3 s, so it grows with the square of the size.
- It should take seconds, since the evidence is there to be confirmed, and this is the way that's offered in place of the slow `nodes_in`. Drawn costs meet it too. For one tree on a random graph of 100,000 nodes and a million edges, a sample of the edges puts it at 14 billion steps.

### For the owner to decide
- **The package's own tree can be refused once the network grows,** which is the ticket's story. Pack 4 nodes with the edges (0,1), (0,2), (0,3), (1,2), (2,3), and you get the tree [0, 1, 2]. Add the link (1,3) and keep that tree, and the call fails with `TreeInTheWay`. On the ticket's 32 leaves and 8 spines, no single added link did this. But adding spines, each with one link in the tree, did from the fifth on. The refusals are true, and this bears on NOTES.md's open question: starting from `pack_trees` doesn't avoid them.
- **Layering a million edges can pass the accepted 100 s too.** On 900 nodes, give each v from 1 up 1,111 edges to random earlier nodes. I stopped both layering and packing at 110 s, with other runs going. With 1,100 nodes and 909 edges each, they took 16 s and 12 s. This looks like the second bug of the review above.
