# Notes

## Open questions
None.

## Rules that must always hold
1. No edge is used twice, and no tree or layer contains a loop.
2. Every tree reaches every node, and a layering includes every edge.
3. A packing always has the most trees. So a tree in service is refused just if no packing with the most trees includes it, and the refusal has both choices: the most trees that begin with it, and the most without it.
4. Nobody can use fewer layers than a layering has.
5. The cheapest trees are exactly as many as were asked for, and include every required edge. No other such trees cost less than their stated total, which is exact.
6. Counting edges and comparing costs confirms every partition, cluster and set of groups, whether it comes with an answer or with a refusal.
7. Every graph of up to 2^30 nodes and edges gets a packing if it has two or more nodes, and a layering if it has no self-loop.
8. A call is only refused for a reason that README.md lists, and it's the first that applies.
9. A list that's given as the tree in service, and isn't a spanning tree of the graph, is refused and never repaired.
10. A packing that keeps a tree has that tree first, with the same edges in increasing order. The order of the list makes no difference to it.

## Other rules
- Three cheapest trees from 10,000 nodes and 100,000 edges take seconds at most. So do keeping a tree on 100,000 edges, and the cheapest trees on a grown network or a clique, whatever the costs. Heavy trunks take about as long as lighter ones with as many edges in all. A million edges may take about 100 s when they only just fill the forests.
- Both calls that take edge numbers refuse a bad one in the same words: "edge 9 isn't in the graph".
- Where there are several best answers, or several partitions, clusters or sets of groups that would do as evidence, any of them may be returned. So `TooFewEdges` may just have each node alone, even if a node has no edges. The cluster isn't always the densest or the smallest.
- The layers aren't balanced, and the last may hold a single edge. Nor are the cheapest trees' costs, since only their total is least.
- A graph that's too large fails with `TooLarge`, whatever its edges are.
- A self-loop's cost has to be in range too, though it's never used.
