# Notes

## Open questions
- **What is the most trees for a graph with fewer than two nodes?** A tree with no edges spans it, so there's no most. Packing refuses such a graph. Layering accepts it.
- **May an edge join a node to itself?** SPEC.md only mentions parallel edges. A graph may have one. Packing leaves it unused, and layering refuses the graph and names the edge, since no loop-free layer can hold it.
- **How fast must a large graph be?** SPEC.md doesn't say. A million edges can take up to about 100 s when they only just fill the forests. Doing much better would take a search that finds many chains at once, and a new proof of it.
- **Should nodes with no edges cost nothing?** They take memory like any other, so a few edges between nodes numbered near 2^30 would need 25 GB. The caller has to renumber sparse ids. Layering could do that itself, but a partition lists every node.

## Rules that must always hold
1. No edge is used twice.
2. No tree or layer contains a loop.
3. Every packed tree reaches every node.
4. A layering includes every edge.
5. Nobody can pack more trees, and counting the edges that cross the partition shows it.
6. Nobody can use fewer layers, and counting the edges inside the cluster shows it.
7. Every graph gets an answer, apart from the two kinds above and those with more than 2^30 nodes or edges.

## Other rules
- Where there are several best answers, or several partitions or clusters that would do as evidence, any of them may be returned. The cluster isn't always the densest or the smallest.
- The layers aren't balanced, and the last may hold a single edge.
- A partition's parts are numbered in order of their lowest nodes, and a cluster's nodes are in increasing order.
- If several edges are at fault, a failure names the first. A graph that's too large fails with `TooLarge`, whatever its edges are.
