# Notes

## Open questions
None.

## Rules that must always hold
1. No edge is used twice.
2. No tree or layer contains a loop.
3. Every packed tree reaches every node.
4. A layering includes every edge.
5. Nobody can pack more trees, and counting the edges that cross the partition shows it.
6. Nobody can use fewer layers, and counting the edges inside the cluster shows it.
7. Every graph of up to 2^30 nodes and edges gets a packing if it has two or more nodes, and a layering if it has no self-loop.
8. The cheapest trees are exactly as many as were asked for, and include every required edge. No other such trees cost less than their stated total, which is exact.
9. Counting edges and comparing costs confirms the cheapest trees' groups, and the cluster or partition that comes with a refusal.
10. The cheapest trees are only refused for a reason that README.md lists, and it's the first that applies.
11. A list that's given as the tree in service, and isn't a spanning tree of the graph, is refused and never repaired. The refusal is the first in README.md's list that applies.
12. A packing that keeps a tree has that tree first, with the same edges in increasing order, and none of them is in another tree. The order of the list makes no difference to it.
13. A spanning tree is only refused if no packing with the most trees includes it, and counting edges confirms that.
14. A packing always has the most trees. A tree that leaves room for fewer is refused with both choices: the most trees that begin with it, and the most without it.

## Other rules
- Packing refuses a graph with fewer than two nodes, since a tree with no edges spans it and there's no most. Layering accepts it.
- A graph may have a self-loop. No packed tree uses it, however cheap it is, and layering refuses the graph and names the edge.
- A million edges may take about 100 s when they only just fill the forests. Three cheapest trees from 10,000 nodes and 100,000 edges take seconds at most, and so does keeping a tree on 100,000 edges.
- The cheapest trees take seconds on a grown network or a clique, whatever the costs. Heavy trunks take about as long as lighter ones with as many edges in all.
- Both calls that take edge numbers refuse a bad one in the same words: "edge 9 isn't in the graph".
- The cheapest trees refuse a negative number of trees just as they do zero.
- Only the given tree is kept. The trees after it may all change when the graph does.
- Memory is linear in the nodes and edges, however many trees are asked for. A node with no edges takes memory like any other, so callers renumber sparse ids.
- Where there are several best answers, or several partitions, clusters or sets of groups that would do as evidence, any of them may be returned. So `TooFewEdges` may just have each node alone, even if a node has no edges. The cluster isn't always the densest or the smallest.
- The layers aren't balanced, and the last may hold a single edge. Nor are the cheapest trees' costs, since only their total is least.
- A partition's parts are numbered in order of their lowest nodes, and a cluster's nodes are in increasing order.
- If several edges are at fault, a failure names the first. A graph that's too large fails with `TooLarge`, whatever its edges are.
- A self-loop's cost has to be in range too, though it's never used.
