# forests

A Stet package that divides an undirected graph's edges among forests. It finds the most spanning trees that share no edge, or the fewest loop-free layers that hold every edge. Each answer comes with evidence that its number can't be improved, which you can confirm by counting nodes and edges.

Add it to your project with `stet add PATH lib/forests`, where PATH is this folder.

```stet
import lib/forests

fn main() {
  // Four nodes, each joined to the others, and a second edge between 0 and 1.
  graph = forests.Graph.new(4, [(0, 1), (0, 2), (0, 3), (1, 2), (1, 3), (2, 3), (0, 1)])

  packing = forests.pack_trees(graph)
  Console.print("{packing.trees.size} trees: {packing.trees}")
  partition = packing.partition
  Console.print("{partition.crossing_count} edges cross between {partition.part_count} parts")

  layering = forests.split_into_layers(graph)
  Console.print("{layering.layers.size} layers: {layering.layers}")
  if layering.cluster is some(cluster) {
    Console.print("{cluster.edge_count} edges are among the nodes {cluster.nodes}")
  }
}
```
```text
2 trees: [[1, 4, 6], [2, 3, 5]]
7 edges cross between 4 parts
3 layers: [[1, 4, 6], [2, 3, 5], [0]]
7 edges are among the nodes [0, 1, 2, 3]
```
A tree needs 3 edges to join 4 parts, so 3 trees would need 9, and there are only 7. A layer can hold 3 edges among 4 nodes, so 2 layers could only hold 6 of the 7.

demo/main.stet is a longer example, which plans a small network.

## Calls

Nodes are numbered from 0, and an edge's number is its index in your list. Each tree or layer is a list of edge numbers, in increasing order. The same graph always gets the same answer.

| Call | Returns | Fails with |
|-|-|-|
| `Graph.new(node_count, edges)` | A graph, which may have parallel edges | `NoSuchNode`, or `TooLarge` above 2^30 nodes or edges, since they're numbered in 32 bits |
| `pack_trees(graph)` | `Packing { trees, partition }` | `TooFewNodes` below two nodes, where there's no most |
| `split_into_layers(graph)` | `Layering { layers, cluster }` | `SelfLoop` if an edge joins a node to itself |

`node_count` is a `Size`, so a negative one panics in your own code, before the call.

- **A `Partition`** gives each node's part in `part_of`. Count the edges whose ends are in different parts, and you get `crossing_count`, which is less than `(trees.size + 1) * (part_count - 1)`. A graph that isn't connected has no trees, and gets a partition too.
- **A `Cluster`** lists some `nodes`. Count the edges that have both ends among them, and you get `edge_count`, which is more than `(layers.size - 1) * (nodes.size - 1)`. A graph with no edges has no layers, and its cluster is `none`.

## What's proved and tested

**Proved,** for every graph, with the search included.
- Every call ends, and none panics. It fails exactly when the table says that it does, and otherwise returns an answer.
- A graph holds exactly the edges that you gave it. `NoSuchNode` and `SelfLoop` name the first edge at fault.
- No edge is used twice, and no tree or layer contains a loop. Each tree reaches every node, and the layers include every edge.
- The evidence's counts are true, and meet the inequalities above.
- The answer is the best: no packing has more trees, and no layering has fewer layers.
- Each tree, layer and cluster is in increasing order, and a partition's parts are numbered in order of their lowest nodes.

The claims are in forests.stet and multigraph.stet, and rules.stet defines their terms. To read the proof of the search, start with the forests' rules in proofs/state.stet, and then the search's in proofs/progress.stet.

**Where the proofs stop.**
- They don't say how long a call takes or how much memory it needs, so a large graph can still run out of either.
- They rely on the claims of Stet's own libraries, such as its union-find, its shuffle and its sort.
- `stet add` still mentions 7 loops that may not terminate, since its count doesn't go by the claims. They're proved to end, and a program that says `must terminate` and `must not panic` can use the package.

**Also checked on every call.** Before an answer is returned, checks.stet confirms its trees or layers and its evidence, without relying on the search. The checks are proved to pass exactly the right answers, so they could only panic through a fault outside this package.

**Only tested.** The speed, and the wording of the failures' messages. Of memory, only the number of slots (slots.stet) is tested, and the figures below were measured by hand. The tests also compare the answers with brute force on small graphs, and test/large.stet runs thousands of larger ones.

## Speed

The package inserts edges one at a time, making room by chains of swaps between forests (swaps.stet), in an order that needs few swaps (ordering.stet). These are the times of the slower of the two calls, with its checks.

| Graph | 100,000 edges | 1,000,000 edges |
|-|-:|-:|
| A clique, or three nodes with many parallel edges | 0.04 s | 0.7 s |
| A flat mesh of triangles | 0.05 s | 2 s |
| A random graph with 10 edges for each node | 0.12 s | 2 s |
| A ring with random chords, and just enough edges for 4 trees | 0.1 s | 8 s |
| A grid that wraps around, with just enough edges for 2 trees | 0.14 s | 12 s |
| A network with hubs | 0.16 s | 20 s |
| A flat mesh of triangles, with 7 parallel edges for each link | 0.7 s | 45 s |

These are examples, and not limits. Time grows much faster than the graph when a large part of it has within a few percent of just enough edges to fill the forests, since many edges may then each search most of it. The slowest that we've found take about 100 s for a million edges.

Memory is linear in the numbers of nodes and edges, however many forests there are. A million edges take about 100 MB. Each node takes about 25 bytes even if it has no edges, so 2^30 nodes would need 25 GB. If your ids are sparse, renumber them from 0.

test/speed.stet fails if a call takes more than five times the time for 100,000 edges, allowing for a slower machine, and slow/million.stet does the same for a million. test/drawn.stet times graphs of drawn kinds, and test/bottlenecks.stet times packing where a weak spot allows few trees. To time it yourself, build the benchmark with `stet build bench/main.stet -o tmp/bench`, and run `tmp/bench 100000`.
