# forests

This Stet package divides the edges of an undirected graph among forests, which are sets of edges that contain no loop. It answers three questions about a network:
- What are the most spanning trees that share no edge? A spanning tree joins every node, so each can carry a broadcast, and one failed link breaks at most one of them. This is called *packing*, and it can keep a tree that's already in service.
- What are the fewest loop-free layers that hold every edge?
- If each edge has a cost, what are the cheapest trees for a given number?

Each answer comes with evidence that it can't be improved, which you can confirm by counting nodes and edges, and comparing costs.

## Getting started

Make a project and add the package to it, where PATH is the full path of this folder.

```sh
stet new planner tool empty
cd planner
stet add PATH lib/forests
```

Put this program in src/main.stet, and `stet run` prints the lines below it. Each tree or layer is a list of edges, which are numbered from 0 in the order that you gave them.

```stet
import lib/forests

fn main() {
  // Four nodes, each joined to the others, and a second edge between 0 and 1.
  graph = forests.Graph.new(4, [(0, 1), (0, 2), (0, 3), (1, 2), (1, 3), (2, 3), (0, 1)])

  packing = forests.pack_trees(graph)
  Console.print("{packing.trees.size} trees: {packing.trees}")
  partition = packing.partition
  Console.print("{partition.crossing_count} edges cross between {partition.part_count} parts")

  layering = forests.split_into_layers(graph)
  Console.print("{layering.layers.size} layers: {layering.layers}")
  if layering.cluster is some(cluster) {
    Console.print("{cluster.edge_count} edges are among the nodes {cluster.nodes}")
  }
}
```
```text
2 trees: [[1, 4, 6], [2, 3, 5]]
7 edges cross between 4 parts
3 layers: [[1, 4, 6], [2, 3, 5], [0]]
7 edges are among the nodes [0, 1, 2, 3]
```
A tree needs 3 edges to join 4 parts, so 3 trees would need 9, and there are only 7. A layer can hold 3 edges among 4 nodes, so 2 layers could only hold 6 of the 7.

For a longer example, which plans a small network, run `stet run demo/main.stet` in this folder.

## What's proved and what's only tested

Stet's compiler **proves** these things of the package's own code, for every graph.
- Making a graph, packing, keeping a tree, layering and finding the cheapest trees always end, and never panic. Each fails exactly when the tables below say that it does, and otherwise returns an answer.
- A graph holds exactly the edges that you gave it, and `degrees` counts them truly. A failure that names an edge names the first at fault.
- No edge is used twice, and no tree or layer contains a loop. Each tree reaches every node, and the layers include every edge.
- The answer is the best: no packing has more trees, no layering has fewer layers, and no other choice of trees costs less.
- A kept tree comes first, with just the edges that you listed, and no other tree has any of them. A list that isn't a spanning tree is refused, with the first edge or the lowest node at fault.
- A spanning tree is only refused if keeping it means having fewer trees. That refusal holds the most trees that you can have with your tree, and the most that the graph allows.
- The cheapest trees are as many as you asked for, include every edge that you required, and cost exactly the total that they state. They're only refused for too many required edges, or for too few edges, when no trees could meet the request.
- The evidence is true, even when it comes with a refusal. Every partition and cluster has true counts that meet the inequalities given below. The cheapest trees' groups nest, are fewer than the nodes, and pass [both checks](#reading-the-evidence), and `nodes_in` lists just a group's nodes.
- Each tree, layer and cluster is in increasing order, and a partition's parts are numbered in order of their lowest nodes.

These things are **only tested.**
- The speed is only tested, and the figures for memory were measured by hand. The proofs say nothing of either, so a large graph can still run out of time or memory. See [Speed](#speed) for the slowest kinds of input.
- The wording of the failures' messages is only tested. So are `most_trees`, and the code under [Confirming a large answer](#confirming-a-large-answer).
- It's only tested that the order in which you list the required edges, or a kept tree's edges, makes no difference to an answer.

The proofs rely on the claims of Stet's own libraries, such as its union-find, its shuffle, its sort and its heap. As a second line of defense, every call also checks its trees or layers before it returns them, and packing and layering check their evidence too. Those checks are proved to pass exactly the right answers, so they could only panic through a fault outside this package. The rest relies on the proofs alone, such as that the first tree is yours, or that no trees are cheaper.

`stet add` mentions 10 loops that may not terminate, since its count doesn't go by the proofs. They're proved to end, and a program that says `must terminate` and `must not panic` can use the package.

## Calls

Nodes are numbered from 0, and an edge's number is its index in your list. Each tree or layer is a list of edge numbers, in increasing order. The same input always gets the same answer.

| Call | Returns | Fails with |
|-|-|-|
| `Graph.new(node_count, edges)` | A graph, which may have parallel edges and *self-loops*, which join a node to itself | `NoSuchNode`, or `TooLarge` above 2^30 nodes or edges, since they're numbered in 32 bits |
| `pack_trees(graph)` | `Packing { trees, partition }` | `TooFewNodes` below two nodes, where there's no most |
| `pack_trees_keeping(graph, tree)` | A `Packing` whose first tree is yours | One of the [five refusals](#keeping-the-tree-thats-in-service) below |
| `split_into_layers(graph)` | `Layering { layers, cluster }` | `SelfLoop` if an edge is a self-loop |
| `cheapest_trees(graph, costs, tree_count, required = [])` | `CheapestTrees { trees, total_cost, groups }` | One of the eight [refusals](#refusals) below |

The `node_count` is a `Size`, so a negative one panics in your own code, before the call.

- **A `Partition`** gives each node's part in `part_of`. Count the edges whose ends are in different parts, and you get `crossing_count`, which is less than `(trees.size + 1) * (part_count - 1)`. A graph that isn't connected has no trees, and gets a partition too.
- **A `Cluster`** lists some `nodes`. Count the edges that have both ends among them, and you get `edge_count`, which is more than `(layers.size - 1) * (nodes.size - 1)`. A graph with no edges has no layers, and its cluster is `none`.

Two methods help you to read a graph and its evidence.
- `graph.degrees()` lists how many edges each node has, leaving out self-loops. No packing has more trees than the least of these.
- `partition.most_trees()` is the most trees that a partition's crossing edges allow, which is `crossing_count / (part_count - 1)`, rounded down. It panics if you build a partition of fewer than two parts, but the package never returns one.

## Keeping the tree that's in service

`pack_trees_keeping` takes a spanning tree, as a list of edge numbers in any order. It returns a packing that has your tree first, and as many trees as `pack_trees` finds. The order of your list makes no difference to it. Only your tree is kept, so the others may all change when the graph does.

```stet
import lib/forests

fn main() {
  // Four nodes, each joined to the others.
  graph = forests.Graph.new(4, [(0, 1), (0, 2), (0, 3), (1, 2), (1, 3), (2, 3)])
  Console.print("{forests.pack_trees_keeping(graph, [5, 0, 3]).trees}")

  // This tree takes every edge at node 0, so no other can reach that node.
  _ = forests.pack_trees_keeping(graph, [0, 1, 2]) catch forests.TreeInTheWay { trees, best, .. } {
    Console.print("keep it for {trees}, or change it for {best.trees}")
  }
}
```
```text
[[0, 3, 5], [1, 2, 4]]
keep it for [[0, 1, 2]], or change it for [[0, 3, 5], [1, 2, 4]]
```

Each refusal is a type of its own, and the first that applies is given. A list is never repaired.

| Failure | When |
|-|-|
| `TooFewNodes` | There are fewer than two nodes. |
| `NoSuchEdge { edge }` | A number isn't an edge. It names the first in the list. |
| `ClosesLoop { edge }` | An edge closes a loop with those before it in the list. It names the first. A self-loop counts, and so does an edge's second listing. |
| `UnreachedNode { node }` | The edges don't reach every node, as with an empty list. It names the lowest that they don't join to node 0. |
| `TreeInTheWay { trees, partition, best }` | Your tree is a spanning tree, but leaves room for fewer trees than the graph has. |

**Be ready for `TreeInTheWay`,** which is common for a tree that wasn't packed with the others in mind, such as one of shortest paths from a root. It can happen even to a tree that this package packed, once links are added. A `Packing` always has the most trees, and only you can say whether more trees are worth an outage, so the failure holds both choices.
- `trees` are the most that begin with yours. Count the edges that cross its `partition`, leaving out your tree's, and you get `crossing_count`. That's less than `trees.size * (part_count - 1)`, so no further tree fits.
- `best` is a `Packing` with more trees, which does without yours.

## The cheapest trees

`cheapest_trees` returns exactly `tree_count` spanning trees that share no edge and include every required edge, for the least total cost. Give it a cost for each edge, from -2^32 to 2^32. A required edge counts toward the total, and counts once however often it's listed. A self-loop is never used. The `groups` in the answer are its [evidence](#reading-the-evidence).

```stet
import lib/forests

fn main() {
  // Three sites, with three candidate links between 0 and 1, and two between 1 and 2.
  graph = forests.Graph.new(3, [(0, 1), (0, 1), (0, 1), (1, 2), (0, 2), (1, 2)])
  costs = [1, 2, 3, 10, 20, 30]

  plan = forests.cheapest_trees(graph, costs, 2, required: [2])
  Console.print("{plan.trees} cost {plan.total_cost}")
  for group in 0..plan.groups.parent_of.size {
    Console.print("group {group}: {plan.groups.nodes_in(group)}")
  }

  required = [0, 1, 2]
  _ = forests.cheapest_trees(graph, costs, 2, required) catch forests.TooManyRequired { cluster } {
    Console.print("{cluster.edge_count} required edges are among the nodes {cluster.nodes}")
  }
}
```
```text
[[2, 3], [0, 4]] cost 34
group 0: [0, 1]
group 1: [0, 1, 2]
3 required edges are among the nodes [0, 1]
```

### Refusals

Each refusal is a type of its own, and the first that applies is given.

| Failure | When |
|-|-|
| `TooFewNodes` | There are fewer than two nodes. |
| `TooFewTrees` | `tree_count` is zero, or negative. |
| `WrongCostCount { cost_count, edge_count }` | There isn't exactly one cost for each edge. |
| `CostOutOfRange { edge }` | A cost is out of range. It names the first such edge. |
| `NoSuchEdge { edge }` | A required number isn't an edge. It names the first in the list. |
| `RequiredSelfLoop { edge }` | A required edge is a self-loop. It names the first in the list. |
| `TooManyRequired { cluster }` | The required edges don't fit in k forests, where k is `tree_count`. Count those that have both ends among the cluster's `nodes`, and you get its `edge_count`, which is more than `k * (nodes.size - 1)`. |
| `TooFewEdges { partition }` | The graph doesn't have k trees. The partition's `crossing_count` is less than `k * (part_count - 1)`, so links are lacking between its parts. |

### Reading the evidence

The `Groups` are sets of nodes, numbered from 0, and there are fewer of them than nodes. They're stored as links, so they take little space however deeply they nest.
- `group_of[node]` is the smallest group that has the node, or `none`.
- `parent_of[group]` is the next group around it, which has a higher number, or `none`.

A node is in its own group, that group's parent, and so on up. So any two groups share no node, or one contains the other. Above, `group_of` is `[0, 0, 1]` and `parent_of` is `[1, none]`.

Call an edge *chosen* if a tree has it, and *inside* a group if the group has both its ends. There are two things to confirm, with k as the number of trees:
1. **Each group is full.** Exactly `k * (its nodes - 1)` chosen edges are inside it. Above, edges 0 and 2 fill group 0, and all four fill group 1.
2. **Each unused edge is accounted for,** unless it's a self-loop. It's inside some group where no chosen edge costs more than it does, leaving out the required ones. Above, edge 1 costs 2, and in group 0, edge 0 costs 1 and edge 2 is required. Edge 5 costs 30, and nothing that's chosen in group 1 costs more than 20.

`nodes_in(group)` lists a group's nodes, but takes a pass over all the nodes each time. For a large graph, see [Confirming a large answer](#confirming-a-large-answer).

**Why nothing is cheaper.** Pick any price, and call an edge *cheap* if it costs no more than that, or is required. Take the largest groups whose chosen edges are all cheap, which share no node.
- Inside them, no other k trees have more cheap edges. A tree can hold only `nodes - 1` edges inside a group, and by rule 1 these trees hold that many, all cheap.
- Everywhere else, these trees have every cheap edge that a tree could use, since by rule 2 an unused one is inside such a group.

So at every price, no other k trees have more cheap edges. They have as many edges in all, and the same required ones. So if you sort each side's other edges by cost, theirs cost at least as much in every position.

### Confirming a large answer

The code below makes both checks in under 0.1 s for a million edges, however deeply the groups nest. It's demo/confirm.stet, for you to copy, and calls nothing in the package. It takes the trees as given, so it doesn't check that they're spanning trees.

It counts each edge in the smallest group that the edge is inside. To find that group, it climbs from the edge's two ends until they meet. Going from parent to parent could take a step for every group, so it skips along *chains*, in which each group has more than half of the next one's nodes. Leaving a chain at least doubles the nodes, so no end leaves more than 30.

```stet
// Confirms the cheapest trees' groups, by counting edges and comparing costs.

import lib/forests { CheapestTrees, Graph, Groups }

// What's inside a group. `dearest` is the highest cost of its chosen edges that aren't required.
data Tally { nodes: Int = 0, chosen: Int = 0, dearest: Int = Int.min_value() }

pub fn confirms(graph: Graph, costs: [Int], required: [Int], plan: CheapestTrees) -> Bool {
  Groups { group_of, parent_of } = plan.groups
  var tallies = List.filled(parent_of.size, Tally {})
  for smallest in group_of {
    if smallest is some(group) { tallies[group].nodes += 1 }
  }

  for group, parent in parent_of {
    outer = parent else continue
    if outer <= group { return false }
    tallies[outer].nodes += tallies[group].nodes
  }

  // A group is on its parent's chain if it has more than half of the parent's nodes.
  var top_of = List<Size>.filled_by(parent_of.size, group => group)
  for group, parent in reverse parent_of {
    if parent is some(outer) and 2 * tallies[group].nodes > tallies[outer].nodes {
      top_of[group] = top_of[outer]
    }
  }

  // Tally each chosen edge in its smallest group, and then pass each group's tally to its parent.
  homes = graph.edges.map(((a, b)) => smallest_with(plan.groups, top_of, a, b))
  var is_chosen = List.filled(graph.edges.size, false)
  required_edges = Set.of(required)
  for edge in plan.trees.flat_map(tree => tree) {
    is_chosen[edge] = true
    group = homes[edge] else continue
    tallies[group].chosen += 1
    if not required_edges.has(edge) {
      tallies[group].dearest = max(tallies[group].dearest, costs[edge])
    }
  }

  for group, parent in parent_of {
    outer = parent else continue
    tallies[outer].chosen += tallies[group].chosen
    tallies[outer].dearest = max(tallies[outer].dearest, tallies[group].dearest)
  }

  // An unused edge only needs comparing with its smallest group.
  for edge, (a, b) in graph.edges {
    if is_chosen[edge] or a == b { continue }
    group = homes[edge] else return false
    if tallies[group].dearest > costs[edge] { return false }
  }

  tallies.all(tally => tally.chosen == plan.trees.size * (tally.nodes - 1))
}

// The smallest group that has both of two nodes. It leaves a whole chain at each step.
fn smallest_with(groups: Groups, top_of: [Size], a: Int, b: Int) -> Size? {
  var ours = try groups.group_of[a], theirs = try groups.group_of[b]
  while top_of[ours] != top_of[theirs] {
    if top_of[ours] > top_of[theirs] { swap(edit ours, edit theirs) }
    ours = try groups.parent_of[top_of[ours]]
  }

  max(ours, theirs)
}
```

## Speed

The times here are examples, and not limits. Most graphs of a million edges take a few seconds, but [some kinds](#the-slowest-kinds-of-input) take a minute or two.

### Packing, layering and keeping a tree

These are the times of the slower of packing and layering. Here and below, "drawn" means chosen at random, and a *trunk* is many parallel edges.

| Graph | 100,000 edges | 1,000,000 edges |
|-|-:|-:|
| A clique, or three nodes with many parallel edges | 0.04 s | 1 s |
| A random graph with 10 edges for each node | 0.13 s | 1 s |
| Nodes that each have about 1,000 edges to drawn earlier ones | 0.04 s | 1 s |
| A flat mesh of triangles | 0.05 s | 2 s |
| A ring with random chords, and just enough edges for 4 trees | 0.07 s | 2 s |
| A network with hubs | 0.07 s | 2 s |
| A line of nodes, each with a trunk of 1,000 to 5,000 edges | 0.15 s | 6 s |
| A grid that wraps around, with just enough edges for 2 trees | 0.16 s | 10 s |
| A flat mesh of triangles, with 7 parallel edges for each link | 0.3 s | 12 s |

Keeping a tree packs twice, with its edges and without, so it usually takes about twice as long as packing. At 100,000 edges, that's 0.3 s at most for the graphs above, except 0.7 s for the last. The slowest that we've found at that size are the scattered sites with nearby links and the grid below, which take 2.5 s.

### The cheapest trees

These are the times for three trees, on maps with 10 edges for each node. Each cell has the time for 100,000 edges, and then for a million.

| Map | Drawn costs | Equal costs | Distances |
|-|-:|-:|-:|
| A line, a ring or a thin strip | 0.03 s, 1 s | 0.03 s, 0.7 s | 0.03 s, 1 s |
| Scattered sites, with links to those nearby | 0.04 s, 1 s | 0.04 s, 1 s | 0.04 s, 1 s |
| A grid | 0.04 s, 1 s | 0.03 s, 0.7 s | 0.04 s, 0.8 s |
| Towns, with a few links between them | 0.05 s, 3 s | 0.04 s, 0.9 s | 0.04 s, 0.9 s |
| Scattered sites, with links to any others | 0.03 s, 0.9 s | 0.02 s, 0.5 s | 0.03 s, 0.9 s |

These have a million edges each, and few to spare.

| Graph | Costs | Trees | Time |
|-|-|-:|-:|
| A grown network, where each node has three edges to earlier ones | Newer edges are cheaper | 3 | 1 s |
| A ring of 250,000 nodes, with exactly three chords from each | Drawn | 3 | 2 s |
| A clique of 1,414 nodes | The sum of an edge's ends | 707 | 2 s |
| A line of 200 nodes, with trunks of about 5,000 edges | Newer edges are cheaper | 4,951 | 7 s |

`TooFewEdges` comes about as fast as packing the graph, whatever the costs. Where packing is slow, it can take two or three times as long. Many required edges add the time to find out whether they fit.

### The slowest kinds of input

Time grows much faster than the graph when the graph is **wide and flat, with only local links, and has within a few percent of just enough edges** to fill the forests. Thousands of edges then each search much of it. For the cheapest trees, costs drawn at random make that worse, and so does asking for nearly all the trees that fit. These are the slowest that we've found for a million edges.

| Graph | Call | Time |
|-|-|-:|
| A flat mesh of triangles, with 30 parallel edges for each link | Layering | 35 s |
| Scattered sites, with links to those nearby | Packing | 40 s |
| A grid that wraps around, with its nodes numbered at random | Both its trees, at drawn costs | 40 s |
| A grid with 8 parallel edges for each link | All 15 trees, at drawn costs | 70 s |
| A grid with 32 parallel edges for each link | All 63 trees, at drawn costs | 110 s |
| Scattered sites, with links to those nearby | 10 trees, at drawn costs | 125 s |

### Memory, and timing it yourself

Memory is linear in the numbers of nodes and edges, however many forests there are. A million edges take about 100 MB, or up to about 190 MB for the cheapest trees. Each node takes up to about 30 bytes even if it has no edges, so 2^30 nodes could need over 30 GB. If your ids are sparse, renumber them from 0.

To time the package on your own machine, run `stet build bench/main.stet -o tmp/bench` in this folder, and then `tmp/bench 100000` for graphs of 100,000 edges. For the cheapest trees, build bench/cheapest.stet, and give it `10000 3` for three trees on 10,000 sites.

## A guide to the source

You only need this section to change the package.

The package inserts edges into the forests one at a time. When an edge has no room, it looks for a *chain of swaps*, in which each edge takes the place of the next in some forest. If there's no chain, the nodes that it looked at are a *clump*, where the forests can hold no more edges. The clumps become the evidence.

| Files | What they do |
|-|-|
| forests.stet, multigraph.stet, groups.stet | They hold the public calls and their claims. |
| rules.stet, proved.stet | The first defines the claims' terms. The second restates the main rules in other words, so that a slip in one would show. |
| packing.stet, layering.stet, keeping.stet | The first two find the best number of forests, and the third checks a tree that's in service. |
| requests.stet, cheapest.stet, lookout.stet | They refuse a request for the cheapest trees that makes no sense or can't be met. The *lookout* looks for a lack of edges without regard to the costs. |
| selection.stet | It searches for the cheapest trees, under the control of cheapest.stet. |
| filling.stet | It fills a given number of forests with as many edges as they can hold. |
| ordering.stet, drafts.stet | They choose an order for the edges that needs few swaps. A *draft* is a quick guess at which edges the forests will hold. The proofs hold whatever it guesses, so a poor guess can only cost time. |
| swaps.stet, queue.stet, paths.stet, marks.stet | They search for one chain of swaps. |
| nested.stet, slots.stet | They store the forests. A *slot* is one node's place in one forest, and a node has no more slots than edges, which keeps memory linear. |
| checks.stet | It checks each answer before it's returned. |

The lemmas are in proofs/. Start with the forests' rules in state.stet, and then the search's in progress.stet. For the cheapest trees, greedy.stet shows that the search's groups are evidence, and prices.stet shows that any such evidence rules out cheaper trees. For a kept tree, leftovers.stet shows that it's enough to pack the edges that it leaves.

Run `stet prove` for the proofs, and `stet test --scripts` for the tests.
- The .tests files compare the answers with brute force on small graphs (model.tests), and confirm the evidence on larger ones (answers.tests). Of memory, they only test the number of slots.
- test/large.stet packs and layers thousands of larger graphs. The other scripts in test/ fail if a call takes about five times as long as it should, allowing for a slower machine. They take their graphs from bench/shapes.stet and bench/maps.stet, their costs from bench/prices.stet, and their timer from bench/budget.stet.
- slow/million.stet does the same for a million edges, though not with a kept tree or for the slowest kinds of input. It takes some minutes, so run it by hand.
