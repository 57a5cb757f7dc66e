import ./model

fn every_edge(graph: Graph) -> List<u32> { List.filled_by(graph.edges.size, edge => u32(edge)) }

// Edges can be given owners just if no set of nodes has more among them than it could own.
fn can_be_owned(graph: Graph, edges: [u32], count: Int, root: Int) -> Bool {
  var subsets: List<List<Int>> = [[]]
  for node in 0..graph.node_count { subsets += subsets.map(nodes => nodes + [node]) }

  part = model.subgraph(graph, edges.map(edge => Size(edge)))
  subsets.all(nodes => model.inner_count(part, nodes) <= count * nodes.count(node => node != root))
}

type FewForests = Int where 1 <= it <= 4

test "each edge in turn is accepted just if all so far can have owners" (
  edges: model.SmallEdges,
  count: FewForests,
) {
  graph = model.small_graph(edges)
  root = graph.degrees().find_max_by(degree => degree) else 0
  var accepted = List<u32>()
  for edge in every_edge(graph) {
    (a, b) = graph.edges[edge]
    if a != b and can_be_owned(graph, accepted + [edge], count, root) { accepted.push(edge) }
  }

  expect draft(graph, every_edge(graph), count).sorted() == accepted
}

test "a line's rounds are trees as they are, whichever way its edges are listed" {
  pairs: List<(Int, Int)> = [(3, 4), (3, 2), (2, 1), (0, 1)]
  graph = Graph(5, pairs.flat_map(pair => List.filled(3, pair)))
  drafted = draft(graph, each(every_edge(graph), every_edge(graph).reversed()), 3)
  expect drafted.size == 12
  for round in drafted.chunks(4) {
    expect model.piece_count(graph, round.map(edge => Size(edge))) == 1
  }
}
