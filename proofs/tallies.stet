// Counts the edges of full forests, to show that they're an answer or that their clumps rule one
// out.

import ../multigraph { Edge }
import ../rules
import ./counting
import ./lists { count_by_number, counts_add_up }
import ./pieces { piece, without }
import ./state { State }

// The numbers of a forest's edges, among the first `limit` of the graph's.
pub spec fn numbers_in(state: State, forest: Int, limit: Int) -> [Int] {
  claim every number in result { 0 <= number < limit and state.holder(number) == forest }
  claim every at in 1..result.size { result[at - 1] < result[at] }

  if limit <= 0 { return [] }
  numbers_in(state, forest, limit - 1)
    + if state.holder(limit - 1) == forest { [limit - 1] } else { [] }
}

pub spec fn are_lists_of(state: State, lists: [List<Size>]) -> Bool {
  lists.size == state.count
    and every forest, list in lists { list == numbers_in(state, forest, state.graph.edges.size) }
}

// Each forest's edges, for a proof about forests that the code doesn't list.
pub spec fn lists_of(state: State) -> [List<Size>] {
  require state.count >= 0
  claim are_lists_of(state, result)

  range_list(0, state.count).map(forest => { numbers_in(state, forest, state.graph.edges.size) })
}

pub proof fn lists_are_forests(state: State, lists: [List<Size>]) {
  require state.is_valid(), are_lists_of(state, lists)
  claim every list in lists {
    rules.is_forest(state.graph, list) and rules.is_increasing(list)
  }

  claim every edge in 0..state.graph.edges.size {
    rules.times_used(lists, edge) == Int(state.is_held(edge))
  }

  prove every forest, list in lists { rules.has_no_loop(rules.edges_of(state.graph, list)) } by {
    held_edges_have_no_loop(state, forest, list)
  }

  prove every edge in 0..state.graph.edges.size {
    rules.times_used(lists, edge) == Int(state.is_held(edge))
  } by {
    only_the_holder_lists(state, lists, edge, lists.size)
  }
}

proof fn held_edges_have_no_loop(state: State, forest: Int, numbers: [Size]) {
  require state.is_valid(), 0 <= forest < state.count, rules.is_increasing(numbers)
  require every number in numbers { state.holder(number) == forest }
  decreases numbers.size
  claim rules.has_no_loop(rules.edges_of(state.graph, numbers))

  last = numbers.last() else return
  earlier = numbers[..numbers.size - 1]
  held_edges_have_no_loop(state, forest, earlier)

  // The earlier edges all stay on one side of the last.
  (a, b) = state.graph.edges[last]
  rest = without(state.held(forest), last)
  pieces.ends_share_a_piece(rest)
  counting.paths_keep_a_label(rules.edges_of(state.graph, earlier), x => piece(rest, x), a, b)
}

proof fn only_the_holder_lists(state: State, lists: [List<Size>], edge: Int, limit: Int) {
  require are_lists_of(state, lists), 0 <= edge < state.graph.edges.size, 0 <= limit <= lists.size
  decreases limit
  claim rules.times_used(lists[..limit], edge) == Int(0 <= state.holder(edge) < limit)

  if limit == 0 { return }
  only_the_holder_lists(state, lists, edge, limit - 1)
  listed_once(state, limit - 1, edge, state.graph.edges.size)
}

proof fn listed_once(state: State, forest: Int, edge: Int, limit: Int) {
  require limit >= 0
  decreases limit
  claim numbers_in(state, forest, limit).count(number => number == edge)
    == Int(0 <= edge < limit and state.holder(edge) == forest)
  claim numbers_in(state, forest, limit).size
    == range_list(0, limit).count(number => state.holder(number) == forest)

  if limit > 0 { listed_once(state, forest, edge, limit - 1) }
}

// In a zone that no edge leaves, each edge stops at most one node from being the lowest of its
// piece.
proof fn joining_takes_edges(edges: [Edge?], zone: fn(Int) -> Bool, node_count: Int) {
  require node_count >= 0, pieces.respects(edges, x => Int(zone(x)))
  decreases edges.size
  claim range_list(0, node_count).count(x => zone(x) and piece(edges, x) != x)
    <= edges.count(edge => edge is some((a, _)) and zone(a))

  if edges.is_empty() { return }
  earlier = edges[..edges.size - 1]
  joining_takes_edges(earlier, zone, node_count)
  prove every x in 0..node_count {
    piece(edges, x)
      == if edges[edges.size - 1] is some((a, b)) {
        pieces.merged(piece(earlier, x), piece(earlier, a), piece(earlier, b))
      } else {
        piece(earlier, x)
      }
  }

  (a, b) = edges[edges.size - 1] else return
  pieces.piece_shares_a_label(earlier, x => Int(zone(x)), a)

  displaced = max(piece(earlier, a), piece(earlier, b))
  prove every x in 0..node_count {
    x == displaced or (piece(edges, x) == x) == (piece(earlier, x) == x)
  }
}

// Whether a forest before `limit` holds an edge, inside one of a zone's clumps.
spec fn is_held_inside(state: State, zone: fn(Int) -> Bool, limit: Int, edge: Int) -> Bool {
  0 <= state.holder(edge) < limit and state.is_inner(edge) and zone(state.ends(edge).0)
}

pub spec fn held_inside(state: State, zone: fn(Int) -> Bool, limit: Int) -> Int {
  range_list(0, state.graph.edges.size).count(edge => is_held_inside(state, zone, limit, edge))
}

// Each forest has an edge inside a clump for every node of it but the lowest.
pub proof fn clumps_are_full(state: State, zone: fn(Int) -> Bool, limit: Int) {
  spec followers =
    range_list(0, state.graph.node_count).count(x => zone(state.clump(x)) and state.clump(x) != x)

  require state.is_valid(), 0 <= limit <= state.count
  decreases limit

  claim held_inside(state, zone, limit) >= limit * followers

  if limit == 0 { return }
  forest = limit - 1
  inner = state.inner(forest)
  clumps_are_full(state, zone, forest)
  joining_takes_edges(inner, x => zone(state.clump(x)), state.graph.node_count)
  prove every x in 0..state.graph.node_count { piece(inner, x) == state.clump(x) }
  counts_add_up(
    range_list(0, inner.size),
    edge => is_held_inside(state, zone, limit, edge),
    edge => is_held_inside(state, zone, forest, edge),
    edge => inner.get(edge) is some(some((a, _))) and zone(state.clump(a)),
  )
}

// Layers

pub spec fn nodes_in(clump_of: [Int], clump: Int) -> Int { clump_of.count(each => each == clump) }

pub spec fn edges_in(edges: [Edge], clump_of: [Int], clump: Int) -> Int {
  edges.count(((a, b)) => clump_of.get(a) == clump and clump_of.get(b) == clump)
}

// The clump around an edge that's left out is too dense for the forests.
pub proof fn a_spare_edge_is_in_a_cluster(state: State, spare: Int) {
  spec clump = state.ends(spare).0

  require state.is_full(), 0 <= spare < state.graph.edges.size, not state.is_held(spare)

  claim state.is_clump(clump)
  claim edges_in(state.graph.edges, state.clump_of, clump)
    > state.count * (nodes_in(state.clump_of, clump) - 1)

  nodes = range_list(0, state.graph.node_count)
  numbers = range_list(0, state.graph.edges.size)
  clumps_are_full(state, each => each == clump, state.count)
  count_by_number(state.clump_of, each => each == clump)
  count_differs_at(
    nodes,
    clump,
    x => state.clump(x) == clump,
    x => state.clump(x) == clump and state.clump(x) != x,
  )
  count_by_number(
    state.graph.edges,
    ((a, b)) => state.clump_of.get(a) == clump and state.clump_of.get(b) == clump,
  )
  prove numbers[spare] == spare and state.is_inner(spare)
  prove held_inside(state, each => each == clump, state.count)
    < numbers.count(edge => state.ends(edge) == (clump, clump))
}

// Trees

pub spec fn clump_count(clump_of: [Int]) -> Int {
  range_list(0, clump_of.size).count(node => clump_of[node] == node)
}

proof fn lists_add_up(state: State, lists: [List<Size>], limit: Int) {
  require are_lists_of(state, lists), 0 <= limit <= lists.size
  decreases limit
  claim lists[..limit].sum(list => list.size)
    == range_list(0, state.graph.edges.size).count(edge => 0 <= state.holder(edge) < limit)

  if limit == 0 { return }
  lists_add_up(state, lists, limit - 1)
  listed_once(state, limit - 1, 0, state.graph.edges.size)
}

// If a forest is short of a spanning tree, too few edges cross between the clumps.
pub proof fn a_short_tree_shows_a_partition(state: State, trees: [List<Size>]) {
  spec node_count = state.graph.node_count

  require state.is_full(), are_lists_of(state, trees), node_count > 0
  require any tree in trees { tree.size != node_count - 1 }

  claim rules.crossing_count(state.graph.edges, state.clump_of)
    < state.count * (clump_count(state.clump_of) - 1)

  lists_are_forests(state, trees)
  prove every tree in trees { tree.size <= node_count - 1 } by {
    counting.forest_is_small(state.graph, tree)
  }

  prove trees.sum(tree => tree.size) < state.count * (node_count - 1)

  // The forests hold every edge that crosses, and are full inside the clumps.
  numbers = range_list(0, state.graph.edges.size)
  lists_add_up(state, trees, trees.size)
  count_by_number(state.graph.edges, ((a, b)) => state.clump_of.get(a) != state.clump_of.get(b))
  prove rules.crossing_count(state.graph.edges, state.clump_of)
    == numbers.count(edge => not state.is_inner(edge))
  prove trees.sum(tree => tree.size)
    == numbers.count(edge => not state.is_inner(edge)) + held_inside(state, _ => true, state.count)
  clumps_are_full(state, _ => true, state.count)
  prove range_list(0, node_count).count(x => state.clump(x) != x)
    == node_count - clump_count(state.clump_of)
}
