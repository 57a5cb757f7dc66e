// What a path between a subtree and another node of its tree looks like.

import ../paths { Rung }
import ./shape { depth }
import ./state { State, nothing }

// Where a climb is after some of its rungs.
pub spec fn stop(start: Int, rungs: [Rung], count: Int) -> Int {
  if rungs.get(count - 1) is some(rung) { rung.parent } else { start }
}

pub spec fn end_of(start: Int, rungs: [Rung]) -> Int { stop(start, rungs, rungs.size) }

pub spec fn passes(start: Int, rungs: [Rung], node: Int) -> Bool {
  node == start or any rung in rungs { rung.parent == node }
}

// The rungs follow the links up from `start`.
pub spec fn is_climb(state: State, forest: Int, start: Int, rungs: [Rung]) -> Bool {
  state.is_clump(start) and every at, rung in rungs {
    rung.child == stop(start, rungs, at)
      and state.is_clump(rung.child)
      and rung.edge == state.edge_up(forest, rung.child)
      and rung.parent == state.parent(forest, rung.child)
  }
}

// The climb from `node` ends as soon as it comes to the visited subtree, or to the climb from its
// top.
pub spec fn is_path(
  state: State,
  forest: Int,
  visited: [Bool],
  top: Int,
  node: Int,
  from_top: [Rung],
  from_node: [Rung],
) -> Bool {
  is_climb(state, forest, top, from_top)
    and is_climb(state, forest, node, from_node)
    and (end_of(node, from_node) == end_of(top, from_top)
      or (from_top.is_empty() and state.is_marked(visited, forest, end_of(node, from_node))))
    and every rung in from_node {
      not state.is_marked(visited, forest, rung.child) and not passes(top, from_top, rung.child)
    }
}

pub proof fn a_climb_rises(
  state: State,
  forest: Int,
  start: Int,
  rungs: [Rung],
  from: Int,
  to: Int,
) {
  require state.is_valid(), 0 <= forest < state.count, is_climb(state, forest, start, rungs)
  require 0 <= from < to <= rungs.size
  decreases to
  claim depth(state, forest, stop(start, rungs, to))
    < depth(state, forest, stop(start, rungs, from))

  shape.links_lead_up(state, forest, rungs[to - 1].child, nothing)
  if from < to - 1 { a_climb_rises(state, forest, start, rungs, from, to - 1) }
}

pub proof fn a_climb_never_returns(state: State, forest: Int, start: Int, rungs: [Rung]) {
  require state.is_valid(), 0 <= forest < state.count, is_climb(state, forest, start, rungs)
  claim every at, rung in rungs { not passes(start, rungs[..at], rung.parent) }
  claim every at, rung in rungs {
    every earlier in 0..at { rungs[earlier].child != rung.child }
  }

  prove every to in 0..rungs.size + 1 {
    every from in 0..to { stop(start, rungs, from) != stop(start, rungs, to) }
  } by {
    a_climb_rises(state, forest, start, rungs, from, to)
  }

  prove start == stop(start, rungs, 0)
}

// The part of a climb that comes before a node.
pub spec fn up_to(rungs: [Rung], node: Int) -> [Rung] {
  rungs[..rungs.find_where(rung => rung.child == node) else rungs.size]
}

pub proof fn a_climb_can_stop(state: State, forest: Int, start: Int, rungs: [Rung], node: Int) {
  spec kept = up_to(rungs, node)

  require is_climb(state, forest, start, rungs), passes(start, rungs, node)

  claim is_climb(state, forest, start, kept) and end_of(start, kept) == node
  claim every rung in kept { rung.child != node and passes(start, rungs, rung.child) }
  claim every x in 0..state.graph.node_count {
    if passes(start, kept, x) { passes(start, rungs, x) }
  }
}

// Part of a climb stays on one side of any link that it doesn't take.
proof fn a_climb_keeps_its_side(
  state: State,
  forest: Int,
  start: Int,
  rungs: [Rung],
  from: Int,
  to: Int,
  child: Int,
) {
  spec branch = state.edge_up(forest, child)

  require state.is_valid(), 0 <= forest < state.count, is_climb(state, forest, start, rungs)
  require state.is_clump(child), not state.is_root(forest, child), 0 <= from <= to <= rungs.size
  require every at in from..to { rungs[at].child != child }
  decreases to

  claim state.side(branch, stop(start, rungs, from)) == state.side(branch, stop(start, rungs, to))

  if from == to { return }
  rung = rungs[to - 1]
  a_climb_keeps_its_side(state, forest, start, rungs, from, to - 1, child)
  shape.a_link_keeps_its_side(state, forest, rung.child, child)
}

// Each rung of a path leads to the side that its last node is on.
pub proof fn going_up_leads_toward(
  state: State,
  forest: Int,
  visited: [Bool],
  top: Int,
  node: Int,
  from_top: [Rung],
  from_node: [Rung],
  at: Int,
) {
  require state.is_valid(), 0 <= forest < state.count, 0 <= at < from_top.size
  require is_path(state, forest, visited, top, node, from_top, from_node)
  claim state.side(from_top[at].edge, from_top[at].parent) == state.side(from_top[at].edge, node)

  child = from_top[at].child
  a_climb_never_returns(state, forest, top, from_top)
  a_climb_keeps_its_side(state, forest, top, from_top, at + 1, from_top.size, child)
  a_climb_keeps_its_side(state, forest, node, from_node, 0, from_node.size, child)
}

pub proof fn going_down_leads_toward(
  state: State,
  forest: Int,
  node: Int,
  from_node: [Rung],
  at: Int,
) {
  require state.is_valid(), 0 <= forest < state.count, 0 <= at < from_node.size
  require is_climb(state, forest, node, from_node)
  claim state.side(from_node[at].edge, from_node[at].child) == state.side(from_node[at].edge, node)

  a_climb_never_returns(state, forest, node, from_node)
  a_climb_keeps_its_side(state, forest, node, from_node, 0, at, from_node[at].child)
}

// Two climbs that haven't met. `climbed` marks where they've been, apart from `top`.
pub spec fn are_apart(
  state: State,
  forest: Int,
  visited: [Bool],
  climbed: [Bool],
  top: Int,
  node: Int,
  from_top: [Rung],
  from_node: [Rung],
) -> Bool {
  is_climb(state, forest, top, from_top)
    and is_climb(state, forest, node, from_node)
    and every x in 0..state.graph.node_count {
      state.is_marked(climbed, forest, x)
          == (x != top and (passes(top, from_top, x) or passes(node, from_node, x)))
        and if passes(node, from_node, x) {
          not state.is_marked(visited, forest, x) and not passes(top, from_top, x)
        }
    }
}
