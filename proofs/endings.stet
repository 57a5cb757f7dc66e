// A search ends with a chain whose swaps can all be made, or with nodes that can be made a clump.

import ./changes
import ./lists { is_among }
import ./merging
import ./progress { Progress, steps_are_true }
import ./shape
import ./state { State }

// From `first` on, each edge can take the place of the next.
pub spec fn is_chain(state: State, chain: [u32], first: Int) -> Bool {
  0 <= first < chain.size
    and (every edge in chain { edge < state.graph.edges.size })
    and not state.is_held(chain[first])
    and every at in first + 1..chain.size {
      state.is_branch(chain[at])
        and state.is_blocked(chain[at - 1])
        and state.crosses(chain[at - 1], chain[at])
        // No earlier swap in the same forest could have displaced it.
        and every before in first + 1..at {
          state.holder(chain[before]) != state.holder(chain[at])
            or not state.crosses(chain[before - 1], chain[at])
        }
    }
}

// The indexes lead from the first step, each being the cause of the next.
pub spec fn is_descent(progress: Progress, indexes: [Size]) -> Bool {
  indexes.first() == 0
    and (every index in indexes { index < progress.steps.size })
    and every at in 1..indexes.size {
      indexes[at] > 0 and indexes[at - 1] == progress.steps[indexes[at]].cause
    }
}

// Whether the start has room to none of the nodes before a step's.
pub spec fn can_end_at(progress: Progress, at: Int) -> Bool {
  0 <= at < progress.steps.size and progress.is_blocked(at)
}

pub proof fn a_descent_is_a_chain(progress: Progress, indexes: [Size], chain: [u32]) {
  require progress.is_sound(),
    is_descent(progress, indexes),
    can_end_at(progress, indexes[indexes.size - 1])
  require chain.size == indexes.size,
    every at, index in indexes { chain[at] == progress.steps[index].edge }
  claim is_chain(progress.state, chain, 0)
  claim progress.state.is_blocked(chain[chain.size - 1])
    == not progress.state.has_room(progress.start, progress.steps[indexes[indexes.size - 1]].node)

  state = progress.state
  last = indexes[indexes.size - 1]
  prove every to in 0..indexes.size {
    every from in 0..to { indexes[from] < indexes[to] }
  }

  room_is_at_the_far_end(progress, last, last)
  prove every at, edge in chain {
    edge < state.graph.edges.size and (at == chain.size - 1 or state.is_blocked(edge))
  } by {
    room_is_at_the_far_end(progress, indexes[at], last)
  }

  prove every at in 1..chain.size {
    every before in 1..at {
      state.holder(chain[before]) != state.holder(chain[at])
        or not state.crosses(chain[before - 1], chain[at])
    }
  } by {
    prove progress.is_true_step(indexes[at]) and progress.is_true_step(indexes[before])
    prove indexes[before - 1] < indexes[at - 1]
  }
}

// The last forest connects the start to a step's near end, so only the step's own node matters.
proof fn room_is_at_the_far_end(progress: Progress, at: Int, limit: Int) {
  spec step = progress.steps[at]

  require progress.is_sound(), 0 <= at <= limit < progress.steps.size, progress.is_blocked(limit)

  claim step.edge < progress.state.graph.edges.size
  claim progress.state.is_blocked(step.edge)
    == not progress.state.has_room(progress.start, step.node)
}

// Making a chain's first swap leaves the rest of it a chain.
pub proof fn a_swap_shortens_a_chain(before: State, after: State, chain: [u32], first: Int) {
  require before.is_valid(), is_chain(before, chain, first), first + 1 < chain.size
  require after.is_swap_of(before, chain[first + 1], chain[first])
  claim is_chain(after, chain, first + 1)
  claim every edge in chain { after.is_blocked(edge) == before.is_blocked(edge) }

  entering = chain[first]
  leaving = chain[first + 1]
  changes.swapping_keeps_pieces(before, after, leaving, entering)
  prove every edge in chain { after.is_blocked(edge) == before.is_blocked(edge) }

  prove every at in first + 2..chain.size {
    every edge in chain {
      after.crosses(edge, chain[at]) == before.crosses(edge, chain[at])
    }
  } by {
    changes.swapping_keeps_sides(before, after, leaving, entering, chain[at], before.ends(edge).0)
    changes.swapping_keeps_sides(before, after, leaving, entering, chain[at], before.ends(edge).1)
  }
}

// Once every step has been tried, a node that one forest has visited is visited in all the later
// ones.
proof fn visits_spread(progress: Progress, from: Int, to: Int, node: Int) {
  require progress.is_valid(progress.steps.size), 0 <= from <= to < progress.state.count
  require progress.has(from, node), node != progress.start
  decreases to
  claim progress.has(to, node)
  claim to < progress.state.count - 1 or progress.has(0, node)

  if from < to { visits_spread(progress, from, to - 1, node) }
  prove from == to or progress.has_reached(to - 1, node, progress.steps.size)
  prove progress.has(to, node) and progress.has_reached(to, node, progress.steps.size)
}

proof fn steps_visit_every_forest(progress: Progress, at: Int, forest: Int) {
  require progress.is_valid(progress.steps.size),
    0 <= at < progress.steps.size,
    0 <= forest < progress.state.count
  claim progress.has(forest, progress.steps[at].node)

  step = progress.steps[at]
  visits_spread(progress, progress.next_forest(step), progress.state.count - 1, step.node)
  visits_spread(progress, 0, forest, step.node)
}

// A search only runs out once it has visited the same nodes in every forest.
pub proof fn a_dead_end_is_a_clump(progress: Progress, nodes: [u32]) {
  require progress.is_valid(progress.steps.size)
  require nodes.size == progress.steps.size + 1, nodes[progress.steps.size] == progress.start
  require every at, step in progress.steps { nodes[at] == step.node }
  claim merging.can_merge(progress.state, nodes, progress.tops)
  claim every node in nodes { progress.state.is_clump(node) }
  claim every forest in 0..progress.state.count {
    every node in nodes { progress.has(forest, node) }
  }

  state = progress.state
  prove every forest in 0..state.count { progress.has_entered(forest) } by {
    steps_visit_every_forest(progress, 0, forest)
  }

  prove every forest in 0..state.count {
    every at, node in nodes { progress.has(forest, node) }
  } by {
    if at < progress.steps.size { steps_visit_every_forest(progress, at, forest) }
  }

  prove every forest in 0..state.count {
    every node in 0..state.graph.node_count { progress.has(forest, node) == is_among(nodes, node) }
  }
}

// A forest's edge between two nodes that were visited there is one of the steps' edges.
pub proof fn visited_branches_are_steps(progress: Progress, branch: Int) {
  spec state = progress.state
  spec forest = state.holder(branch)
  spec a = state.ends(branch).0
  spec b = state.ends(branch).1

  require progress.is_sound()

  claim if state.is_branch(branch) and progress.has(forest, a) and progress.has(forest, b) {
    any step in progress.steps { step.edge == branch }
  }

  if not (state.is_branch(branch) and progress.has(forest, a) and progress.has(forest, b)) {
    return
  }

  if any step in progress.steps { step.edge == branch } { return }
  steps_stay_on_one_side(progress, branch, progress.steps.size)
  shape.only_a_branch_crosses(state, branch, branch, a, b)
}

proof fn steps_stay_on_one_side(progress: Progress, branch: Int, limit: Int) {
  spec state = progress.state

  require progress.is_sound(), state.is_branch(branch), 0 < limit <= progress.steps.size
  require every step in progress.steps { step.edge != branch }
  decreases limit

  claim every at, step in progress.steps {
    if 0 < at < limit and step.forest == state.holder(branch) {
      state.side(branch, step.node) == state.side(branch, progress.start)
    }
  }

  if limit == 1 { return }
  steps_stay_on_one_side(progress, branch, limit - 1)
  latest = progress.steps[limit - 1]
  if latest.forest == state.holder(branch) {
    shape.only_a_branch_crosses(state, branch, latest.edge, progress.near_end(latest), latest.node)
  }
}
