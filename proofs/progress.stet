// The rules that a search for a chain keeps as it goes.

import ../queue { Step }
import ./shape
import ./state { State, nothing }

// A search's queue, and the forests that it's searching.
pub spec data Progress {
  state: State,
  start: Int,
  steps: List<Step>,
  tops: List<u32>,
  visited: List<Bool>,
}

// The rules, once the edges of the first `tried` steps have been tried in their next forests.
pub spec fn Progress.is_valid(self, tried: Int) -> Bool {
  @is_sound() and 0 <= tried <= @steps.size and @has_tried(tried)
}

pub spec fn Progress.is_sound(self) -> Bool {
  @state.is_valid()
    and @visited.size == @state.slots.total()
    and @tops.size == @state.count
    and 0 < @steps.size <= 1 + @visited.count(flag => flag)
    and @starts_right()
    and @has_subtrees()
    and @has_true_steps()
    and @has_no_shortcuts()
}

// The first step has the edge that's being inserted. It may be tried in any forest first.
pub spec fn Progress.starts_right(self) -> Bool {
  first = @steps.first() else return false
  @state.joins(first.edge, @start, first.node)
    and @state.is_clump(@start)
    and first.node != @start
    and not @state.is_held(first.edge)
    and first.forest < @state.count
}

pub spec fn Progress.has(self, forest: Int, node: Int) -> Bool {
  @state.is_marked(@visited, forest, node)
}

// Whether the search has come to a forest.
pub spec fn Progress.has_entered(self, forest: Int) -> Bool {
  0 <= forest < @state.count and @has(forest, @start)
}

pub spec fn Progress.next_forest(self, step: Step) -> Int {
  if step.forest + 1 == @state.count { 0 } else { step.forest + 1 }
}

// The end of a step's edge that the search came from.
pub spec fn Progress.near_end(self, step: Step) -> Int {
  (a, b) = @state.ends(step.edge)
  if a == step.node { b } else { a }
}

// Whether a node is the start, or one of the steps before `limit` reached it in a forest.
pub spec fn Progress.has_reached(self, forest: Int, node: Int, limit: Int) -> Bool {
  node == @start or any at, step in @steps {
    0 < at < limit and step.forest == forest and step.node == node
  }
}

// In each forest that the search has come to, the steps have visited a subtree around the start.
pub spec fn Progress.has_subtrees(self) -> Bool {
  opaque

  (every forest, top in @tops {
    if @has_entered(forest) { shape.is_subtree(@state, forest, top, x => @has(forest, x)) }
  })
    and every forest in 0..@state.count {
      every node in 0..@state.graph.node_count {
        if @has(forest, node) {
          @has_entered(forest) and @has_reached(forest, node, @steps.size)
        }
      }
    }
}

pub spec fn Progress.has_true_steps(self) -> Bool {
  opaque

  every at in 1..@steps.size { @is_true_step(at) }
}

// A step's edge leads from a node that was reached before, and is on its cause's loop.
pub spec fn Progress.is_true_step(self, at: Int) -> Bool {
  step = @steps.get(at) else return false
  step.cause < at
    and step.forest == @next_forest(@steps[step.cause])
    and @has_entered(step.forest)
    and @state.holder(step.edge) == step.forest
    and @state.joins(step.edge, @near_end(step), step.node)
    and @state.is_branch(step.edge)
    and step.node != @start
    and @has(step.forest, step.node)
    and @has_reached(step.forest, @near_end(step), at)
    and @state.crosses(@steps[step.cause].edge, step.edge)
}

// No step's edge is on a loop that was tried before its cause's, as the search is breadth first.
pub spec fn Progress.has_no_shortcuts(self) -> Bool {
  opaque

  every at, step in @steps {
    every before, earlier in @steps {
      if at > 0 and before < step.cause and @next_forest(earlier) == step.forest {
        not @state.crosses(earlier.edge, step.edge)
      }
    }
  }
}

pub spec fn Progress.has_tried(self, tried: Int) -> Bool {
  every at, step in @steps {
    if at < tried { @has(@next_forest(step), step.node) }
  }
}

// Every forest connects the start to the nodes of the steps before `limit`.
pub spec fn Progress.is_blocked(self, limit: Int) -> Bool {
  every at, step in @steps {
    if at < limit { not @state.has_room(@start, step.node) }
  }
}

pub proof fn steps_are_true(progress: Progress, at: Int) {
  spec step = progress.steps[at]

  require progress.is_sound(), 0 <= at < progress.steps.size

  claim at == 0 or progress.is_true_step(at)
  claim progress.state.is_clump(step.node) and step.node != progress.start
  claim progress.state.joins(step.edge, progress.near_end(step), step.node)
  claim step.forest < progress.state.count and progress.next_forest(step) < progress.state.count
}

// The search can come to the forest that a step is to be tried in.
pub proof fn the_next_forest_connects(progress: Progress, at: Int) {
  spec step = progress.steps[at]
  spec forest = progress.next_forest(step)
  spec state = progress.state

  require progress.is_sound(), 0 <= at < progress.steps.size, progress.is_blocked(at + 1)

  claim state.connects(forest, progress.start, step.node)
  claim state.slots.has(forest, progress.start) and state.slots.has(forest, step.node)

  shape.connected_nodes_have_slots(state, forest, step.node, progress.start)
}

pub proof fn the_top_is_visited(progress: Progress, forest: Int) {
  spec top = progress.tops[forest]
  spec state = progress.state

  require progress.is_sound(), progress.has_entered(forest)

  claim progress.has(forest, top)
    and state.is_clump(top)
    and state.connects(forest, top, progress.start)
  claim state.is_root(forest, top) or not progress.has(forest, state.parent(forest, top))

  shape.the_top_leads_out(state, forest, top, x => progress.has(forest, x))
  prove every x in 0..state.graph.node_count {
    if progress.has(forest, x) and x != top { state.connects(forest, x, state.parent(forest, x)) }
  } by {
    if progress.has(forest, x) and x != top {
      shape.ends_are_connected(state, state.edge_up(forest, x), x, state.parent(forest, x))
    }
  }

  shape.a_subtree_shares_a_label(
    state,
    forest,
    top,
    x => progress.has(forest, x),
    x => state.piece(forest, x),
    progress.start,
  )
}

// `after` has visited one more slot.
pub spec fn has_marked(before: Progress, after: Progress, forest: Int, node: Int) -> Bool {
  after.state == before.state
    and after.start == before.start
    and before.state.slots.has(forest, node)
    and before.visited.size == before.state.slots.total()
    and after.visited == before.visited.with_item_at(before.state.slots.index(forest, node), true)
}

proof fn one_more_mark(before: Progress, after: Progress, marked_forest: Int, marked: Int) {
  require has_marked(before, after, marked_forest, marked)
  claim every forest in 0..before.state.count {
    every node in 0..before.state.graph.node_count {
      after.has(forest, node)
        == (before.has(forest, node) or (forest == marked_forest and node == marked))
    }
  }

  claim after.visited.count(flag => flag)
    == before.visited.count(flag => flag) + Int(not before.has(marked_forest, marked))
}

pub proof fn entering_keeps_rules(before: Progress, after: Progress, forest: Int, tried: Int) {
  require before.is_valid(tried), 0 <= forest < before.state.count, not before.has_entered(forest)
  require has_marked(before, after, forest, before.start), after.steps == before.steps
  require after.tops == before.tops.with_item_at(forest, u32(before.start))
  claim after.is_valid(tried)

  one_more_mark(before, after, forest, before.start)
  prove after.has_subtrees()
  prove every at in 1..after.steps.size { after.is_true_step(at) }
  prove after.has_no_shortcuts()
}

// The step extends the visited subtree from the node `from`, toward its cause's node.
pub spec fn Progress.can_take(self, step: Step, from: Int) -> Bool {
  cause = @steps.get(step.cause) else return false
  @is_valid(step.cause)
    and step.forest == @next_forest(cause)
    and @has_entered(step.forest)
    and @state.holder(step.edge) == step.forest
    and @state.joins(step.edge, from, step.node)
    and @has(step.forest, from)
    and not @has(step.forest, step.node)
    and @state.slots.has(step.forest, step.node)
    and @state.side(step.edge, step.node) == @state.side(step.edge, cause.node)
}

pub proof fn stepping_keeps_rules(before: Progress, after: Progress, step: Step, from: Int) {
  spec state = before.state
  spec top = before.tops[step.forest]

  require before.can_take(step, from), has_marked(before, after, step.forest, step.node)
  require after.steps == before.steps + [step]
  require (after.tops == before.tops and state.parent(step.forest, step.node) == from)
    or (after.tops == before.tops.with_item_at(step.forest, step.node)
      and state.parent(step.forest, top) == step.node)

  claim after.is_valid(step.cause)

  one_more_mark(before, after, step.forest, step.node)
  stepping_keeps_subtrees(before, after, step, from)
  a_step_is_on_one_loop(before, step, from)
  prove before.has(step.forest, before.start)
    and before.has_reached(step.forest, from, before.steps.size)
  prove every at in 1..after.steps.size { after.is_true_step(at) }

  prove every at in 1..before.steps.size { before.steps[at].cause < at }

  prove after.has_no_shortcuts()
}

proof fn stepping_keeps_subtrees(before: Progress, after: Progress, step: Step, from: Int) {
  spec state = before.state
  spec top = before.tops[step.forest]

  require before.can_take(step, from), has_marked(before, after, step.forest, step.node)
  require after.steps == before.steps + [step]
  require (after.tops == before.tops and state.parent(step.forest, step.node) == from)
    or (after.tops == before.tops.with_item_at(step.forest, step.node)
      and state.parent(step.forest, top) == step.node)

  claim after.has_subtrees()

  one_more_mark(before, after, step.forest, step.node)
  prove state.is_clump(step.node)
    and state.is_clump(from)
    and after.steps[before.steps.size] == step
  prove every forest, its_top in after.tops {
    if after.has_entered(forest) {
      shape.is_subtree(state, forest, its_top, x => after.has(forest, x))
    }
  }
}

// The edges that were tried before have both ends in the subtree, and the cause's has one. The new
// step's edge cuts the whole subtree off from the cause's other end.
proof fn a_step_is_on_one_loop(progress: Progress, step: Step, from: Int) {
  spec state = progress.state

  require progress.can_take(step, from)

  claim state.crosses(progress.steps[step.cause].edge, step.edge)
  claim every at, earlier in progress.steps {
    if at < step.cause and progress.next_forest(earlier) == step.forest {
      not state.crosses(earlier.edge, step.edge)
    }
  }

  prove every node in 0..state.graph.node_count {
    if progress.has(step.forest, node) {
      state.side(step.edge, node) == state.side(step.edge, progress.tops[step.forest])
    }
  } by {
    if progress.has(step.forest, node) { the_subtree_is_on_one_side(progress, step, from, node) }
  }

  shape.only_a_branch_crosses(state, step.edge, step.edge, from, step.node)
  the_near_end_is_visited(progress, step.cause, step.cause)
  prove every at, earlier in progress.steps {
    if at < step.cause and progress.next_forest(earlier) == step.forest {
      not state.crosses(earlier.edge, step.edge)
    }
  } by {
    if at < step.cause and progress.next_forest(earlier) == step.forest {
      the_near_end_is_visited(progress, step.cause, at)
    }
  }
}

proof fn the_subtree_is_on_one_side(progress: Progress, step: Step, from: Int, node: Int) {
  spec state = progress.state
  spec forest = step.forest
  spec top = progress.tops[forest]

  require progress.can_take(step, from), progress.has(forest, node)

  claim state.side(step.edge, node) == state.side(step.edge, top)

  prove every x in 0..state.graph.node_count {
    if progress.has(forest, x) and x != top {
      state.side(step.edge, x) == state.side(step.edge, state.parent(forest, x))
    }
  } by {
    if progress.has(forest, x) and x != top {
      shape.links_lead_up(state, forest, x, nothing)
      shape.only_a_branch_crosses(
        state,
        step.edge,
        state.edge_up(forest, x),
        x,
        state.parent(forest, x),
      )
    }
  }

  shape.a_subtree_shares_a_label(
    state,
    forest,
    top,
    x => progress.has(forest, x),
    x => state.side(step.edge, x),
    node,
  )
}

proof fn the_near_end_is_visited(progress: Progress, tried: Int, at: Int) {
  spec step = progress.steps[at]

  require progress.is_valid(tried), 0 <= at <= tried, at < progress.steps.size
  require progress.has_entered(progress.next_forest(step))

  claim progress.has(progress.next_forest(step), progress.near_end(step))
  claim progress.state.joins(step.edge, progress.near_end(step), step.node)

  steps_are_true(progress, at)
}
