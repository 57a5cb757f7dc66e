// The steps that a search for a chain of swaps has queued, and the nodes that they've visited.
//
// The part of a forest that a search has visited is always one subtree, and its edges are queued
// from the inside outward. So by the time that an edge is tried in the next forest, one of its ends
// has been visited there, and the new part of its loop is the path from that subtree to its other
// end.

import ./marks { Marks }
import ./multigraph { max_count }
import ./nested { Forests }
import ./paths { Path }
import ./proofs/climbs { passes, stop }
import ./proofs/progress { Progress }
import ./proofs/shape
import ./proofs/state { State, nothing }

// An edge that a chain could displace from a forest, and the node that the search reached by it.
// The step at the index `cause` has the edge that would take its place.
pub data Step { edge: u32, forest: u32, node: u32, cause: u32 }

pub type Queue {
  // One end of the edge that's being inserted.
  pub readonly start: u32 = 0,

  // The first step stands for that edge, and has no cause.
  pub readonly steps: List<Step> = [],

  // The top of the visited subtree in each forest. It's stale until the search comes to that
  // forest.
  pub readonly tops: List<u32>,

  visited: Marks,
}

pub spec fn Queue.progress(self, state: State) -> Progress {
  Progress { state, start: @start, steps: @steps, tops: @tops, visited: @visited.flags() }
}

pub spec fn Queue.slot_count(self) -> Int { @visited.flags().size }

pub fn Queue.new(slot_count: Size, forest_count: Size) -> Queue {
  proved require slot_count <= 2 * max_count, forest_count <= max_count
  claim result.slot_count() == slot_count and result.tops.size == forest_count
  claim never panics

  Queue { tops: List.filled(forest_count, u32(0)), visited: Marks(slot_count) }
}

// Begins a search for an edge between `start` and `end`, in the forest that follows `after`.
pub fn Queue.restart(edit self, forests: Forests, edge: Size, start: Size, end: Size, after: u32) {
  spec state = forests.state()

  proved require state.is_valid(), @slot_count() == state.slots.total()
  proved require @tops.size == state.count, after < state.count
  proved require state.joins(edge, start, end), start != end, not state.is_held(edge)
  claim @progress(state).is_valid(0) and @start == start
  claim @steps.size == 1 and @steps[0].edge == edge and @steps[0].node == end
  claim never panics

  @start = u32(start)
  @visited.clear()
  @steps.clear()
  @steps.push(Step { edge: u32(edge), forest: after, node: u32(end), cause: 0 })
}

// Tries the edge of the step `cause` in the next forest, and queues a step for each new edge on the
// loop that it would close there.
pub fn Queue.try_step(edit self, edit forests: Forests, edit path: Path, cause: Size) {
  spec state = (old forests).state()

  proved require @progress(forests.state()).is_valid(cause), cause < @steps.size
  proved require @progress(forests.state()).is_blocked(cause + 1),
    path.slot_count() == forests.slots.total()
  claim forests.state() == state and path.slot_count() == state.slots.total()
  claim @progress(state).is_valid(cause + 1) and @extends(old self)
  claim never panics
  claim terminates

  proof {
    progress.steps_are_true(@progress(state), cause)
    progress.the_next_forest_connects(@progress(state), cause)
  }

  node = @steps[cause].node
  forest = (@steps[cause].forest + 1) % forests.count
  prove forest == @progress(state).next_forest(@steps[cause])
  if not @visited.has(forests.slots.of(forest, @start)) {
    _ = @visited.add(forests.slots.of(forest, @start))
    @tops[forest] = @start
    proof progress.entering_keeps_rules((old self).progress(state), @progress(state), forest, cause)
  }

  if @visited.has(forests.slots.of(forest, node)) { return }

  proof progress.the_top_is_visited(@progress(state), forest)
  path.find(edit forests, forest, @visited, @tops[forest], node)
  @follow(forests, path, forest, cause)
}

pub spec fn Queue.extends(self, earlier: Queue) -> Bool {
  @start == earlier.start and earlier.steps.is_prefix_of(@steps)
}

// Queues the edges of the path to a step's node, from the subtree outward.
fn Queue.follow(edit self, forests: Forests, path: Path, forest: Size, cause: Size) {
  spec state = forests.state()
  spec before = (old self).progress(state)

  proved require @progress(state).is_valid(cause), cause < @steps.size
  proved require forest == @progress(state).next_forest(@steps[cause]),
    @progress(state).has_entered(forest)
  proved require climbs.is_path(
    state,
    forest,
    @visited.flags(),
    @tops[forest],
    @steps[cause].node,
    path.from_top,
    path.from_node,
  )
  claim @progress(state).is_valid(cause) and @extends(old self)
  claim @progress(state).has(forest, before.steps[cause].node)
  claim never panics
  claim terminates

  spec top = before.tops[forest]
  spec goal = before.steps[cause].node
  proof progress.the_top_is_visited(before, forest)
  for at, rung in path.from_top {
    invariant @progress(state).is_valid(cause)
      and @extends(old self)
      and @progress(state).has_entered(forest)
    invariant @tops[forest] == stop(top, path.from_top, at)

    invariant every later in path.from_node { not @progress(state).has(forest, later.child) }

    proof {
      progress.the_top_is_visited(@progress(state), forest)
      shape.links_lead_up(state, forest, rung.child, nothing)
      climbs.going_up_leads_toward(
        state, forest, before.visited, top, goal, path.from_top, path.from_node, at,
      )
      prove passes(top, path.from_top, rung.parent)
    }

    step = Step { edge: rung.edge, forest: u32(forest), node: rung.parent, cause: u32(cause) }
    @take_step(forests, step, rung.child, true)
  }

  proof {
    progress.the_top_is_visited(@progress(state), forest)
    climbs.a_climb_never_returns(state, forest, goal, path.from_node)
  }

  for at, rung in reverse path.from_node {
    invariant @progress(state).is_valid(cause)
      and @extends(old self)
      and @progress(state).has_entered(forest)
    invariant @progress(state).has(forest, stop(goal, path.from_node, at))
    invariant every later in 0..at {
      not @progress(state).has(forest, path.from_node[later].child)
    }

    proof {
      shape.links_lead_up(state, forest, rung.child, nothing)
      climbs.going_down_leads_toward(state, forest, goal, path.from_node, at)
    }

    step = Step { edge: rung.edge, forest: u32(forest), node: rung.child, cause: u32(cause) }
    @take_step(forests, step, rung.parent, false)
  }
}

fn Queue.take_step(edit self, forests: Forests, step: Step, from: u32, is_upward: Bool) {
  spec state = forests.state()
  spec before = (old self).progress(state)

  proved require @progress(state).can_take(step, from)
  proved require if is_upward {
    state.parent(step.forest, @tops[step.forest]) == step.node
  } else {
    state.parent(step.forest, step.node) == from
  }

  claim @progress(state).is_valid(step.cause)
    and @start == before.start
    and @steps == before.steps + [step]
  claim @tops.size == before.tops.size and if is_upward { @tops[step.forest] == step.node }
  claim every node in 0..state.graph.node_count {
    @progress(state).has(step.forest, node) == (node == step.node or before.has(step.forest, node))
  }

  claim never panics

  _ = @visited.add(forests.slots.of(step.forest, step.node))
  @steps.push(step)
  if is_upward { @tops[step.forest] = step.node }
  proof progress.stepping_keeps_rules(before, @progress(state), step, from)
}
