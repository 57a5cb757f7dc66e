// Looks for a partition that has too few edges for some trees, as packing would, and so in a time
// that doesn't depend on the costs.
//
// It usually knows at once. But packing can be slow on a graph where the order of the costs happens
// to be quick. So after a head start, it only keeps pace with the search for the cheapest trees.

import ./filling { Filling }
import ./multigraph { Graph, max_count }
import ./ordering
import ./packing { Attempt, Partition }

// The steps for each edge that a try gets at the start, which is enough on most graphs.
const head_start = 4

pub type Lookout {
  graph: read Graph,
  order: [u32],
  tree_count: Size,

  pub readonly shortage: Partition? = none,

  // The try that's under way, until it's known whether there's a shortage.
  filling: Filling? = none,

  // The steps that it has taken beyond those that it was given.
  debt: Size = 0,
}

pub spec fn Lookout.is_for(self, graph: Graph, tree_count: Int) -> Bool {
  @graph == graph
    and @tree_count == tree_count
    and graph.node_count >= 2
    and 0 < tree_count <= max_count
    and ordering.is_order_of(graph, @order)
    and (if @shortage is some(partition) { Attempt.blocked(partition).settles(graph, tree_count) })
    and if @filling is some(filling) {
      filling.is_valid(graph) and filling.forests.count <= tree_count
    }
}

pub fn Lookout.new(graph: Graph, order: [u32], tree_count: Size) -> Lookout {
  proved require graph.node_count >= 2, 0 < tree_count <= max_count
  proved require ordering.is_order_of(graph, order)
  claim result.is_for(graph, tree_count)
  claim never panics
  claim terminates

  alone = packing.each_node_alone(graph)
  if alone.most_trees() < tree_count {
    return Lookout { graph, order, tree_count, shortage: alone }
  }

  // As in packing, a try for half of what the edges allow comes first, to find a weak spot quickly.
  first_count = min(tree_count, alone.most_trees().ceil_div(2))
  var lookout = Lookout { graph, order, tree_count, filling: Filling(graph, order, first_count) }
  lookout.advance(head_start * graph.edges.size)
  if first_count < tree_count { lookout.advance(head_start * graph.edges.size) }

  lookout
}

// Goes on with the try that's under way, for about a number of steps.
pub fn Lookout.advance(edit self, step_count: Size) {
  proved require @is_for(@graph, @tree_count)
  claim @is_for(old @graph, old @tree_count)
  claim if (old @shortage) is not none { @shortage is not none }
  claim never panics
  claim terminates

  edit filling = @filling else return
  var steps_left = step_count - @debt
  while not filling.is_finished() {
    decreases filling.order.size - filling.done

    if steps_left < 0 {
      @debt = -steps_left
      return
    }

    steps_left -= filling.settle_next(proof_only(@graph))
  }

  is_last_try = filling.forests.count == @tree_count
  outcome = packing.outcome(@graph, filling.forests)
  @filling = none
  @debt = 0
  if outcome is :blocked(partition) {
    @shortage = partition
  } else if not is_last_try {
    @filling = Filling(@graph, @order, @tree_count)
  }
}
