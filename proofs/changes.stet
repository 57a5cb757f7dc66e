// Each change to the forests keeps the rules in state.stet.

import ../nested { Link }
import ../slots as numbering
import ./pieces { merged, piece, without }
import ./shape
import ./state { State, nothing }

pub proof fn empty_forests_are_valid(state: State) {
  require state.is_laid_out()
  require every holder in state.forest_of { holder is none }
  require every link in state.links { link is none }
  require every slot, tree in state.tree_of { tree == slot }
  require every node, clump in state.clump_of { clump == node }
  claim state.is_valid()

  prove every forest in 0..state.count {
    every node in 0..state.graph.node_count {
      state.piece(forest, node) == node and piece(state.inner(forest), node) == node
    }
  } by {
    pieces.piece_shares_a_label(state.held(forest), x => x, node)
  }
}

// What the code works out from the slots and the union-find is what the edges say.
pub proof fn trees_tell_connections(state: State, forest: Int, a: Int, b: Int) {
  spec slots = state.slots

  require state.is_valid(), 0 <= forest < state.count, a != b
  require 0 <= a < state.graph.node_count, 0 <= b < state.graph.node_count

  claim state.connects(forest, a, b)
    == (slots.has(forest, a)
      and slots.has(forest, b)
      and state.tree_of[slots.index(forest, a)] == state.tree_of[slots.index(forest, b)])

  shape.connected_nodes_have_slots(state, forest, a, b)
  piece_has_a_slot(state, forest, a)
}

proof fn piece_has_a_slot(state: State, forest: Int, node: Int) {
  require state.is_valid(), 0 <= forest < state.count, 0 <= node < state.graph.node_count
  claim state.slots.has(forest, state.piece(forest, node)) == state.slots.has(forest, node)

  shape.piece_is_a_node(state, forest, node)
  shape.connected_nodes_have_slots(state, forest, node, state.piece(forest, node))
}

// Adding an edge

// `after` has an edge between `a` and `b` in the first forest with room, but no link for it yet.
pub proof fn adding_keeps_rules(
  before: State,
  after: State,
  forest: Int,
  edge: Int,
  a: Int,
  b: Int,
) {
  spec slots = before.slots

  require before.is_valid(), after.has_same_clumps(before), after.links == before.links
  require 0 <= forest < before.count, before.holder(edge) == nothing, before.joins(edge, a, b)
  require not before.connects(forest, a, b), forest == 0 or before.connects(forest - 1, a, b)
  require slots.has(forest, a), slots.has(forest, b)
  require after.forest_of == before.forest_of.with_item_at(edge, u32(forest))
  require after.tree_of.size == before.tree_of.size
  require every slot, tree in before.tree_of {
    after.tree_of[slot] == merged(
      tree,
      before.tree_of[slots.index(forest, a)],
      before.tree_of[slots.index(forest, b)],
    )
  }

  claim after.is_sound() and after.is_nested() and after.trees_agree() and after.links_agree(edge)

  (from, to) = before.graph.edges[edge]
  prove after.is_laid_out()
  shape.clump_is_connected(before, forest, from)
  shape.clump_is_connected(before, forest, to)
  prove without(after.held(forest), edge) == before.held(forest)
  prove every other in 0..before.count {
    other == forest or after.held(other) == before.held(other)
  }

  prove every other in 0..before.count { after.inner(other) == before.inner(other) }
  pieces.a_bridge_stays_loop_free(after.held(forest), edge, from, to)
  prove after.is_sound()

  prove every node in 0..before.graph.node_count {
    after.piece(forest, node)
      == merged(before.piece(forest, node), before.piece(forest, a), before.piece(forest, b))
  } by {
    pieces.an_edge_merges(after.held(forest), edge, from, to, node)
  }

  merging_keeps_nesting(before, after, forest, a, b)
  merging_keeps_trees(before, after, forest, a, b)
}

// The forests' pieces are as they were, except that one forest has merged those of `a` and `b`.
spec fn has_merged(before: State, after: State, forest: Int, a: Int, b: Int) -> Bool {
  after.has_same_clumps(before)
    and 0 <= forest < before.count
    and 0 <= a < before.graph.node_count
    and 0 <= b < before.graph.node_count
    and every other in 0..before.count {
      every node in 0..before.graph.node_count {
        after.piece(other, node)
          == if other == forest {
            merged(before.piece(forest, node), before.piece(forest, a), before.piece(forest, b))
          } else {
            before.piece(other, node)
          }
      }
    }
}

proof fn merging_keeps_nesting(before: State, after: State, merger: Int, from: Int, to: Int) {
  require before.is_nested(), has_merged(before, after, merger, from, to)
  require merger == 0 or before.connects(merger - 1, from, to)
  claim after.is_nested()

  prove every forest in 0..after.count {
    every earlier in 0..forest {
      every a in 0..after.graph.node_count {
        every b in 0..after.graph.node_count {
          if after.connects(forest, a, b) { after.connects(earlier, a, b) }
        }
      }
    }
  }
}

proof fn merging_keeps_trees(before: State, after: State, merger: Int, a: Int, b: Int) {
  spec slots = before.slots

  require before.is_valid(), has_merged(before, after, merger, a, b)
  require slots.has(merger, a), slots.has(merger, b), after.tree_of.size == before.tree_of.size
  require every slot, tree in before.tree_of {
    after.tree_of[slot] == merged(
      tree,
      before.tree_of[slots.index(merger, a)],
      before.tree_of[slots.index(merger, b)],
    )
  }

  claim after.trees_agree()

  piece_has_a_slot(before, merger, a)
  numbering.lower_nodes_come_first(slots, merger, before.piece(merger, a), before.piece(merger, b))
  prove every forest in 0..after.count {
    every node in 0..after.graph.node_count {
      if slots.has(forest, node) {
        after.tree_of.get(slots.index(forest, node))
          == slots.index(forest, after.piece(forest, node))
      }
    }
  }
}

// Swapping two edges

pub proof fn swapping_keeps_pieces(before: State, after: State, leaving: Int, entering: Int) {
  require before.is_valid(), before.can_swap(leaving, entering)
  require after.is_swap_of(before, leaving, entering)
  claim every forest in 0..before.count {
    every node in 0..before.graph.node_count {
      after.piece(forest, node) == before.piece(forest, node)
    }
  }

  swapped = before.holder(leaving)
  entering_closes_a_loop(before, leaving, entering)
  prove without(after.held(swapped), entering) == without(before.held(swapped), leaving)
  prove every forest in 0..before.count {
    forest == swapped or after.held(forest) == before.held(forest)
  }

  prove every node in 0..before.graph.node_count {
    after.piece(swapped, node) == before.piece(swapped, node)
  } by {
    pieces.a_swap_keeps_pieces(before.held(swapped), after.held(swapped), leaving, entering, node)
  }
}

// What `can_swap` says of the entering edge's clumps is true of its own two nodes.
proof fn entering_closes_a_loop(state: State, leaving: Int, entering: Int) {
  spec a = state.graph.edges[entering].0
  spec b = state.graph.edges[entering].1

  require state.is_valid(), state.can_swap(leaving, entering)

  claim state.connects(state.holder(leaving), a, b)
  claim state.side(leaving, a) != state.side(leaving, b)

  forest = state.holder(leaving)
  shape.clump_is_connected(state, forest, a)
  shape.clump_is_connected(state, forest, b)
  shape.clump_is_on_one_side(state, leaving, a)
}

// A swap leaves another branch its sides, unless the entering edge runs between them.
pub proof fn swapping_keeps_sides(
  before: State,
  after: State,
  leaving: Int,
  entering: Int,
  branch: Int,
  node: Int,
) {
  require before.is_valid(), before.can_swap(leaving, entering)
  require after.is_swap_of(before, leaving, entering), before.is_branch(branch), branch != leaving
  require before.holder(branch) != before.holder(leaving) or not before.crosses(entering, branch)
  claim after.side(branch, node) == before.side(branch, node)

  forest = before.holder(branch)
  prove after.holder(branch) == forest
  if forest != before.holder(leaving) {
    prove after.held(forest) == before.held(forest)
    return
  }

  (a, b) = before.graph.edges[entering]
  cut = without(before.held(forest), branch)
  entering_closes_a_loop(before, leaving, entering)
  shape.clump_is_on_one_side(before, branch, a)
  shape.clump_is_on_one_side(before, branch, b)
  pieces.more_edges_join_more(without(cut, leaving), without(before.held(forest), leaving), a)
  prove without(without(after.held(forest), branch), entering) == without(cut, leaving)
  pieces.a_swap_keeps_pieces(cut, without(after.held(forest), branch), leaving, entering, node)
}

// `after` has made the swap and dropped the link from `child`, but has no new link yet.
pub proof fn swapping_keeps_rules(
  before: State,
  after: State,
  leaving: Int,
  entering: Int,
  child: Int,
) {
  spec swapped = before.holder(leaving)

  require before.is_valid(), before.can_swap(leaving, entering)
  require before.is_clump(child), before.edge_up(swapped, child) == leaving
  require after.is_swap_of(before, leaving, entering), after.tree_of == before.tree_of
  require after.links == with_link(before, swapped, child, none).links

  claim after.is_sound()
    and after.is_nested()
    and after.trees_agree()
    and after.links_agree(entering)

  (a, b) = before.graph.edges[entering]
  prove after.is_laid_out()
  entering_closes_a_loop(before, leaving, entering)
  prove without(after.held(swapped), entering) == without(before.held(swapped), leaving)
  prove every forest in 0..before.count {
    forest == swapped or after.held(forest) == before.held(forest)
  }

  prove every forest in 0..before.count { after.inner(forest) == before.inner(forest) }
  pieces.fewer_edges_stay_loop_free(without(before.held(swapped), leaving), before.held(swapped))
  pieces.a_bridge_stays_loop_free(after.held(swapped), entering, a, b)
  prove after.is_sound()

  swapping_keeps_pieces(before, after, leaving, entering)
  prove before.has_true_link(swapped, child)
}

// Moving links

pub spec fn with_link(state: State, forest: Int, node: Int, link: Link?) -> State {
  require state.is_laid_out(), state.slots.has(forest, node)

  State { ..state, links: state.links.with_item_at(state.slots.index(forest, node), link) }
}

// The other rules don't depend on the links.
pub proof fn links_change_nothing_else(before: State, after: State) {
  require after == State { ..before, links: after.links }, after.links.size == before.links.size
  claim after.is_sound() == before.is_sound() and after.is_nested() == before.is_nested()
  claim after.trees_agree() == before.trees_agree()
}

// Giving a node the loose edge as its link leaves its old edge loose.
pub proof fn relinking_keeps_rules(before: State, forest: Int, node: Int, link: Link) {
  spec parent = before.clump(link.parent)
  spec after = with_link(before, forest, node, link)

  require before.is_sound(), before.links_agree(link.edge), before.holder(link.edge) == forest
  require before.joins(link.edge, node, parent), node != parent
  require before.slots.has(forest, node), before.slots.has(forest, parent)

  claim after.links_agree(before.edge_up(forest, node))

  prove before.is_clump(node) and before.is_clump(parent)
  prove every other in 0..before.count {
    every x in 0..before.graph.node_count {
      after.link(other, x)
        == if other == forest and x == node { link } else { before.link(other, x) }
    }
  }
}
