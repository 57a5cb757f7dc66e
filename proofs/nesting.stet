// Groups nest, whatever their links are, so a total over several is a total over some that are
// apart.

import ../groups { Groups }
import ../multigraph { Graph }
import ../rules { encloses, is_in_group, is_inside }

// The groups around one group form a chain.
pub proof fn parents_form_a_chain(parent_of: [Size?], inner: Int, middle: Int, outer: Int) {
  require encloses(parent_of, middle, inner), middle <= outer
  decreases middle - inner
  claim encloses(parent_of, outer, inner) == encloses(parent_of, outer, middle)

  if inner < middle and parent_of.get(inner) is some(some(parent)) {
    parents_form_a_chain(parent_of, parent, middle, outer)
  }
}

// If two groups share a node, the later one has every node of the earlier.
pub proof fn groups_nest(groups: Groups, earlier: Int, later: Int, shared: Int, node: Int) {
  require earlier <= later, is_in_group(groups, earlier, shared), is_in_group(groups, later, shared)
  claim if is_in_group(groups, earlier, node) { is_in_group(groups, later, node) }

  if groups.group_of.get(shared) is some(some(smallest)) {
    parents_form_a_chain(groups.parent_of, smallest, earlier, later)
  }
}

pub proof fn listed_nodes_are_in_the_group(groups: Groups, group: Int, node: Int) {
  claim rules.group_nodes(groups, group).has(node) == is_in_group(groups, group, node)

  if 0 <= node < groups.group_of.size { prove range_list(0, groups.group_of.size)[node] == node }
}

// Whether an edge is inside one of the picked groups from `first` on.
pub spec fn is_covered(
  graph: Graph,
  groups: Groups,
  is_picked: fn(Int) -> Bool,
  first: Int,
  edge: Int,
) -> Bool {
  any group in first..groups.parent_of.size {
    is_picked(group) and is_inside(graph, groups, group, edge)
  }
}

// The total gain on the edges that pass a test.
pub spec fn gain_on(size: Int, gain: fn(Int) -> Int, counts: fn(Int) -> Bool) -> Int {
  range_list(0, size).sum(edge => if counts(edge) { gain(edge) } else { 0 })
}

// If nothing is gained inside any one group, nothing is gained inside several.
pub proof fn no_union_gains(
  graph: Graph,
  groups: Groups,
  gain: fn(Int) -> Int,
  is_picked: fn(Int) -> Bool,
  first: Int,
) {
  spec size = graph.edges.size

  require 0 <= first <= groups.parent_of.size
  require every group in 0..groups.parent_of.size {
    gain_on(size, gain, edge => is_inside(graph, groups, group, edge)) <= 0
  }

  decreases groups.parent_of.size - first

  claim gain_on(size, gain, edge => is_covered(graph, groups, is_picked, first, edge)) <= 0

  if first == groups.parent_of.size { return }
  no_union_gains(graph, groups, gain, is_picked, first + 1)

  // The first group is apart from the later ones, or adds nothing to them.
  overlap = range_list(0, size).find_where(edge => {
    is_inside(graph, groups, first, edge) and is_covered(graph, groups, is_picked, first + 1, edge)
  })

  if is_picked(first) and overlap is none {
    gains_add_up(
      size,
      gain,
      edge => is_covered(graph, groups, is_picked, first, edge),
      edge => is_covered(graph, groups, is_picked, first + 1, edge),
      edge => is_inside(graph, groups, first, edge),
    )
  } else {
    prove every edge in 0..size {
      is_covered(graph, groups, is_picked, first, edge)
        == is_covered(graph, groups, is_picked, first + 1, edge)
    } by {
      if overlap is some(shared) {
        an_overlap_covers(graph, groups, is_picked, first, shared, edge)
      }
    }
  }
}

proof fn an_overlap_covers(
  graph: Graph,
  groups: Groups,
  is_picked: fn(Int) -> Bool,
  first: Int,
  shared: Int,
  edge: Int,
) {
  require is_inside(graph, groups, first, shared), 0 <= edge < graph.edges.size
  require is_covered(graph, groups, is_picked, first + 1, shared)
  claim if is_inside(graph, groups, first, edge) {
    is_covered(graph, groups, is_picked, first + 1, edge)
  }

  prove every later in first + 1..groups.parent_of.size {
    if is_inside(graph, groups, later, shared) and is_inside(graph, groups, first, edge) {
      is_inside(graph, groups, later, edge)
    }
  } by {
    groups_nest(groups, first, later, graph.edges[shared].0, graph.edges[edge].0)
  }
}

pub proof fn gains_add_up(
  size: Int,
  gain: fn(Int) -> Int,
  whole: fn(Int) -> Bool,
  first: fn(Int) -> Bool,
  second: fn(Int) -> Bool,
) {
  require size >= 0
  require every edge in 0..size { Int(whole(edge)) == Int(first(edge)) + Int(second(edge)) }
  claim gain_on(size, gain, whole) == gain_on(size, gain, first) + gain_on(size, gain, second)
}
