// Groups of nodes that nest. Each node and each group only names the next group around it, so they
// take little space however deeply they nest.

import ./multigraph { max_count }
import ./proofs/grouping
import ./rules

// Any two groups share no node, or one contains the other. They're numbered from 0, and each comes
// before those that contain it.
pub data Groups {
  // For each node, the smallest group that it's in, if any.
  group_of: List<Size?>,

  // For each group, the smallest other group that contains it, if any.
  parent_of: List<Size?>,
}

// A group's nodes, in increasing order. This takes a pass over all the groups and all the nodes.
pub fn Groups.nodes_in(self, group: Size) -> List<Int> {
  claim if group < @parent_of.size { result == rules.group_nodes(self, group) }
  claim never panics
  claim terminates

  var is_inside = List.filled(@parent_of.size, false)
  for inner, parent in reverse @parent_of {
    invariant every each, flag in is_inside {
      flag
        == (each >= inner and group < @parent_of.size and rules.encloses(@parent_of, group, each))
    }

    is_inside[inner] = inner == group or (parent is some(outer) and is_inside.get(outer) == true)
  }

  var nodes = List<Int>()
  for node, smallest in @group_of {
    invariant if group < @parent_of.size {
      nodes == range_list(0, node).filter(each => rules.is_in_group(self, group, each))
    }

    if smallest is some(inner) and is_inside.get(inner) == true { nodes.push(node) }
  }

  nodes
}

// Keeps a group for each clump that there has ever been, apart from the single nodes.
pub type History {
  pub readonly groups: Groups,

  // The group of each clump that there is now, at the clump's lowest node.
  latest: List<Size?>,

  // The lowest node in each node's clump.
  pub readonly clump_of: ProofOnly<List<Int>>,
}

pub spec fn History.is_valid(self) -> Bool {
  claim if result { grouping.clump_mates_share_a_group(@groups, @clump_of) }

  grouping.is_history(@groups, @latest, @clump_of)
}

pub fn History.new(node_count: Size) -> History {
  proved require 0 < node_count <= max_count
  claim result.is_valid() and result.groups.parent_of.is_empty()
  claim result.clump_of == range_list(0, node_count)
  claim never panics

  History {
    groups: Groups { group_of: List<Size?>.filled(node_count, none), parent_of: [] },
    latest: List<Size?>.filled(node_count, none),
    clump_of: proof_only(range_list(0, node_count)),
  }
}

// Adds a group for some clumps that have become the one at `lowest`. A clump may be listed twice.
pub fn History.merge(edit self, clumps: [u32], lowest: Size) {
  spec before = old self

  proved require @is_valid(), grouping.can_merge(@clump_of, clumps, lowest)
  claim @is_valid() and @clump_of == grouping.merged(before.clump_of, clumps, lowest)
  claim grouping.has_added(before.groups, @groups, before.clump_of, clumps)
  claim never panics
  claim terminates

  group = @groups.parent_of.size
  @groups.parent_of.push(none)
  for clump in clumps {
    match @latest[clump] {
      some(inner) => @groups.parent_of[inner] = group
      none => @groups.group_of[clump] = group
    }
  }

  @latest[lowest] = group
  @clump_of = proof_only(grouping.merged(before.clump_of, clumps, lowest))
  proof grouping.merging_keeps_history(
    before.groups, @groups, before.latest, before.clump_of, clumps, lowest, @latest,
  )
}
