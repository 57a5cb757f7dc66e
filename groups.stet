// Groups of nodes that nest. Each node and each group only names the next group around it, so they
// take little space however deeply they nest.

import ./multigraph { max_count }

// Any two groups share no node, or one contains the other. They're numbered from 0, and each comes
// before those that contain it.
pub data Groups {
  // For each node, the smallest group that it's in, if any.
  group_of: List<Size?>,

  // For each group, the smallest other group that contains it, if any.
  parent_of: List<Size?>,
}

// A group's nodes, in increasing order. This takes a pass over all the groups and all the nodes.
pub fn Groups.nodes_in(self, group: Size) -> List<Int> {
  var is_inside = List.filled(@parent_of.size, false)
  for inner, parent in reverse @parent_of {
    is_inside[inner] = inner == group or (parent is some(outer) and is_inside.get(outer) == true)
  }

  var nodes = List<Int>()
  for node, smallest in @group_of {
    if smallest is some(inner) and is_inside.get(inner) == true { nodes.push(node) }
  }

  nodes
}

// Keeps a group for each clump that there has ever been, apart from the single nodes.
pub type History {
  pub readonly groups: Groups,

  // The group of each clump that there is now, at the clump's lowest node.
  latest: List<Size?>,
}

pub fn History.new(node_count: Size) -> History {
  proved require node_count <= max_count

  History {
    groups: Groups { group_of: List<Size?>.filled(node_count, none), parent_of: [] },
    latest: List<Size?>.filled(node_count, none),
  }
}

// Adds a group for some clumps that have become the one at `lowest`. A clump may be listed twice.
pub fn History.merge(edit self, clumps: [u32], lowest: Size) {
  group = @groups.parent_of.size
  @groups.parent_of.push(none)
  for clump in clumps {
    match @latest[clump] {
      some(inner) => @groups.parent_of[inner] = group
      none => @groups.group_of[clump] = group
    }
  }

  @latest[lowest] = group
}
