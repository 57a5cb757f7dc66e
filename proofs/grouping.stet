// The rules that a `History` keeps. A merge adds one group, and leaves the others as they were.

import ../groups { Groups }
import ../rules { encloses, is_in_group }
import ./lists { is_among }
import ./nesting
import ./tallies { clump_count }

pub spec fn is_history(groups: Groups, latest: [Size?], clump_of: [Int]) -> Bool {
  rules.is_nest(groups, clump_of.size)
    and latest.size == clump_of.size
    and (every clump in clump_of { 0 <= clump < clump_of.size and clump_of[clump] == clump })
    // Each group has cost a clump, which is why there are fewer groups than nodes.
    and groups.parent_of.size + clump_count(clump_of) <= clump_of.size
    and groups_are_in_clumps(groups, clump_of)
    and clumps_are_groups(groups, latest, clump_of)
}

pub spec fn groups_are_in_clumps(groups: Groups, clump_of: [Int]) -> Bool {
  every group in 0..groups.parent_of.size {
    every a in 0..clump_of.size {
      every b in 0..clump_of.size {
        if is_in_group(groups, group, a) and is_in_group(groups, group, b) {
          clump_of[a] == clump_of[b]
        }
      }
    }
  }
}

// A clump is a group with no parent, or else a single node that's in no group.
spec fn clumps_are_groups(groups: Groups, latest: [Size?], clump_of: [Int]) -> Bool {
  every node, clump in clump_of {
    if latest.get(clump) is some(some(group)) {
      groups.parent_of.get(group) is some(none) and is_in_group(groups, group, node)
    } else {
      node == clump and groups.group_of.get(node) is some(none)
    }
  }
}

pub spec fn clump_mates_share_a_group(groups: Groups, clump_of: [Int]) -> Bool {
  every a in 0..clump_of.size {
    every b in 0..clump_of.size {
      a == b or clump_of[a] != clump_of[b] or any group in 0..groups.parent_of.size {
        is_in_group(groups, group, a) and is_in_group(groups, group, b)
      }
    }
  }
}

// There are two or more clumps, and `lowest` is one of them.
pub spec fn can_merge(clump_of: [Int], clumps: [u32], lowest: Int) -> Bool {
  (every clump in clumps { clump < clump_of.size and clump_of[clump] == clump })
    and is_among(clumps, lowest)
    and any clump in clumps { clump != lowest }
}

pub spec fn merged(clump_of: [Int], clumps: [u32], lowest: Int) -> [Int] {
  clump_of.map(clump => if is_among(clumps, clump) { lowest } else { clump })
}

// `after` has the same groups as `before`, and one more with the nodes of some clumps.
pub spec fn has_added(before: Groups, after: Groups, clump_of: [Int], clumps: [u32]) -> Bool {
  added = before.parent_of.size
  after.parent_of.size == added + 1
    and after.group_of.size == before.group_of.size
    and every node in 0..clump_of.size {
      is_in_group(after, added, node) == is_among(clumps, clump_of[node])
        and every group in 0..added {
          is_in_group(after, group, node) == is_in_group(before, group, node)
        }
    }
}

// `after` has one more group, and each of the clumps links to it.
pub spec fn has_linked(before: Groups, after: Groups, latest: [Size?], clumps: [u32]) -> Bool {
  added = before.parent_of.size
  after.parent_of.size == added + 1
    and after.parent_of[added] is none
    and after.group_of.size == before.group_of.size
    and (every group, parent in before.parent_of {
      if any clump in clumps { latest.get(clump) is some(some(its)) and its == group } {
        after.parent_of[group] is some(outer) and outer == added
      } else {
        after.parent_of[group] == parent
      }
    })
    and every node, smallest in before.group_of {
      if is_among(clumps, node) and latest.get(node) is some(none) {
        after.group_of[node] is some(outer) and outer == added
      } else {
        after.group_of[node] == smallest
      }
    }
}

// Only groups that had no parent have a new one, which is the group after the last.
spec fn is_extension(before: [Size?], after: [Size?]) -> Bool {
  after.size == before.size + 1 and every group, parent in before {
    after[group] == parent
      or (parent is none and after[group] is some(outer) and outer == before.size)
  }
}

proof fn old_groups_stay(before: [Size?], after: [Size?], outer: Int, inner: Int) {
  require is_extension(before, after), outer < before.size
  decreases outer - inner
  claim encloses(after, outer, inner) == encloses(before, outer, inner)

  if inner < outer and after.get(inner) is some(some(parent)) and inner < parent <= outer {
    old_groups_stay(before, after, outer, parent)
  }
}

proof fn a_node_follows_its_clump(
  before: Groups,
  after: Groups,
  latest: [Size?],
  clump_of: [Int],
  clumps: [u32],
  node: Int,
) {
  spec added = before.parent_of.size

  require is_history(before, latest, clump_of), has_linked(before, after, latest, clumps)
  require every clump in clumps { clump < clump_of.size and clump_of[clump] == clump }
  require is_extension(before.parent_of, after.parent_of), 0 <= node < clump_of.size

  claim is_in_group(after, added, node) == is_among(clumps, clump_of[node])

  top = latest[clump_of[node]] else return
  smallest = before.group_of[node] else return
  old_groups_stay(before.parent_of, after.parent_of, top, smallest)
  nesting.parents_form_a_chain(after.parent_of, smallest, top, added)
}

proof fn merging_adds_a_group(
  before: Groups,
  after: Groups,
  latest: [Size?],
  clump_of: [Int],
  clumps: [u32],
) {
  require is_history(before, latest, clump_of), has_linked(before, after, latest, clumps)
  require every clump in clumps { clump < clump_of.size and clump_of[clump] == clump }
  claim has_added(before, after, clump_of, clumps)

  prove every node in 0..clump_of.size {
    is_in_group(after, before.parent_of.size, node) == is_among(clumps, clump_of[node])
  } by {
    a_node_follows_its_clump(before, after, latest, clump_of, clumps, node)
  }

  prove every node in 0..clump_of.size {
    every group in 0..before.parent_of.size {
      is_in_group(after, group, node) == is_in_group(before, group, node)
    }
  } by {
    if before.group_of[node] is some(smallest) {
      old_groups_stay(before.parent_of, after.parent_of, group, smallest)
    }
  }
}

proof fn merging_costs_a_clump(clump_of: [Int], clumps: [u32], lowest: Int) {
  spec after = merged(clump_of, clumps, lowest)

  require can_merge(clump_of, clumps, lowest)

  claim 0 < clump_count(after) < clump_count(clump_of)

  other = clumps.first_where(clump => clump != lowest) else return
  nodes = range_list(0, clump_of.size)
  prove nodes[other] == other and nodes[lowest] == lowest
}

pub proof fn merging_keeps_history(
  before: Groups,
  after: Groups,
  latest: [Size?],
  clump_of: [Int],
  clumps: [u32],
  lowest: Int,
  next: [Size?],
) {
  require is_history(before, latest, clump_of), can_merge(clump_of, clumps, lowest)
  require has_linked(before, after, latest, clumps), next.size == latest.size
  require every node, group in next {
    if node == lowest {
      group is some(added) and added == before.parent_of.size
    } else {
      group == latest[node]
    }
  }

  claim is_history(after, next, merged(clump_of, clumps, lowest))
  claim has_added(before, after, clump_of, clumps)

  merging_adds_a_group(before, after, latest, clump_of, clumps)
  merging_costs_a_clump(clump_of, clumps, lowest)
  prove every node, clump in clump_of {
    if not is_among(clumps, clump) and latest[clump] is some(top) { after.parent_of[top] is none }
  } by {
    if latest[clump] is some(top) { prove is_in_group(before, top, node) }
  }
}
