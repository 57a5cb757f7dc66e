test "a group has the nodes of every clump that was merged into it" {
  var history = History(7)
  history.merge([3, 1, 3], 1)
  history.merge([4, 5], 4)
  history.merge([4, 0, 1, 1], 0)

  groups = history.groups
  expect groups.group_of == [2, 0, none, 0, 1, 1, none] and groups.parent_of == [2, 2, none]
  expect groups.nodes_in(0) == [1, 3] and groups.nodes_in(1) == [4, 5]
  expect groups.nodes_in(2) == [0, 1, 3, 4, 5]
}

test "groups that nest as deeply as they can take one entry each" {
  var history = History(1_000)
  for node in 1..1_000 { history.merge([0, u32(node)], 0) }

  expect history.groups.parent_of.size == 999
  expect history.groups.nodes_in(500) == List.filled_by(502, node => node)
}

test "a number that isn't a group's has no nodes" {
  expect History(3).groups.nodes_in(0).is_empty()
}
