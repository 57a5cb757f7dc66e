test "a node has a slot for each of its edges, up to the number of forests" {
  slots = Slots(Graph(4, [(0, 1), (0, 1), (0, 1), (1, 3), (2, 2)]), 2)
  expect List.filled_by(4, node => slots.count_for(Size(node))) == [2, 2, 0, 1]
  expect [slots.of(0, 0), slots.of(1, 0), slots.of(1, 1), slots.of(0, 3)] == [0, 1, 3, 4]
  expect slots.size() == 5
}
