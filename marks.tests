test "clearing empties the set, even when the stamps run out" {
  var marks = Marks { stamps: [0, 1, 0], current: each(2, Int.max_value()) }
  expect marks.add(0) and not marks.add(0) and marks.has(0) and not marks.has(1)
  marks.clear()
  expect not marks.has(0) and not marks.has(1) and not marks.has(2)
  expect marks.add(0)
}
