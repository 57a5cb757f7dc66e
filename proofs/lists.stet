// Terms and lemmas for any list, which know nothing of graphs.

// Like `has`, for a number that needn't fit in 32 bits.
pub spec fn is_among(numbers: [u32], number: Int) -> Bool {
  any other in numbers { other == number }
}

pub proof fn counts_add_up(
  items: [Int],
  whole: fn(Int) -> Bool,
  first: fn(Int) -> Bool,
  second: fn(Int) -> Bool,
) {
  require every item in items { Int(whole(item)) == Int(first(item)) + Int(second(item)) }
  claim items.count(whole) == items.count(first) + items.count(second)
}

// Items can be counted by their indexes.
pub proof fn count_by_number<T: Exact>(items: [T], counts: fn(T) -> Bool) {
  claim items.count(counts) == range_list(0, items.size).count(at => counts(items[at]))
}
