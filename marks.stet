// A set of slots that can be emptied in constant time.

import ./multigraph { max_count }

// Its members hold the current stamp.
pub type Marks { stamps: List<Int>, current: Int = 1 }
  claim @current > 0 and every stamp in @stamps { stamp <= @current }

// For each slot, whether it's in the set.
pub spec fn Marks.flags(self) -> [Bool] {
  opaque

  claim result.size == @stamps.size

  @stamps.map(stamp => stamp == @current)
}

pub fn Marks.new(slot_count: Size) -> Marks {
  proved require slot_count <= 2 * max_count
  claim result.flags().size == slot_count
  claim never panics

  Marks { stamps: List.filled(slot_count, 0) }
}

pub fn Marks.has(self, slot: Size) -> Bool {
  proved require slot < @flags().size
  claim result == @flags()[slot]
  claim never panics

  @stamps[slot] == @current
}

// Returns whether the slot is new to the set.
pub fn Marks.add(edit self, slot: Size) -> Bool {
  proved require slot < @flags().size
  claim result == not (old self).flags()[slot]
  claim @flags() == (old self).flags().with_item_at(slot, true)
  claim never panics

  replace(edit @stamps[slot], @current) != @current
}

pub fn Marks.clear(edit self) {
  claim @flags().size == (old self).flags().size and every flag in @flags() { not flag }
  claim never panics

  if @current == Int.max_value() {
    self = Marks { stamps: @stamps.map(_ => 0) }
  } else {
    @current += 1
  }
}
