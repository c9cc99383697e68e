// Each slot's headcount, and what the heads over its seats cost.

// The number of seats in each slot, and what the score rises by for each head over them.
pub data Seats { per_slot: List<u32>, penalty: u32 }

pub type Seating { pub readonly seats: Seats, pub readonly headcounts: List<Int> }
  where headcounts.size == seats.per_slot.size

// class_sizes and slots have an item for each course, and slots may have padding after those.
pub fn Seating.new(take seats: Seats, class_sizes: [u32], slots: [u32]) -> Seating {
  var headcounts = List.filled(seats.per_slot.size, 0)
  for course, size in class_sizes { headcounts[slots[course]] += size }
  Seating { seats, headcounts }
}

pub inline fn Seating.heads_over(self, slot: Int) -> Int {
  max(@headcounts[slot] - @seats.per_slot[slot], 0)
}

pub fn Seating.cost(self) -> Int {
  var total = 0
  for slot in 0..@headcounts.size { total += @heads_over(slot) }
  total * @seats.penalty
}

// How the cost changes if a class of this size moves.
pub inline fn Seating.change(self, size: u32, from: u32, to: u32) -> Int {
  if to == from { return 0 }
  added = (@headcounts[to] + size - @seats.per_slot[to]).clamp(0, size)
  freed = min(@heads_over(from), size)
  (added - freed) * @seats.penalty
}

pub inline fn Seating.move_class(edit self, size: u32, from: u32, to: u32) {
  @headcounts[from] -= size
  @headcounts[to] += size
}
