// Each slot's headcount, and what the heads over its seats cost.

import ./costs { slot_at, swapped }

// The number of seats in each slot, and what the score rises by for each head over them.
pub data Seats { per_slot: List<u32>, penalty: u32 }

// The class sizes of the courses below end whose exams are in this slot, added up.
pub spec fn heads_in(class_sizes: [u32], slots: [u32], slot: Int, end: Int) -> Int {
  if end <= 0 { return 0 }
  heads_in(class_sizes, slots, slot, end - 1)
    + if slot_at(slots, end - 1) == slot { Int(class_sizes.get(end - 1) else 0) } else { 0 }
}

pub spec fn heads_over_in(seats: Seats, class_sizes: [u32], slots: [u32], slot: Int) -> Int {
  max(heads_in(class_sizes, slots, slot, class_sizes.size) - (seats.per_slot.get(slot) else 0), 0)
}

// The same, for all the slots below end.
spec fn heads_over_below(seats: Seats, class_sizes: [u32], slots: [u32], end: Int) -> Int {
  if end <= 0 { return 0 }
  heads_over_below(seats, class_sizes, slots, end - 1)
    + heads_over_in(seats, class_sizes, slots, end - 1)
}

// What seats add to a timetable's score.
pub spec fn seat_cost(seats: Seats?, class_sizes: [u32], slots: [u32]) -> Int {
  given = seats else return 0
  heads_over_below(given, class_sizes, slots, given.per_slot.size) * given.penalty
}

pub type Seating {
  pub readonly seats: Seats,
  pub readonly headcounts: List<Int>,
  // What the headcounts were counted from.
  pub readonly class_sizes: ProofOnly<List<u32>>,
  pub readonly slots: ProofOnly<List<u32>>,
} where headcounts.size == seats.per_slot.size
  claim @class_sizes.size <= @slots.size
  claim every slot, count in @headcounts {
    count == heads_in(@class_sizes, @slots, slot, @class_sizes.size)
  }

// class_sizes and slots have an item for each course, and slots may have padding after those.
pub fn Seating.new(take seats: Seats, class_sizes: [u32], slots: [u32]) -> Seating {
  require class_sizes.size <= slots.size
  claim result.seats == seats and result.class_sizes == class_sizes and result.slots == slots

  var headcounts = List.filled(seats.per_slot.size, 0)
  for course, size in class_sizes { headcounts[slots[course]] += size }

  Seating { seats, headcounts, class_sizes: proof_only(class_sizes), slots: proof_only(slots) }
}

pub inline fn Seating.heads_over(self, slot: Int) -> Int {
  claim result == heads_over_in(@seats, @class_sizes, @slots, slot)

  max(@headcounts[slot] - @seats.per_slot[slot], 0)
}

pub fn Seating.cost(self) -> Int {
  claim result == seat_cost(@seats, @class_sizes, @slots)

  var total = 0
  for slot in 0..@headcounts.size { total += @heads_over(slot) }

  total * @seats.penalty
}

// A course's class has this size, and its exam is in this slot.
spec fn Seating.has_class(self, course: Int, size: u32, slot: u32) -> Bool {
  0 <= course < @class_sizes.size and @class_sizes[course] == size and @slots[course] == slot
}

// How the cost changes if a course's class moves.
pub inline fn Seating.change(self, course: Int, size: u32, from: u32, to: u32) -> Int {
  proved require @has_class(course, size, from)
  claim result
    == seat_cost(@seats, @class_sizes, @slots.with_item_at(course, to))
      - seat_cost(@seats, @class_sizes, @slots)

  proof {
    move_changes_two_slots(@seats, @class_sizes, @slots, course, to, @headcounts.size)
    move_changes_heads(@class_sizes, @slots, course, to, from, @class_sizes.size)
    move_changes_heads(@class_sizes, @slots, course, to, to, @class_sizes.size)
  }

  if to == from { return 0 }
  @change_for_heads(size, from, to)
}

// How the cost changes if two classes in different slots change places.
pub inline fn Seating.change_for_swap(
  self,
  a: Int,
  size_a: u32,
  slot_a: u32,
  b: Int,
  size_b: u32,
  slot_b: u32,
) -> Int {
  proved require @has_class(a, size_a, slot_a) and @has_class(b, size_b, slot_b)
  proved require slot_a != slot_b
  claim result
    == seat_cost(@seats, @class_sizes, swapped(@slots, a, b))
      - seat_cost(@seats, @class_sizes, @slots)

  // The swap is one move and then another, and each changes just these two slots.
  spec halfway = @slots.with_item_at(a, slot_b)
  proof {
    move_changes_two_slots(@seats, @class_sizes, @slots, a, slot_b, @headcounts.size)
    move_changes_two_slots(@seats, @class_sizes, halfway, b, slot_a, @headcounts.size)
    move_changes_heads(@class_sizes, @slots, a, slot_b, slot_a, @class_sizes.size)
    move_changes_heads(@class_sizes, @slots, a, slot_b, slot_b, @class_sizes.size)
    move_changes_heads(@class_sizes, halfway, b, slot_a, slot_a, @class_sizes.size)
    move_changes_heads(@class_sizes, halfway, b, slot_a, slot_b, @class_sizes.size)
  }

  // In effect, the larger class's extra heads move.
  (from, to) = if size_a > size_b { (slot_a, slot_b) } else { (slot_b, slot_a) }
  @change_for_heads(max(size_a, size_b) - min(size_a, size_b), from, to)
}

// How the cost changes if this many heads leave one slot for another.
inline fn Seating.change_for_heads(self, heads: u32, from: u32, to: u32) -> Int {
  added = (@headcounts[to] + heads - @seats.per_slot[to]).clamp(0, heads)
  freed = min(@heads_over(from), heads)
  (added - freed) * @seats.penalty
}

pub inline fn Seating.move_class(edit self, course: Int, size: u32, from: u32, to: u32) {
  proved require @has_class(course, size, from)
  claim @slots == (old @slots).with_item_at(course, to)
  claim @seats == old @seats and @class_sizes == old @class_sizes

  @headcounts[from] -= size
  @headcounts[to] += size
  @slots = proof_only(@slots.with_item_at(course, to))
}

// A move takes a class from one slot's headcount to another's.
proof fn move_changes_heads(
  class_sizes: [u32],
  slots: [u32],
  course: Int,
  to: u32,
  slot: Int,
  end: Int,
) {
  spec size = if course < end { Int(class_sizes[course]) } else { 0 }

  require 0 <= course < class_sizes.size <= slots.size
  decreases max(end, 0)

  claim heads_in(class_sizes, slots.with_item_at(course, to), slot, end)
    == heads_in(class_sizes, slots, slot, end)
      + (if slot == to { size } else { 0 })
      - (if slot == slots[course] { size } else { 0 })

  if end > 0 {
    move_changes_heads(class_sizes, slots, course, to, slot, end - 1)
  }
}

// So only those two slots' heads over can change.
proof fn move_changes_two_slots(
  seats: Seats,
  class_sizes: [u32],
  slots: [u32],
  course: Int,
  to: u32,
  end: Int,
) {
  spec moved = slots.with_item_at(course, to)
  spec from = slots[course]
  spec at_to =
    heads_over_in(seats, class_sizes, moved, to) - heads_over_in(seats, class_sizes, slots, to)
  spec at_from =
    heads_over_in(seats, class_sizes, moved, from) - heads_over_in(seats, class_sizes, slots, from)

  require 0 <= course < class_sizes.size <= slots.size
  decreases max(end, 0)

  claim heads_over_below(seats, class_sizes, moved, end)
      - heads_over_below(seats, class_sizes, slots, end)
    == (if to < end { at_to } else { 0 }) + (if from < end { at_from } else { 0 })

  if end > 0 {
    move_changes_two_slots(seats, class_sizes, slots, course, to, end - 1)

    // Any other slot keeps its headcount.
    move_changes_heads(class_sizes, slots, course, to, end - 1, class_sizes.size)
  }
}
