// What a timetable costs, one link at a time and in exact arithmetic. The scalar code and the
// vector code are each proved to give these answers.

import ./cells { Link }
import ./links { Links }

// What one student pays for exams in these two slots.
pub spec fn penalty(by_gap: [u32], a: Int, b: Int) -> Int {
  opaque

  Int(by_gap.get(max(a - b, b - a)) else 0)
}

pub spec fn slot_at(slots: [u32], course: Int) -> Int { Int(slots.get(course) else 0) }

// Each of two exams takes the slot that the other was in.
pub spec fn swapped(slots: [u32], a: Int, b: Int) -> List<u32> {
  slots.with_item_at(a, slots.get(b) else 0).with_item_at(b, slots.get(a) else 0)
}

// What a link costs if its owner's exam is in this slot.
pub spec fn link_cost(link: Link, by_gap: [u32], slots: [u32], slot: Int) -> Int {
  opaque

  link.students * penalty(by_gap, slot, slot_at(slots, link.course))
}

pub spec fn row_cost(row: [Link], by_gap: [u32], slots: [u32], slot: Int) -> Int {
  opaque

  row.sum(link => link_cost(link, by_gap, slots, slot))
}

// What the lists of the courses below end cost.
pub spec fn lists_cost(links: Links, by_gap: [u32], slots: [u32], end: Int) -> Int {
  if end <= 0 { return 0 }
  lists_cost(links, by_gap, slots, end - 1)
    + row_cost(links.row(end - 1), by_gap, slots, slot_at(slots, end - 1))
}

// What an exam in this slot costs those of its students who have another in the near one.
pub spec fn load_cost(loads: [u16], by_gap: [u32], slot: Int, near: Int) -> Int {
  opaque

  Int(loads.get(near) else 0) * penalty(by_gap, slot, near)
}

// The same, for all the slots below end.
pub spec fn loads_cost(loads: [u16], by_gap: [u32], slot: Int, end: Int) -> Int {
  if end <= 0 { return 0 }
  loads_cost(loads, by_gap, slot, end - 1) + load_cost(loads, by_gap, slot, end - 1)
}

// It's enough to add up the slots that can have a penalty.
pub proof fn near_slots_suffice(loads: [u16], by_gap: [u32], slot: Int, start: Int, end: Int) {
  require start <= end
  require every near in 0..loads.size { start <= near < end or penalty(by_gap, slot, near) == 0 }
  claim loads_cost(loads, by_gap, slot, loads.size) == loads_cost(loads, by_gap, slot, end)
  claim loads_cost(loads, by_gap, slot, start) == 0
}
