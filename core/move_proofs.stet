// Why a move can be priced from one list and one row of loads. This is all proof, and no code.

import ./cells { Link, students_to }
import ./costs { lists_cost, loads_cost, penalty, row_cost, slot_at, swapped }
import ./links { Links }
import ./loads { high_unit, joined }

// The students that a course shares with the courses in one slot, in the lists of those below end.
pub spec fn load_from(links: Links, slots: [u32], course: Int, slot: Int, end: Int) -> Int {
  if end <= 0 { return 0 }
  load_from(links, slots, course, slot, end - 1)
    + if slot_at(slots, end - 1) == slot { links.stored(end - 1, course) } else { 0 }
}

// What those lists' links to a course cost if its exam is in this slot, counting only the lists of
// courses in slots below limit.
pub spec fn incoming_cost(
  links: Links,
  by_gap: [u32],
  slots: [u32],
  course: Int,
  slot: Int,
  limit: Int,
  end: Int,
) -> Int {
  if end <= 0 { return 0 }
  other = slot_at(slots, end - 1)
  incoming_cost(links, by_gap, slots, course, slot, limit, end - 1)
    + if other < limit { links.stored(end - 1, course) * penalty(by_gap, slot, other) } else { 0 }
}

proof fn one_more_slot(
  links: Links,
  by_gap: [u32],
  slots: [u32],
  course: Int,
  slot: Int,
  near: Int,
  end: Int,
) {
  claim incoming_cost(links, by_gap, slots, course, slot, 0, end) == 0
  claim incoming_cost(links, by_gap, slots, course, slot, near + 1, end)
    == incoming_cost(links, by_gap, slots, course, slot, near, end)
      + load_from(links, slots, course, near, end) * penalty(by_gap, slot, near)

  if end > 0 {
    one_more_slot(links, by_gap, slots, course, slot, near, end - 1)
  }
}

// A row of loads costs what the links that it sums up do.
pub proof fn loads_stand_for_links(
  links: Links,
  by_gap: [u32],
  slots: [u32],
  course: Int,
  slot: Int,
  low: [u16],
  high: [u16],
  limit: Int,
) {
  spec end = links.course_count()

  require limit >= 0,
    every near in 0..limit {
      joined(low, high, near) == load_from(links, slots, course, near, end)
    }

  decreases limit

  claim incoming_cost(links, by_gap, slots, course, slot, limit, end)
    == loads_cost(low, by_gap, slot, limit) + loads_cost(high, by_gap, slot, limit) * high_unit
  claim if high.is_empty() { loads_cost(high, by_gap, slot, limit) == 0 }

  one_more_slot(links, by_gap, slots, course, slot, limit - 1, end)
  if limit > 0 {
    loads_stand_for_links(links, by_gap, slots, course, slot, low, high, limit - 1)
  }
}

proof fn move_changes_row(
  row: [Link],
  by_gap: [u32],
  slots: [u32],
  course: Int,
  to: u32,
  slot: Int,
) {
  spec moved = slots.with_item_at(course, to)

  require 0 <= course < slots.size

  claim row_cost(row, by_gap, moved, slot) - row_cost(row, by_gap, slots, slot)
    == students_to(row, course) * (penalty(by_gap, to, slot) - penalty(by_gap, slots[course], slot))

  prove penalty(by_gap, to, slot) == penalty(by_gap, slot, to)
  prove penalty(by_gap, slots[course], slot) == penalty(by_gap, slot, slots[course])
  if row.last() is some(link) {
    rest = row[..row.size - 1]
    move_changes_row(rest, by_gap, slots, course, to, slot)
  }
}

// A move changes the cost of the course's own list and of the links to it, and nothing else.
pub proof fn move_changes_lists(
  links: Links,
  by_gap: [u32],
  slots: [u32],
  course: Int,
  to: u32,
  limit: Int,
  end: Int,
) {
  spec own = row_cost(links.row(course), by_gap, slots, to)
    - row_cost(links.row(course), by_gap, slots, slots[course])

  require 0 <= course < slots.size,
    links.stored(course, course) == 0,
    every slot in slots { slot < limit }
  decreases max(end, 0)

  claim lists_cost(links, by_gap, slots.with_item_at(course, to), end)
      - lists_cost(links, by_gap, slots, end)
    == incoming_cost(links, by_gap, slots, course, to, limit, end)
      - incoming_cost(links, by_gap, slots, course, slots[course], limit, end)
      + if course < end { own } else { 0 }

  if end > 0 {
    move_changes_lists(links, by_gap, slots, course, to, limit, end - 1)
    move_changes_row(
      links.row(end - 1),
      by_gap,
      slots,
      course,
      to,
      slot_at(slots.with_item_at(course, to), end - 1),
    )
  }
}

// A move takes the course's students from one load of each other course to another.
pub proof fn move_changes_load(
  links: Links,
  slots: [u32],
  course: Int,
  to: u32,
  other: Int,
  slot: Int,
  end: Int,
) {
  spec students = if course < end { links.stored(course, other) } else { 0 }

  require 0 <= course < slots.size
  decreases max(end, 0)

  claim load_from(links, slots.with_item_at(course, to), other, slot, end)
    == load_from(links, slots, other, slot, end)
      + (if slot == to { students } else { 0 })
      - (if slot == slots[course] { students } else { 0 })

  if end > 0 {
    move_changes_load(links, slots, course, to, other, slot, end - 1)
  }
}

// A swap changes the cost by as much as its two moves would alone, apart from the link between the
// two exams. Each move alone would put those in one slot.
pub proof fn swap_changes_lists(
  links: Links,
  by_gap: [u32],
  slots: [u32],
  a: Int,
  b: Int,
  end: Int,
) {
  spec slot_a = slots[a]
  spec slot_b = slots[b]
  spec only_a = slots.with_item_at(a, slot_b)
  spec only_b = slots.with_item_at(b, slot_a)
  spec per_student = penalty(by_gap, slot_a, slot_a) - penalty(by_gap, slot_a, slot_b)

  require 0 <= a < slots.size, 0 <= b < slots.size, a != b
  decreases max(end, 0)

  claim lists_cost(links, by_gap, swapped(slots, a, b), end) + lists_cost(links, by_gap, slots, end)
    == lists_cost(links, by_gap, only_a, end)
      + lists_cost(links, by_gap, only_b, end)
      - (if a < end { 2 * (links.stored(a, b) * per_student) } else { 0 })
      - (if b < end { 2 * (links.stored(b, a) * per_student) } else { 0 })

  if end > 0 {
    swap_changes_lists(links, by_gap, slots, a, b, end - 1)
    prove penalty(by_gap, slot_b, slot_b) == penalty(by_gap, slot_a, slot_a)
    prove penalty(by_gap, slot_b, slot_a) == penalty(by_gap, slot_a, slot_b)

    // Move an exam that doesn't own this list, both before and after the other has moved.
    row = links.row(end - 1)
    if end - 1 == b {
      move_changes_row(row, by_gap, slots, a, slot_b, slot_b)
      move_changes_row(row, by_gap, only_b, a, slot_b, slot_a)
    } else {
      move_changes_row(row, by_gap, slots, b, slot_a, slot_at(slots, end - 1))
      move_changes_row(row, by_gap, only_a, b, slot_a, slot_at(only_a, end - 1))
    }
  }
}
