// What it costs a student to have two exams in given slots.

import ./links { Links }

pub type Penalties {
  pub readonly slot_count: Size,
  // The penalty for each signed gap, from 1 - slot_count up. Any one slot's penalties against all
  // the slots are then a slice of it, and a lookup needs no subtraction or absolute value.
  by_offset: List<u32>,
  // A gap of this size or more costs nothing.
  reach: Size,
}

// by_gap starts at a gap of 0. Gaps past its end cost nothing.
pub fn Penalties.new(slot_count: Size, by_gap: [u32]) -> Penalties {
  by_offset = List.filled_by(max(2 * slot_count - 1, 0), at => {
    by_gap.get((at - (slot_count - 1)).abs()) else 0
  })

  Penalties { slot_count, by_offset, reach: by_gap.size }
}

pub fn Penalties.largest(self) -> u32 { @by_offset.max() else 0 }

// The penalty between this slot and each slot.
fn Penalties.against(self, slot: Int) -> [u32] {
  @by_offset[@slot_count - 1 - slot..][..@slot_count]
}

// What the links of the courses from start up to end cost. slots has each course's slot.
pub fn Penalties.cost_of_lists(self, links: Links, slots: [u32], start: Int, end: Int) -> Int {
  var total = 0
  for course in start..end {
    penalties = @against(slots[course])
    links.each_cell(course, (_, link) => {
      total += Int(link.students) * penalties[slots[link.course]]
    })
  }

  total
}

// How the cost of a course's own links changes if its exam moves.
pub fn Penalties.change_for_links(self, links: Links, course: Int, slots: [u32], to: Int) -> Int {
  before = @against(slots[course])
  after = @against(to)
  var total = 0
  links.each_cell(course, (_, link) => {
    slot = slots[link.course]
    total += Int(link.students) * (Int(after[slot]) - before[slot])
  })

  total
}

// How cost_of_loads changes between two slots.
pub fn Penalties.change_for_loads(self, loads: [u16], from: Int, to: Int) -> Int {
  @cost_of_loads(loads, to) - @cost_of_loads(loads, from)
}

// What an exam in this slot costs, given how many of its students' other exams are in each slot.
fn Penalties.cost_of_loads(self, loads: [u16], slot: Int) -> Int {
  penalties = @against(slot)
  var total = 0
  for near in max(slot + 1 - @reach, 0)..min(slot + @reach, @slot_count) {
    total += Int(loads[near]) * penalties[near]
  }

  total
}
