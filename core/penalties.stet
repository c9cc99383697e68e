// What it costs a student to have two exams in given slots.

import ./costs { link_cost, lists_cost, load_cost, loads_cost, penalty, row_cost, slot_at }
import ./links { Links }

pub type Penalties {
  pub readonly slot_count: u32,
  // The penalty for each signed gap, from 1 - slot_count up. Any one slot's penalties against all
  // the slots are then a slice of it, and a lookup needs no subtraction or absolute value.
  by_offset: List<u32>,
  // A gap of this size or more costs nothing.
  reach: Size,
  pub readonly by_gap: ProofOnly<List<u32>>,
} where by_offset.size >= 2 * slot_count - 1
  claim @reach == @by_gap.size
  claim every at, each in @by_offset { each == penalty(@by_gap, Int(@slot_count) - 1, at) }

// by_gap starts at a gap of 0. Gaps past its end cost nothing.
pub fn Penalties.new(slot_count: u32, by_gap: [u32]) -> Penalties {
  claim result.slot_count == slot_count and result.by_gap == by_gap

  by_offset = List.filled_by(max(2 * Int(slot_count) - 1, 0), at => {
    by_gap.get((at + 1 - slot_count).abs()) else 0
  })

  Penalties { slot_count, by_offset, reach: by_gap.size, by_gap: proof_only(by_gap) }
}

pub fn Penalties.largest(self) -> u32 { @by_offset.max() else 0 }

// The penalty between this slot and each slot.
fn Penalties.against(self, slot: u32) -> [u32] {
  claim result.size == @slot_count and slot < @slot_count
  claim every other, each in result { each == penalty(@by_gap, slot, other) }

  @by_offset[Int(@slot_count) - 1 - slot..][..@slot_count]
}

// What the links of the courses from start up to end cost. slots has each course's slot.
pub fn Penalties.cost_of_lists(self, links: Links, slots: [u32], start: Size, end: Size) -> Int {
  require end <= slots.size
  proved require start <= end
  claim result == lists_cost(links, @by_gap, slots, end) - lists_cost(links, @by_gap, slots, start)

  var total = 0
  for course in start..end {
    invariant total
      == lists_cost(links, @by_gap, slots, course) - lists_cost(links, @by_gap, slots, start)

    total += @cost_of_list(links, course, slots)
  }

  total
}

inline fn Penalties.cost_of_list(self, links: Links, course: Int, slots: [u32]) -> Int {
  claim result == row_cost(links.row(course), @by_gap, slots, slot_at(slots, course))

  slot = slots[course]
  penalties = @against(slot)
  var total = 0
  links.each_cell(course, (at, link) => {
    invariant total == links.row(course)[..at].sum(done => link_cost(done, @by_gap, slots, slot))

    cost = Int(link.students) * penalties[slots[link.course]]
    prove cost == link_cost(link, @by_gap, slots, slot)
    total += cost
  })

  total
}

// How the cost of a course's own links changes if its exam moves.
pub fn Penalties.change_for_links(self, links: Links, course: Size, slots: [u32], to: u32) -> Int {
  spec row = links.row(course)

  require course < slots.size
  claim result == row_cost(row, @by_gap, slots, to) - row_cost(row, @by_gap, slots, slots[course])

  from = slots[course]
  before = @against(from)
  after = @against(to)
  var total = 0
  links.each_cell(course, (at, link) => {
    invariant total
      == row[..at].sum(done => link_cost(done, @by_gap, slots, to))
        - row[..at].sum(done => link_cost(done, @by_gap, slots, from))

    slot = slots[link.course]
    change = Int(link.students) * (Int(after[slot]) - before[slot])
    prove link_cost(link, @by_gap, slots, to) == link.students * after[slot]
    prove link_cost(link, @by_gap, slots, from) == link.students * before[slot]
    total += change
  })

  total
}

// How cost_of_loads changes between two slots.
pub fn Penalties.change_for_loads(self, loads: [u16], from: u32, to: u32) -> Int {
  require loads.size == @slot_count
  claim result
    == loads_cost(loads, @by_gap, to, loads.size) - loads_cost(loads, @by_gap, from, loads.size)

  @cost_of_loads(loads, to) - @cost_of_loads(loads, from)
}

// What an exam in this slot costs, given how many of its students' other exams are in each slot.
fn Penalties.cost_of_loads(self, loads: [u16], slot: u32) -> Int {
  require loads.size == @slot_count
  claim result == loads_cost(loads, @by_gap, slot, loads.size)

  penalties = @against(slot)
  prove slot < @slot_count
  (start, end) = (max(slot - @reach, 0), min(slot + @reach, loads.size))
  proof costs.near_slots_suffice(loads, @by_gap, slot, start, end)
  var total = 0
  for near in start..end {
    invariant total == loads_cost(loads, @by_gap, slot, near)

    prove load_cost(loads, @by_gap, slot, near) == loads[near] * penalties[near]
    total += Int(loads[near]) * penalties[near]
  }

  total
}
