// What it costs a student to have two exams in given slots.

import ./costs {
  link_cost, lists_cost, load_cost, loads_cost, near_slots_suffice, penalty, row_cost, slot_at,
}
import ./links { Links }
import ./loads { Loads }

// The table goes this far even if the penalties don't. In an ordinary period every lookup is then
// inside it, which makes the test for that easy to predict.
const least_span = 4096

pub type Penalties {
  pub readonly slot_count: u32,
  // A gap of this size or more costs nothing, or doesn't fit in the period.
  pub readonly reach: u32,
  // The penalty for each signed gap from 1 - span up to span - 1, so that a lookup needs no
  // absolute value. Its size mustn't follow slot_count, since most slots may be unused.
  by_offset: List<u32>,
  span: u32,
  pub readonly by_gap: ProofOnly<List<u32>>,
} where reach <= span and by_offset.size == max(2 * Int(span) - 1, 0)
  claim @reach == min(@by_gap.size, @slot_count) and @span <= @slot_count
  claim every at, each in @by_offset { each == penalty(@by_gap, Int(@span) - 1, at) }

// by_gap starts at a gap of 0. Gaps past its end cost nothing.
pub fn Penalties.new(slot_count: u32, by_gap: [u32]) -> Penalties {
  claim result.slot_count == slot_count and result.by_gap == by_gap

  reach = u32(min(by_gap.size, slot_count))
  span = min(max(reach, least_span), slot_count)
  by_offset =
    List.filled_by(max(2 * Int(span) - 1, 0), at => { by_gap.get((at + 1 - span).abs()) else 0 })

  Penalties { slot_count, reach, by_offset, span, by_gap: proof_only(by_gap) }
}

// The largest penalty for a gap that fits in the period.
pub fn Penalties.largest(self) -> u32 {
  spec fitting = @by_gap.first_items(@slot_count)

  claim every each in fitting { each <= result }
  claim result == 0 or fitting.has(result)

  prove every gap, each in fitting { @by_offset[Int(@span) - 1 + gap] == each }
  @by_offset.max() else 0
}

pub inline fn Penalties.between(self, own: u32, other: u32) -> u32 {
  claim if own < @slot_count and other < @slot_count { result == penalty(@by_gap, own, other) }

  @by_offset.get(Int(@span) - 1 - own + other) else 0
}

pub spec fn Penalties.covers(self, slots: [u32]) -> Bool {
  every slot in slots { slot < @slot_count }
}

// What the links of the courses from start up to end cost. slots has each course's slot.
pub fn Penalties.cost_of_lists(self, links: Links, slots: [u32], start: Size, end: Size) -> Int {
  require end <= slots.size
  proved require start == end or (start < end and @covers(slots))
  claim result == lists_cost(links, @by_gap, slots, end) - lists_cost(links, @by_gap, slots, start)

  var total = 0
  for course in start..end { total += @cost_of_list(links, course, slots) }

  total
}

inline fn Penalties.cost_of_list(self, links: Links, course: Int, slots: [u32]) -> Int {
  proved require @covers(slots)
  claim result == row_cost(links.row(course), @by_gap, slots, slot_at(slots, course))

  slot = slots[course]
  var total = 0
  links.each_cell(course, (at, link) => {
    invariant total == links.row(course)[..at].sum(done => link_cost(done, @by_gap, slots, slot))

    cost = Int(link.students) * @between(slot, slots[link.course])
    total += cost
  })

  total
}

// How the cost of a course's own links and of its loads' low halves changes if its exam moves.
pub fn Penalties.change(
  self,
  links: Links,
  loads: Loads,
  slots: [u32],
  course: Size,
  to: u32,
) -> Int {
  spec own = links.row(course)
  spec low = loads.lows(course)

  require course < slots.size
  proved require @covers(slots) and to < @slot_count and loads.slot_count == @slot_count
  claim result
    == row_cost(own, @by_gap, slots, to)
      - row_cost(own, @by_gap, slots, slots[course])
      + loads_cost(low, @by_gap, to, @slot_count)
      - loads_cost(low, @by_gap, slots[course], @slot_count)

  from = slots[course]
  if to == from { return 0 }
  @change_for_loads(loads.low_row(course), from, to) + @change_for_links(links, course, slots, to)
}

// How the cost of a course's own links changes if its exam moves.
fn Penalties.change_for_links(self, links: Links, course: Size, slots: [u32], to: u32) -> Int {
  spec row = links.row(course)

  require course < slots.size
  proved require @covers(slots) and to < @slot_count
  claim result == row_cost(row, @by_gap, slots, to) - row_cost(row, @by_gap, slots, slots[course])

  from = slots[course]
  var total = 0
  links.each_cell(course, (at, link) => {
    invariant total
      == row[..at].sum(done => link_cost(done, @by_gap, slots, to))
        - row[..at].sum(done => link_cost(done, @by_gap, slots, from))

    slot = slots[link.course]
    (before, after) = (@between(from, slot), @between(to, slot))
    change = Int(link.students) * (Int(after) - before)
    prove link_cost(link, @by_gap, slots, from) == link.students * before
    total += change
  })

  total
}

// How cost_of_loads changes between two slots.
pub fn Penalties.change_for_loads(self, loads: [u16], from: u32, to: u32) -> Int {
  require loads.size == @slot_count
  proved require from < @slot_count and to < @slot_count
  claim result
    == loads_cost(loads, @by_gap, to, loads.size) - loads_cost(loads, @by_gap, from, loads.size)

  @cost_of_loads(loads, to) - @cost_of_loads(loads, from)
}

// What an exam in this slot costs, given how many of its students' other exams are in each slot.
fn Penalties.cost_of_loads(self, loads: [u16], slot: u32) -> Int {
  require loads.size == @slot_count
  proved require slot < @slot_count
  claim result == loads_cost(loads, @by_gap, slot, loads.size)

  (start, end) = ((Int(slot) + 1 - @reach).clamp(0, slot), min(Int(slot) + @reach, loads.size))
  proof near_slots_suffice(loads, @by_gap, slot, start, end)
  var total = 0
  for near in start..end {
    invariant total == loads_cost(loads, @by_gap, slot, near)

    cost = Int(loads[near]) * @by_offset[Int(@span) - 1 - slot + near]
    prove cost == load_cost(loads, @by_gap, slot, near)
    total += cost
  }

  total
}

// The rest take what an exam would cost in each of a run of slots from start, and add to that.

// Adds the cost of a course's own links.
pub fn Penalties.add_links(
  self,
  edit costs: [Int],
  start: Size,
  links: Links,
  course: Size,
  slots: [u32],
) {
  spec row = links.row(course)

  proved require start + costs.size <= @slot_count and @covers(slots)
  claim every at, cost in costs {
    cost == (old costs)[at] + row_cost(row, @by_gap, slots, start + at)
  }

  links.each_cell(course, (cell, link) => {
    invariant every at, cost in costs {
      cost == (old costs)[at] + row_cost(row[..cell], @by_gap, slots, start + at)
    }

    if link.students != 0 {
      @add_students(edit costs, start, link.students, slots[link.course])
    }
  })
}

// Adds the cost of a row of loads, in which 1 stands for this many students.
pub fn Penalties.add_loads(self, edit costs: [Int], start: Size, loads: [u16], unit: u32) {
  proved require start + costs.size <= @slot_count and loads.size == @slot_count
  claim every at, cost in costs {
    cost == (old costs)[at] + loads_cost(loads, @by_gap, start + at, loads.size) * unit
  }

  (first, end) = (max(start - @reach, 0), min(start + costs.size + @reach, loads.size))
  prove every slot in start..start + costs.size {
    loads_cost(loads, @by_gap, slot, first) == 0
      and loads_cost(loads, @by_gap, slot, end) == loads_cost(loads, @by_gap, slot, loads.size)
  } by {
    near_slots_suffice(loads, @by_gap, slot, first, end)
  }

  for near in first..end {
    invariant every at, cost in costs {
      cost == (old costs)[at] + loads_cost(loads, @by_gap, start + at, near) * unit
    }

    if loads[near] != 0 {
      @add_students(edit costs, start, loads[near] * unit, u32(near))
    }
  }
}

// Adds the cost of some students who have another exam in this slot.
fn Penalties.add_students(self, edit costs: [Int], start: Size, students: u32, other: u32) {
  require start + costs.size <= @slot_count, other < @slot_count
  claim every at, cost in costs {
    cost == (old costs)[at] + students * penalty(@by_gap, start + at, other)
  }

  (first, end) = (max(Int(other) + 1 - @reach, start), min(Int(other) + @reach, start + costs.size))
  offset = Int(@span) - 1 - other
  for slot in first..end {
    costs[slot - start] += Int(students) * @by_offset[offset + slot]
  }
}
