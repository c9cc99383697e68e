// What one exam costs in a slot, going by its own list and its row of loads, and leaving out seats.
// The costs of a load's two halves are put together here, so that callers needn't know of them.

import ./costs { loads_cost, row_cost }
import ./links { Links }
import ./loads { Loads, high_unit }
import ./penalties { Penalties }
import ./window { Window, can_gather, is_window_on }

pub spec fn cost_in(
  by_gap: [u32],
  links: Links,
  loads: Loads,
  slots: [u32],
  course: Int,
  slot: Int,
) -> Int {
  row_cost(links.row(course), by_gap, slots, slot)
    + loads_cost(loads.lows(course), by_gap, slot, loads.slot_count)
    + if loads.has_high() {
      loads_cost(loads.highs(course), by_gap, slot, loads.slot_count) * high_unit
    } else {
      0
    }
}

// How its cost changes if it moves. A window gives the same answer as the penalties, only sooner.
pub inline fn change(
  penalties: Penalties,
  window: Window?,
  links: Links,
  loads: Loads,
  slots: [u32],
  course: Size,
  to: u32,
) -> Int {
  proved require course < loads.course_count <= slots.size
    and loads.slot_count == penalties.slot_count
  proved require penalties.covers(slots) and to < penalties.slot_count
  proved require is_window_on(window, penalties)
    and (window is none or can_gather(links.row(course), slots))
  claim result
    == cost_in(penalties.by_gap, links, loads, slots, course, to)
      - cost_in(penalties.by_gap, links, loads, slots, course, slots[course])

  // Either way takes in the links and the low halves.
  without_high = match window {
    some(vector) => vector.change(links, loads, slots, u16(course), to)
    none => penalties.change(links, loads, slots, course, to)
  }

  if not loads.has_high() { return without_high }
  without_high + change_for_high_halves(penalties, loads, course, slots[course], to)
}

// Few timetables have high halves, so this is kept out of the code that every price inlines.
fn change_for_high_halves(
  penalties: Penalties,
  loads: Loads,
  course: Size,
  from: u32,
  to: u32,
) -> Int {
  proved require max(from, to) < penalties.slot_count

  penalties.change_for_loads(loads.high_row(course), from, to) * high_unit
}

// Its cost in each of a run of slots.
pub fn costs_in_run(
  penalties: Penalties,
  links: Links,
  loads: Loads,
  slots: [u32],
  course: Size,
  start: Size,
  count: Size,
) -> List<Int> {
  proved require course < loads.course_count and loads.slot_count == penalties.slot_count
  proved require penalties.covers(slots) and start + count <= penalties.slot_count
  claim result.size == count and every at, cost in result {
    cost == cost_in(penalties.by_gap, links, loads, slots, course, start + at)
  }

  var costs = List.filled(count, 0)
  penalties.add_links(edit costs, start, links, course, slots)
  penalties.add_loads(edit costs, start, loads.low_row(course), 1)
  if loads.has_high() {
    penalties.add_loads(edit costs, start, loads.high_row(course), high_unit)
  }

  costs
}
