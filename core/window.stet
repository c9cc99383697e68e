// Works out costs 16 links at a time, for the usual kind of period: one whose penalties are small
// and reach only a few slots, so that they all fit in one vector. It gives the same answers as
// penalties.stet, which takes any period.

import cpu/simd
import cpu/simd512
import ./cells { Link, course_in, is_index_limit, lane_count, max_narrow }
import ./costs { link_cost, lists_cost, load_cost, loads_cost, penalty, row_cost }
import ./links { Links }
import ./loads { Loads }
import ./penalties { Penalties }

// The largest gap that can have a penalty.
const max_gap = 7

// Any narrow count of students times a penalty, or a change of penalty, fits in 32 bits.
const max_penalty = 0x7fff

type Penalty = i32 where 0 <= it <= max_penalty
type Cost = i32 where -max_penalty <= it <= max_penalty

// The penalty for each signed gap from -max_gap up. The last is 0, and stands for all other gaps.
pub type Window { penalties: [Penalty; lane_count], pub readonly by_gap: ProofOnly<List<u32>> }
  claim every k, each in @penalties { each == penalty(@by_gap, max_gap, k) }
  claim every gap, each in @by_gap { gap <= max_gap or each == 0 }

// Gaps are worked out modulo 2^32, so the first and last slots mustn't come near each other.
pub const max_slot_count = 1 << 31

// by_gap starts at a gap of 0. Returns none if the period doesn't fit.
pub fn Window.of(slot_count: Size, by_gap: [u32]) -> Window? {
  claim if result is some(window) { window.by_gap == by_gap and slot_count <= max_slot_count }

  if slot_count > max_slot_count { return none }
  if any gap in max_gap + 1..by_gap.size { by_gap[gap] != 0 } { return none }
  var penalties: [Penalty; lane_count] = [0; lane_count]
  for k in 0..lane_count {
    penalties[k] = try Penalty.of(by_gap.get((k - max_gap).abs()) else 0)
  }

  Window { penalties, by_gap: proof_only(by_gap) }
}

// Any window is one for these penalties.
pub spec fn is_window_on(window: Window?, penalties: Penalties) -> Bool {
  if window is some(vector) {
    vector.by_gap == penalties.by_gap and penalties.slot_count <= max_slot_count
  } else {
    true
  }
}

// Vector code can look up each link's slot in this table, and its gap from any other.
pub spec fn can_gather(row: [Link], slots: [u32]) -> Bool {
  is_index_limit(slots.size)
    and (every slot in slots { slot < max_slot_count })
    and every link in row { link.course < slots.size }
}

// The slot that's in the first lane of a window around this one. Lanes before slot 0 wrap around,
// so they're past the end of the period, as are gaps that are too far back for the window.
inline fn first_slot(slot: u32) -> u32 { slot -% max_gap }

inline fn penalty_at(penalties: [Penalty; lane_count], first: u32, slot: u32) -> Penalty {
  penalties[min(slot -% first, lane_count - 1)]
}

// The terms that a sum should have, one for each link.
spec data Terms { list: List<Int> }

// The sum of the first few terms.
spec fn Terms.up_to(self, end: Int) -> Int {
  if end <= 0 { 0 } else { @up_to(end - 1) + (@list.get(end - 1) else 0) }
}

proof fn all_terms_are_added(terms: Terms, end: Int) {
  require end >= 0
  claim terms.up_to(end) == terms.list[..min(end, terms.list.size)].sum()

  if end > 0 { all_terms_are_added(terms, end - 1) }
}

spec fn lane_sum(lanes: [i32], end: Int) -> Int {
  if end <= 0 { 0 } else { lane_sum(lanes, end - 1) + (lanes.get(end - 1) else 0) }
}

spec fn total_of(sums: [Int; half]) -> Int {
  sums[0] + sums[1] + sums[2] + sums[3] + sums[4] + sums[5] + sums[6] + sums[7]
}

proof fn lanes_are_next_terms(lanes: [i32], terms: Terms, at: Int, end: Int) {
  require at >= 0,
    0 <= end <= lanes.size,
    every k, lane in lanes { lane == (terms.list.get(at + k) else 0) }
  claim terms.up_to(at + end) == terms.up_to(at) + lane_sum(lanes, end)

  if end > 0 { lanes_are_next_terms(lanes, terms, at, end - 1) }
}

proof fn halves_add_all_lanes(before: [Int; half], after: [Int; half], lanes: [i32; lane_count]) {
  require every k in 0..half { after[k] == before[k] + lanes[k] + lanes[k + half] }
  claim total_of(after) == total_of(before) + lane_sum(lanes, lane_count)
}

// Sums take 64 bits, so a vector holds half as many of them.
const half = lane_count / 2

// The most that one sum can have reached at this place in a list.
spec fn max_sum(at: Int) -> Int { (at + lane_count) * ((1 << 31) / half) }

// Adds up some first terms, and each link's students times the cost of its course's slot.
inline fn sum_over_links(
  first_terms: [i32; lane_count],
  links: Links,
  course: Int,
  slots: [u32],
  cost_of: fn(u32) -> Cost,
  wanted: ProofOnly<Terms>,
) -> Int {
  spec row = links.row(course)

  require slots.size > 0
  proved require can_gather(row, slots) and wanted.list.size == row.size
  proved require every at, link in row {
    wanted.list[at] == cost_of(slots[link.course]) * Int(link.students)
  }

  claim result == lane_sum(first_terms, lane_count) + wanted.list.sum()

  var sums = [0; half]
  for k in 0..half { sums[k] = Int(first_terms[k]) + Int(first_terms[k + half]) }
  proof halves_add_all_lanes([0; half], sums, first_terms)

  course_bits = u32(min(slots.size - 1, max_narrow))
  prove (course_bits & (course_bits +% 1)) == 0
  (cells, size) = links.padded_cells(course)
  var at = 0
  while at < size {
    invariant 0 <= at < size + lane_count
    invariant every k in 0..half { -max_sum(at) <= sums[k] <= max_sum(at) }
    invariant total_of(sums) == lane_sum(first_terms, lane_count) + wanted.up_to(at)

    vector = cells[at..at + lane_count]
    left = u32(size - at)
    var found = [u32(0); lane_count], terms = [i32(0); lane_count]
    for k in 0..lane_count {
      invariant every j in 0..k { at + j >= size or found[j] == slots[row[at + j].course] }

      found[k] = slots[course_in(vector[k], course_bits)]
    }

    for k in 0..lane_count {
      invariant every j in 0..k { terms[j] == (wanted.list.get(at + j) else 0) }

      term = i32(cost_of(found[k])) * i32(vector[k] >> 16)
      prove if at + k < size {
        vector[k] >> 16 == row[at + k].students and term == wanted.list[at + k]
      }

      terms[k] = if u32(k) < left { term } else { 0 }
    }

    spec earlier = sums
    for k in 0..half { sums[k] += Int(terms[k]) + Int(terms[k + half]) }
    proof {
      halves_add_all_lanes(earlier, sums, terms)
      lanes_are_next_terms(terms, wanted, at, lane_count)
    }

    at += lane_count
  }

  proof all_terms_are_added(wanted, at)

  // A loop that added them one by one would test for overflow.
  var quarters = [0; 4]
  for k in 0..4 { quarters[k] = sums[k] + sums[k + 4] }
  (quarters[0] + quarters[2]) + (quarters[1] + quarters[3])
}

// What the links of the courses from start up to end cost.
pub simd fn Window.cost_of_lists(self, links: Links, slots: [u32], start: Size, end: Size) -> Int {
  require slots.size > 0, end <= slots.size
  proved require start <= end
    and every course in start..end { can_gather(links.row(course), slots) }
  claim result == lists_cost(links, @by_gap, slots, end) - lists_cost(links, @by_gap, slots, start)

  simd.enable_gathers()
  simd512.enable()
  penalties = @penalties
  var total = 0
  for course in start..end {
    first = first_slot(slots[course])
    spec list = links.row(course).map(link => link_cost(link, @by_gap, slots, slots[course]))
    proof window_has_costs(self, links.row(course), slots, slots[course])
    total += sum_over_links(
      [0; lane_count],
      links,
      course,
      slots,
      slot => penalty_at(penalties, first, slot),
      proof_only(Terms { list }),
    )
  }

  total
}

// How the cost of a course's own links and of its loads' low halves changes if its exam moves.
pub simd fn Window.change(
  self,
  links: Links,
  loads: Loads,
  slots: [u32],
  course: u16,
  to: u32,
) -> Int {
  spec own = links.row(course)
  spec low = loads.lows(course)

  require course < slots.size
  proved require can_gather(own, slots)
    and low.size == loads.slot_count
    and to < loads.slot_count <= max_slot_count
  claim result
    == row_cost(own, @by_gap, slots, to)
      - row_cost(own, @by_gap, slots, slots[course])
      + loads_cost(low, @by_gap, to, low.size)
      - loads_cost(low, @by_gap, slots[course], low.size)

  simd.enable_gathers()
  simd512.enable()
  penalties = @penalties
  from = slots[course]
  (before, after) = (first_slot(from), first_slot(to))

  row = loads.row_start(course) - max_gap
  loads_before = loads.low[row + from..row + from + lane_count]
  loads_after = loads.low[row + to..row + to + lane_count]
  var terms = [i32(0); lane_count]
  for k in 0..lane_count {
    lost = if before +% u32(k) < loads.slot_count { i32(loads_before[k]) } else { 0 }
    gained = if after +% u32(k) < loads.slot_count { i32(loads_after[k]) } else { 0 }

    // A lane has the same penalty in both windows.
    proof {
      lane_has_cost(self, low, from, k)
      lane_has_cost(self, low, to, k)
    }

    terms[k] = (gained - lost) * penalties[k]
  }

  spec list =
    own.map(link => link_cost(link, @by_gap, slots, to) - link_cost(link, @by_gap, slots, from))
  proof {
    lanes_have_loads(terms, low, @by_gap, from, to, lane_count)

    // No load outside either window costs anything.
    window_suffices(self, low, from)
    window_suffices(self, low, to)
    window_has_costs(self, own, slots, from)
    window_has_costs(self, own, slots, to)
  }

  sum_over_links(
    terms,
    links,
    course,
    slots,
    slot => penalty_at(penalties, after, slot) - penalty_at(penalties, before, slot),
    proof_only(Terms { list }),
  )
}

proof fn window_has_costs(window: Window, row: [Link], slots: [u32], own: u32) {
  require can_gather(row, slots), own < max_slot_count
  claim every link in row {
    link_cost(link, window.by_gap, slots, own)
      == penalty_at(window.penalties, first_slot(own), slots[link.course]) * Int(link.students)
  }
}

// The cost of the load in one lane of a window around a slot.
spec fn lane_cost(loads: [u16], by_gap: [u32], slot: Int, lane: Int) -> Int {
  load_cost(loads, by_gap, slot, slot - max_gap + lane)
}

proof fn lane_has_cost(window: Window, loads: [u16], slot: Int, lane: Int) {
  require 0 <= lane < lane_count
  claim lane_cost(loads, window.by_gap, slot, lane)
    == Int(loads.get(slot - max_gap + lane) else 0) * window.penalties[lane]
}

proof fn lanes_have_loads(lanes: [i32], loads: [u16], by_gap: [u32], from: Int, to: Int, end: Int) {
  require 0 <= end <= lanes.size
  require every k, lane in lanes {
    lane == lane_cost(loads, by_gap, to, k) - lane_cost(loads, by_gap, from, k)
  }

  claim lane_sum(lanes, end)
    == lanes_cost(loads, by_gap, to, end) - lanes_cost(loads, by_gap, from, end)

  if end > 0 { lanes_have_loads(lanes, loads, by_gap, from, to, end - 1) }
}

// The cost of the loads in the lanes below end.
spec fn lanes_cost(loads: [u16], by_gap: [u32], slot: Int, end: Int) -> Int {
  loads_cost(loads, by_gap, slot, slot - max_gap + end)
    - loads_cost(loads, by_gap, slot, slot - max_gap)
}

proof fn window_suffices(window: Window, loads: [u16], slot: Int) {
  claim lanes_cost(loads, window.by_gap, slot, lane_count)
    == loads_cost(loads, window.by_gap, slot, loads.size)

  costs.near_slots_suffice(loads, window.by_gap, slot, slot - max_gap, slot - max_gap + lane_count)
}
