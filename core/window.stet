// Works out costs 16 links at a time, for the usual kind of period: one whose penalties are small
// and reach only a few slots, so that they all fit in one vector. It gives the same answers as
// penalties.stet, which takes any period.

import cpu/simd
import cpu/simd512
import ./cells { lane_count, max_narrow }
import ./links { Links }
import ./loads { Loads }

// The largest gap that can have a penalty.
const max_gap = 7

// Any narrow count of students times a penalty, or a change of penalty, fits in 32 bits.
const max_penalty = 0x7fff

type Penalty = i32 where 0 <= it <= max_penalty
type Cost = i32 where -max_penalty <= it <= max_penalty

// The penalty for each signed gap from -max_gap up. The last is 0, and stands for all other gaps.
pub type Window { penalties: [Penalty; lane_count] }

// by_gap starts at a gap of 0. Returns none if the period doesn't fit.
pub fn Window.of(slot_count: Size, by_gap: [u32]) -> Window? {
  // Gaps are worked out modulo 2^32, so the first and last slots mustn't come near each other.
  if slot_count > 1 << 31 { return none }
  var penalties: [Penalty; lane_count] = [0; lane_count]
  for gap, penalty in by_gap {
    if penalty == 0 { continue }
    if gap > max_gap { return none }
    penalties[max_gap + gap] = try Penalty.of(penalty)
    penalties[max_gap - gap] = penalties[max_gap + gap]
  }

  Window { penalties }
}

// The slot that's in the first lane of a window around this one. Lanes before slot 0 wrap around,
// so they're past the end of the period, as are gaps that are too far back for the window.
inline fn first_slot(slot: u32) -> u32 { slot -% max_gap }

inline fn penalty_at(penalties: [Penalty; lane_count], first: u32, slot: u32) -> Penalty {
  penalties[min(slot -% first, lane_count - 1)]
}

// Sums take 64 bits, so a vector holds half as many of them.
const half = lane_count / 2

// The most that one sum can have reached at this place in a list.
spec fn max_sum(at: Int) -> Int { (at + lane_count) * ((1 << 31) / half) }

// Adds up some first terms, and each link's students times the cost of its course's slot.
inline fn sum_over_links(
  first_terms: [i32; lane_count],
  links: Links,
  course: Int,
  slots: [u32],
  cost_of: fn(u32) -> Cost,
) -> Int {
  require slots.size > 0

  var sums = [0; half]
  for k in 0..half { sums[k] = Int(first_terms[k]) + Int(first_terms[k + half]) }

  course_bits = u32(min(slots.size - 1, max_narrow))
  (cells, size) = links.padded_cells(course)
  var at = 0
  while at < size {
    invariant 0 <= at < size + lane_count
    invariant every k in 0..half { -max_sum(at) <= sums[k] <= max_sum(at) }

    vector = cells[at..at + lane_count]
    left = u32(size - at)
    var found = [u32(0); lane_count], terms = [i32(0); lane_count]
    for k in 0..lane_count { found[k] = slots[vector[k] & course_bits] }
    for k in 0..lane_count {
      term = i32(cost_of(found[k])) * i32(vector[k] >> 16)
      terms[k] = if u32(k) < left { term } else { 0 }
    }

    for k in 0..half { sums[k] += Int(terms[k]) + Int(terms[k + half]) }
    at += lane_count
  }

  // A loop that added them one by one would test for overflow.
  var quarters = [0; 4]
  for k in 0..4 { quarters[k] = sums[k] + sums[k + 4] }
  (quarters[0] + quarters[2]) + (quarters[1] + quarters[3])
}

// What the links of the courses from start up to end cost.
pub simd fn Window.cost_of_lists(self, links: Links, slots: [u32], start: Int, end: Int) -> Int {
  require slots.size > 0

  simd.enable_gathers()
  simd512.enable()
  penalties = @penalties
  var total = 0
  for course in start..end {
    first = first_slot(slots[course])
    total += sum_over_links(
      [0; lane_count],
      links,
      course,
      slots,
      slot => penalty_at(penalties, first, slot),
    )
  }

  total
}

// How the cost of a course's own links and of its loads' low halves changes if its exam moves.
pub simd fn Window.change(
  self,
  links: Links,
  loads: Loads,
  slots: [u32],
  course: u16,
  to: u32,
) -> Int {
  require slots.size > 0

  simd.enable_gathers()
  simd512.enable()
  penalties = @penalties
  from = slots[course]
  (before, after) = (first_slot(from), first_slot(to))

  row = loads.row_start(course) - max_gap
  loads_before = loads.low[row + from..row + from + lane_count]
  loads_after = loads.low[row + to..row + to + lane_count]
  var terms = [i32(0); lane_count]
  for k in 0..lane_count {
    lost = if before +% u32(k) < loads.slot_count { i32(loads_before[k]) } else { 0 }
    gained = if after +% u32(k) < loads.slot_count { i32(loads_after[k]) } else { 0 }
    terms[k] = (gained - lost) * penalties[k]
  }

  sum_over_links(terms, links, course, slots, slot => {
    penalty_at(penalties, after, slot) - penalty_at(penalties, before, slot)
  })
}
