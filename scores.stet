// The exam period, and the full score of a timetable for it.

part of clashes

// The exam period, whose slots are numbered from 0. For each pair of a student's exams, the score
// rises by penalties[gap], where the gap is 0 in the same slot, 1 in neighboring slots, and so on.
// Gaps past the end of the list cost nothing, so with [1] the score is the number of clashes.
pub data Period { slot_count: Size, penalties: List<u32> }

// The full score: each link's students, times the penalty for the gap between its two exams.
spec fn Graph.full_score(self, by_gap: [u32], slots: [u32]) -> Int {
  lists_cost(@links, by_gap, slots, @course_count())
}

// The same, plus the seat penalty for each head over a slot's seats.
spec fn Graph.seated_score(self, by_gap: [u32], seats: Seats?, slots: [u32]) -> Int {
  @full_score(by_gap, slots) + seat_cost(seats, @class_sizes, slots)
}

// The total penalty of a timetable, which lists each course's slot. Lower is better.
pub fn Graph.score(self, period: Period, slots: [Int]) -> Int fails BadTimetable {
  claim if @is_timetable(period, slots) {
    succeeds or fails :too_many_slots or fails :penalties_too_large
  } else {
    fails
  }

  claim succeeds == (@is_timetable(period, slots) and @is_within_limits(period))
  claim if succeeds { result == @full_score(period.penalties, @padded(slots)) }

  checked = @checked(period, slots)
  @total_cost(checked.penalties, @window(period), checked.exam_slots)
}

// The same, for a period that has conditions.
pub fn Graph.score_under(self, period: Period, conditions: Conditions, slots: [Int]) -> Int
    fails BadConditions | BadTimetable {
  claim succeeds == @accepts(period, conditions, slots)
  claim if fails BadConditions.nowhere_to_go(course) {
    conditions.is_first_stranded(course, period)
  }

  claim if fails BadConditions.barred_slot(exam) { conditions.is_first_barred(exam, slots) }
  claim if succeeds {
    result == @seated_score(period.penalties, conditions.seats, @padded(slots))
  }

  checked = @checked_under(period, conditions, slots)
  @total_cost(checked.penalties, @window(period), checked.exam_slots)
    + (checked.seating?.cost() else 0)
}

// The penalties as a vector, or none if this graph and period need the general code.
fn Graph.window(self, period: Period) -> Window? {
  if @links.is_narrow() { Window.of(period.slot_count, period.penalties) } else { none }
}

fn Graph.total_cost(self, penalties: Penalties, window: Window?, slots: [u32]) -> Int {
  proved require @can_index(slots, penalties.slot_count) and is_window_on(window, penalties)
  claim result == @full_score(penalties.by_gap, slots)

  shares = Shares.new(@course_count(), @link_count(), most: 12)
  parts = parallel.filled_by(
    shares.count,
    share => @cost_of_share(penalties, window, slots, shares, share),
  )
  var total = 0
  for share, part in parts {
    invariant total == lists_cost(@links, penalties.by_gap, slots, shares.bound(share))

    total += part
  }

  total
}

// It comes to the same with a window, 16 links at a time, as without one.
fn Graph.cost_of_share(
  self,
  penalties: Penalties,
  window: Window?,
  slots: [u32],
  shares: Shares,
  share: Int,
) -> Int {
  proved require @can_index(slots, penalties.slot_count) and is_window_on(window, penalties)
  proved require shares.item_count == @course_count()
  claim result
    == lists_cost(@links, penalties.by_gap, slots, shares.bound(share + 1))
      - lists_cost(@links, penalties.by_gap, slots, shares.bound(share))

  (start, end) = (shares.start(share), shares.start(share + 1))
  match window {
    some(vector) => vector.cost_of_lists(@links, slots, start, end)
    none => penalties.cost_of_lists(@links, slots, start, end)
  }
}
