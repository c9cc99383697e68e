// The conditions that a period may have, and a first timetable that meets them.
//
// They're passed beside a Period, and have failures of their own. A new field of Period, or a new
// case of BadTimetable, would stop some programs that give no conditions from building.

part of clashes

pub type Permit = choices.Permit
pub type Seats = seating.Seats

pub data Conditions {
  // With none, no slot is ever overfull.
  seats: Seats? = none,
  // No exam may take one of these slots, though they still count in gaps.
  closed: List<Int> = [],
  // A course that has several lists must meet them all.
  permitted: List<Permit> = [],
}

// Whether a course may take a slot.
pub spec fn Conditions.allow(self, course: Int, slot: Int) -> Bool {
  is_allowed(@closed, @permitted, course, slot)
}

// Whether each exam is in a slot that it may take.
pub spec fn Conditions.are_met_by(self, slots: [Int]) -> Bool {
  every course, slot in slots { @allow(course, slot) }
}

spec fn Conditions.leave_a_slot(self, course: Int, period: Period) -> Bool {
  any slot in 0..period.slot_count { @allow(course, slot) }
}

// It's the lowest course that has nowhere to go.
spec fn Conditions.is_first_stranded(self, course: Int, period: Period) -> Bool {
  not @leave_a_slot(course, period) and every lower in 0..course { @leave_a_slot(lower, period) }
}

// It's the lowest course that's in a slot that it may not take.
spec fn Conditions.is_first_barred(self, exam: Placement, slots: [Int]) -> Bool {
  slots.get(exam.course) == exam.slot
    and not @allow(exam.course, exam.slot)
    and every lower in 0..exam.course { @allow(lower, slots[lower]) }
}

spec fn Conditions.agree_with(self, choices: Choices?) -> Bool {
  given = choices else return @closed.is_empty() and @permitted.is_empty()
  every course: Int {
    every slot: Int { given.allows(course, slot) == @allow(course, slot) }
  }
}

fn Conditions.has_closed_or_permitted(self) -> Bool {
  not (@closed.is_empty() and @permitted.is_empty())
}

// A timetable to start from, which has each exam in the lowest slot that it may take.
pub fn Graph.starting_slots(
  self,
  period: Period,
  conditions: Conditions = Conditions {},
) -> List<Int> fails BadConditions | BadTimetable {
  claim succeeds == (@is_sound(period, conditions) and period.slot_count < 1 << 32)
  claim if fails BadConditions.nowhere_to_go(course) {
    conditions.is_first_stranded(course, period)
  }

  claim if succeeds {
    @is_timetable(period, result) and conditions.are_met_by(result)
  }

  claim if succeeds {
    every course, slot in result {
      every lower in 0..slot { not conditions.allow(course, lower) }
    }
  }

  @check_fit(period, conditions)
  choices = Choices.new(conditions.closed, conditions.permitted)
  slots = choices.lowest_slots(@course_count(), period.slot_count)
  check_none_is_stranded(period, slots)
  if period.slot_count > roster.max_count { fail BadTimetable.too_many_slots }
  slots
}
