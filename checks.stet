// Checks a period, its conditions and a timetable, and says why any is refused. NOTES.md gives the
// order in which faults are reported.

part of clashes

pub type BadTimetable =
  | wrong_size(Size)
  | unknown_slot(Placement)
  | too_many_slots
  | penalties_too_large

pub data Placement { course: Int, slot: Int }

BadTimetable is Shown {
  fn text(self) -> Text {
    match self {
      :wrong_size(course_count) => "a timetable needs one slot for each of {course_count} courses"
      :unknown_slot(exam) => "course {exam.course} is in slot {exam.slot}, which doesn't exist"
      :too_many_slots => "there are more than {roster.max_count} slots"
      :penalties_too_large => "with these penalties, a score might not fit in 64 bits"
    }
  }
}

pub type BadConditions =
  | wrong_seats_size(Size)
  | no_such_course(Int)
  | no_such_slot(Int)
  | nowhere_to_go(Int)
  | barred_slot(Placement)

BadConditions is Shown {
  fn text(self) -> Text {
    match self {
      :wrong_seats_size(slot_count) => "seats need one number for each of {slot_count} slots"
      :no_such_course(course) => "a condition names course {course}, which doesn't exist"
      :no_such_slot(slot) => "a condition names slot {slot}, which doesn't exist"
      :nowhere_to_go(course) => "course {course} has no slot that it may take"
      :barred_slot(exam) => "course {exam.course} is in slot {exam.slot}, which it may not take"
    }
  }
}

spec fn Graph.is_timetable(self, period: Period, slots: [Int]) -> Bool {
  slots.size == @course_count() and every slot in slots { 0 <= slot < period.slot_count }
}

// The slots can be counted in 32 bits, and no penalty that the period has room for would overflow a
// score, even if every pair of exams paid it.
spec fn Graph.is_within_limits(self, period: Period) -> Bool {
  period.slot_count < 1 << 32 and every each in period.penalties.first_items(period.slot_count) {
    students_below(@links, @course_count()) * each <= Int.max_value()
  }
}

// Any seats are one number for each slot, and each course and slot that's named exists.
spec fn Graph.is_fit(self, period: Period, conditions: Conditions) -> Bool {
  (if conditions.seats is some(seats) { seats.per_slot.size == period.slot_count } else { true })
    and are_slots_of(period, conditions.closed)
    and every permit in conditions.permitted {
      0 <= permit.course < @course_count() and are_slots_of(period, permit.slots)
    }
}

spec fn are_slots_of(period: Period, slots: [Int]) -> Bool {
  every slot in slots { 0 <= slot < period.slot_count }
}

// The conditions fit, and leave each course somewhere to go.
spec fn Graph.is_sound(self, period: Period, conditions: Conditions) -> Bool {
  @is_fit(period, conditions)
    and every course in 0..@course_count() { conditions.leave_a_slot(course, period) }
}

// No score would overflow, even if every pair of exams paid one of these gap penalties, and every
// head the seat penalty.
spec fn Graph.has_room_for(self, seats: Seats?, by_gap: [u32]) -> Bool {
  given = seats else return true
  worst = @class_sizes.sum(size => Int(size)) * given.penalty
  worst <= Int.max_value() and every each in by_gap {
    students_below(@links, @course_count()) * each + worst <= Int.max_value()
  }
}

// Scoring and making a timetable accept just these.
spec fn Graph.accepts(self, period: Period, conditions: Conditions, slots: [Int]) -> Bool {
  @is_fit(period, conditions)
    and @is_within_limits(period)
    and @has_room_for(conditions.seats, period.penalties.first_items(period.slot_count))
    and @is_timetable(period, slots)
    and conditions.are_met_by(slots)
}

// A period, its conditions and a timetable, as the code holds them.
data Checked { penalties: Penalties, exam_slots: List<u32>, choices: Choices?, seating: Seating? }

spec fn Checked.is_of(self, graph: Graph, period: Period, conditions: Conditions) -> Bool {
  @penalties.slot_count == period.slot_count
    and @penalties.by_gap == period.penalties
    and graph.can_index(@exam_slots, period.slot_count)
    and graph.is_seating(@seating, conditions.seats, @exam_slots, period.slot_count)
    and conditions.agree_with(@choices)
    and every course in 0..graph.course_count() { conditions.allow(course, @exam_slots[course]) }
}

// A timetable's slots as the code holds them, with 0s after the last course's.
spec fn Graph.padded(self, slots: [Int]) -> List<u32> {
  range_list(0, cells.index_limit(@course_count()))
    .map(course => u32.of(slots.get(course) else 0) else 0)
}

// The table has a slot of the period for each course, and then its padding.
spec fn Graph.can_index(self, slots: [u32], slot_count: Int) -> Bool {
  slots.size == cells.index_limit(@course_count()) and every course, slot in slots {
    if course < @course_count() { slot < slot_count } else { slot == 0 }
  }
}

// There are headcounts just if there are seats, and they're those of this timetable.
spec fn Graph.is_seating(
  self,
  seating: Seating?,
  seats: Seats?,
  slots: [u32],
  slot_count: Int,
) -> Bool {
  counted = seating else return seats is none
  seats == counted.seats
    and counted.headcounts.size == slot_count
    and counted.class_sizes == @class_sizes
    and counted.slots == slots
}

// Checks a period that has no conditions, and a timetable for it.
fn Graph.checked(self, period: Period, slots: [Int]) -> Checked fails BadTimetable {
  claim if @is_timetable(period, slots) {
    succeeds or fails :too_many_slots or fails :penalties_too_large
  }

  claim succeeds == (@is_timetable(period, slots) and @is_within_limits(period))
  claim if succeeds {
    result.is_of(self, period, Conditions {}) and result.exam_slots == @padded(slots)
  }

  penalties = @checked_penalties(period)
  Checked { penalties, exam_slots: @checked_slots(period, slots), choices: none, seating: none }
}

// The same, for a period that has conditions.
fn Graph.checked_under(self, period: Period, conditions: Conditions, slots: [Int]) -> Checked
    fails BadConditions | BadTimetable {
  claim succeeds == @accepts(period, conditions, slots)
  claim if fails BadConditions.nowhere_to_go(course) {
    conditions.is_first_stranded(course, period)
  }

  claim if fails BadConditions.barred_slot(exam) {
    @is_sound(period, conditions) and conditions.is_first_barred(exam, slots)
  }

  claim if succeeds {
    result.is_of(self, period, conditions) and result.exam_slots == @padded(slots)
  }

  choices = @checked_choices(period, conditions)
  penalties = @checked_penalties(period)
  if conditions.seats is some(seats) { @check_seat_penalty(penalties, seats) }
  exam_slots = @checked_slots(period, slots)
  if choices is some(given) { check_placements(given, slots) }
  seating = conditions.seats.map(seats => Seating.new(seats, @class_sizes, exam_slots))
  Checked { penalties, exam_slots, choices, seating }
}

// Returns none if no slot is closed and no course has a list.
fn Graph.checked_choices(self, period: Period, conditions: Conditions) -> Choices?
    fails BadConditions {
  claim succeeds
    == if conditions.has_closed_or_permitted() {
      @is_sound(period, conditions)
    } else {
      @is_fit(period, conditions)
    }

  claim if fails { never fails :barred_slot(_) }
  claim if fails :nowhere_to_go(course) { conditions.is_first_stranded(course, period) }
  claim if succeeds { conditions.agree_with(result) }

  @check_fit(period, conditions)
  if not conditions.has_closed_or_permitted() { return none }
  choices = Choices.new(conditions.closed, conditions.permitted)
  check_none_is_stranded(period, choices.lowest_slots(@course_count(), period.slot_count))
  choices
}

fn Graph.check_fit(self, period: Period, conditions: Conditions) fails BadConditions {
  claim succeeds == @is_fit(period, conditions)
  claim succeeds or fails :wrong_seats_size(_) or fails :no_such_course(_) or fails :no_such_slot(_)

  if conditions.seats is some(seats) and seats.per_slot.size != period.slot_count {
    fail :wrong_seats_size(period.slot_count)
  }

  check_slots_exist(period, conditions.closed)
  for permit in conditions.permitted {
    if not 0 <= permit.course < @course_count() { fail :no_such_course(permit.course) }
    check_slots_exist(period, permit.slots)
  }
}

fn check_slots_exist(period: Period, slots: [Int]) fails BadConditions {
  for slot in slots {
    if not 0 <= slot < period.slot_count { fail :no_such_slot(slot) }
  }
}

// A course with nowhere to go has the period's slot_count for its lowest slot.
fn check_none_is_stranded(period: Period, lowest_slots: [Int]) fails BadConditions {
  if lowest_slots.find(period.slot_count) is some(course) { fail :nowhere_to_go(course) }
}

// Checking the worst score here means that no later sum, score or price can overflow.
fn Graph.checked_penalties(self, period: Period) -> Penalties fails BadTimetable {
  claim if succeeds {
    result.slot_count == period.slot_count and result.by_gap == period.penalties
  }

  claim succeeds or fails :too_many_slots or fails :penalties_too_large
  claim succeeds == @is_within_limits(period)

  slot_count = u32.of(period.slot_count) else fail :too_many_slots
  penalties = Penalties.new(slot_count, period.penalties)
  if @exam_pair_count.checked_mul(penalties.largest()) is none { fail :penalties_too_large }
  penalties
}

// The worst score has to leave room for every head to pay the seat penalty too.
fn Graph.check_seat_penalty(self, penalties: Penalties, seats: Seats) fails BadTimetable {
  claim succeeds == @has_room_for(seats, penalties.by_gap.first_items(penalties.slot_count))

  room = Int.max_value() - @exam_pair_count * penalties.largest()
  worst =
    @class_sizes.sum(size => Int(size)).checked_mul(seats.penalty) else fail :penalties_too_large
  if worst > room { fail :penalties_too_large }
}

// Returns the slots, padded for vector code to index.
fn Graph.checked_slots(self, period: Period, slots: [Int]) -> List<u32> fails BadTimetable {
  claim succeeds == @is_timetable(period, slots)
  claim if succeeds {
    result == @padded(slots) and @can_index(result, period.slot_count)
  }

  if slots.size != @course_count() { fail :wrong_size(@course_count()) }
  var padded = List.filled(cells.index_limit(@course_count()), u32(0))
  for course, slot in slots {
    if not 0 <= slot < period.slot_count { fail :unknown_slot(Placement { course, slot }) }
    padded[course] = u32(slot)
  }

  padded
}

fn check_placements(choices: Choices, slots: [Int]) fails BadConditions {
  claim succeeds == every course, slot in slots { choices.allows(course, slot) }
  claim succeeds or fails :barred_slot(_)
  claim if fails :barred_slot(exam) {
    slots.get(exam.course) == exam.slot
      and not choices.allows(exam.course, exam.slot)
      and every lower in 0..exam.course { choices.allows(lower, slots[lower]) }
  }

  for course, slot in slots {
    if not choices.allows(course, slot) { fail :barred_slot(Placement { course, slot }) }
  }
}
