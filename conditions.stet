// The conditions that a period may have.
//
// They're passed beside a Period, and have failures of their own. A new field of Period, or a new
// case of BadTimetable, would stop some programs that give no conditions from building.

part of clashes

pub type Permit = choices.Permit
pub type Seats = seating.Seats

pub data Conditions {
  // With none, no slot is ever overfull.
  seats: Seats? = none,
  // No exam may take one of these slots, though they still count in gaps.
  closed: List<Int> = [],
  // A course that has several lists must meet them all.
  permitted: List<Permit> = [],
}

// Whether a course may take a slot.
pub spec fn Conditions.allow(self, course: Int, slot: Int) -> Bool {
  is_allowed(@closed, @permitted, course, slot)
}

// Whether each exam is in a slot that it may take.
pub spec fn Conditions.are_met_by(self, slots: [Int]) -> Bool {
  every course, slot in slots { @allow(course, slot) }
}

spec fn Conditions.agree_with(self, choices: Choices?) -> Bool {
  given = choices else return @closed.is_empty() and @permitted.is_empty()
  every course: Int {
    every slot: Int { given.allows(course, slot) == @allow(course, slot) }
  }
}

fn Conditions.bar_slots(self) -> Bool { not (@closed.is_empty() and @permitted.is_empty()) }

pub type BadConditions =
  | wrong_seats_size(Size)
  | no_such_course(Int)
  | no_such_slot(Int)
  | nowhere_to_go(Int)
  | barred_slot(Placement)

BadConditions is Shown {
  fn text(self) -> Text {
    match self {
      :wrong_seats_size(slot_count) => "seats need one number for each of {slot_count} slots"
      :no_such_course(course) => "a condition names course {course}, which doesn't exist"
      :no_such_slot(slot) => "a condition names slot {slot}, which doesn't exist"
      :nowhere_to_go(course) => "course {course} has no slot that it may take"
      :barred_slot(exam) => "course {exam.course} is in slot {exam.slot}, which it may not take"
    }
  }
}

// A timetable to start from, which has each exam in the lowest slot that it may take.
pub fn Graph.starting_slots(
  self,
  period: Period,
  conditions: Conditions = Conditions {},
) -> List<Int> fails BadConditions | BadTimetable {
  @check_fit(period, conditions)
  slots = @lowest_slots(period, Choices.new(conditions.closed, conditions.permitted))
  if period.slot_count > roster.max_count { fail BadTimetable.too_many_slots }
  slots
}

// A period, its conditions and a timetable, as the code holds them.
data Checked { penalties: Penalties, exam_slots: List<u32>, choices: Choices?, seating: Seating? }

spec fn Checked.is_of(self, graph: Graph, period: Period, conditions: Conditions) -> Bool {
  @penalties.slot_count == period.slot_count
    and @penalties.by_gap == period.penalties
    and graph.can_index(@exam_slots, period.slot_count)
    and graph.is_seating(@seating, conditions.seats, @exam_slots, period.slot_count)
    and conditions.agree_with(@choices)
    and every course in 0..graph.course_count() { conditions.allow(course, @exam_slots[course]) }
}

fn Graph.checked_under(self, period: Period, conditions: Conditions, slots: [Int]) -> Checked
    fails BadConditions | BadTimetable {
  claim if succeeds {
    @is_timetable(period, slots) and conditions.are_met_by(slots)
  }

  claim if succeeds {
    result.is_of(self, period, conditions) and result.exam_slots == @padded(slots)
  }

  choices = @checked_choices(period, conditions)
  penalties = @checked_penalties(period)
  if conditions.seats is some(seats) { @check_seat_penalty(penalties, seats.penalty) }
  exam_slots = @checked_slots(period, slots)
  if choices is some(given) { check_placements(given, slots) }
  seating = conditions.seats.map(seats => Seating.new(seats, @class_sizes, exam_slots))
  Checked { penalties, exam_slots, choices, seating }
}

// There are headcounts just if there are seats, and they're those of this timetable.
spec fn Graph.is_seating(
  self,
  seating: Seating?,
  seats: Seats?,
  slots: [u32],
  slot_count: Int,
) -> Bool {
  counted = seating else return seats is none
  seats == counted.seats
    and counted.headcounts.size == slot_count
    and counted.class_sizes == @class_sizes
    and counted.slots == slots
}

// The worst score has to leave room for every head to pay the seat penalty too.
fn Graph.check_seat_penalty(self, penalties: Penalties, seat_penalty: u32) fails BadTimetable {
  room = Int.max_value() - @exam_pair_count * penalties.largest()
  worst =
    @class_sizes.sum(size => Int(size)).checked_mul(seat_penalty) else fail :penalties_too_large
  if worst > room { fail :penalties_too_large }
}

// Returns none if no slot is closed and no course has a list.
fn Graph.checked_choices(self, period: Period, conditions: Conditions) -> Choices?
    fails BadConditions {
  claim if succeeds { conditions.agree_with(result) }

  @check_fit(period, conditions)
  if not conditions.bar_slots() { return none }
  choices = Choices.new(conditions.closed, conditions.permitted)
  _ = @lowest_slots(period, choices)
  choices
}

// The conditions have to be about this graph's courses and this period's slots.
fn Graph.check_fit(self, period: Period, conditions: Conditions) fails BadConditions {
  if conditions.seats is some(seats) and seats.per_slot.size != period.slot_count {
    fail :wrong_seats_size(period.slot_count)
  }

  check_slots_exist(period, conditions.closed)
  for permit in conditions.permitted {
    if not 0 <= permit.course < @course_count() { fail :no_such_course(permit.course) }
    check_slots_exist(period, permit.slots)
  }
}

fn check_slots_exist(period: Period, slots: [Int]) fails BadConditions {
  for slot in slots {
    if not 0 <= slot < period.slot_count { fail :no_such_slot(slot) }
  }
}

fn Graph.lowest_slots(self, period: Period, choices: Choices) -> List<Int> fails BadConditions {
  slots = choices.lowest_slots(@course_count(), period.slot_count)
  if slots.find(period.slot_count) is some(course) { fail :nowhere_to_go(course) }
  slots
}

fn check_placements(choices: Choices, slots: [Int]) fails BadConditions {
  claim succeeds == every course, slot in slots { choices.allows(course, slot) }

  for course, slot in slots {
    if not choices.allows(course, slot) { fail :barred_slot(Placement { course, slot }) }
  }
}
