// The inputs that tests have generated for them. They're small, so that their parts often meet.

import clashes { Conditions, Enrollment, Graph, Period, Seats, Timetable }
import ./helpers { permit }
import ./plain { plain_choices, plain_may_swap, plain_may_take, plain_score_under, plain_swapped }

pub const small_course_count = 8
pub const small_slot_count = 5

type SmallStudent = Int where 0 <= it < 10
pub type SmallCourse = Int where 0 <= it < small_course_count
pub type SmallSlot = Int where 0 <= it < small_slot_count
pub type SmallTimetable = [SmallSlot; small_course_count]

// Its enrollments often overlap and repeat.
pub type SmallSchool = List<(SmallStudent, SmallCourse)>

pub fn small_enrollments(school: SmallSchool) -> List<Enrollment> {
  school.map(((student, course)) => Enrollment { student, course })
}

// Few enough closed slots and lists that every course often has somewhere to go.
pub data SmallBars {
  closed: List<SmallSlot> where it.size <= 3,
  lists: List<(SmallCourse, List<SmallSlot>)> where it.size <= 4,
}

pub fn SmallBars.conditions(self) -> Conditions {
  Conditions {
    closed: @closed.map(slot => Int(slot)),
    permitted: @lists.map(((course, slots)) => permit(course, slots.map(slot => Int(slot)))),
  }
}

// Near a small school's headcounts, so that moves and swaps often cross the number of seats.
type FewSeats = u32 where it <= 6

// A timetable under any conditions, and the moves and swaps that are tried in it.
pub data SmallCase {
  school: SmallSchool,
  // Narrow penalties take the vector code, and wide ones the general code.
  penalties: List<u32>,
  is_narrow: Bool,
  seats: ([FewSeats; small_slot_count], u32)?,
  bars: SmallBars,
  start: SmallTimetable,
  moves: List<(SmallCourse, SmallSlot)>,
  swaps: List<(SmallCourse, SmallCourse)>,
}

fn SmallCase.period(self) -> Period {
  penalties = @penalties.map(penalty => if @is_narrow { penalty % 32_768 } else { penalty })
  Period { slot_count: small_slot_count, penalties }
}

// An exam that would start in a closed slot starts in an open one instead.
fn SmallCase.start_slots(self) -> List<Int> {
  closed = @bars.conditions().closed
  open = plain_choices(Conditions { closed }, small_slot_count, 0)
  @start.list().map(slot => if open.has(slot) { Int(slot) } else { open[slot % open.size] })
}

// Each list gains the slot that its course starts in, so that no case is refused.
pub fn SmallCase.conditions(self) -> Conditions {
  (bars, start) = (@bars.conditions(), @start_slots())
  Conditions {
    seats: @seats.map(((counts, penalty)) => Seats { per_slot: counts.map(n => u32(n)), penalty }),
    closed: bars.closed,
    permitted: bars.permitted.map(list => permit(list.course, list.slots + [start[list.course]])),
  }
}

// The model's score.
pub fn SmallCase.score(self, slots: [Int]) -> Int {
  plain_score_under(small_enrollments(@school), @period().penalties, @conditions(), slots)
}

// The slots that the model lets a course take, in rising order.
pub fn SmallCase.choices(self, course: Int) -> List<Int> {
  plain_choices(@conditions(), small_slot_count, course)
}

// The courses that the model lets this one swap with, in rising order.
pub fn SmallCase.partners(self, slots: [Int], course: Int) -> List<Int> {
  List
    .filled_by(small_course_count, other => other)
    .filter(other => plain_may_swap(@conditions(), slots, course, other))
}

// Makes those of the case's moves and then its swaps that are allowed, checks the slots and the
// score against the model's, and visits the timetable and its slots.
pub fn SmallCase.after_changes(self, visit: fn(Timetable, [Int])) {
  graph = Graph.new(small_course_count, small_enrollments(@school))
  (period, conditions) = (@period(), @conditions())
  var slots = @start_slots()
  var timetable = Timetable.new_under(graph, period, conditions, slots)
  for (course, to) in @moves {
    if not plain_may_take(conditions, course, to) { continue }
    timetable.move_exam(course, to)
    slots[course] = to
  }

  expect timetable.slots() == slots and timetable.score == @score(slots)
  for (a, b) in @swaps {
    if not plain_may_swap(conditions, slots, a, b) { continue }
    timetable.swap_exams(a, b)
    slots = plain_swapped(slots, a, b)
  }

  expect timetable.slots() == slots and timetable.score == @score(slots)
  expect graph.score_under(period, conditions, slots) == timetable.score
  visit(timetable, slots)
}
