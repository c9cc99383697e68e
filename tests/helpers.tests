// The examples and helpers that the tests of several jobs use.

import clashes { Conditions, Enrollment, Graph, Period, Permit, Seats, Timetable }
import tasks

// Takes each student's courses.
pub fn enroll(students: [List<Int>]) -> List<Enrollment> {
  var enrollments = List<Enrollment>()
  for student, courses in students {
    for course in courses { enrollments.push(Enrollment { student, course }) }
  }

  enrollments
}

pub fn permit(course: Int, slots: [Int]) -> Permit { Permit { course, slots } }

pub fn with_seats(per_slot: [u32], penalty: u32) -> Conditions {
  Conditions { seats: Seats { per_slot, penalty } }
}

pub fn four_courses() -> Graph { Graph.new(4, enroll([[0, 1, 2], [0, 1], [2, 3]])) }

pub const five_slots = Period { slot_count: 5, penalties: [1000, 10] }
pub const few_seats = with_seats([1, 2, 0, 1, 1], 100)

// Course 2 may take only slots 3 and 4.
pub const course_2_late = Conditions {
  closed: [0],
  permitted: [permit(2, [4, 0, 2, 3, 4]), permit(2, [0, 1, 3, 4])],
}

// A timetable for four_courses that has every kind of condition, and too many penalties for a
// vector.
pub fn in_24_slots(graph: Graph) -> Timetable {
  from graph

  period = Period { slot_count: 24, penalties: List.filled_by(12, gap => u32(12 - gap)) }
  per_slot = List.filled_by(24, slot => u32(if slot == 23 { 1 } else { 2 }))
  conditions = Conditions {
    seats: Seats { per_slot, penalty: 5 },
    closed: [0, 1],
    permitted: [permit(3, [2, 10, 20])],
  }

  Timetable.new_under(graph, period, conditions, [10, 11, 12, 20])
}

// The test has to allow for each panic, with sim.allow_panics.
pub fn panics<E: Copy>(work: fn() fails E) -> Bool fails E {
  tasks.isolated(() => work()) catch tasks.StopReport(_) { return true }

  false
}
