import clashes { Graph, Period, Placement }
import ./plain { SmallSchool, enroll, plain_score, small_course_count, small_enrollments }

const small_slot_count = 5

type SmallSlot = Int where 0 <= it < small_slot_count
type SmallTimetable = [SmallSlot; small_course_count]

test "each student pays for each pair of exams, by their gap" {
  graph = Graph.new(4, enroll([[0, 1, 2], [0, 1], [2, 3]]))
  period = Period { slot_count: 6, penalties: [1000, 16, 8] }
  expect graph.score(period, [0, 0, 1, 5]) == 2 * 1000 + 16 + 16
  expect graph.score(period, [2, 0, 5, 3]) == 2 * 8 + 8
  expect graph.score(Period { slot_count: 1, penalties: [1] }, [0, 0, 0, 0]) == 5
}

test "any small timetable's score agrees with the model" (
  school: SmallSchool,
  penalties: List<u32>,
  timetable: SmallTimetable,
) {
  enrollments = small_enrollments(school)
  slots = timetable.map(slot => Int(slot))
  period = Period { slot_count: small_slot_count, penalties }
  graph = Graph.new(small_course_count, enrollments)
  expect graph.score(period, slots) == plain_score(enrollments, penalties, slots)
}

test "no courses need no slots" {
  expect Graph.new(0, []).score(Period { slot_count: 0, penalties: [1] }, []) == 0
}

test "a timetable has to put each course in a slot of the period" {
  graph = Graph.new(2, enroll([[0, 1]]))
  period = Period { slot_count: 3, penalties: [1] }
  expect graph.score(period, [0]) fails :wrong_size(2)
  expect graph.score(period, [0, 1, 2]) fails :wrong_size(2)
  expect graph.score(period, [0, 3]) fails :unknown_slot(Placement { course: 1, slot: 3 })
  expect graph.score(period, [-1, 0]) fails :unknown_slot(Placement { course: 0, slot: -1 })
  expect graph.score(Period { ..period, slot_count: 1 << 32 }, [0, 0]) fails :too_many_slots
}
