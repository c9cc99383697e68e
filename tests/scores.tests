import clashes { Conditions, Graph, Period }
import tasks
import ./helpers { enroll, few_seats, five_slots, four_courses, with_seats }
import ./plain { plain_score }
import ./small_cases {
  SmallSchool, SmallSlot, SmallTimetable, small_course_count, small_enrollments, small_slot_count,
}

test "each student pays for each pair of exams, by their gap" {
  graph = four_courses()
  period = Period { slot_count: 6, penalties: [1000, 16, 8] }
  expect graph.score(period, [0, 0, 1, 5]) == 2 * 1000 + 16 + 16
  expect graph.score(period, [2, 0, 5, 3]) == 2 * 8 + 8
  expect graph.score(Period { slot_count: 1, penalties: [1] }, [0, 0, 0, 0]) == 5
}

test "any small timetable's score agrees with the model" (
  school: SmallSchool,
  penalties: List<u32>,
  timetable: SmallTimetable,
) {
  enrollments = small_enrollments(school)
  slots = timetable.map(slot => Int(slot))
  period = Period { slot_count: small_slot_count, penalties }
  graph = Graph.new(small_course_count, enrollments)
  expect graph.score(period, slots) == plain_score(enrollments, penalties, slots)
}

test "no courses need no slots" {
  expect Graph.new(0, []).score(Period { slot_count: 0, penalties: [1] }, []) == 0
}

test "each head over a slot's seats pays the seat penalty" {
  graph = each(four_courses(), Graph.new(4, enroll([[0, 1, 2], [0, 1], [2, 3]]).repeat(2)))
  expect graph.score_under(five_slots, Conditions {}, [0, 0, 1, 3]) == 2020
  expect graph.score_under(five_slots, few_seats, [0, 0, 1, 3]) == 2320
  expect graph.score_under(five_slots, with_seats([1, 2, 0, 1, 1], 0), [0, 0, 1, 3]) == 2020
}

test "a score that's worked out in several shares counts every link" {
  penalty: u32 = each(1000, 100_000)
  graph = Graph.new(300, enroll([List.filled_by(300, course => course)]))
  slots = List.filled_by(300, course => course % 2)
  expect graph.score(Period { slot_count: 2, penalties: [penalty, 1] }, slots)
    == 150 * 149 * Int(penalty) + 150 * 150
}

// A score that has to be worked out in a megabyte, so that a test can't fill the machine's memory.
fn score_in_little_memory(graph: Graph, period: Period, slots: [Int]) -> Int {
  tasks.isolated(limits: tasks.Limits { memory: 1 << 20 }, () => graph.score(period, slots))
}

test "two exams can be scored in the longest period that's allowed" {
  graph = Graph.new(2, enroll([[0, 1]]))
  period = Period { slot_count: 0xffff_ffff, penalties: [1000, 10] }
  expect score_in_little_memory(graph, period, [0xffff_fffd, 0xffff_fffe]) == 10
  expect score_in_little_memory(graph, period, [0, 0xffff_fffe]) == 0
}

// The exams are in two runs of slots, which may be anywhere in a period of any length.
test "a score is right, and takes little memory, however many slots are unused" (
  school: SmallSchool,
  penalties: List<u32>,
  places: [(Bool, SmallSlot); small_course_count],
  unused: [u32; 3],
) {
  (before, between, after) = (unused[0] / 4, unused[1] / 4, unused[2] / 4)
  second_run = before + small_slot_count + between
  period = Period { slot_count: second_run + small_slot_count + after, penalties }
  slots = places.map(((is_late, slot)) => slot + if is_late { second_run } else { before })
  enrollments = small_enrollments(school)
  graph = Graph.new(small_course_count, enrollments)
  expect score_in_little_memory(graph, period, slots) == plain_score(enrollments, penalties, slots)
}
