import clashes { BadTimetable, Enrollment, Graph, Period, Placement, Timetable }
import random
import tasks
import clashes/made_up { Campus }
import ./helpers { enroll, four_courses }
import ./plain { plain_score }
import ./small_cases {
  SmallCourse, SmallSchool, SmallSlot, SmallTimetable, small_course_count, small_enrollments,
  small_slot_count,
}

test "each student pays for each pair of exams, by their gap" {
  graph = four_courses()
  period = Period { slot_count: 6, penalties: [1000, 16, 8] }
  expect graph.score(period, [0, 0, 1, 5]) == 2 * 1000 + 16 + 16
  expect graph.score(period, [2, 0, 5, 3]) == 2 * 8 + 8
  expect graph.score(Period { slot_count: 1, penalties: [1] }, [0, 0, 0, 0]) == 5
}

test "any small timetable's score agrees with the model" (
  school: SmallSchool,
  penalties: List<u32>,
  timetable: SmallTimetable,
) {
  enrollments = small_enrollments(school)
  slots = timetable.map(slot => Int(slot))
  period = Period { slot_count: small_slot_count, penalties }
  graph = Graph.new(small_course_count, enrollments)
  expect graph.score(period, slots) == plain_score(enrollments, penalties, slots)
}

test "no courses need no slots" {
  expect Graph.new(0, []).score(Period { slot_count: 0, penalties: [1] }, []) == 0
}

test "a timetable has to put each course in a slot of the period" {
  graph = Graph.new(2, enroll([[0, 1]]))
  period = Period { slot_count: 3, penalties: [1] }
  expect graph.score(period, [0]) fails :wrong_size(2)
  expect graph.score(period, [0, 1, 2]) fails :wrong_size(2)
  expect graph.score(period, [0, 3]) fails :unknown_slot(Placement { course: 1, slot: 3 })
  expect graph.score(period, [-1, 0]) fails :unknown_slot(Placement { course: 0, slot: -1 })
  expect graph.score(Period { ..period, slot_count: 1 << 32 }, [0, 0]) fails :too_many_slots
}

test "a new Timetable refuses what score does" {
  graph = Graph.new(2, enroll([[0, 1]]))
  period = Period { slot_count: 3, penalties: [1] }
  expect Timetable.new(graph, period, [0]) fails :wrong_size(2)
  expect Timetable.new(graph, period, [0, 3]) fails :unknown_slot(Placement { course: 1, slot: 3 })
}

test "a giant course's price counts the links that other courses store" {
  graph = Graph.new(101, enroll(List.filled_by(100, student => [0, student + 1])))
  period = Period { slot_count: 3, penalties: [10, 1] }
  var timetable = Timetable.new(graph, period, List.filled(101, 0))
  expect timetable.score == 1000
  expect timetable.price_move(0, 0) == 0
  expect timetable.price_move(0, 1) == -900 and timetable.price_move(0, 2) == -1000

  timetable.move_exam(7, 2)
  expect timetable.slot_of(7) == 2 and timetable.price_move(0, 2) == -980
}

test "after any moves, every move's price is the difference between two full scores" (
  school: SmallSchool,
  penalties: List<u32>,
  start: SmallTimetable,
  moves: List<(SmallCourse, SmallSlot)>,
) {
  enrollments = small_enrollments(school)
  graph = Graph.new(small_course_count, enrollments)
  period = Period { slot_count: small_slot_count, penalties }
  var slots = start.map(slot => Int(slot))
  var timetable = Timetable.new(graph, period, slots)
  for (course, to) in moves {
    timetable.move_exam(course, to)
    slots[course] = to
    expect timetable.slots() == slots
    expect timetable.score == plain_score(enrollments, penalties, slots)
  }

  for course in 0..small_course_count {
    for to in 0..small_slot_count {
      var moved = copy slots
      moved[course] = to
      change = graph.score(period, moved) - graph.score(period, slots)
      expect timetable.price_move(course, to) == change
    }
  }
}

test "prices stay right through a run of moves on a made-up campus" (seed: Int) {
  campus = Campus { course_count: 60, student_count: 150, department_size: 10 }
  enrollments = made_up.enrollments(campus, seed)
  graph = Graph.new(campus.course_count, enrollments)
  period = Period { slot_count: 20, penalties: [1000, 16, 8, 0, 2, 1] }
  var rng = random.new(seed)
  var timetable = Timetable.new(graph, period, List.filled_by(60, _ => rng.below(20)))
  for _ in 0..100 {
    (course, to) = (rng.below(60), rng.below(20))
    predicted = graph.score(period, timetable.slots()) + timetable.price_move(course, to)
    timetable.move_exam(course, to)
    expect graph.score(period, timetable.slots()) == predicted
  }

  expect timetable.score == plain_score(enrollments, period.penalties, timetable.slots())
}

test "a refusal says what's wrong with the timetable" {
  expect "{BadTimetable.wrong_size(2)}" == "a timetable needs one slot for each of 2 courses"
  misplaced = BadTimetable.unknown_slot(Placement { course: 1, slot: 3 })
  expect "{misplaced}" == "course 1 is in slot 3, which doesn't exist"
}

// Makes random moves, and compares each price and score with the model's.
fn expect_right_prices(course_count: Size, enrollments: [Enrollment], period: Period, seed: Int) {
  graph = Graph.new(course_count, enrollments)
  var rng = random.new(seed)
  var slots = List.filled_by(course_count, _ => rng.below(period.slot_count))
  var timetable = Timetable.new(graph, period, slots)
  for _ in 0..4 {
    (course, to) = (enrollments[rng.below(enrollments.size)].course, rng.below(period.slot_count))
    predicted = timetable.score + timetable.price_move(course, to)
    timetable.move_exam(course, to)
    slots[course] = to
    expect predicted == plain_score(enrollments, period.penalties, slots)
    expect predicted == graph.score(period, slots)
  }
}

test "prices are right on both sides of what fits in a vector" {
  penalties: List<u32> = match each(0..5) {
    0 => [9, 8, 7, 6, 5, 4, 3, 2]
    1 => [9, 8, 7, 6, 5, 4, 3, 2, 1]
    2 => [32_767, 0, 32_767, 0, 0, 0, 0, 0, 0, 0]
    3 => [32_768, 1]
    else => []
  }

  slot_count = each(1, 2, 8, 9, 16, 17, 40)
  enrollments = enroll(List.filled_by(3, first => List.filled_by(35, i => first * 4 + i)))
  expect_right_prices(45, enrollments, Period { slot_count, penalties }, slot_count)
}

type SmallPenalty = u32 where it < 1 << 15
type FewSlots = Int where 1 <= it <= 24

test "prices are right for any penalties that fit in a vector" (
  penalties: [SmallPenalty; 8],
  slot_count: FewSlots,
  seed: Int,
) {
  enrollments = made_up.enrollments(Campus { course_count: 40, student_count: 80 }, seed)
  period = Period { slot_count, penalties: penalties.map(penalty => u32(penalty)) }
  expect_right_prices(40, enrollments, period, seed)
}

test "prices are right where a course's number doesn't fit in 16 bits" {
  course_count = each(65_536, 65_537)
  enrollments = enroll([[0, 1, course_count - 1], [1, course_count - 1, course_count - 2]])
  expect_right_prices(course_count, enrollments, Period { slot_count: 2, penalties: [10, 1] }, 1)
}

test "a score that's worked out in several shares counts every link" {
  penalty: u32 = each(1000, 100_000)
  graph = Graph.new(300, enroll([List.filled_by(300, course => course)]))
  slots = List.filled_by(300, course => course % 2)
  expect graph.score(Period { slot_count: 2, penalties: [penalty, 1] }, slots)
    == 150 * 149 * Int(penalty) + 150 * 150
}

// A score that has to be worked out in a megabyte, so that a test can't fill the machine's memory.
fn score_in_little_memory(graph: Graph, period: Period, slots: [Int]) -> Int {
  tasks.isolated(limits: tasks.Limits { memory: 1 << 20 }, () => graph.score(period, slots))
}

test "two exams can be scored in the longest period that's allowed" {
  graph = Graph.new(2, enroll([[0, 1]]))
  period = Period { slot_count: 0xffff_ffff, penalties: [1000, 10] }
  expect score_in_little_memory(graph, period, [0xffff_fffd, 0xffff_fffe]) == 10
  expect score_in_little_memory(graph, period, [0, 0xffff_fffe]) == 0
}

// The exams are in two runs of slots, which may be anywhere in a period of any length.
test "a score is right, and takes little memory, however many slots are unused" (
  school: SmallSchool,
  penalties: List<u32>,
  places: [(Bool, SmallSlot); small_course_count],
  unused: [u32; 3],
) {
  (before, between, after) = (unused[0] / 4, unused[1] / 4, unused[2] / 4)
  second_run = before + small_slot_count + between
  period = Period { slot_count: second_run + small_slot_count + after, penalties }
  slots = places.map(((is_late, slot)) => slot + if is_late { second_run } else { before })
  enrollments = small_enrollments(school)
  graph = Graph.new(small_course_count, enrollments)
  expect score_in_little_memory(graph, period, slots) == plain_score(enrollments, penalties, slots)
}

test "prices are right on both sides of the longest period whose gaps are all in one table" {
  slot_count = each(4095, 4096, 4097, 10_000)
  reach = each(0, 9, 4096, 4097, 10_001)
  period = Period { slot_count, penalties: List.filled_by(reach, gap => u32(100_000 - gap)) }
  enrollments = enroll([List.filled_by(20, course => course)])
  expect_right_prices(20, enrollments, period, reach)

  ends = List.filled_by(20, course => course % 2 * (slot_count - 1))
  expect Graph.new(20, enrollments).score(period, ends)
    == plain_score(enrollments, period.penalties, ends)
}
