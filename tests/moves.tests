import clashes { Enrollment, Graph, Period, Timetable }
import random
import sim
import clashes/made_up { Campus }
import ./helpers { course_2_late, enroll, few_seats, five_slots, four_courses, panics, with_seats }
import ./plain { plain_moved, plain_score }
import ./small_cases {
  SmallCase, SmallCourse, SmallSchool, SmallSlot, SmallTimetable, small_course_count,
  small_enrollments, small_slot_count,
}

test "a giant course's price counts the links that other courses store" {
  graph = Graph.new(101, enroll(List.filled_by(100, student => [0, student + 1])))
  period = Period { slot_count: 3, penalties: [10, 1] }
  var timetable = Timetable.new(graph, period, List.filled(101, 0))
  expect timetable.score == 1000
  expect timetable.price_move(0, 0) == 0
  expect timetable.price_move(0, 1) == -900 and timetable.price_move(0, 2) == -1000

  timetable.move_exam(7, 2)
  expect timetable.slot_of(7) == 2 and timetable.price_move(0, 2) == -980
}

test "a move in a copy of a timetable leaves the first as it was" {
  graph = four_courses()
  first = Timetable.new(graph, five_slots, [0, 0, 1, 3])
  var second = copy first
  second.move_exam(1, 4)
  expect second.score == 10
  expect first.slots() == [0, 0, 1, 3] and first.score == 2020 and first.price_move(1, 4) == -2010
}

test "prices and the running score count seats" {
  graph = four_courses()
  var timetable = Timetable.new_under(graph, five_slots, few_seats, [0, 0, 1, 3])
  expect timetable.score == 2320
  expect List.filled_by(5, to => timetable.price_move(1, to)) == [0, -990, -2000, -2010, -2110]

  timetable.move_exam(1, 4)
  expect timetable.score == 210
  expect graph.score_under(five_slots, few_seats, timetable.slots()) == 210
}

test "a large class can pay the largest seat penalty" {
  graph = Graph.new(1, List.filled_by(70_000, student => Enrollment { student, course: 0 }))
  period = Period { ..five_slots, slot_count: 2 }
  conditions = with_seats([0, 69_999], 4_294_967_295)
  expect graph.score_under(period, conditions, [0]) == 300_647_710_650_000
  expect Timetable.new_under(graph, period, conditions, [0]).price_move(0, 1)
    == -300_643_415_682_705
}

test "pricing or making a move to a slot that the exam may not take panics" {
  graph = four_courses()
  start = Timetable.new_under(graph, five_slots, course_2_late, [1, 1, 3, 1])
  slot = each(-1, 0, 1, 2, 3, 4, 5)
  is_barred = not [3, 4].has(slot)
  sim.allow_panics(2)
  expect panics(() => { _ = start.price_move(2, slot) }) == is_barred
  expect is_barred == panics(() => {
    var timetable = copy start
    timetable.move_exam(2, slot)
  })
}

test "asking for the slot of a course that doesn't exist panics" {
  graph = four_courses()
  timetable = Timetable.new(graph, five_slots, [0, 0, 1, 3])
  sim.allow_panics(1)
  expect panics(() => { _ = timetable.slot_of(4) })
}

test "after any moves, every move's price is the difference between two full scores" (
  school: SmallSchool,
  penalties: List<u32>,
  start: SmallTimetable,
  moves: List<(SmallCourse, SmallSlot)>,
) {
  enrollments = small_enrollments(school)
  graph = Graph.new(small_course_count, enrollments)
  period = Period { slot_count: small_slot_count, penalties }
  var slots = start.map(slot => Int(slot))
  var timetable = Timetable.new(graph, period, slots)
  for (course, to) in moves {
    timetable.move_exam(course, to)
    slots[course] = to
    expect timetable.slots() == slots
    expect timetable.score == plain_score(enrollments, penalties, slots)
  }

  for course in 0..small_course_count {
    for to in 0..small_slot_count {
      var moved = copy slots
      moved[course] = to
      change = graph.score(period, moved) - graph.score(period, slots)
      expect timetable.price_move(course, to) == change
    }
  }
}

test "under any conditions, every price is the difference between the model's two scores" (
  case: SmallCase,
) {
  case.after_changes((timetable, slots) => {
    for course in 0..small_course_count {
      for to in case.choices(course) {
        expect timetable.price_move(course, to)
          == case.score(plain_moved(slots, course, to)) - timetable.score
      }
    }
  })
}

test "prices stay right through a run of moves on a made-up campus" (seed: Int) {
  campus = Campus { course_count: 60, student_count: 150, department_size: 10 }
  enrollments = made_up.enrollments(campus, seed)
  graph = Graph.new(campus.course_count, enrollments)
  period = Period { slot_count: 20, penalties: [1000, 16, 8, 0, 2, 1] }
  var rng = random.new(seed)
  var timetable = Timetable.new(graph, period, List.filled_by(60, _ => rng.below(20)))
  for _ in 0..100 {
    (course, to) = (rng.below(60), rng.below(20))
    predicted = graph.score(period, timetable.slots()) + timetable.price_move(course, to)
    timetable.move_exam(course, to)
    expect graph.score(period, timetable.slots()) == predicted
  }

  expect timetable.score == plain_score(enrollments, period.penalties, timetable.slots())
}

// Makes random moves, and compares each price and score with the model's.
fn expect_right_prices(course_count: Size, enrollments: [Enrollment], period: Period, seed: Int) {
  graph = Graph.new(course_count, enrollments)
  var rng = random.new(seed)
  var slots = List.filled_by(course_count, _ => rng.below(period.slot_count))
  var timetable = Timetable.new(graph, period, slots)
  for _ in 0..4 {
    (course, to) = (enrollments[rng.below(enrollments.size)].course, rng.below(period.slot_count))
    predicted = timetable.score + timetable.price_move(course, to)
    timetable.move_exam(course, to)
    slots[course] = to
    expect predicted == plain_score(enrollments, period.penalties, slots)
    expect predicted == graph.score(period, slots)
  }
}

test "prices are right on both sides of what fits in a vector" {
  penalties: List<u32> = match each(0..5) {
    0 => [9, 8, 7, 6, 5, 4, 3, 2]
    1 => [9, 8, 7, 6, 5, 4, 3, 2, 1]
    2 => [32_767, 0, 32_767, 0, 0, 0, 0, 0, 0, 0]
    3 => [32_768, 1]
    else => []
  }

  slot_count = each(1, 2, 8, 9, 16, 17, 40)
  enrollments = enroll(List.filled_by(3, first => List.filled_by(35, i => first * 4 + i)))
  expect_right_prices(45, enrollments, Period { slot_count, penalties }, slot_count)
}

type SmallPenalty = u32 where it < 1 << 15
type FewSlots = Int where 1 <= it <= 24

test "prices are right for any penalties that fit in a vector" (
  penalties: [SmallPenalty; 8],
  slot_count: FewSlots,
  seed: Int,
) {
  enrollments = made_up.enrollments(Campus { course_count: 40, student_count: 80 }, seed)
  period = Period { slot_count, penalties: penalties.map(penalty => u32(penalty)) }
  expect_right_prices(40, enrollments, period, seed)
}

test "prices are right where a course's number doesn't fit in 16 bits" {
  course_count = each(65_536, 65_537)
  enrollments = enroll([[0, 1, course_count - 1], [1, course_count - 1, course_count - 2]])
  expect_right_prices(course_count, enrollments, Period { slot_count: 2, penalties: [10, 1] }, 1)
}

test "prices are right on both sides of the longest period whose gaps are all in one table" {
  slot_count = each(4095, 4096, 4097, 10_000)
  reach = each(0, 9, 4096, 4097, 10_001)
  period = Period { slot_count, penalties: List.filled_by(reach, gap => u32(100_000 - gap)) }
  enrollments = enroll([List.filled_by(20, course => course)])
  expect_right_prices(20, enrollments, period, reach)

  ends = List.filled_by(20, course => course % 2 * (slot_count - 1))
  expect Graph.new(20, enrollments).score(period, ends)
    == plain_score(enrollments, period.penalties, ends)
}
