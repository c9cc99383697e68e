import clashes {
  BadConditions, BadTimetable, Conditions, Graph, Period, Placement, Seats, Timetable,
}
import ./helpers { course_2_late, enroll, five_slots, four_courses, permit, with_seats }
import ./plain { plain_choices, plain_may_take }
import ./small_cases { SmallBars, SmallSlot, small_course_count, small_slot_count }

test "a timetable has to put each course in a slot of the period" {
  graph = Graph.new(2, enroll([[0, 1]]))
  period = Period { slot_count: 3, penalties: [1] }
  expect graph.score(period, [0]) fails :wrong_size(2)
  expect graph.score(period, [0, 1, 2]) fails :wrong_size(2)
  expect graph.score(period, [0, 3]) fails :unknown_slot(Placement { course: 1, slot: 3 })
  expect graph.score(period, [-1, 0]) fails :unknown_slot(Placement { course: 0, slot: -1 })
  expect graph.score(Period { ..period, slot_count: 1 << 32 }, [0, 0]) fails :too_many_slots
}

test "a new Timetable refuses what score does" {
  graph = Graph.new(2, enroll([[0, 1]]))
  period = Period { slot_count: 3, penalties: [1] }
  expect Timetable.new(graph, period, [0]) fails :wrong_size(2)
  expect Timetable.new(graph, period, [0, 3]) fails :unknown_slot(Placement { course: 1, slot: 3 })
}

test "too many slots are reported before a timetable of the wrong size" {
  period = Period { ..five_slots, slot_count: 1 << 32 }
  expect four_courses().score(period, [0]) fails BadTimetable(e)
    and "{e}" == "there are more than 4294967295 slots"
}

test "a refusal says what's wrong with the timetable" {
  expect "{BadTimetable.wrong_size(2)}" == "a timetable needs one slot for each of 2 courses"
  misplaced = BadTimetable.unknown_slot(Placement { course: 1, slot: 3 })
  expect "{misplaced}" == "course 1 is in slot 3, which doesn't exist"
  expect "{BadTimetable.penalties_too_large}"
    == "with these penalties, a score might not fit in 64 bits"
}

// This stops building if Period gets another field, or if either call can fail in another way.
test "a program that gives no conditions can name every field and every failure" {
  Period { slot_count, penalties } = five_slots
  graph = four_courses()
  score = {
    _ = Timetable.new(graph, Period { slot_count, penalties }, [0, 0, 1, 3])
    graph.score(five_slots, [0, 0, 1, 3])
  } catch e {
    match e {
      :wrong_size(_) | :unknown_slot(_) | :too_many_slots | :penalties_too_large => -1
    }
  }

  expect score == 2020
}

fn expect_refusal(conditions: Conditions, reason: BadConditions) {
  graph = four_courses()
  expect graph.starting_slots(five_slots, conditions) fails BadConditions(e) and e == reason
  expect_refused_slots(graph, conditions, [0, 0, 1, 3], reason)
}

fn expect_refused_slots(graph: Graph, conditions: Conditions, slots: [Int], reason: BadConditions) {
  expect graph.score_under(five_slots, conditions, slots) fails BadConditions(e) and e == reason
  expect Timetable.new_under(graph, five_slots, conditions, slots) fails BadConditions(f)
    and f == reason
}

fn barred(course: Int, slot: Int) -> BadConditions { :barred_slot(Placement { course, slot }) }

test "seats have to be one number for each slot" {
  expect_refusal(with_seats(List.filled(each(0, 4, 6), u32(1)), 100), :wrong_seats_size(5))
}

test "a condition has to name courses and slots that exist" {
  slot = each(5, -1, 1 << 32)
  expect_refusal(Conditions { closed: [1, slot] }, :no_such_slot(slot))
  expect_refusal(Conditions { permitted: [permit(0, [1, slot])] }, :no_such_slot(slot))

  course = each(4, -1)
  expect_refusal(Conditions { permitted: [permit(course, [0])] }, :no_such_course(course))
  expect_refusal(
    Conditions { permitted: [permit(0, []), permit(course, [])] },
    :no_such_course(course),
  )
}

test "the lowest course with nowhere to go is named" {
  expect_refusal(Conditions { permitted: [permit(3, [])] }, :nowhere_to_go(3))
  expect_refusal(Conditions { closed: [0], permitted: [permit(3, [0])] }, :nowhere_to_go(3))
  expect_refusal(
    Conditions { permitted: [permit(3, []), permit(1, [2]), permit(1, [4])] },
    :nowhere_to_go(1),
  )
  expect_refusal(
    Conditions { closed: [4, 3, 2, 1, 0], permitted: [permit(3, [])] },
    :nowhere_to_go(0),
  )
}

test "the lowest exam in a slot that it may not take is named" {
  expect_refused_slots(four_courses(), course_2_late, [0, 0, 1, 3], barred(0, 0))
  expect_refused_slots(four_courses(), course_2_late, [1, 1, 2, 0], barred(2, 2))
}

test "a closed slot is closed to an exam with no students, and still counts in gaps" {
  graph = Graph.new(3, enroll([[0, 1]]))
  conditions = Conditions { closed: [1] }
  expect_refused_slots(graph, conditions, [0, 2, 1], barred(2, 1))
  expect graph.score_under(five_slots, conditions, [0, 2, 0]) == 0
}

test "any small timetable is refused just when the model says" (
  bars: SmallBars,
  timetable: [SmallSlot; small_course_count],
) {
  graph = Graph.new(small_course_count, [])
  conditions = bars.conditions()
  slots = timetable.map(slot => Int(slot))
  courses = List.filled_by(small_course_count, course => course)
  if courses.find_where(c => plain_choices(conditions, small_slot_count, c).is_empty())
      is some(stuck) {
    expect_refused_slots(graph, conditions, slots, :nowhere_to_go(stuck))
  } else if courses.find_where(c => not plain_may_take(conditions, c, slots[c])) is some(course) {
    expect_refused_slots(graph, conditions, slots, barred(course, slots[course]))
  } else {
    expect graph.score_under(five_slots, conditions, slots) == 0
    expect Timetable.new_under(graph, five_slots, conditions, slots).slots() == slots
  }
}

test "the conditions' faults are reported in order, and before the timetable's" {
  stranded = Conditions { permitted: [permit(3, [])] }
  unknown = Conditions { ..stranded, closed: [5] }
  short = Conditions { ..unknown, seats: Seats { per_slot: [1], penalty: 0 } }
  expect_refusal(short, :wrong_seats_size(5))
  expect_refusal(unknown, :no_such_slot(5))
  expect_refused_slots(four_courses(), stranded, [9], :nowhere_to_go(3))
}

test "a timetable's own faults come before a slot that it may not take" {
  graph = four_courses()
  expect graph.score_under(five_slots, course_2_late, [0, 0, 0]) fails BadTimetable.wrong_size(4)
  expect graph.score_under(five_slots, course_2_late, [0, 0, 5, 0]) fails BadTimetable.unknown_slot(
    Placement { course: 2, slot: 5 }
  )

  no_slots = Period { slot_count: 0, penalties: [] }
  expect graph.score_under(no_slots, Conditions {}, [0, 0, 0, 0]) fails BadTimetable.unknown_slot(
    Placement { course: 0, slot: 0 }
  )
}

test "a refusal says what's wrong with the conditions" {
  expect "{BadConditions.wrong_seats_size(5)}" == "seats need one number for each of 5 slots"
  expect "{BadConditions.no_such_course(4)}" == "a condition names course 4, which doesn't exist"
  expect "{BadConditions.no_such_slot(5)}" == "a condition names slot 5, which doesn't exist"
  expect "{BadConditions.nowhere_to_go(3)}" == "course 3 has no slot that it may take"
  expect "{barred(2, 0)}" == "course 2 is in slot 0, which it may not take"
}
