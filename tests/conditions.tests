import clashes { BadConditions, BadTimetable, Conditions, Graph, Period, Timetable }
import sim
import tasks
import ./helpers { course_2_late, five_slots, four_courses, panics, permit }
import ./plain { plain_choices, plain_may_take }
import ./small_cases { SmallBars, small_course_count, small_slot_count }

test "a starting timetable has each exam in the lowest slot that it may take" {
  graph = four_courses()
  expect graph.starting_slots(five_slots) == [0, 0, 0, 0]
  expect graph.starting_slots(five_slots, course_2_late) == [1, 1, 3, 1]
  expect graph.score_under(five_slots, course_2_late, [1, 1, 3, 1]) == 2000
}

test "any small starting timetable, or its refusal, agrees with the model" (bars: SmallBars) {
  graph = Graph.new(small_course_count, [])
  conditions = bars.conditions()
  choices = List.filled_by(
    small_course_count,
    course => plain_choices(conditions, small_slot_count, course),
  )
  if choices.find_where(slots => slots.is_empty()) is some(lowest) {
    expect graph.starting_slots(five_slots, conditions) fails BadConditions.nowhere_to_go(course)
      and course == lowest
  } else {
    expect graph.starting_slots(five_slots, conditions) == choices.map(slots => slots[0])
  }
}

test "an exam may take just the slots that the model says" (bars: SmallBars) {
  graph = Graph.new(small_course_count, [])
  conditions = bars.conditions()
  start = graph.starting_slots(five_slots, conditions) catch BadConditions.nowhere_to_go(_) {
    return
  }

  timetable = Timetable.new_under(graph, five_slots, conditions, start)
  for course in 0..small_course_count {
    for slot in 0..5 {
      expect timetable.may_take(course, slot) == plain_may_take(conditions, course, slot)
    }
  }
}

test "asking about a slot panics only if it doesn't exist" {
  graph = four_courses()
  timetable = Timetable.new_under(graph, five_slots, course_2_late, [1, 1, 3, 1])
  slot = each(-1, 0, 1, 2, 3, 4, 5)
  sim.allow_panics(1)
  expect panics(() => { _ = timetable.may_take(2, slot) }) == [-1, 5].has(slot)
}

test "a starting timetable needs a slot if there's a course, and no more slots than are allowed" {
  no_slots = Period { slot_count: 0, penalties: [] }
  expect Graph.new(0, []).starting_slots(no_slots) == []
  expect four_courses().starting_slots(no_slots) fails BadConditions.nowhere_to_go(0)
  expect four_courses()
    .starting_slots(Period { ..no_slots, slot_count: 1 << 32 }) fails BadTimetable.too_many_slots
}

test "conditions on the longest period take little time and memory" {
  graph = four_courses()
  period = Period { ..five_slots, slot_count: 4_294_967_295 }
  conditions = Conditions { closed: [2], permitted: [permit(3, [4_294_967_294])] }
  limits = tasks.Limits { memory: 1 << 20, cpu: :total(1s) }
  slots = tasks.isolated(limits: limits, () => graph.starting_slots(period, conditions))
  expect slots == [0, 0, 0, 4_294_967_294]
  expect tasks.isolated(limits: limits, () => graph.score_under(period, conditions, slots)) == 4000
}
