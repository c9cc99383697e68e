import clashes {
  BadConditions, BadTimetable, BestSlot, Conditions, Enrollment, Graph, Overfull, Period, Placement,
  Seats, Timetable,
}
import random
import sim
import tasks
import ./helpers { enroll, few_seats, five_slots, four_courses, panics, permit, with_seats }
import ./plain { plain_choices, plain_headcount, plain_may_take, plain_moved }
import ./small_cases {
  SmallBars, SmallCase, SmallSchool, SmallSlot, small_course_count, small_enrollments,
  small_slot_count,
}

// Course 2 may take only slots 3 and 4.
const course_2_late = Conditions {
  closed: [0],
  permitted: [permit(2, [4, 0, 2, 3, 4]), permit(2, [0, 1, 3, 4])],
}

test "a starting timetable has each exam in the lowest slot that it may take" {
  graph = four_courses()
  expect graph.starting_slots(five_slots) == [0, 0, 0, 0]
  expect graph.starting_slots(five_slots, course_2_late) == [1, 1, 3, 1]
  expect graph.score_under(five_slots, course_2_late, [1, 1, 3, 1]) == 2000
}

test "any small starting timetable, or its refusal, agrees with the model" (bars: SmallBars) {
  graph = Graph.new(small_course_count, [])
  conditions = bars.conditions()
  choices = List.filled_by(
    small_course_count,
    course => plain_choices(conditions, small_slot_count, course),
  )
  if choices.find_where(slots => slots.is_empty()) is some(lowest) {
    expect graph.starting_slots(five_slots, conditions) fails BadConditions.nowhere_to_go(course)
      and course == lowest
  } else {
    expect graph.starting_slots(five_slots, conditions) == choices.map(slots => slots[0])
  }
}

fn expect_refusal(conditions: Conditions, reason: BadConditions) {
  graph = four_courses()
  expect graph.starting_slots(five_slots, conditions) fails BadConditions(e) and e == reason
  expect_refused_slots(graph, conditions, [0, 0, 1, 3], reason)
}

fn expect_refused_slots(graph: Graph, conditions: Conditions, slots: [Int], reason: BadConditions) {
  expect graph.score_under(five_slots, conditions, slots) fails BadConditions(e) and e == reason
  expect Timetable.new_under(graph, five_slots, conditions, slots) fails BadConditions(f)
    and f == reason
}

fn barred(course: Int, slot: Int) -> BadConditions { :barred_slot(Placement { course, slot }) }

test "the lowest exam in a slot that it may not take is named" {
  expect_refused_slots(four_courses(), course_2_late, [0, 0, 1, 3], barred(0, 0))
  expect_refused_slots(four_courses(), course_2_late, [1, 1, 2, 0], barred(2, 2))
}

test "a closed slot is closed to an exam with no students, and still counts in gaps" {
  graph = Graph.new(3, enroll([[0, 1]]))
  conditions = Conditions { closed: [1] }
  expect_refused_slots(graph, conditions, [0, 2, 1], barred(2, 1))
  expect graph.score_under(five_slots, conditions, [0, 2, 0]) == 0
}

test "any small timetable is refused just when the model says" (
  bars: SmallBars,
  timetable: [SmallSlot; small_course_count],
) {
  graph = Graph.new(small_course_count, [])
  conditions = bars.conditions()
  slots = timetable.map(slot => Int(slot))
  courses = List.filled_by(small_course_count, course => course)
  if courses.find_where(c => plain_choices(conditions, small_slot_count, c).is_empty())
      is some(stuck) {
    expect_refused_slots(graph, conditions, slots, :nowhere_to_go(stuck))
  } else if courses.find_where(c => not plain_may_take(conditions, c, slots[c])) is some(course) {
    expect_refused_slots(graph, conditions, slots, barred(course, slots[course]))
  } else {
    expect graph.score_under(five_slots, conditions, slots) == 0
    expect Timetable.new_under(graph, five_slots, conditions, slots).slots() == slots
  }
}

test "an exam may take just the slots that the model says" (bars: SmallBars) {
  graph = Graph.new(small_course_count, [])
  conditions = bars.conditions()
  start = graph.starting_slots(five_slots, conditions) catch BadConditions.nowhere_to_go(_) {
    return
  }

  timetable = Timetable.new_under(graph, five_slots, conditions, start)
  for course in 0..small_course_count {
    for slot in 0..5 {
      expect timetable.may_take(course, slot) == plain_may_take(conditions, course, slot)
    }
  }
}

test "pricing or making a move to a slot that the exam may not take panics" {
  graph = four_courses()
  start = Timetable.new_under(graph, five_slots, course_2_late, [1, 1, 3, 1])
  slot = each(-1, 0, 1, 2, 3, 4, 5)
  is_barred = not [3, 4].has(slot)
  sim.allow_panics(2)
  expect panics(() => { _ = start.price_move(2, slot) }) == is_barred
  expect is_barred == panics(() => {
    var timetable = copy start
    timetable.move_exam(2, slot)
  })
}

test "asking about a slot panics only if it doesn't exist" {
  graph = four_courses()
  timetable = Timetable.new_under(graph, five_slots, course_2_late, [1, 1, 3, 1])
  slot = each(-1, 0, 1, 2, 3, 4, 5)
  sim.allow_panics(1)
  expect panics(() => { _ = timetable.may_take(2, slot) }) == [-1, 5].has(slot)
}

test "a timetable's own faults come before a slot that it may not take" {
  graph = four_courses()
  expect graph.score_under(five_slots, course_2_late, [0, 0, 0]) fails BadTimetable.wrong_size(4)
  expect graph.score_under(five_slots, course_2_late, [0, 0, 5, 0]) fails BadTimetable.unknown_slot(
    Placement { course: 2, slot: 5 }
  )

  no_slots = Period { slot_count: 0, penalties: [] }
  expect graph.score_under(no_slots, Conditions {}, [0, 0, 0, 0]) fails BadTimetable.unknown_slot(
    Placement { course: 0, slot: 0 }
  )
}

// This stops building if Period gets another field, or if either call can fail in another way.
test "a program that gives no conditions can name every field and every failure" {
  Period { slot_count, penalties } = five_slots
  graph = four_courses()
  score = {
    _ = Timetable.new(graph, Period { slot_count, penalties }, [0, 0, 1, 3])
    graph.score(five_slots, [0, 0, 1, 3])
  } catch e {
    match e {
      :wrong_size(_) | :unknown_slot(_) | :too_many_slots | :penalties_too_large => -1
    }
  }

  expect score == 2020
}

test "a condition has to name courses and slots that exist" {
  slot = each(5, -1, 1 << 32)
  expect_refusal(Conditions { closed: [1, slot] }, :no_such_slot(slot))
  expect_refusal(Conditions { permitted: [permit(0, [1, slot])] }, :no_such_slot(slot))

  course = each(4, -1)
  expect_refusal(Conditions { permitted: [permit(course, [0])] }, :no_such_course(course))
  expect_refusal(
    Conditions { permitted: [permit(0, []), permit(course, [])] },
    :no_such_course(course),
  )
}

test "the lowest course with nowhere to go is named" {
  expect_refusal(Conditions { permitted: [permit(3, [])] }, :nowhere_to_go(3))
  expect_refusal(Conditions { closed: [0], permitted: [permit(3, [0])] }, :nowhere_to_go(3))
  expect_refusal(
    Conditions { permitted: [permit(3, []), permit(1, [2]), permit(1, [4])] },
    :nowhere_to_go(1),
  )
  expect_refusal(
    Conditions { closed: [4, 3, 2, 1, 0], permitted: [permit(3, [])] },
    :nowhere_to_go(0),
  )
}

test "a starting timetable needs a slot if there's a course, and no more slots than are allowed" {
  no_slots = Period { slot_count: 0, penalties: [] }
  expect Graph.new(0, []).starting_slots(no_slots) == []
  expect four_courses().starting_slots(no_slots) fails BadConditions.nowhere_to_go(0)
  expect four_courses()
    .starting_slots(Period { ..no_slots, slot_count: 1 << 32 }) fails BadTimetable.too_many_slots
}

test "conditions on the longest period take little time and memory" {
  graph = four_courses()
  period = Period { ..five_slots, slot_count: 4_294_967_295 }
  conditions = Conditions { closed: [2], permitted: [permit(3, [4_294_967_294])] }
  limits = tasks.Limits { memory: 1 << 20, cpu: :total(1s) }
  slots = tasks.isolated(limits: limits, () => graph.starting_slots(period, conditions))
  expect slots == [0, 0, 0, 4_294_967_294]
  expect tasks.isolated(limits: limits, () => graph.score_under(period, conditions, slots)) == 4000
}

test "each head over a slot's seats pays the seat penalty" {
  graph = each(four_courses(), Graph.new(4, enroll([[0, 1, 2], [0, 1], [2, 3]]).repeat(2)))
  expect graph.score_under(five_slots, Conditions {}, [0, 0, 1, 3]) == 2020
  expect graph.score_under(five_slots, few_seats, [0, 0, 1, 3]) == 2320
  expect graph.score_under(five_slots, with_seats([1, 2, 0, 1, 1], 0), [0, 0, 1, 3]) == 2020
}

test "prices and the running score count seats" {
  graph = four_courses()
  var timetable = Timetable.new_under(graph, five_slots, few_seats, [0, 0, 1, 3])
  expect timetable.score == 2320
  expect List.filled_by(5, to => timetable.price_move(1, to)) == [0, -990, -2000, -2010, -2110]

  timetable.move_exam(1, 4)
  expect timetable.score == 210
  expect graph.score_under(five_slots, few_seats, timetable.slots()) == 210
}

fn over(slot: Int, heads_over: Int) -> Overfull { Overfull { slot, heads_over } }

test "a timetable gives its headcounts and its overfull slots, whatever the seat penalty" {
  graph = each(four_courses(), Graph.new(4, enroll([[0, 1, 2], [0, 1], [2, 3]]).repeat(2)))
  conditions = with_seats([1, 2, 0, 1, 1], each(100, 0))
  var timetable = Timetable.new_under(graph, five_slots, conditions, [0, 0, 1, 3])
  expect List.filled_by(5, slot => timetable.headcount(slot)) == [4, 2, 0, 1, 0]
  expect timetable.overfull_slots() == [over(0, 3)]

  timetable.move_exam(1, 4)
  expect timetable.overfull_slots() == [over(0, 1), over(4, 1)]
}

test "with no seats there are headcounts, but no slot is overfull" {
  graph = four_courses()
  timetable = Timetable.new(graph, five_slots, [0, 0, 1, 3])
  expect List.filled_by(5, slot => timetable.headcount(slot)) == [4, 2, 0, 1, 0]
  expect timetable.overfull_slots() == []
}

test "seats have to be one number for each slot" {
  expect_refusal(with_seats(List.filled(each(0, 4, 6), u32(1)), 100), :wrong_seats_size(5))
}

test "the conditions' faults are reported in order, and before the timetable's" {
  stranded = Conditions { permitted: [permit(3, [])] }
  unknown = Conditions { ..stranded, closed: [5] }
  short = Conditions { ..unknown, seats: Seats { per_slot: [1], penalty: 0 } }
  expect_refusal(short, :wrong_seats_size(5))
  expect_refusal(unknown, :no_such_slot(5))
  expect_refused_slots(four_courses(), stranded, [9], :nowhere_to_go(3))
}

test "a large class can pay the largest seat penalty" {
  graph = Graph.new(1, List.filled_by(70_000, student => Enrollment { student, course: 0 }))
  period = Period { ..five_slots, slot_count: 2 }
  conditions = with_seats([0, 69_999], 4_294_967_295)
  expect graph.score_under(period, conditions, [0]) == 300_647_710_650_000
  expect Timetable.new_under(graph, period, conditions, [0]).price_move(0, 1)
    == -300_643_415_682_705
}

test "under any conditions, every price is the difference between the model's two scores" (
  case: SmallCase,
) {
  case.after_changes((timetable, slots) => {
    for course in 0..small_course_count {
      for to in case.choices(course) {
        expect timetable.price_move(course, to)
          == case.score(plain_moved(slots, course, to)) - timetable.score
      }
    }
  })
}

test "under any conditions, the headcounts and overfull slots are the model's" (case: SmallCase) {
  case.after_changes((timetable, slots) => {
    var overfull = List<Overfull>()
    for slot in 0..5 {
      headcount = plain_headcount(small_enrollments(case.school), slots, slot)
      expect timetable.headcount(slot) == headcount
      if case.conditions().seats is some(seats) and headcount > seats.per_slot[slot] {
        overfull.push(over(slot, headcount - seats.per_slot[slot]))
      }
    }

    expect timetable.overfull_slots() == overfull
  })
}

test "the best slot is the cheapest that the exam may take" {
  graph = four_courses()
  seated = Timetable.new_under(graph, five_slots, few_seats, [0, 0, 1, 3])
  expect seated.best_slot(1) == BestSlot { slot: 4, price: -2110 }

  conditions = Conditions { closed: [4], permitted: [permit(1, [0, 2, 4])] }
  limited = Timetable.new_under(graph, five_slots, conditions, [0, 0, 1, 3])
  expect limited.best_slot(1) == BestSlot { slot: 2, price: -2000 }
}

test "a tie for the best slot goes to the slot that the exam is in, and else to the lowest" {
  graph = four_courses()
  expect Timetable.new(graph, five_slots, [0, 0, 1, 3]).best_slot(1)
    == BestSlot { slot: 3, price: -2010 }
  expect Timetable.new(graph, five_slots, [0, 4, 1, 3]).best_slot(1)
    == BestSlot { slot: 4, price: 0 }
}

test "the best slot is found under a list of penalties that's too long for a vector" {
  graph = Graph.new(2, enroll([[0, 1]]))
  period = Period { slot_count: 30, penalties: List.filled_by(10, gap => u32(10 - gap)) }
  open = Timetable.new(graph, period, [12, 15])
  expect open.score == 7 and open.best_slot(0) == BestSlot { slot: 0, price: -7 }

  closed = Conditions { closed: [0, 1, 2, 3, 4, 5] }
  late = Timetable.new_under(graph, period, closed, [12, 15])
  expect late.best_slot(0) == BestSlot { slot: 25, price: -7 }

  seats = Seats {
    per_slot: List.filled_by(30, slot => u32(if slot < 25 { 1 } else { 0 })),
    penalty: 100,
  }

  seated = Timetable.new_under(graph, period, Conditions { ..closed, seats }, [12, 15])
  expect seated.score == 7 and seated.best_slot(0) == BestSlot { slot: 6, price: -6 }
  expect seated.price_move(0, 24) == -6
}

test "under any conditions, each exam's best slot is the model's" (case: SmallCase) {
  case.after_changes((timetable, slots) => {
    for course in 0..small_course_count {
      ranked = case.choices(course).map(to => {
        (case.score(plain_moved(slots, course, to)), to != slots[course], to)
      })

      (score, _, slot) = ranked.sorted()[0]
      expect timetable.best_slot(course) == BestSlot { slot, price: score - timetable.score }
    }
  })
}

test "a refusal says what's wrong with the conditions" {
  expect "{BadConditions.wrong_seats_size(5)}" == "seats need one number for each of 5 slots"
  expect "{BadConditions.no_such_course(4)}" == "a condition names course 4, which doesn't exist"
  expect "{BadConditions.no_such_slot(5)}" == "a condition names slot 5, which doesn't exist"
  expect "{BadConditions.nowhere_to_go(3)}" == "course 3 has no slot that it may take"
  expect "{barred(2, 0)}" == "course 2 is in slot 0, which it may not take"
}

// Periods and lists of penalties of any length, though an exam has far fewer clashes than slots.
test "in a long period too, the best slot is the first of the cheapest that the exam may take" (
  school: SmallSchool,
  seed: Int,
) {
  set_time_limit(120s)
  var rng = random.new(seed)
  slot_count = if rng.chance(0.9) { rng.between(20, 200) } else { rng.between(4000, 9000) }
  all = List.filled_by(slot_count, slot => slot)
  most = if rng.chance(0.5) { 3 } else { 0xffff_ffff }
  penalties = List.filled_by(rng.below(220), _ => u32(rng.between(0, most)))
  slots = List.filled_by(small_course_count, _ => rng.below(slot_count))
  seats = Seats { per_slot: all.map(_ => u32(rng.below(4))), penalty: u32(rng.below(3)) }
  conditions = Conditions {
    seats: if rng.chance(0.5) { seats } else { none },
    closed: all.filter(slot => rng.chance(0.1) and not slots.has(slot)),
    permitted: [permit(0, all.filter(slot => rng.chance(0.3) or slot == slots[0]))],
  }

  graph = Graph.new(small_course_count, small_enrollments(school))
  timetable = Timetable.new_under(graph, Period { slot_count, penalties }, conditions, slots)
  course = rng.below(small_course_count)
  ranked = all
    .filter(to => timetable.may_take(course, to))
    .map(to => (timetable.price_move(course, to), to != slots[course], to))
  (price, _, slot) = ranked.sorted()[0]
  expect timetable.best_slot(course) == BestSlot { slot, price }
}
