import clashes { BestSlot, Conditions, Graph, Period, Seats, Timetable }
import random
import sim
import ./helpers { enroll, few_seats, five_slots, four_courses, in_24_slots, panics, permit }
import ./plain { plain_moved }
import ./small_cases { SmallCase, SmallSchool, small_course_count, small_enrollments }

test "the best slot is the cheapest that the exam may take" {
  graph = four_courses()
  seated = Timetable.new_under(graph, five_slots, few_seats, [0, 0, 1, 3])
  expect seated.best_slot(1) == BestSlot { slot: 4, price: -2110 }

  conditions = Conditions { closed: [4], permitted: [permit(1, [0, 2, 4])] }
  limited = Timetable.new_under(graph, five_slots, conditions, [0, 0, 1, 3])
  expect limited.best_slot(1) == BestSlot { slot: 2, price: -2000 }
}

test "a tie for the best slot goes to the slot that the exam is in, and else to the lowest" {
  graph = four_courses()
  expect Timetable.new(graph, five_slots, [0, 0, 1, 3]).best_slot(1)
    == BestSlot { slot: 3, price: -2010 }
  expect Timetable.new(graph, five_slots, [0, 4, 1, 3]).best_slot(1)
    == BestSlot { slot: 4, price: 0 }
}

// This is README.md's example.
test "moving each exam to its best slot, until none moves, gives a good timetable" {
  graph = four_courses()
  var timetable = Timetable.new(graph, five_slots, graph.starting_slots(five_slots))
  expect timetable.slots() == [0, 0, 0, 0] and timetable.score == 5000

  loop {
    before = timetable.slots()
    for course in 0..graph.course_count() {
      timetable.move_exam(course, timetable.best_slot(course).slot)
    }

    if timetable.slots() == before { break }
  }

  expect timetable.slots() == [2, 4, 0, 3] and timetable.score == 0
}

test "the best slot is found under a list of penalties that's too long for a vector" {
  graph = Graph.new(2, enroll([[0, 1]]))
  period = Period { slot_count: 30, penalties: List.filled_by(10, gap => u32(10 - gap)) }
  open = Timetable.new(graph, period, [12, 15])
  expect open.score == 7 and open.best_slot(0) == BestSlot { slot: 0, price: -7 }

  closed = Conditions { closed: [0, 1, 2, 3, 4, 5] }
  late = Timetable.new_under(graph, period, closed, [12, 15])
  expect late.best_slot(0) == BestSlot { slot: 25, price: -7 }

  seats = Seats {
    per_slot: List.filled_by(30, slot => u32(if slot < 25 { 1 } else { 0 })),
    penalty: 100,
  }

  seated = Timetable.new_under(graph, period, Conditions { ..closed, seats }, [12, 15])
  expect seated.score == 7 and seated.best_slot(0) == BestSlot { slot: 6, price: -6 }
  expect seated.price_move(0, 24) == -6
}

test "best slots heed seats, closed slots and a list together, under long penalties" {
  graph = four_courses()
  timetable = in_24_slots(graph)
  expect timetable.score == 47
  for course, (slot, price) in [(22, -28), (22, -31), (2, -18), (2, -2)] {
    expect timetable.best_slot(course) == BestSlot { slot, price }
  }
}

test "asking for the best slot of a course that doesn't exist panics" {
  graph = four_courses()
  timetable = Timetable.new(graph, five_slots, [0, 0, 1, 3])
  sim.allow_panics(1)
  expect panics(() => { _ = timetable.best_slot(4) })
}

test "under any conditions, each exam's best slot is the model's" (case: SmallCase) {
  case.after_changes((timetable, slots) => {
    for course in 0..small_course_count {
      ranked = case.choices(course).map(to => {
        (case.score(plain_moved(slots, course, to)), to != slots[course], to)
      })

      (score, _, slot) = ranked.sorted()[0]
      expect timetable.best_slot(course) == BestSlot { slot, price: score - timetable.score }
    }
  })
}

// Periods and lists of penalties of any length, though an exam has far fewer clashes than slots.
test "in a long period too, the best slot is the first of the cheapest that the exam may take" (
  school: SmallSchool,
  seed: Int,
) {
  set_time_limit(120s)
  var rng = random.new(seed)
  slot_count = if rng.chance(0.9) { rng.between(20, 200) } else { rng.between(4000, 9000) }
  all = List.filled_by(slot_count, slot => slot)
  most = if rng.chance(0.5) { 3 } else { 0xffff_ffff }
  penalties = List.filled_by(rng.below(220), _ => u32(rng.between(0, most)))
  slots = List.filled_by(small_course_count, _ => rng.below(slot_count))
  seats = Seats { per_slot: all.map(_ => u32(rng.below(4))), penalty: u32(rng.below(3)) }
  conditions = Conditions {
    seats: if rng.chance(0.5) { seats } else { none },
    closed: all.filter(slot => rng.chance(0.1) and not slots.has(slot)),
    permitted: [permit(0, all.filter(slot => rng.chance(0.3) or slot == slots[0]))],
  }

  graph = Graph.new(small_course_count, small_enrollments(school))
  timetable = Timetable.new_under(graph, Period { slot_count, penalties }, conditions, slots)
  course = rng.below(small_course_count)
  ranked = all
    .filter(to => timetable.may_take(course, to))
    .map(to => (timetable.price_move(course, to), to != slots[course], to))
  (price, _, slot) = ranked.sorted()[0]
  expect timetable.best_slot(course) == BestSlot { slot, price }
}
