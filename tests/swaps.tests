import clashes { BestPartner, Conditions, Graph, Overfull, Period, Seats, Timetable }
import random
import sim
import clashes/made_up { Campus }
import ./helpers { enroll, few_seats, five_slots, four_courses, in_24_slots, panics, permit }
import ./plain { plain_headcount, plain_swapped }
import ./small_cases { SmallCase, SmallCourse, small_course_count, small_enrollments }

// Course 0 is pinned, and course 3 may not take course 2's slot.
const course_0_pinned = Conditions { permitted: [permit(0, [0]), permit(3, [0, 3])] }

test "a swap exchanges two exams' slots, and making it again undoes it" {
  graph = four_courses()
  var timetable = Timetable.new(graph, five_slots, [0, 0, 1, 3])
  timetable.swap_exams(1, 2)
  expect timetable.slots() == [0, 1, 0, 3] and timetable.score == 1030
  expect graph.score(five_slots, timetable.slots()) == 1030

  timetable.swap_exams(1, 2)
  expect timetable.slots() == [0, 0, 1, 3] and timetable.score == 2020
}

test "a swap within one slot changes nothing, even for a pinned exam" {
  graph = four_courses()
  (a, b) = each((0, 1), (2, 2), (0, 0))
  conditions = each(Conditions {}, course_0_pinned)
  var timetable = Timetable.new_under(graph, five_slots, conditions, [0, 0, 1, 3])
  expect timetable.price_swap(a, b) == 0

  timetable.swap_exams(a, b)
  expect timetable.slots() == [0, 0, 1, 3] and timetable.score == 2020
}

test "a swap's price isn't the sum of its two moves' prices" {
  graph = four_courses()
  timetable = Timetable.new(graph, five_slots, [0, 0, 1, 3])
  expect timetable.price_swap(1, 2) == -990 and timetable.price_swap(2, 1) == -990
  expect timetable.price_move(1, 1) == -990 and timetable.price_move(2, 0) == 1980
}

test "a swap's price counts seats" {
  graph = four_courses()
  expect Timetable.new_under(graph, five_slots, few_seats, [0, 0, 1, 3]).price_swap(2, 3) == 80
  expect Timetable.new(graph, five_slots, [0, 0, 1, 3]).price_swap(2, 3) == -20
}

test "two large classes can be swapped under the largest penalty" {
  graph = Graph.new(3, enroll(List.filled_by(70_000, _ => [0, 1])))
  period = Period { slot_count: 3, penalties: [4_294_967_295, 7] }
  var timetable = Timetable.new(graph, period, [0, 1, 2])
  expect timetable.score == 490_000
  expect timetable.price_swap(0, 1) == 0 and timetable.price_swap(0, 2) == 0
  expect timetable.price_swap(1, 2) == -490_000

  timetable.swap_exams(0, 1)
  expect timetable.slots() == [1, 0, 2] and timetable.score == 490_000
}

test "the score, the headcounts and the overfull slots follow a swap" {
  graph = four_courses()
  var timetable = Timetable.new_under(graph, five_slots, few_seats, [0, 0, 1, 3])
  expect timetable.score == 2320

  timetable.swap_exams(2, 3)
  expect timetable.score == 2400
  expect List.filled_by(5, slot => timetable.headcount(slot)) == [4, 1, 0, 2, 0]
  expect timetable.overfull_slots()
    == [Overfull { slot: 0, heads_over: 3 }, Overfull { slot: 3, heads_over: 1 }]
}

test "the best partner's swap lowers the score most, and a tie goes to the lowest course" {
  graph = four_courses()
  var timetable = Timetable.new(graph, five_slots, [0, 0, 1, 3])
  expect timetable.best_partner(1) == BestPartner { course: 3, price: -2000 }
  expect timetable.best_partner(3) == BestPartner { course: 0, price: -2000 }
  expect timetable.price_swap(3, 1) == -2000

  timetable.swap_exams(3, 0)
  expect timetable.slots() == [3, 0, 1, 0] and timetable.score == 20
  expect timetable.best_partner(each(0..4)) is none
}

test "a swap can help where no move does, even with a course that shares no student" {
  graph = Graph.new(3, enroll([[0, 1], [0], [2], [2]]))
  period = Period { slot_count: 2, penalties: [10] }
  conditions = Conditions { seats: Seats { per_slot: [3, 2], penalty: 100 } }
  timetable = Timetable.new_under(graph, period, conditions, [0, 0, 1])
  expect timetable.score == 10
  expect List.filled_by(3, course => timetable.best_slot(course).slot) == [0, 0, 1]
  expect timetable.best_partner(0) == BestPartner { course: 2, price: -10 }
  expect timetable.best_partner(1) is none
}

test "the best partner is one that the exam may swap with" {
  graph = four_courses()
  timetable = Timetable.new_under(graph, five_slots, course_0_pinned, [0, 0, 1, 3])
  expect timetable.best_partner(3) == BestPartner { course: 1, price: -2000 }
  expect timetable.best_partner(0) is none
}

test "swaps heed seats, closed slots and a list together, under long penalties" {
  graph = four_courses()
  var timetable = in_24_slots(graph)
  expect [0, 1, 2, 3].filter(other => timetable.may_swap(3, other)) == [0, 3]
  for own, (course, price) in [(3, -16), (2, -2), (0, -2), (0, -16)] {
    expect timetable.best_partner(own) == BestPartner { course, price }
  }

  timetable.swap_exams(3, 0)
  expect timetable.slots() == [20, 11, 12, 10] and timetable.score == 31
}

test "asking for the best partner of a course that doesn't exist panics" {
  graph = four_courses()
  timetable = Timetable.new(graph, five_slots, [0, 0, 1, 3])
  course = each(4, -1)
  sim.allow_panics(1)
  expect panics(() => { _ = timetable.best_partner(course) })
}

type Request = ask | price | swap

fn Request.make(self, conditions: Conditions, a: Int, b: Int) {
  graph = four_courses()
  var timetable = Timetable.new_under(graph, five_slots, conditions, [0, 0, 1, 3])
  match self {
    :ask => _ = timetable.may_swap(a, b)
    :price => _ = timetable.price_swap(a, b)
    :swap => timetable.swap_exams(a, b)
  }
}

test "naming a course that doesn't exist panics" {
  request = each(Request.all)
  course = each(4, -1)
  sim.allow_panics(3)
  for (a, b) in [(course, 0), (0, course), (course, course)] {
    expect panics(() => request.make(Conditions {}, a, b))
  }
}

test "a swap panics just if either exam may not take the other's slot, but asking doesn't" {
  request = each(Request.all)
  (a, b) = (each(0..4), each(0..4))
  is_barred = [(0, 2), (0, 3), (2, 3)].has((min(a, b), max(a, b)))
  sim.allow_panics(1)
  expect panics(() => request.make(course_0_pinned, a, b)) == (is_barred and request != :ask)
}

test "after any swaps, the slots, score and headcounts are the model's" (case: SmallCase) {
  case.after_changes((timetable, slots) => {
    expect timetable.slots() == slots and timetable.score == case.score(slots)
    for slot in 0..5 {
      headcount = plain_headcount(small_enrollments(case.school), slots, slot)
      expect timetable.headcount(slot) == headcount
    }
  })
}

test "just the swaps that the model allows are allowed" (case: SmallCase, a: SmallCourse) {
  case.after_changes((timetable, slots) => {
    for b in 0..small_course_count {
      expect timetable.may_swap(a, b) == case.partners(slots, a).has(b)
    }
  })
}

test "making any swap twice gives back the timetable and the score" (
  case: SmallCase,
  a: SmallCourse,
) {
  case.after_changes((timetable, slots) => {
    var again = copy timetable
    for b in case.partners(slots, a) {
      again.swap_exams(a, b)
      again.swap_exams(a, b)
      expect again.slots() == slots and again.score == timetable.score
    }
  })
}

test "every swap's price is the difference between the model's two scores" (
  case: SmallCase,
  a: SmallCourse,
) {
  case.after_changes((timetable, slots) => {
    for b in case.partners(slots, a) {
      change = case.score(plain_swapped(slots, a, b)) - case.score(slots)
      expect timetable.price_swap(a, b) == change and timetable.price_swap(b, a) == change
    }
  })
}

test "prices stay right through swaps and moves on a made-up campus, in periods of any length" {
  slot_count = each(2, 20, 10_000)
  clash_penalty: u32 = each(1000, 100_000)
  campus = Campus { course_count: 60, student_count: 150, department_size: 10 }
  graph = Graph.new(60, made_up.enrollments(campus, 1))
  period = Period { slot_count, penalties: [clash_penalty, 16, 8, 0, 2, 1] }
  conditions = Conditions {
    seats: Seats { per_slot: List.filled(slot_count, u32(30)), penalty: 7 },
  }

  var rng = random.new(slot_count)
  start = List.filled_by(60, _ => rng.below(slot_count))
  var timetable = Timetable.new_under(graph, period, conditions, start)
  for _ in 0..100 {
    timetable.move_exam(rng.below(60), rng.below(slot_count))
    (a, b) = (rng.below(60), rng.below(60))
    predicted = timetable.score + timetable.price_swap(a, b)
    timetable.swap_exams(a, b)
    expect graph.score_under(period, conditions, timetable.slots()) == predicted
  }
}

test "each exam's best partner is the model's" (case: SmallCase, a: SmallCourse) {
  case.after_changes((timetable, slots) => {
    ranked = case.partners(slots, a).map(b => (case.score(plain_swapped(slots, a, b)), b))
    (score, course) = ranked.sorted()[0]
    if score < timetable.score {
      expect timetable.best_partner(a) == BestPartner { course, price: score - timetable.score }
    } else {
      expect timetable.best_partner(a) is none
    }
  })
}
