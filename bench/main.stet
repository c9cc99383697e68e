// Times each operation on made-up campuses, and times lookups beside a Map of pairs.

import clashes { Conditions, Graph, Period, Permit, Seats, Timetable }
import random
import clashes/made_up { Campus }

const lookup_count = 5_000_000
const move_count = 1_000_000

// The answer is printed so that the work can't be optimized away.
fn time_once<E>(name: Str, call_count: Int, work: fn() -> Int fails E) fails E {
  start = Clock.monotonic()
  answer = work()
  elapsed = Clock.monotonic() - start
  per_call = if call_count == 1 {
    "{elapsed.ms()} ms"
  } else {
    "{elapsed.micros() * 1000 / call_count} ns"
  }

  Console.print("  {name.pad_end(32)}{per_call.pad_start(9)}   (answer {answer})")
}

fn time_lookups(graph: Graph, edit rng: random.Rng) {
  count = graph.course_count()
  var by_pair = Map<(u32, u32), u32>(), linked = List<(u32, u32)>()
  for a in 0..count {
    if graph.shared(a, a) > 0 { by_pair[(u32(a), u32(a))] = u32(graph.shared(a, a)) }
    for link in graph.stored_links(a) {
      by_pair[(u32(min(a, link.course)), u32(max(a, link.course)))] = u32(link.students)
      linked.push((u32(a), u32(link.course)))
      linked.push((u32(link.course), u32(a)))
    }
  }

  any_pairs = List.filled_by(lookup_count, _ => (u32(rng.below(count)), u32(rng.below(count))))
  linked_pairs = List.filled_by(lookup_count, _ => linked[rng.below(linked.size)])
  for (kind, pairs) in [("any pair", any_pairs), ("a linked pair", linked_pairs)] {
    time_once("shared, {kind}", lookup_count, () => pairs.sum(((a, b)) => graph.shared(a, b)))
    time_once("  the same from a Map", lookup_count, () => {
      pairs.sum(((a, b)) => Int(by_pair.get((min(a, b), max(a, b))) else 0))
    })
  }
}

fn time_timetables(graph: Graph, edit rng: random.Rng) {
  period = Period { slot_count: 40, penalties: [1000, 16, 8, 4, 2, 1] }
  slots = List.filled_by(graph.course_count(), _ => rng.below(period.slot_count))
  moves = List.filled_by(move_count, _ => (rng.below(slots.size), rng.below(period.slot_count)))
  time_once("score", 1, () => graph.score(period, slots))

  var timetable = Timetable.new(graph, period, slots)
  time_once(
    "price_move",
    move_count,
    () => moves.sum(((course, to)) => timetable.price_move(course, to)),
  )
  time_once("  for the introductory course", move_count, () => {
    moves.sum(((_, to)) => timetable.price_move(made_up.introductory_course, to))
  })

  time_once("move_exam", move_count, () => {
    for (course, to) in moves { timetable.move_exam(course, to) }
    timetable.score
  })

  time_conditions(graph, period, slots, moves)
  time_swaps(edit timetable, moves.map(((course, _)) => course))
}

// Pairs each of these courses with the next.
fn time_swaps(edit timetable: Timetable, courses: [Int]) {
  pairs = List.filled_by(courses.size - 1, at => (courses[at], courses[at + 1]))
  time_once("price_swap", pairs.size, () => pairs.sum(((a, b)) => timetable.price_swap(a, b)))
  time_once("  for the introductory course", pairs.size, () => {
    pairs.sum(((_, b)) => timetable.price_swap(made_up.introductory_course, b))
  })

  time_once("swap_exams", pairs.size, () => {
    for (a, b) in pairs { timetable.swap_exams(a, b) }
    timetable.score
  })

  time_once("best_partner", 20, () => {
    courses[..20].sum(course => timetable.best_partner(course)?.price else 0)
  })
}

// The same moves with seats, a closed slot, and a list for every other course. The closed slot is
// a new one at the end, and the lists have all the rest, so that each move is still allowed.
fn time_conditions(graph: Graph, open: Period, slots: [Int], moves: [(Int, Int)]) {
  period = Period { ..open, slot_count: open.slot_count + 1 }
  average = graph.order().sum(course => graph.shared(course, course)) / open.slot_count
  listed = List.filled_by(open.slot_count, slot => slot)
  conditions = Conditions {
    seats: Seats { per_slot: List.filled(period.slot_count, u32(average)), penalty: 1000 },
    closed: [open.slot_count],
    permitted: List.filled_by(slots.size / 2, at => Permit { course: 2 * at, slots: listed }),
  }

  time_once("score_under", 1, () => graph.score_under(period, conditions, slots))
  timetable = Timetable.new_under(graph, period, conditions, slots)
  time_once("price_move, with conditions", move_count, () => {
    moves.sum(((course, to)) => timetable.price_move(course, to))
  })

  time_once("  for the introductory course", move_count, () => {
    moves.sum(((_, to)) => timetable.price_move(made_up.introductory_course, to))
  })

  time_once(
    "best_slot",
    slots.size,
    () => graph.order().sum(course => timetable.best_slot(course).price),
  )
}

fn time_groups(graph: Graph) {
  var largest = 0
  time_once("largest_group", 1, () => {
    largest = graph.largest_group().size
    largest
  })

  time_once("each_group, of {largest - 2} or more", 1, () => {
    var count = 0
    graph.each_group(largest - 2, _ => { count += 1 })
    count
  })
}

fn main() {
  var rng = random.new(1)
  for (course_count, student_count) in [(5000, 60_000), (100_000, 1_000_000)] {
    Console.print("{course_count.with_commas()} courses, {student_count.with_commas()} students")
    enrollments = made_up.enrollments(Campus { course_count, student_count }, 1)
    var graph = Graph.new(0, [])
    time_once("Graph.new", 1, () => {
      graph = Graph.new(course_count, enrollments)
      graph.link_count()
    })

    Console.print("  the longest list has {graph.degeneracy} links")
    time_lookups(graph, edit rng)
    time_timetables(graph, edit rng)
    time_groups(graph)
  }
}
