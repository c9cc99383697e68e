// Shows how the time of a price grows with the penalties, the slots and the conditions, in a
// made-up university of 5,000 courses. README.md's table of prices comes from this.

import clashes { Conditions, Graph, Period, Permit, Seats, Timetable }
import random
import clashes/made_up { Campus }

const move_count = 200_000

// The answer is printed so that the work can't be optimized away.
fn time_least_of_five<E>(name: Str, call_count: Int, work: fn() -> Int fails E) fails E {
  var least = 1h, answer = 0
  for _ in 0..5 {
    start = Clock.monotonic()
    answer = work()
    least = min(least, Clock.monotonic() - start)
  }

  per_call = (least.micros() * 1000 / call_count).with_commas()
  Console.print("  {name.pad_end(36)}{per_call.pad_start(11)} ns   (answer {answer})")
}

// Each slot has the average seats. The last is closed, and every course has a list of the rest, so
// each condition allows the same moves.
fn each_condition(graph: Graph, slot_count: Size) -> List<(Text, Conditions)> {
  open = List.filled_by(slot_count - 1, slot => slot)
  average = graph.order().sum(course => graph.shared(course, course)) / open.size
  seats = Seats { per_slot: List.filled(slot_count, u32(average)), penalty: 1000 }
  permitted = List.filled_by(graph.course_count(), course => Permit { course, slots: open })
  [
    ("seats", Conditions { seats }),
    ("a closed slot", Conditions { closed: [open.size] }),
    ("lists", Conditions { permitted }),
    ("all three", Conditions { seats, closed: [open.size], permitted }),
  ]
}

fn time_period(graph: Graph, slot_count: Size, penalty_count: Size) {
  Console.print("{slot_count.with_commas()} slots, {penalty_count.with_commas()} penalties")
  penalties = List.filled_by(penalty_count, gap => u32(penalty_count - gap))
  period = Period { slot_count, penalties }
  var rng = random.new(1)
  slots = List.filled_by(graph.course_count(), _ => rng.below(slot_count - 1))
  moves = List.filled_by(move_count, _ => (rng.below(slots.size), rng.below(slot_count - 1)))
  timetable = Timetable.new(graph, period, slots)
  time_least_of_five("score", 20, () => moves[..20].sum(_ => graph.score(period, slots)))
  time_least_of_five(
    "best_slot",
    500,
    () => moves[..500].sum(((course, _)) => timetable.best_slot(course).price),
  )
  time_least_of_five("best_partner", 20, () => {
    moves[..20].sum(((course, _)) => timetable.best_partner(course)?.price else 0)
  })

  time_moves("price_move", timetable, moves)

  // A list for each course takes too much memory to build in the longest period.
  if slot_count > 2000 { return }
  for (name, conditions) in each_condition(graph, slot_count) {
    time_moves("  with {name}", Timetable.new_under(graph, period, conditions, slots), moves)
  }
}

fn time_moves(name: Str, timetable: Timetable, moves: [(Int, Int)]) {
  time_least_of_five(
    name,
    moves.size,
    () => moves.sum(((course, to)) => timetable.price_move(course, to)),
  )
}

fn main() {
  graph =
    Graph.new(5000, made_up.enrollments(Campus { course_count: 5000, student_count: 60_000 }, 0))
  periods = [
    (63, 6),
    (63, 9),
    (1344, 6),
    (1344, 192),
    (20_160, 6),
    (20_160, 192),
    (20_160, 2880),
    (20_160, 10_080),
  ]
  for (slot_count, penalty_count) in periods { time_period(graph, slot_count, penalty_count) }
}
