// Checks that the calls which could take minutes don't, on the inputs that are hardest for them.

import clashes {
  BestSlot, Conditions, Enrollment, Graph, OutOfSteps, Period, Permit, Seats, Timetable,
  Unconfirmed,
}
import random
import tasks
import clashes/made_up { Campus }
import ../tests/option_blocks { BlockSchool }
import ./checking { check }

// The limit is on the processor's time, so that a busy machine doesn't fail the check.
fn check_within<E: Copy>(limit: Duration, rule: Str, holds: fn() -> Bool fails E) fails E {
  limits = tasks.Limits { cpu: :total(limit) }
  answer = tasks.isolated(limits: limits, () => holds()) catch tasks.StopReport(report) {
    panic("{rule}, within {limit}: {report}")
  }

  check(answer, rule)
}

fn count_groups(graph: Graph, min_size: Size, max_steps: Size = 1 << 56) -> Int {
  var count = 0
  graph.each_group(min_size, _ => { count += 1 }, max_steps)
  count
}

fn check_searches(graph: Graph, size: Size) {
  check_within(10s, "a largest group has {size}", () => graph.largest_group().size == size)
  check_within(10s, "no group has {size + 1}", () => count_groups(graph, size + 1) == 0)
  check_within(2s, "a small limit on steps stops the searches", () => {
    _ = graph.largest_group(max_steps: 100) catch Unconfirmed { largest_found } { largest_found }
    _ = count_groups(graph, size, 100) catch OutOfSteps {} { 0 }
    (count_groups(graph, size + 1, 100) catch OutOfSteps {} { 0 }) == 0
  })

  // Isolated work has one core, and the rest has them all.
  alone = tasks.isolated(() => graph.largest_group())
  check(graph.largest_group() == alone and count_groups(graph, size + 1) == 0, "cores don't matter")
}

fn check_option_blocks() {
  small =
    BlockSchool { block_count: 12, block_size: 40, student_count: 2000 }.graph(course => course)
  check(small.link_count() == 75_471, "the smaller school has its links")
  check_searches(small, 12)

  school = BlockSchool { block_count: 12, block_size: 50, student_count: 3000 }
  large = school.graph(course => course)
  check(large.link_count() == 115_221, "the larger school has its links")
  check_searches(large, 12)
  check_searches(school.graph(course => 7 * course % 600), 12)
  check_searches(BlockSchool { ..school, seed: 2 }.graph(course => course), 12)
}

// Schools of about that size, with their courses in any order, and alone or among other courses.
fn check_drawn_schools() {
  var rng = random.new(1)
  for _ in 0..20 {
    block_size = rng.between(30, 50)
    school = BlockSchool {
      block_count: rng.between(8, 12),
      block_size,
      student_count: block_size * block_size * rng.between(12, 20) / 10,
      seed: rng.between(1, 1_000_000),
    }

    campus = Campus { course_count: 1000, student_count: 1000 * rng.below(2) }
    others = made_up.enrollments(campus, school.seed).map(row => {
      Enrollment { student: -1 - row.student, course: school.course_count() + row.course }
    })

    var numbers = List.filled_by(school.course_count() + campus.course_count, course => course)
    rng.shuffle(edit numbers)
    rows = (school.rows() + others).map(row => Enrollment { ..row, course: numbers[row.course] })
    check_searches(Graph.new(numbers.size, rows), school.block_count)
  }
}

// Moves each exam in turn to its best slot, and returns how many changed slots.
fn make_a_pass(edit timetable: Timetable) -> Int {
  var moved_count = 0
  for course in 0..timetable.course_count() {
    best = timetable.best_slot(course)
    if best.slot != timetable.slot_of(course) { moved_count += 1 }
    timetable.move_exam(course, best.slot)
  }

  moved_count
}

// There's a slot for each minute of two weeks, and a penalty for any gap below two days.
fn check_long_penalties() {
  campus = Campus { course_count: 5000, student_count: 60_000 }
  graph = Graph.new(campus.course_count, made_up.enrollments(campus, 0))
  period = Period { slot_count: 20_160, penalties: List.filled_by(2880, gap => u32(2880 - gap)) }
  slots = List.filled_by(5000, course => 7919 * course % 20_160)
  start = Timetable.new(graph, period, slots)
  check(start.score == 173_489_774, "the long penalties are added up")
  for (course, slot, price) in [(0, 0, 0), (1, 20_159, -158_810), (4999, 3668, -2155)] {
    check(start.best_slot(course) == BestSlot { slot, price }, "the best slots are found")
  }

  check_within(22s, "a pass moves each exam to its best slot", () => {
    var timetable = copy start
    make_a_pass(edit timetable) == 4836 and timetable.score == 121_314_314
  })

  // Each day's last eight hours are closed, and every tenth course has to be in the first week.
  first_week = List.filled_by(10_080, slot => slot)
  conditions = Conditions {
    seats: Seats { per_slot: List.filled(20_160, u32(300)), penalty: 1000 },
    closed: List.filled_by(20_160, slot => slot).filter(slot => slot % 1440 >= 960),
    permitted: List.filled_by(500, at => Permit { course: 10 * at, slots: first_week }),
  }

  open_slots = List.filled_by(5000, course => course % 7 * 1440 + 7919 * course % 960)
  seated = Timetable.new_under(graph, period, conditions, open_slots)
  check_within(22s, "so does a pass under conditions", () => {
    var timetable = copy seated
    make_a_pass(edit timetable) == 4898 and timetable.score == 166_887_580
  })
}

fn drawn_conditions(edit rng: random.Rng, course_count: Size, slot_count: Size) -> Conditions {
  all = List.filled_by(slot_count, slot => slot)
  var conditions = Conditions {}
  if rng.chance(0.5) {
    per_slot = all.map(_ => u32(rng.below(30)))
    conditions.seats = Seats { per_slot, penalty: u32(rng.below(1000)) }
  }

  if rng.chance(0.5) { conditions.closed = all.filter(_ => rng.chance(0.5)) }
  if rng.chance(0.5) {
    slots = all.filter(_ => rng.chance(0.5))
    conditions.permitted.push(Permit { course: rng.below(course_count), slots })
  }

  conditions
}

// A best slot's time may grow with the slots and with the penalties, but not with their product. In
// these periods that would come to seconds for each exam.
fn check_drawn_periods() {
  var rng = random.new(1)
  for seed in 0..12 {
    campus = Campus { course_count: 20, student_count: 60 }
    graph = Graph.new(campus.course_count, made_up.enrollments(campus, seed))
    slot_count = rng.between(200_000, 400_000)
    penalties = List.filled_by(rng.between(50_000, 400_000), _ => u32(rng.below(1_000_000)))
    period = Period { slot_count, penalties }
    conditions = drawn_conditions(edit rng, campus.course_count, slot_count)
    start = Timetable.new_under(graph, period, conditions, graph.starting_slots(period, conditions))
    check_within(10s, "best slots are priced right in any long period", () => {
      var timetable = copy start, predicted = start.score
      for course in 0..campus.course_count {
        best = timetable.best_slot(course)
        predicted += best.price
        timetable.move_exam(course, best.slot)
      }

      predicted < start.score
        and predicted == graph.score_under(period, conditions, timetable.slots())
    })
  }
}

fn main() {
  check_drawn_periods()
  check_drawn_schools()
  check_option_blocks()
  check_long_penalties()
}
