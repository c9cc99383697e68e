// A registrar's work for ten terms of a large university. It prints each part's answer, and logs
// the time that the package took for it.
//
// The arguments COURSES STUDENTS TERMS try another size.

import clashes { Enrollment, Graph, Period, Timetable }
import random
import clashes/made_up { Campus }

const lookup_count = 10_000_000
const random_move_count = 1_000_000
const sweep_count = 5
const proposal_count = 200
const min_group_size = 15

// Questions are made up this many at a time, off the clock.
const batch_size = 10_000

type Part = build | shared | random_moves | sweeps | scores | largest_group | each_group

// The answers are added up and printed, so that two builds can be compared.
data Total { time: Duration = 0s, answer: Int = 0 }

type Stopwatch { totals: List<Total> = List.filled(Part.all.size, Total {}) }

fn Stopwatch.time<E>(edit self, part: Part, work: fn() -> Int fails E) fails E {
  start = Clock.monotonic()
  answer = work()
  edit total = @totals[Int(part)]
  total.time += Clock.monotonic() - start
  total.answer += answer
}

// Where each student's rows start, and then where the last ones end. The rows are in student order.
fn student_starts(rows: [Enrollment]) -> List<u32> {
  var starts = List<u32>()
  for at, row in rows {
    if at == 0 or rows[at - 1].student != row.student { starts.push(u32(at)) }
  }

  starts.push(u32(rows.size))
  starts
}

// Who takes what, for making up questions.
type Students { starts: List<u32>, courses: List<u32> }

// Two different courses of one student, in either order.
fn Students.any_pair(self, edit rng: random.Rng) -> (Int, Int) {
  loop {
    student = rng.below(@starts.size - 1)
    own = @courses[@starts[student]..@starts[student + 1]]
    if own.size < 2 { continue }
    first = rng.below(own.size)
    return (own[first], own[(first + 1 + rng.below(own.size - 1)) % own.size])
  }
}

fn ask_counts(edit watch: Stopwatch, graph: Graph, students: Students, edit rng: random.Rng) {
  count = graph.course_count()
  var pairs = List.filled(batch_size, (0, 0))
  for _ in 0..lookup_count by batch_size {
    for edit pair in pairs {
      pair = if rng.below(2) == 0 {
        students.any_pair(edit rng)
      } else {
        (rng.below(count), rng.below(count))
      }
    }

    watch.time(:shared, () => pairs.sum(((a, b)) => graph.shared(a, b)))
  }
}

// Returns the number of moves made, which is 0 or 1.
fn move_if_better(edit timetable: Timetable, course: Int, to: Int) -> Int {
  if timetable.price_move(course, to) >= 0 { return 0 }
  timetable.move_exam(course, to)
  1
}

fn improve(edit watch: Stopwatch, graph: Graph, period: Period, edit rng: random.Rng) {
  count = graph.course_count()
  start = List.filled_by(count, _ => rng.below(period.slot_count))
  began = Clock.monotonic()
  var timetable = Timetable.new(graph, period, start)
  watch.totals[Int(Part.random_moves)].time += Clock.monotonic() - began

  var moves = List.filled(batch_size, (0, 0))
  for _ in 0..random_move_count by batch_size {
    for edit move in moves { move = (rng.below(count), rng.below(period.slot_count)) }
    watch.time(:random_moves, () => {
      moves.sum(((course, to)) => move_if_better(edit timetable, course, to))
    })
  }

  watch.time(:sweeps, () => {
    for _ in 0..sweep_count {
      for course in 0..count {
        for to in 0..period.slot_count { _ = move_if_better(edit timetable, course, to) }
      }
    }

    timetable.score
  })
}

fn score_proposals(edit watch: Stopwatch, graph: Graph, period: Period, edit rng: random.Rng) {
  var slots = List.filled(graph.course_count(), 0)
  for _ in 0..proposal_count {
    for edit slot in slots { slot = rng.below(period.slot_count) }
    watch.time(:scores, () => graph.score(period, slots))
  }
}

fn find_groups(edit watch: Stopwatch, graph: Graph) {
  watch.time(:largest_group, () => graph.largest_group().size)
  watch.time(:each_group, () => {
    var total = 0
    graph.each_group(min_group_size, group => { total += group.size + group[group.size / 2] })
    total
  })
}

fn build(edit watch: Stopwatch, campus: Campus, term: Int) -> (Graph, Students) {
  var rows = made_up.enrollments(campus, term), rng = random.stream(term, 0)
  students = Students { starts: student_starts(rows), courses: rows.map(row => u32(row.course)) }
  rng.shuffle(edit rows)

  var graph = Graph.new(0, [])
  watch.time(:build, () => {
    graph = Graph.new(campus.course_count, rows)
    graph.link_count()
  })

  (graph, students)
}

fn main() {
  sizes = Env.args().map(arg => arg.to_int() else panic("the arguments are numbers"))
  campus = Campus { course_count: sizes.get(0) else 5000, student_count: sizes.get(1) else 60_000 }
  period = Period { slot_count: 40, penalties: [1000, 16, 8, 4, 2, 1] }
  var watch = Stopwatch {}
  for term in 0..(sizes.get(2) else 10) {
    (graph, students) = build(edit watch, campus, term)
    var rng = random.stream(term, 1)
    ask_counts(edit watch, graph, students, edit rng)
    improve(edit watch, graph, period, edit rng)
    score_proposals(edit watch, graph, period, edit rng)
    find_groups(edit watch, graph)
  }

  for part in Part.all {
    total = watch.totals[Int(part)]
    Console.print("{part}: {total.answer}")
    Log.line("{part} took {total.time.ms()} ms")
  }

  Log.line("in all, {watch.totals.sum(total => total.time.ms())} ms")
}
