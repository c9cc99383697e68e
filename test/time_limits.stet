// Checks that the calls which could take minutes don't, on the inputs that are hardest for them.

import clashes { Enrollment, Graph, OutOfSteps, Unconfirmed }
import random
import tasks
import clashes/made_up { Campus }

fn check(holds: Bool, rule: Str) {
  if not holds { panic("{rule}") }
}

// The limit is on the processor's time, so that a busy machine doesn't fail the check.
fn check_within<E: Copy>(limit: Duration, rule: Str, holds: fn() -> Bool fails E) fails E {
  limits = tasks.Limits { cpu: :total(limit) }
  answer = tasks.isolated(limits: limits, () => holds()) catch tasks.StopReport(report) {
    panic("{rule}, within {limit}: {report}")
  }

  check(answer, rule)
}

// Each student picks one course from every block. The picks follow from the seed.
data School { block_count: Size, block_size: Size, student_count: Size, seed: Int = 1 }

fn School.course_count(self) -> Size { @block_count * @block_size }

fn School.rows(self) -> List<Enrollment> {
  var rows = List<Enrollment>(), x = @seed
  for student in 0..@student_count {
    for block in 0..@block_count {
      x = 48_271 * x % 0x7fff_ffff
      rows.push(Enrollment { student, course: @block_size * block + x % @block_size })
    }
  }

  rows
}

fn School.graph(self, renumber: fn(Int) -> Int) -> Graph {
  Graph.new(@course_count(), @rows().map(row => Enrollment { ..row, course: renumber(row.course) }))
}

fn count_groups(graph: Graph, min_size: Size, max_steps: Size = 1 << 56) -> Int {
  var count = 0
  graph.each_group(min_size, _ => { count += 1 }, max_steps)
  count
}

fn check_searches(graph: Graph, size: Size) {
  check_within(10s, "a largest group has {size}", () => graph.largest_group().size == size)
  check_within(10s, "no group has {size + 1}", () => count_groups(graph, size + 1) == 0)
  check_within(2s, "a small limit on steps stops the searches", () => {
    _ = graph.largest_group(max_steps: 100) catch Unconfirmed { largest_found } { largest_found }
    _ = count_groups(graph, size, 100) catch OutOfSteps {} { 0 }
    (count_groups(graph, size + 1, 100) catch OutOfSteps {} { 0 }) == 0
  })

  // Isolated work has one core, and the rest has them all.
  alone = tasks.isolated(() => graph.largest_group())
  check(graph.largest_group() == alone and count_groups(graph, size + 1) == 0, "cores don't matter")
}

fn check_option_blocks() {
  small = School { block_count: 12, block_size: 40, student_count: 2000 }.graph(course => course)
  check(small.link_count() == 75_471, "the smaller school has its links")
  check_searches(small, 12)

  school = School { block_count: 12, block_size: 50, student_count: 3000 }
  large = school.graph(course => course)
  check(large.link_count() == 115_221, "the larger school has its links")
  check_searches(large, 12)
  check_searches(school.graph(course => 7 * course % 600), 12)
  check_searches(School { ..school, seed: 2 }.graph(course => course), 12)
}

// Schools of about that size, with their courses in any order, and alone or among other courses.
fn check_drawn_schools() {
  var rng = random.new(1)
  for _ in 0..20 {
    block_size = rng.between(30, 50)
    school = School {
      block_count: rng.between(8, 12),
      block_size,
      student_count: block_size * block_size * rng.between(12, 20) / 10,
      seed: rng.between(1, 1_000_000),
    }

    campus = Campus { course_count: 1000, student_count: 1000 * rng.below(2) }
    others = made_up.enrollments(campus, school.seed).map(row => {
      Enrollment { student: -1 - row.student, course: school.course_count() + row.course }
    })

    var numbers = List.filled_by(school.course_count() + campus.course_count, course => course)
    rng.shuffle(edit numbers)
    rows = (school.rows() + others).map(row => Enrollment { ..row, course: numbers[row.course] })
    check_searches(Graph.new(numbers.size, rows), school.block_count)
  }
}

fn main() {
  check_drawn_schools()
  check_option_blocks()
}
