import clashes { Enrollment, Graph, Overlap }
import random
import sim
import clashes/made_up { Campus }
import ./helpers { enroll, four_courses, panics }
import ./plain { Model }
import ./small_cases { SmallSchool, small_course_count, small_enrollments }

fn expect_exact_counts(graph: Graph, model: Model) {
  for a in model.courses() {
    for b in model.courses() { expect graph.shared(a, b) == model.shared(a, b) }
  }
}

// Each course has to be a least connected one of those from it on, and hold just its links to them.
fn expect_stored_once_in_order(graph: Graph, model: Model) {
  order = graph.order()
  expect order.sorted() == model.courses()

  var degrees = model.courses().map(a => order.count(b => model.are_linked(a, b)))
  var link_count = 0, longest = 0
  for rank, course in order {
    later = order[rank + 1..]
    expect later.all(other => degrees[course] <= degrees[other])

    linked = later.filter(other => model.are_linked(course, other)).sorted()
    expected = linked.map(other => Overlap { course: other, students: model.shared(course, other) })
    expect graph.stored_links(course).sorted_by(link => link.course) == expected

    for other in linked { degrees[other] -= 1 }
    link_count += linked.size
    longest = max(longest, linked.size)
  }

  expect graph.link_count() == link_count and graph.degeneracy == longest
}

test "shared counts the students who take both courses" {
  graph = Graph.new(4, enroll([[0, 1, 2], [1, 0], [2, 2]]))
  expect graph.shared(0, 1) == 2 and graph.shared(1, 0) == 2
  expect graph.shared(0, 2) == 1 and graph.shared(0, 3) == 0
  expect graph.shared(2, 2) == 2 and graph.shared(3, 3) == 0
}

test "any small school agrees with the model" (school: SmallSchool) {
  enrollments = small_enrollments(school)
  graph = Graph.new(small_course_count, enrollments)
  model = Model.new(small_course_count, enrollments)
  expect_exact_counts(graph, model)
  expect_stored_once_in_order(graph, model)
}

test "a made-up campus agrees with the model" (seed: Int) {
  campus = Campus { course_count: 70, student_count: 150, department_size: 10 }
  enrollments = made_up.enrollments(campus, seed)
  graph = Graph.new(campus.course_count, enrollments)
  model = Model.new(campus.course_count, enrollments)
  expect_exact_counts(graph, model)
  expect_stored_once_in_order(graph, model)
}

test "a campus's introductory course meets most others, and stores few of those links" {
  campus = Campus { course_count: 1000, student_count: 10_000 }
  graph = Graph.new(campus.course_count, made_up.enrollments(campus, 1))
  giant = made_up.introductory_course
  expect graph.order().count(course => graph.shared(giant, course) > 0) > 900
  expect graph.stored_links(giant).size <= graph.degeneracy < 100
}

test "the order of the enrollments makes no difference" (school: SmallSchool) {
  forward = Graph.new(small_course_count, small_enrollments(school))
  backward = Graph.new(small_course_count, small_enrollments(school.reversed() + school))
  expect forward.order() == backward.order()
}

// Shuffles the rows, and repeats some of them.
fn jumbled(rows: [Enrollment], repeat_count: Size, seed: Int) -> List<Enrollment> {
  var rng = random.new(seed), mixed = copy rows
  for _ in 0..repeat_count { mixed.push(rows[rng.below(rows.size)]) }
  rng.shuffle(edit mixed)
  mixed
}

// Students whose numbers are close are counted into place, and others are sorted. With a spacing of
// 12, repeating the rows switches from one way to the other.
fn expect_same_graph_from_any_rows(campus: Campus, spacing: Int, seed: Int) {
  rows = made_up.enrollments(campus, seed)
    .map(row => Enrollment { ..row, student: row.student * spacing })
  graph = Graph.new(campus.course_count, rows)
  for repeat_count in [0, rows.size] {
    other = Graph.new(campus.course_count, jumbled(rows, repeat_count, seed))
    expect other.order() == graph.order()
    expect graph.order().all(course => other.stored_links(course) == graph.stored_links(course))
  }
}

test "shuffling a campus's rows makes no difference" (seed: Int) {
  campus = Campus { course_count: 70, student_count: 150, department_size: 10 }
  for spacing in [1, 12, 1 << 40] { expect_same_graph_from_any_rows(campus, spacing, seed) }
}

test "shuffling the rows makes no difference to a campus that's built in several shares" {
  campus = Campus { course_count: 1000, student_count: 12_000 }
  expect_same_graph_from_any_rows(campus, each(1, 12, 1 << 40), 1)
}

test "a course that everyone takes keeps a short list" {
  graph = Graph.new(1001, enroll(List.filled_by(1000, student => [0, student + 1])))
  expect graph.link_count() == 1000 and graph.degeneracy == 1
  expect graph.stored_links(0).size <= 1
  expect graph.shared(0, 1000) == 1
}

test "a count can pass 16 bits" {
  graph = Graph.new(2, enroll(List.filled(70_000, [0, 1])))
  expect graph.shared(1, 0) == 70_000
}

test "a count is exact whether one class or two are too large for 16 bits" {
  both = each(65_535, 65_536)
  graph = Graph.new(2, enroll(List.filled(both, [0, 1]) + List.filled(9, [0])))
  expect graph.shared(1, 0) == both and graph.shared(0, 0) == both + 9
}

test "a campus that's built in several shares agrees with the model" {
  campus = Campus { course_count: 90, student_count: 18_000, picks_per_student: 2 }
  enrollments = made_up.enrollments(campus, 1)
  expect enrollments.size > 32_768
  graph = Graph.new(campus.course_count, enrollments)
  model = Model.new(campus.course_count, enrollments)
  expect_exact_counts(graph, model)
  expect_stored_once_in_order(graph, model)
}

test "a school may have no courses" {
  graph = Graph.new(0, [])
  expect graph.order().is_empty() and graph.link_count() == 0 and graph.degeneracy == 0
}

test "a refusal names the enrollment" {
  _ = Graph.new(2, [Enrollment { student: 7, course: 2 }]) catch e {
    expect "{e}" == "student 7 takes course 2, which doesn't exist"
    return
  }

  expect false
}

test "asking about a course that doesn't exist panics" {
  graph = four_courses()
  sim.allow_panics(2)
  expect panics(() => { _ = graph.shared(0, 4) })
  expect panics(() => { _ = graph.stored_links(4) })
}
