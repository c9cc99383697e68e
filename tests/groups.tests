import clashes { Enrollment, Graph, OutOfSteps, Unconfirmed }
import random
import ./helpers { enroll }
import ./option_blocks { BlockSchool }
import ./plain { Model, maximal_among }
import ./small_cases { SmallSchool, small_course_count, small_enrollments }

// Links each pair of courses by chance, with a student of its own.
fn random_pairs(course_count: Size, chance: F64, seed: Int) -> List<Enrollment> {
  var rng = random.new(seed), students = List<List<Int>>()
  for a in 0..course_count {
    for b in 0..a {
      if rng.chance(chance) { students.push([a, b]) }
    }
  }

  enroll(students)
}

// Links each course on one side to each on the other, and adds a few links inside the sides. That
// makes neighborhoods of more than 64 courses, with few enough groups for the model to list.
fn two_sides(side_size: Size, seed: Int) -> List<Enrollment> {
  var rng = random.new(seed), students = List<List<Int>>()
  for a in 0..side_size {
    for b in 0..side_size { students.push([a, side_size + b]) }
  }

  for first in [0, 0, side_size, side_size] {
    students.push(List.filled_by(rng.between(2, 4), _ => first + rng.below(side_size)))
  }

  enroll(students)
}

fn listed_groups(graph: Graph, min_size: Size) -> List<List<Int>> {
  var groups = List<List<Int>>()
  graph.each_group(min_size, group => groups.push(copy group))
  groups.sorted()
}

fn expect_same_groups(course_count: Size, enrollments: [Enrollment]) {
  graph = Graph.new(course_count, enrollments)
  model = Model.new(course_count, enrollments)
  groups = model.groups()

  largest = graph.largest_group()
  expect model.is_group(largest) and largest.is_sorted()
  expect groups.map(group => group.size).max() == largest.size

  maximal = maximal_among(groups).sorted()
  for min_size in 0..=largest.size + 1 {
    expect listed_groups(graph, min_size) == maximal.filter(group => group.size >= min_size)
  }
}

test "a group needs no one student who takes all of it" {
  graph = Graph.new(5, enroll([[4, 1], [1, 2], [2, 4], [0, 1]]))
  expect graph.largest_group() == [1, 2, 4]
  expect listed_groups(graph, 1) == [[0, 1], [1, 2, 4], [3]]
}

test "with no links the largest group is one course, and with no courses it's empty" {
  expect Graph.new(3, []).largest_group().size == 1
  expect Graph.new(0, []).largest_group().is_empty()
  expect listed_groups(Graph.new(0, []), 0).is_empty()
}

// Every two of the courses clash, apart from 0 and 1, 2 and 3, and 4 and 5.
fn three_pairs() -> Graph {
  Graph.new(6, enroll([[0, 2, 4], [0, 3, 5], [1, 2, 5], [1, 3, 4]]))
}

test "three pairs of courses make a group for each way to pick one of every pair" {
  graph = three_pairs()
  expect graph.link_count() == 12 and graph.degeneracy == 4
  expect listed_groups(graph, 3)
    == [[0, 2, 4], [0, 2, 5], [0, 3, 4], [0, 3, 5], [1, 2, 4], [1, 2, 5], [1, 3, 4], [1, 3, 5]]
}

test "any small school's groups agree with the model" (school: SmallSchool) {
  expect_same_groups(small_course_count, small_enrollments(school))
}

test "random graphs' groups agree with the model" (seed: Int) {
  expect_same_groups(30, random_pairs(30, 0.2, seed))
  expect_same_groups(22, random_pairs(22, 0.5, seed))
  expect_same_groups(14, random_pairs(14, 0.8, seed))
}

test "groups agree with the model where a set of neighbors takes more than one word" {
  side_size = each(63, 64, 65, 70)
  expect_same_groups(2 * side_size, two_sides(side_size, side_size))
}

// The first courses are a group. The rest have more links each, but no three of them are a group.
fn hidden_group(size: Size) -> Graph {
  side = size + 10
  var students = [List.filled_by(size, course => course)].list()
  for a in 0..side {
    for b in 0..side { students.push([size + a, size + side + b]) }
  }

  Graph.new(size + 2 * side, enroll(students))
}

test "a group that's wider than two words, or three, is found outside the densest part" {
  set_time_limit(120s)
  size = each(140, 200)
  (graph, group) = (hidden_group(size), List.filled_by(size, course => course))
  expect graph.largest_group() == group
  expect listed_groups(graph, 3) == [group]
}

test "the search for a largest group stops at exactly its limit of steps" {
  // It starts with a group of 2, and then grows each larger one from a single course.
  graph = hidden_group(6)
  steps_to_reach = [2, 2 + 3, 2 + 3 + 4, 2 + 3 + 4 + 5]
  for max_steps in 0..14 {
    _ = graph.largest_group(max_steps) catch Unconfirmed { largest_found } {
      expect largest_found.size == 2 + steps_to_reach.count(steps => steps <= max_steps)
      continue
    }

    expect false
  }

  expect graph.largest_group(max_steps: 14).size == 6
}

test "a search that runs out of steps says so, and still gives a real group" {
  enrollments = random_pairs(60, 0.6, 1)
  graph = Graph.new(60, enrollments)
  _ = graph.largest_group(max_steps: each(0, 5)) catch Unconfirmed { largest_found } {
    expect largest_found.size >= 2 and Model.new(60, enrollments).is_group(largest_found)
    expect graph.largest_group(max_steps: 100_000) == graph.largest_group()
    return
  }

  expect false
}

test "a listing that runs out of steps says so" {
  graph = Graph.new(60, random_pairs(60, 0.6, 1))
  expect graph.each_group(2, _ => {}, max_steps: 100) fails OutOfSteps {}
  expect graph.each_group(2, _ => {}, max_steps: 100_000) succeeds
}

test "a search that runs out of steps says what it left open" {
  expect three_pairs().each_group(3, _ => {}, max_steps: 0) fails OutOfSteps(e)
    and "{e}" == "the search reached max_steps before it had listed every group"

  unconfirmed = Unconfirmed { largest_found: [0, 2, 4] }
  expect "{unconfirmed}" == "the search reached max_steps, and there may be a group of more than 3"
}

data Enough {}

test "a listing stops at its closure's first failure" {
  graph = Graph.new(6, enroll([[0, 1], [2, 3], [4, 5]]))
  var visits = 0
  graph.each_group(2, _ => {
    visits += 1
    if visits == 2 { fail Enough {} }
  }) catch Enough {} {}

  expect visits == 2
}

test "groups agree with the model where a course's number doesn't fit in 16 bits" {
  enrollments = random_pairs(22, 0.5, 1)
  shifted = enrollments.map(row => Enrollment { ..row, course: row.course + 65_536 })
  graph = Graph.new(65_536 + 22, shifted)
  maximal = maximal_among(Model.new(22, enrollments).groups()).filter(group => group.size >= 3)
  expected = maximal.map(group => group.map(course => course + 65_536))
  expect listed_groups(graph, 3) == expected.sorted()
  largest = graph.largest_group()
  expect expected.has(largest) and expected.all(group => group.size <= largest.size)
}

const copy_size = 22
const copy_count = 300

// Enough separate copies of a small graph that the searches share them out. The last may differ.
fn copies_of(usual: [Enrollment], last: [Enrollment]) -> Graph {
  var enrollments = List<Enrollment>()
  for at in 0..copy_count {
    for row in if at == copy_count - 1 { last } else { usual } {
      enrollments.push(Enrollment {
        student: row.student * copy_count + at,
        course: at * copy_size + row.course,
      })
    }
  }

  graph = Graph.new(copy_count * copy_size, enrollments)
  expect graph.link_count() > 32_768
  graph
}

test "the largest group is found in a late round of a large search" {
  // These ten courses have fewer links than any others, so they're searched last.
  graph = copies_of(random_pairs(copy_size, 0.7, 3), enroll([List.filled_by(10, course => course)]))
  expect Graph.new(copy_size, random_pairs(copy_size, 0.7, 3)).largest_group().size < 10
  expect graph.order().find((copy_count - 1) * copy_size) is some(rank) and rank < 1000
  expect graph.largest_group() == List.filled_by(10, at => (copy_count - 1) * copy_size + at)
}

test "a large listing has every group, in one order however far the other cores got" {
  usual = random_pairs(copy_size, 0.55, 1)
  graph = copies_of(usual, usual)
  maximal = maximal_among(Model.new(copy_size, usual).groups()).filter(group => group.size >= 5)
  var expected = List<List<Int>>(), whole = List<List<Int>>(), partial = List<List<Int>>()
  for at in 0..copy_count {
    expected.append(maximal.map(group => group.map(course => at * copy_size + course)))
  }

  graph.each_group(5, group => whole.push(copy group))
  expect whole.sorted() == expected.sorted()

  // A low limit also cuts short the searches that run ahead.
  graph.each_group(5, group => partial.push(copy group), max_steps: 3000) catch OutOfSteps {} {}
  expect 0 < partial.size < whole.size and whole.starts_with(partial)
}

test "a large listing stops at exactly its limit of steps" {
  // Each student takes 16 courses that nobody else does, so each group takes 15 steps to grow.
  graph = Graph.new(9600, enroll(List.filled_by(600, at => List.filled_by(16, k => at * 16 + k))))
  expect graph.link_count() > 4 * 16_384
  for max_steps in [0, 14, 15, 4507, 512 * 15, 513 * 15 - 1, 600 * 15 - 1, 600 * 15] {
    var group_count = 0, is_complete = true
    graph.each_group(16, _ => { group_count += 1 }, max_steps) catch OutOfSteps {} {
      is_complete = false
    }

    expect group_count == max_steps / 15 and is_complete == (group_count == 600)
  }
}

test "one student with two courses in a block makes a larger group than there are blocks" {
  school = BlockSchool { block_count: 12, block_size: 20, student_count: 500 }
  graph = Graph.new(school.course_count(), school.rows() + [Enrollment { student: 0, course: 0 }])
  largest = graph.largest_group()
  expect largest.size == 13 and largest.has(0) and largest.has(11)
}

test "a largest group can be smaller than the fewest slots that avoid every clash" {
  graph = Graph.new(5, enroll(List.filled_by(5, student => [student, (student + 1) % 5])))
  expect graph.largest_group().size == 2
  expect listed_groups(graph, 2) == [[0, 1], [0, 4], [1, 2], [2, 3], [3, 4]]
  expect listed_groups(graph, 3).is_empty()
}

// The ways to complete a group with a course from each of these blocks.
fn completions(graph: Graph, group: [Int], blocks: [List<Int>]) -> List<List<Int>> {
  block = blocks.first() else return [group.sorted()]
  block.flat_map(course => {
    rest = blocks[1..].map(later => later.filter(other => graph.shared(course, other) > 0))
    completions(graph, group.list() + [course], rest)
  })
}

// Courses of different blocks clash just often enough that a few groups have one from every block,
// or none does. A search then runs long enough to split its courses into blocks before it finds
// one.
test "the rare groups that have a course from every block are all found" {
  (block_count, block_size) = (16, 12)
  var rng = random.new(each(190..200)), students = List<List<Int>>()
  for a in 0..block_count * block_size {
    for b in 0..a {
      if a / block_size != b / block_size and rng.chance(0.725) { students.push([a, b]) }
    }
  }

  graph = Graph.new(block_count * block_size, enroll(students))
  blocks = List.filled_by(block_count, at => List.filled_by(block_size, k => at * block_size + k))
  expected = completions(graph, [], blocks).sorted()
  expect listed_groups(graph, block_count) == expected
  largest = graph.largest_group()
  expect if expected.is_empty() { largest.size < block_count } else { expected.has(largest) }
}
