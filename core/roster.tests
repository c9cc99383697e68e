fn rows(pairs: [(Int, Int)]) -> List<Enrollment> {
  pairs.map(((student, course)) => Enrollment { student, course })
}

test "enrollments are grouped both ways, and a repeated one counts once" {
  roster = Roster.new(4, rows([(70, 2), (-5, 3), (70, 0), (-5, 2), (70, 2)]))
  expect roster.course_count() == 4
  expect roster.courses_of(0) == [2, 3] and roster.courses_of(1) == [0, 2]
  expect roster.students_in(0) == [1] and roster.students_in(2) == [0, 1]
  expect roster.students_in(1).is_empty()
}

test "students with the most extreme numbers are kept apart" {
  (low, high) = (Int.min_value(), Int.max_value())
  roster = Roster.new(2, rows([(high, 0), (low, 1), (0, 0), (high, 1)]))
  expect roster.students_in(0) == [1, 2] and roster.students_in(1) == [0, 2]
}

test "a course that doesn't exist is refused" {
  course = each(-1, 3, 1 << 32)
  expect Roster.new(3, rows([(1, 0), (8, course)])) fails :unknown_course(Enrollment {
    student: 8,
    ..,
  })
}

test "more courses than 32 bits can count are refused" {
  expect Roster.new(1 << 32, []) fails :too_many_courses
}

type Few = Int where 0 <= it < 6

// Each student's courses, and each course's students' courses, which don't depend on the numbering.
fn Roster.contents(self) -> (List<List<u32>>, List<List<List<u32>>>) {
  students = List.filled_by(@by_student.count(), student => @courses_of(student).list())
  classes = List.filled_by(@course_count(), course => @students_in(course).map(s => students[s]))
  (students.filter(courses => not courses.is_empty()), classes)
}

test "students are grouped the same whether their numbers are close or far apart" (
  pairs: List<(Few, Few)>,
  first: i32,
) {
  close = Roster.new(6, rows(pairs.map(((student, course)) => (Int(first) + student, Int(course)))))
  apart = Roster.new(6, rows(pairs.map(((student, course)) => (Int(student) << 40, Int(course)))))
  expect close.contents() == apart.contents()
}

test "close numbers may be at either end of the range" {
  first = each(Int.min_value(), Int.max_value() - 2)
  roster = Roster.new(2, rows([(first + 2, 0), (first, 1), (first + 2, 1), (first + 2, 0)]))
  expect roster.contents().0 == [[1], [0, 1]]
}
