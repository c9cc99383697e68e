fn rows(pairs: [(Int, Int)]) -> List<Enrollment> {
  pairs.map(((student, course)) => Enrollment { student, course })
}

test "enrollments are grouped both ways, and a repeated one counts once" {
  roster = Roster.new(4, rows([(70, 2), (-5, 3), (70, 0), (-5, 2), (70, 2)]))
  expect roster.course_count() == 4
  expect roster.courses_of(0) == [2, 3] and roster.courses_of(1) == [0, 2]
  expect roster.students_in(0) == [1] and roster.students_in(2) == [0, 1]
  expect roster.students_in(1).is_empty()
}

test "students with the most extreme numbers are kept apart" {
  (low, high) = (Int.min_value(), Int.max_value())
  roster = Roster.new(2, rows([(high, 0), (low, 1), (0, 0), (high, 1)]))
  expect roster.students_in(0) == [1, 2] and roster.students_in(1) == [0, 2]
}

test "a course that doesn't exist is refused" {
  course = each(-1, 3, 1 << 32)
  expect Roster.new(3, rows([(1, 0), (8, course)])) fails :unknown_course(Enrollment {
    student: 8,
    ..,
  })
}

test "more courses than 32 bits can count are refused" {
  expect Roster.new(1 << 32, []) fails :too_many_courses
}
