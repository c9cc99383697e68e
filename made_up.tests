type Few = Int where 1 <= it <= 30

test "students take real courses, and each just once" (
  course_count: Few,
  department_size: Few,
  seed: Int,
) {
  rows = enrollments(Campus { course_count, student_count: 20, department_size }, seed)
  expect rows.all(row => 0 <= row.course < course_count)
  expect Set.of(rows.map(row => (row.student, row.course))).size == rows.size
  for student in 0..20 { expect 1 <= rows.count(row => row.student == student) <= 5 }
}

test "the seed decides the enrollments" {
  campus = Campus { course_count: 100, student_count: 50 }
  expect enrollments(campus, 1) == enrollments(campus, 1)
  expect enrollments(campus, 1) != enrollments(campus, 2)
}
