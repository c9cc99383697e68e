// Enrollments, and what the claims mean by the students that two courses share.

// Says that a student takes a course. Any number can stand for a student, and courses are numbered
// from 0.
pub data Enrollment { student: Int, course: Int }

// The students who take a course. It's a set, so neither the rows' order nor a repeat matters.
pub spec fn class_of(rows: [Enrollment], course: Int) -> SpecSet<Int> {
  SpecSet.of(rows.filter(row => row.course == course).map(row => row.student))
}

pub spec fn students_in_both(rows: [Enrollment], a: Int, b: Int) -> Int {
  opaque

  claim result >= 0

  class_of(rows, a).intersection(class_of(rows, b)).size()
}

pub spec fn takes(rows: [Enrollment], student: Int, course: Int) -> Bool {
  any row in rows { row.student == student and row.course == course }
}

// One way to count the students in both courses is to list each of them once.
pub proof fn listing_counts_students(rows: [Enrollment], a: Int, b: Int, students: [Int]) {
  require students.all_distinct(student => student)
  require every student in students { takes(rows, student, a) and takes(rows, student, b) }
  require every row in rows {
    if row.course == a and takes(rows, row.student, b) { students.has(row.student) }
  }

  claim students.size == students_in_both(rows, a, b)

  both = class_of(rows, a).intersection(class_of(rows, b)).keys()
  both_are_listed(rows, a, b)
  pigeonhole(students, student => student, both)
  pigeonhole(both, student => student, students)
}

proof fn both_are_listed(rows: [Enrollment], a: Int, b: Int) {
  spec both = class_of(rows, a).intersection(class_of(rows, b)).keys()

  claim both.size == students_in_both(rows, a, b) and both.all_distinct(student => student)
  claim every student in both { takes(rows, student, a) and takes(rows, student, b) }
  claim every row in rows {
    if row.course == a and takes(rows, row.student, b) { both.has(row.student) }
  }
}

pub proof fn sharing_is_symmetric(rows: [Enrollment], a: Int, b: Int) {
  claim students_in_both(rows, a, b) == students_in_both(rows, b, a)

  both_are_listed(rows, a, b)
  listing_counts_students(rows, b, a, class_of(rows, a).intersection(class_of(rows, b)).keys())
}
