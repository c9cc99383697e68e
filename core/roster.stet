// Enrollments, grouped both by student and by course. A graph is built from a roster, and doesn't
// keep it.

import ./lists { Filling, Lists }

// Says that a student takes a course. Any number can stand for a student, and courses are numbered
// from 0.
pub data Enrollment { student: Int, course: Int }

// Courses, enrollments and links are each counted in 32 bits.
pub const max_count = 0xffff_ffff

pub type BadEnrollments =
  | unknown_course(Enrollment)
  | too_many_courses
  | too_many_enrollments
  | too_many_links

BadEnrollments is Shown {
  fn text(self) -> Text {
    match self {
      :unknown_course(row) => "student {row.student} takes course {row.course}, which doesn't exist"
      :too_many_courses => "there are more than {max_count} courses"
      :too_many_enrollments => "there are more than {max_count} enrollments"
      :too_many_links => "more than {max_count} pairs of courses share a student"
    }
  }
}

// Students are renumbered from 0, in the order of their own numbers. Some of the new numbers may
// stand for nobody, and have no courses.
pub type Roster { by_student: Lists, by_course: Lists }

// The enrollments may be in any order, and one that's repeated counts once.
pub fn Roster.new(course_count: Size, enrollments: [Enrollment]) -> Roster fails BadEnrollments {
  if course_count > max_count { fail :too_many_courses }
  if enrollments.size > max_count { fail :too_many_enrollments }

  var class_sizes = lists.zeros(course_count), lowest = Int.max_value(), highest = Int.min_value()
  for row in enrollments {
    if not 0 <= row.course < course_count { fail :unknown_course(row) }
    class_sizes[row.course] += 1
    lowest = min(lowest, row.student)
    highest = max(highest, row.student)
  }

  // Students whose numbers are close together can be counted into place, with no sort.
  spread = i128(highest) - i128(lowest)
  by_student = if 0 <= spread < min(2 * enrollments.size, max_count) {
    var classes = Filling.new(class_sizes)
    for row in enrollments { classes.push_front(row.course, u32(row.student - lowest)) }
    var inverted = classes.finish().inverted(Int(spread) + 1)
    inverted.dedup()
    inverted
  } else if enrollments.is_sorted_by(row => row.student) {
    courses_by_student(enrollments)
  } else {
    var sorted = copy enrollments
    sorted.sort_by_int(row => row.student)
    courses_by_student(sorted)
  }

  Roster { by_course: by_student.inverted(course_count), by_student }
}

// Each student's enrollments have to be next to each other.
fn courses_by_student(enrollments: [Enrollment]) -> Lists {
  var by_student = Lists.new(), courses = List<u32>()
  for at, row in enrollments {
    courses.push(u32(row.course))
    if enrollments.get(at + 1) is some(next) and next.student == row.student { continue }

    courses.sort()
    courses.dedup()
    by_student.push(courses)
    courses.clear()
  }

  by_student
}

pub fn Roster.course_count(self) -> Size { @by_course.count() }

pub fn Roster.enrollment_count(self) -> Size { @by_course.item_count() }

pub fn Roster.students_in(self, course: Int) -> [u32] { @by_course.at(course) }

// The courses are in rising order.
pub fn Roster.courses_of(self, student: Int) -> [u32] { @by_student.at(student) }

// Visits each course of each student in a course, including that one.
pub inline fn Roster.each_course_taken_with(self, course: Int, visit: fn(u32)) {
  students = @students_in(course)
  for at, student in students {
    if at + 16 < students.size { @by_student.prefetch(students[at + 8], students[at + 16]) }
    for other in reverse @courses_of(student) { visit(other) }
  }
}
