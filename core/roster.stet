// Enrollments, grouped both by student and by course. A graph is built from a roster, and doesn't
// keep it.

import ./enrollment { Enrollment, listing_counts_students, students_in_both, takes }
import ./lists { Filling, Lists, includes, is_rising, occurrences }

// Courses, enrollments and links are each counted in 32 bits.
pub const max_count = 0xffff_ffff

pub type BadEnrollments =
  | unknown_course(Enrollment)
  | too_many_courses
  | too_many_enrollments
  | too_many_links

BadEnrollments is Shown {
  fn text(self) -> Text {
    match self {
      :unknown_course(row) => "student {row.student} takes course {row.course}, which doesn't exist"
      :too_many_courses => "there are more than {max_count} courses"
      :too_many_enrollments => "there are more than {max_count} enrollments"
      :too_many_links => "more than {max_count} pairs of courses share a student"
    }
  }
}

// Students are renumbered from 0, in the order of their own numbers. Some of the new numbers may
// stand for nobody, and have no courses.
pub type Roster {
  by_student: Lists,
  by_course: Lists,
  pub readonly rows: ProofOnly<List<Enrollment>>,
} where by_course.count() <= max_count
  claim every a in 0..@by_course.count() {
    @by_course.list(a).size == students_in_both(@rows, a, a)
  }
  claim every a in 0..@by_course.count() {
    every b in 0..@by_course.count() {
      times_taken(@by_student, @by_course.list(a), b) == students_in_both(@rows, a, b)
    }
  }

// How many times a course turns up in some students' lists.
spec fn times_taken(by_student: Lists, students: [u32], course: Int) -> Int {
  opaque

  students.sum(student => occurrences(by_student.list(student), course))
}

// Each student's courses, and the student's own number.
data Students { courses: Lists, own: ProofOnly<Numbering> }

spec data Numbering { numbers: List<Int> }

// Each student has one list, which has each of their courses once.
spec fn Students.agree_with(self, rows: [Enrollment]) -> Bool {
  @courses.is_whole()
    and @own.numbers.size == @courses.count()
    and @own.numbers.all_distinct(number => number)
    and (every at, number in @own.numbers { are_courses_of(@courses.list(at), number, rows) })
    and every row in rows { @own.numbers.has(row.student) }
}

spec fn are_courses_of(courses: [u32], student: Int, rows: [Enrollment]) -> Bool {
  opaque

  is_rising(courses)
    and (every course in courses { takes(rows, student, course) })
    and every row in rows { row.student != student or includes(courses, row.course) }
}

// The rows may be in any order, and one that's repeated counts once.
pub fn Roster.new(course_count: Size, rows: [Enrollment]) -> Roster fails BadEnrollments {
  claim succeeds == is_valid(course_count, rows)
  claim if succeeds {
    result.course_count() == course_count and result.rows == rows
  }

  if course_count > max_count { fail :too_many_courses }
  if rows.size > max_count { fail :too_many_enrollments }

  var class_sizes = lists.zeros(course_count), lowest = Int.max_value(), highest = Int.min_value()
  for at, row in rows {
    invariant every k in 0..at {
      0 <= rows[k].course < course_count and lowest <= rows[k].student <= highest
    }

    invariant every course, size in class_sizes { size == rows_for(rows[..at], course) }

    if not 0 <= row.course < course_count { fail :unknown_course(row) }
    class_sizes[row.course] += 1
    lowest = min(lowest, row.student)
    highest = max(highest, row.student)
  }

  // Students whose numbers are close together can be counted into place, with no sort.
  spread = i128(highest) - i128(lowest)
  students = if 0 <= spread < min(2 * rows.size, max_count) {
    Students.by_counting(rows, class_sizes, lowest, u32(spread + 1))
  } else if rows.is_sorted_by(row => row.student) {
    Students.of_sorted(rows)
  } else {
    Students.by_sorting(rows)
  }

  by_course = students.courses.inverted(course_count)
  prove every a in 0..course_count {
    every b in 0..course_count {
      times_taken(students.courses, by_course.list(a), b) == students_in_both(rows, a, b)
    }
  } by {
    classes_give_counts(students, rows, a, b)
  }

  prove every a in 0..course_count { by_course.list(a).size == students_in_both(rows, a, a) } by {
    classes_give_counts(students, rows, a, a)
  }

  Roster { by_course, by_student: take students.courses, rows: proof_only(rows) }
}

pub spec fn is_valid(course_count: Int, rows: [Enrollment]) -> Bool {
  course_count <= max_count
    and rows.size <= max_count
    and every row in rows { 0 <= row.course < course_count }
}

spec fn rows_for(rows: [Enrollment], course: Int) -> Int { rows.count(row => row.course == course) }

fn Students.by_counting(
  rows: [Enrollment],
  take class_sizes: List<u32>,
  lowest: Int,
  count: u32,
) -> Students {
  require class_sizes.size <= max_count
  proved require every course, size in class_sizes { size == rows_for(rows, course) }
  proved require every row in rows { lowest <= row.student < lowest + count }
  claim result.agree_with(rows)

  var filling = Filling.new(class_sizes)
  spec sizes = filling.sizes
  for at, row in rows {
    invariant filling.sizes == sizes
    invariant every course, class in filling.lists { class.size == rows_for(rows[..at], course) }
    invariant every course, class in filling.lists {
      every student in class { takes(rows, lowest + student, course) }
    }

    invariant every k in 0..at {
      filling.lists.get(rows[k].course) is some(class) and includes(class, rows[k].student - lowest)
    }

    filling.push_front(row.course, u32(row.student - lowest))
  }

  classes = filling.finish()

  prove every row in rows {
    0 <= row.course < classes.count() and includes(classes.list(row.course), row.student - lowest)
  }

  var courses = classes.inverted(count)
  courses.dedup()
  prove every student in 0..count {
    are_courses_of(courses.list(student), lowest + student, rows)
  } by {
    lists.holders_have_item(classes, student, 0)
    lists.dropping_repeats_keeps_items(classes.holders(student, 0))
  }

  spec numbers = range_list(lowest, lowest + count)
  prove every row in rows {
    numbers[row.student - lowest] == row.student and numbers.has(row.student)
  }

  Students { courses, own: proof_only(Numbering { numbers }) }
}

fn Students.by_sorting(rows: [Enrollment]) -> Students {
  claim result.agree_with(rows)

  var sorted = copy rows
  sorted.sort_by_int(row => row.student)
  students = Students.of_sorted(sorted)
  students
}

fn Students.of_sorted(rows: [Enrollment]) -> Students {
  proved require every j in 0..rows.size {
    every i in 0..j { rows[i].student <= rows[j].student }
  }

  claim result.agree_with(rows)

  var courses = Lists.new(), own = List<u32>(), start: Size = 0
  spec var numbers: List<Int> = []
  for at, row in rows {
    invariant start <= at
      and (start == at or (at < rows.size and rows[start].student == rows[at].student))
    invariant start == 0 or start == rows.size or rows[start - 1].student < rows[start].student
    invariant courses.is_whole() and numbers.size == courses.count()
    invariant every number in numbers { start > 0 and number <= rows[start - 1].student }

    invariant every k in 0..start { numbers.has(rows[k].student) }

    if rows.get(at + 1) is some(next) and next.student == row.student { continue }

    list_courses(rows[start..at + 1], edit own)
    courses.push(own)
    spec numbers = numbers + [row.student]
    start = at + 1
  }

  Students { courses, own: proof_only(Numbering { numbers }) }
}

spec fn are_courses_in(courses: [u32], rows: [Enrollment]) -> Bool {
  is_rising(courses)
    and (every course in courses {
      any row in rows { row.course == course }
    })
    and every row in rows { includes(courses, row.course) }
}

fn list_courses(rows: [Enrollment], edit courses: List<u32>) {
  claim are_courses_in(courses, rows)

  courses.clear()
  for at, row in rows {
    invariant courses.size == at and every k in 0..at { courses[k] == rows[k].course }

    courses.push(u32(row.course))
  }

  courses.sort()
  courses.dedup()
}

// Going through the courses of a class's students meets another course once for each who takes
// both.
proof fn classes_give_counts(students: Students, rows: [Enrollment], a: Int, b: Int) {
  spec courses = students.courses
  spec class = courses.holders(a, 0)

  require students.agree_with(rows), courses.count() <= max_count

  claim times_taken(courses, class, b) == students_in_both(rows, a, b)
  claim if a == b { class.size == students_in_both(rows, a, b) }

  prove every at in 0..courses.count() { is_rising(courses.list(at)) }
  prove every at, number in students.own.numbers {
    includes(courses.list(at), a) == takes(rows, number, a)
  }

  prove every at, number in students.own.numbers {
    includes(courses.list(at), b) == takes(rows, number, b)
  }

  lists.holders_have_item(courses, a, 0)
  both = takers(courses, class, b)
  takers_are_counted(courses, class, b)
  prove if a == b { both.size == class.size } by { unfold takers(courses, class, b) }
  numbers = both.map(student => students.own.numbers.get(student) else 0)
  prove every at, number in students.own.numbers {
    if takes(rows, number, a) and takes(rows, number, b) {
      includes(both, at) and numbers.has(number)
    }
  }

  listing_counts_students(rows, a, b, numbers)
}

spec fn takers(by_student: Lists, class: [u32], course: Int) -> List<u32> {
  opaque

  class.filter(student => includes(by_student.list(student), course))
}

proof fn takers_are_counted(by_student: Lists, class: [u32], course: Int) {
  spec found = takers(by_student, class, course)

  require is_rising(class), every student in class { is_rising(by_student.list(student)) }

  claim times_taken(by_student, class, course) == found.size and is_rising(found)
  claim every student in found {
    class.has(student) and includes(by_student.list(student), course)
  }

  claim every student in class {
    if includes(by_student.list(student), course) { found.has(student) }
  }

  prove every student in class {
    occurrences(by_student.list(student), course) == Int(includes(by_student.list(student), course))
  } by {
    lists.rising_has_no_repeats(by_student.list(student), course)
  }
}

pub fn Roster.course_count(self) -> Size { @by_course.count() }

pub fn Roster.enrollment_count(self) -> Size { @by_course.item_count() }

pub fn Roster.students_in(self, course: Int) -> [u32] { @by_course.at(course) }

pub fn Roster.class_size(self, course: Int) -> Size {
  claim result == students_in_both(@rows, course, course)

  @students_in(course).size
}

// The courses are in rising order.
pub fn Roster.courses_of(self, student: Int) -> [u32] { @by_student.at(student) }

// Visits the courses of each student in a course, with the student's place in the class.
pub inline fn Roster.each_student_in(self, course: Int, visit: fn(Int, [u32])) {
  students = @students_in(course)
  for at, student in students {
    if at + 16 < students.size { @by_student.prefetch(students[at + 8], students[at + 16]) }
    visit(at, @courses_of(student))
  }
}

// Adds to each course's count the students that it shares with this one. It lists in seen each
// course whose count rises from 0, and returns how many those are.
pub fn Roster.count_shared(self, course: Size, edit counts: [u32], edit seen: [u32]) -> Size {
  proved require course < @course_count() and counts.size == @course_count()
  claim result <= seen.size
  claim every other, count in counts {
    count == (old counts)[other] + students_in_both(@rows, course, other)
  }

  claim are_new(seen[..result], old counts, counts)

  spec class = @by_course.list(course)
  var seen_count: Size = 0
  @each_student_in(course, (at, courses) => {
    // seen has each course that has been met, once.
    invariant are_new(seen[..seen_count], old counts, counts)
    invariant every other, count in counts {
      count == (old counts)[other] + times_taken(@by_student, class[..at], other)
    }

    spec before = counts
    for k, other in reverse courses {
      invariant seen_count <= seen.size
      invariant every each, count in counts {
        count == before[each] + occurrences(courses[k..], each)
      }

      // Whether a course is new is hard to predict, so it's always written and only then kept.
      seen[seen_count] = other
      seen_count += Int(counts[other] == 0)
      counts[other] += 1
    }
  })

  seen_count
}

// The list has, once each, just the courses whose counts have risen from 0.
pub spec fn are_new(courses: [u32], before: [u32], counts: [u32]) -> Bool {
  before.size == counts.size
    and courses.all_distinct(course => course)
    and (every course in courses {
      course < counts.size and before[course] == 0 and counts[course] > 0
    })
    and every course, count in counts {
      count >= before[course] and (count == 0 or before[course] > 0 or includes(courses, course))
    }
}
