// Makes up a university's enrollments, for demos, tests and benchmarks.

pub module

import random
import ./clashes { Enrollment }

pub type Positive = Int where it >= 1

pub data Campus {
  course_count: Positive,
  student_count: Size,
  // A student who picks a course twice takes it once, so some take fewer than this.
  picks_per_student: Size = 5,
  // Each run of this many courses is a department, though the last one may be smaller.
  department_size: Positive = 40,
}

// The giant course that all the departments' students take.
pub const introductory_course = 0

const introductory_chance = 0.3
const elective_chance = 0.2

// Each student has a department and picks mostly from it. The same seed gives the same enrollments.
pub fn enrollments(campus: Campus, seed: Int) -> List<Enrollment> {
  var rng = random.new(seed), rows = List<Enrollment>(), courses = List<Int>()
  for student in 0..campus.student_count {
    department = rng.below(campus.course_count) / campus.department_size
    first = department * campus.department_size
    offered = min(campus.department_size, campus.course_count - first)

    courses.clear()
    for pick in 0..campus.picks_per_student {
      course = if pick == 0 and rng.chance(introductory_chance) {
        introductory_course
      } else if rng.chance(elective_chance) {
        popular_below(edit rng, campus.course_count)
      } else {
        first + popular_below(edit rng, offered)
      }

      courses.push_unique(course)
    }

    for course in courses { rows.push(Enrollment { student, course }) }
  }

  rows
}

// A number below the limit. Low ones are likelier, which makes a few courses much larger than most.
fn popular_below(edit rng: random.Rng, limit: Positive) -> Int { rng.below(rng.below(limit) + 1) }
