// The inputs that tests have generated for them. They're small, so that their parts often meet.

import clashes { Enrollment }

pub const small_course_count = 8
pub const small_slot_count = 5

type SmallStudent = Int where 0 <= it < 10
pub type SmallCourse = Int where 0 <= it < small_course_count
pub type SmallSlot = Int where 0 <= it < small_slot_count
pub type SmallTimetable = [SmallSlot; small_course_count]

// Its enrollments often overlap and repeat.
pub type SmallSchool = List<(SmallStudent, SmallCourse)>

pub fn small_enrollments(school: SmallSchool) -> List<Enrollment> {
  school.map(((student, course)) => Enrollment { student, course })
}

// Near a small school's headcounts, so that moves and swaps often cross the number of seats.
pub type FewSeats = u32 where it <= 6
