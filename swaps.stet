// Swaps, in which each of two exams takes the slot that the other was in.

part of clashes

// Whether each exam may take the other's slot.
pub inline fn Timetable.may_swap(self, a: Int, b: Int) -> Bool {
  require 0 <= a < @course_count(), 0 <= b < @course_count()

  @may_take(a, @slot_of(b)) and @may_take(b, @slot_of(a))
}

// Swaps two exams, and updates the score.
pub fn Timetable.swap_exams(edit self, a: Int, b: Int) {
  require 0 <= a < @course_count(), 0 <= b < @course_count(), @may_swap(a, b)

  (slot_a, slot_b) = (@slot_of(a), @slot_of(b))
  @move_exam(a, slot_b)
  @move_exam(b, slot_a)
}
