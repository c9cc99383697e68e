// Swaps, in which each of two exams takes the slot that the other was in.

part of clashes

// Whether each exam may take the other's slot.
pub inline fn Timetable.may_swap(self, a: Int, b: Int) -> Bool {
  require 0 <= a < @course_count(), 0 <= b < @course_count()

  @may_take(a, @slot_of(b)) and @may_take(b, @slot_of(a))
}

// How much the score would rise if these two exams swapped. An improvement is negative.
pub fn Timetable.price_swap(self, a: Int, b: Int) -> Int {
  require 0 <= a < @course_count(), 0 <= b < @course_count(), @may_swap(a, b)

  (slot_a, slot_b) = (@exam_slots[a], @exam_slots[b])
  if slot_a == slot_b { return 0 }

  // Either move alone would put the two exams in one slot, where a swap keeps their gap. That's
  // taken off each price before they're added, since only then is their sum sure to fit.
  per_student = Int(@penalties.between(slot_a, slot_a)) - @penalties.between(slot_a, slot_b)
  for_meeting = @graph.shared(a, b) * per_student
  for_gaps = (@price_gaps(a, slot_b) - for_meeting) + (@price_gaps(b, slot_a) - for_meeting)

  seating = @seating else return for_gaps
  for_gaps + seating.change_for_swap(@graph.class_sizes[a], slot_a, @graph.class_sizes[b], slot_b)
}

pub data BestPartner { course: Int, price: Int }

// The course whose swap with this one lowers the score most, of those that it may swap with, and
// that swap's price. A tie goes to the lowest course. It's none if no such swap lowers the score.
pub fn Timetable.best_partner(self, course: Int) -> BestPartner? {
  require 0 <= course < @course_count()

  var best: BestPartner? = none
  for other in 0..@course_count() {
    if not @may_swap(course, other) { continue }
    price = @price_swap(course, other)
    if price < (best?.price else 0) { best = BestPartner { course: other, price } }
  }

  best
}

// Swaps two exams, and updates the score.
pub fn Timetable.swap_exams(edit self, a: Int, b: Int) {
  require 0 <= a < @course_count(), 0 <= b < @course_count(), @may_swap(a, b)

  (slot_a, slot_b) = (@slot_of(a), @slot_of(b))
  @move_exam(a, slot_b)
  @move_exam(b, slot_a)
}
