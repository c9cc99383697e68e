// Swaps, in which each of two exams takes the slot that the other was in.

part of clashes

spec fn Timetable.is_swap_allowed(self, a: Int, b: Int) -> Bool {
  @conditions.allow(a, slot_at(@exam_slots, b)) and @conditions.allow(b, slot_at(@exam_slots, a))
}

// Whether each exam may take the other's slot.
pub inline fn Timetable.may_swap(self, a: Int, b: Int) -> Bool {
  require 0 <= a < @course_count(), 0 <= b < @course_count()
  claim result == @is_swap_allowed(a, b)

  @may_take(a, @slot_of(b)) and @may_take(b, @slot_of(a))
}

// The full score that the timetable would have after a swap.
spec fn Timetable.score_if_swapped(self, a: Int, b: Int) -> Int {
  @graph.seated_score(@penalties.by_gap, @conditions.seats, swapped(@exam_slots, a, b))
}

// How much the score would rise if these two exams swapped. An improvement is negative.
pub fn Timetable.price_swap(self, a: Int, b: Int) -> Int {
  require 0 <= a < @course_count(), 0 <= b < @course_count(), @may_swap(a, b)
  claim result == @score_if_swapped(a, b) - @score

  (slot_a, slot_b) = (@exam_slots[a], @exam_slots[b])
  if slot_a == slot_b { return 0 }

  proof move_proofs.swap_changes_lists(
    @graph.links,
    @penalties.by_gap,
    @exam_slots,
    a,
    b,
    @course_count(),
  )

  // Either move alone would put the two exams in one slot, where a swap keeps their gap. That's
  // taken off each price before they're added, since only then is their sum sure to fit.
  per_student = Int(@penalties.between(slot_a, slot_a)) - @penalties.between(slot_a, slot_b)
  for_meeting = @graph.shared(a, b) * per_student
  for_gaps = (@price_gaps(a, slot_b) - for_meeting) + (@price_gaps(b, slot_a) - for_meeting)

  seating = @seating else return for_gaps
  for_gaps
    + seating.change_for_swap(a, @graph.class_sizes[a], slot_a, b, @graph.class_sizes[b], slot_b)
}

pub data BestPartner { course: Int, price: Int }

// It's an allowed swap that lowers the score, and no allowed swap with a course below end beats it.
// Or it's none, and none of those lowers the score.
spec fn Timetable.is_best_partner_below(self, course: Int, best: BestPartner?, end: Int) -> Bool {
  (if best is some(partner) {
    0 <= partner.course < end
      and @is_swap_allowed(course, partner.course)
      and partner.price == @score_if_swapped(course, partner.course) - @score
      and partner.price < 0
  } else {
    true
  })
    and every other in 0..end {
      price = @score_if_swapped(course, other) - @score
      if @is_swap_allowed(course, other) {
        match best {
          some(partner) =>
            partner.price < price or (partner.price == price and partner.course <= other)
          none => price >= 0
        }
      }
    }
}

// The course whose swap with this one lowers the score most, of those that it may swap with, and
// that swap's price. A tie goes to the lowest course. It's none if no such swap lowers the score.
pub fn Timetable.best_partner(self, course: Int) -> BestPartner? {
  require 0 <= course < @course_count()
  claim @is_best_partner_below(course, result, @course_count())

  var best: BestPartner? = none
  for other in 0..@course_count() {
    // It's the best of the courses so far.
    invariant @is_best_partner_below(course, best, other)

    if not @may_swap(course, other) { continue }
    price = @price_swap(course, other)
    if price < (best?.price else 0) { best = BestPartner { course: other, price } }
  }

  best
}

// Swaps two exams, and updates the score.
pub fn Timetable.swap_exams(edit self, a: Int, b: Int) {
  require 0 <= a < @course_count(), 0 <= b < @course_count(), @may_swap(a, b)
  claim @score == (old self).score_if_swapped(a, b)

  // Every other exam stays where it was, and the graph, period and conditions don't change.
  claim @slots() == (old self).slots()
    .with_item_at(a, (old self).slot_of(b))
    .with_item_at(b, (old self).slot_of(a))
  claim identical(@graph, old @graph) and identical(@penalties, old @penalties)
  claim @conditions == old @conditions

  (slot_a, slot_b) = (@slot_of(a), @slot_of(b))
  @move_exam(a, slot_b)
  @move_exam(b, slot_a)
  prove @exam_slots == swapped(old @exam_slots, a, b)
}

// A swap's predicted change equals the difference between the two full scores, under any conditions
// or none, and whichever course is named first.
pub proof fn swap_price_is_difference_of_scores(
  timetable: Timetable,
  graph: Graph,
  period: Period,
  conditions: Conditions,
  a: Int,
  b: Int,
) {
  spec slots = timetable.slots()
  spec after_swap = slots.with_item_at(a, slots[b]).with_item_at(b, slots[a])

  require timetable.is_under(graph, period, conditions)
  require 0 <= a < timetable.course_count(), 0 <= b < timetable.course_count()
  require timetable.may_swap(a, b)

  claim if graph.score_under(period, conditions, slots) returns before
      and graph.score_under(period, conditions, after_swap) returns after
      and timetable.price_swap(a, b) returns price {
    price == after - before
  }

  claim if timetable.is_for(graph, period)
      and graph.score(period, slots) returns before
      and graph.score(period, after_swap) returns after
      and timetable.price_swap(a, b) returns price {
    price == after - before
  }

  claim if timetable.price_swap(a, b) returns price
      and timetable.price_swap(b, a) returns reversed {
    price == reversed
  }

  prove graph.padded(slots) == timetable.exam_slots
  prove graph.padded(after_swap) == swapped(timetable.exam_slots, a, b)
}

// Taking a best partner never breaks a condition or makes things worse, and no swap does better.
pub proof fn no_swap_beats_the_best(timetable: Timetable, course: Int, other: Int) {
  require 0 <= course < timetable.course_count(), 0 <= other < timetable.course_count()
  require timetable.may_swap(course, other)

  claim if timetable.best_partner(course) returns best
      and timetable.price_swap(course, other) returns price {
    match best {
      some(partner) =>
        timetable.may_swap(course, partner.course) and partner.price < 0 and partner.price <= price
      none => price >= 0
    }
  }
}

// Making the same swap twice gives back the timetable and the score that it began with. This is
// only here to be proved.
fn swap_twice(edit timetable: Timetable, a: Int, b: Int) {
  claim timetable.slots() == (old timetable).slots() and timetable.score == old timetable.score

  timetable.swap_exams(a, b)

  // The second swap is always allowed.
  prove timetable.is_swap_allowed(a, b)
  timetable.swap_exams(a, b)
  prove timetable.exam_slots == old timetable.exam_slots
}
