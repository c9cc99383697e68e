// Prices the move of one exam, and makes it.

part of clashes

// The full score that the timetable would have after a move.
spec fn Timetable.score_if_moved(self, course: Int, to: u32) -> Int {
  @graph.seated_score(@penalties.by_gap, @conditions.seats, @exam_slots.with_item_at(course, to))
}

// How much the score would rise if this exam moved to that slot. An improvement is negative.
pub inline fn Timetable.price_move(self, course: Int, to: Int) -> Int {
  require 0 <= course < @course_count(), 0 <= to < @slot_count(), @may_take(course, to)
  claim result == @score_if_moved(course, u32(to)) - @score

  @with_seats(course, u32(to), @price_gaps(course, u32(to)))
}

// Moves one exam, and updates the score.
pub fn Timetable.move_exam(edit self, course: Int, to: Int) {
  require 0 <= course < @course_count(), 0 <= to < @slot_count(), @may_take(course, to)
  claim @slot_of(course) == to
  claim @score == old @score + (old self).price_move(course, to)

  // Every other exam stays where it was, and the graph, period and conditions don't change.
  claim @slots() == (old self).slots().with_item_at(course, to)
  claim identical(@graph, old @graph) and identical(@penalties, old @penalties)
  claim @conditions == old @conditions

  @score += @price_move(course, to)
  from = replace(edit @exam_slots[course], u32(to))
  if edit @seating is some(seating) {
    seating.move_class(course, @graph.class_sizes[course], from, u32(to))
  }

  move_students(edit @loads, @graph.links, course, from, u32(to))
  prove every other in 0..@loads.course_count {
    every slot in 0..@loads.slot_count {
      @loads.load(other, slot)
        == load_from(@graph.links, @exam_slots, other, slot, @graph.course_count())
    }
  } by {
    move_proofs.move_changes_load(
      @graph.links,
      old @exam_slots,
      course,
      u32(to),
      other,
      slot,
      @graph.course_count(),
    )
  }
}

// A move's whole price, given its price without seats.
inline fn Timetable.with_seats(self, course: Size, to: u32, for_gaps: Int) -> Int {
  seating = @seating else return for_gaps
  for_gaps + seating.change(course, @graph.class_sizes[course], @exam_slots[course], to)
}

// A move's price, leaving out seats.
inline fn Timetable.price_gaps(self, course: Size, to: u32) -> Int {
  proved require course < @course_count() and to < @slot_count()
  claim result
    == @graph.full_score(@penalties.by_gap, @exam_slots.with_item_at(course, to))
      - @graph.full_score(@penalties.by_gap, @exam_slots)

  proof one_exam_gives_price(self, course, to)
  exam_costs.change(@penalties, @window, @graph.links, @loads, @exam_slots, course, to)
}

spec fn Timetable.exam_cost(self, course: Int, slot: Int) -> Int {
  exam_costs.cost_in(@penalties.by_gap, @graph.links, @loads, @exam_slots, course, slot)
}

proof fn one_exam_gives_price(timetable: Timetable, course: Int, to: u32) {
  spec slots = timetable.exam_slots
  spec by_gap = timetable.penalties.by_gap

  require 0 <= course < timetable.course_count(), to < timetable.slot_count()

  claim timetable.graph.full_score(by_gap, slots.with_item_at(course, to))
      - timetable.graph.full_score(by_gap, slots)
    == timetable.exam_cost(course, to) - timetable.exam_cost(course, slots[course])

  (links, limit) = (timetable.graph.links, timetable.slot_count())
  (low, high) = (timetable.loads.lows(course), timetable.loads.highs(course))

  // A course has no link to itself, and its two halves of loads make up the whole.
  only_earlier_stores(timetable.graph, course, course)
  halves_make_loads(timetable.loads, course)
  move_proofs.move_changes_lists(links, by_gap, slots, course, to, limit, links.course_count())
  move_proofs.loads_stand_for_links(links, by_gap, slots, course, to, low, high, limit)
  move_proofs.loads_stand_for_links(links, by_gap, slots, course, slots[course], low, high, limit)
}

// A move's predicted change equals the difference between the two full scores.
pub proof fn price_is_difference_of_scores(
  timetable: Timetable,
  graph: Graph,
  period: Period,
  course: Int,
  to: Int,
) {
  spec slots = timetable.slots()

  require timetable.is_for(graph, period)
  require 0 <= course < timetable.course_count(), 0 <= to < timetable.slot_count()

  claim if graph.score(period, slots) returns before
      and graph.score(period, slots.with_item_at(course, to)) returns after
      and timetable.price_move(course, to) returns price {
    price == after - before
  }

  prove graph.padded(slots) == timetable.exam_slots
  prove graph.padded(slots.with_item_at(course, to))
    == timetable.exam_slots.with_item_at(course, u32(to))
}

// Under any conditions too, and so with seats counted, the running score is the full score and a
// move's price is the difference between two of those.
pub proof fn scores_agree_under(
  timetable: Timetable,
  graph: Graph,
  period: Period,
  conditions: Conditions,
  course: Int,
  to: Int,
) {
  spec slots = timetable.slots()

  require timetable.is_under(graph, period, conditions)
  require 0 <= course < timetable.course_count(), 0 <= to < timetable.slot_count()

  claim if graph.score_under(period, conditions, slots) returns score { timetable.score == score }
  claim if graph.score_under(period, conditions, slots) returns before
      and graph.score_under(period, conditions, slots.with_item_at(course, to)) returns after
      and timetable.price_move(course, to) returns price {
    price == after - before
  }

  prove graph.padded(slots) == timetable.exam_slots
  prove graph.padded(slots.with_item_at(course, to))
    == timetable.exam_slots.with_item_at(course, u32(to))
}
