// Finds the cheapest slot that an exam may take.

part of clashes

pub data BestSlot { slot: Int, price: Int }

// The exam may take the slot, at that price, and no slot below end that it may take beats it.
spec fn Timetable.is_best_below(self, course: Int, best: BestSlot, end: Int) -> Bool {
  own = @exam_slots.get(course) else return false
  0 <= best.slot < @slot_count()
    and @conditions.allow(course, best.slot)
    and best.price == @score_if_moved(course, u32(best.slot)) - @score
    and (best.slot == own or (best.price < 0 and best.slot < end))
    and every slot in 0..min(end, @slot_count()) {
      price = @score_if_moved(course, u32(slot)) - @score
      if @conditions.allow(course, slot) {
        best.price < price or (best.price == price and (best.slot == own or best.slot <= slot))
      }
    }
}

// The cheapest slot that an exam may take, and the price of moving it there. A tie goes to the slot
// that it's in, and else to the lowest.
pub fn Timetable.best_slot(self, course: Int) -> BestSlot {
  require 0 <= course < @course_count()
  claim @is_best_below(course, result, @slot_count())

  // Each call inlines the walk, so that it needn't test for runs at every slot.
  if @is_quicker_in_runs(course) {
    @cheapest_slot(course, is_in_runs: true)
  } else {
    @cheapest_slot(course, is_in_runs: false)
  }
}

// Both ways to price the slots are kept for speed. Pricing them singly goes through the penalties
// for each slot that the exam may take. Pricing them in runs does that for each of its links and
// loads instead, at about twice the cost.
inline fn Timetable.is_quicker_in_runs(self, course: Size) -> Bool {
  if @window is not none { return false }
  choice_count = @choices?.count_for(course) else @slot_count()
  load_count = @loads.low_row(course).count(load => load != 0)
  choice_count > 2 * (@graph.links.count_of(course) + load_count)
}

// Walks the slots that an exam may take, and prices them singly or in runs.
inline fn Timetable.cheapest_slot(self, course: Size, is_in_runs: Bool) -> BestSlot {
  proved require course < @course_count()
  claim @is_best_below(course, result, @slot_count())

  cost_now = if is_in_runs { @costs_in_run(course, @slot_of(course), 1)[0] } else { 0 }
  var best = BestSlot { slot: @slot_of(course), price: 0 }, start = 0, run = List<Int>()

  // Staying put costs nothing.
  prove @exam_slots.with_item_at(course, @exam_slots[course]) == @exam_slots
  for slot in 0..@slot_count() {
    invariant @is_best_below(course, best, slot)
    invariant 0 <= start <= slot
      and every at, cost in run { cost == @exam_cost(course, start + at) }

    if not @may_take(course, slot) { continue }
    if is_in_runs and slot >= start + run.size {
      start = slot
      run = @costs_in_run(course, start, min(@run_length(), @slot_count() - start))
    }

    proof one_exam_gives_price(self, course, u32(slot))
    for_gaps = if is_in_runs {
      run[slot - start] - cost_now
    } else {
      @price_gaps(course, u32(slot))
    }

    price = @with_seats(course, u32(slot), for_gaps)
    if price < best.price { best = BestSlot { slot, price } }
  }

  best
}

// Each run walks the exam's links again, so even a short list of penalties gets runs this long.
const least_run_length = 4096

// It follows the penalties and not the period, so a run's memory doesn't grow with the slots.
fn Timetable.run_length(self) -> Int { max(@penalties.reach, least_run_length) }

// What one exam would cost in each of a run of slots, leaving out seats.
fn Timetable.costs_in_run(self, course: Size, start: Size, count: Size) -> List<Int> {
  proved require course < @course_count() and start + count <= @slot_count()
  claim result.size == count and every at, cost in result { cost == @exam_cost(course, start + at) }

  exam_costs.costs_in_run(@penalties, @graph.links, @loads, @exam_slots, course, start, count)
}

// An exam may take its best slot, and no slot that it may take is cheaper.
pub proof fn no_slot_beats_the_best(timetable: Timetable, course: Int, slot: Int) {
  require 0 <= course < timetable.course_count(), 0 <= slot < timetable.slot_count()
  require timetable.may_take(course, slot)

  claim if timetable.best_slot(course) returns best
      and timetable.price_move(course, slot) returns price {
    timetable.may_take(course, best.slot) and best.price <= price
  }
}
