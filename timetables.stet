// Scores timetables, and prices the move of one exam.

part of clashes

// A timetable whose exams can be moved one at a time.
//
// A move's price depends on all of a course's links, but those from earlier courses are in other
// courses' lists. So each course adds its students to a table of loads, in the row of each later
// course that it's linked to. Pricing a move then reads one list and one row, and making it walks
// the same list, however many links the course has.
pub type Timetable {
  graph: read Graph,
  penalties: Penalties,
  window: Window?,
  exam_slots: List<u32>,
  loads: Loads,
  // This is none if every exam may take every slot.
  choices: ChoiceTable?,
  // This is none if no seats were given, so that a move then has no headcounts to keep.
  seating: Seating?,
  conditions: ProofOnly<Conditions>,
  pub readonly score: Int,
}
  claim @graph.can_index(@exam_slots, @penalties.slot_count) and is_window_on(@window, @penalties)
  claim @loads.course_count == @graph.course_count() and @loads.slot_count == @penalties.slot_count
  claim sums_up(@loads, @graph.links, @exam_slots, @graph.course_count())
  claim @graph.is_seating(@seating, @conditions.seats, @exam_slots, @penalties.slot_count)
  claim is_table_for(@choices, @conditions, @graph.course_count(), @penalties.slot_count)
  // No exam is ever in a slot that it may not take.
  claim every course in 0..@graph.course_count() { @conditions.allow(course, @exam_slots[course]) }
  // The running score is always the full score.
  claim @score == @graph.seated_score(@penalties.by_gap, @conditions.seats, @exam_slots)

// The loads are those of the lists of the courses below end.
spec fn sums_up(loads: Loads, links: Links, slots: [u32], end: Int) -> Bool {
  every course in 0..loads.course_count {
    every slot in 0..loads.slot_count {
      loads.load(course, slot) == load_from(links, slots, course, slot, end)
    }
  }
}

spec fn is_table_for(
  choices: ChoiceTable?,
  conditions: Conditions,
  course_count: Int,
  slot_count: Int,
) -> Bool {
  table = choices else return conditions.closed.is_empty() and conditions.permitted.is_empty()
  every course in 0..course_count {
    every slot in 0..slot_count { table.cell(course, slot) == conditions.allow(course, slot) }
  }
}

// Whether the timetable is for this graph and these penalties, with no conditions.
pub spec fn Timetable.is_for(self, graph: Graph, period: Period) -> Bool {
  @is_under(graph, period, Conditions {})
}

pub spec fn Timetable.is_under(self, graph: Graph, period: Period, conditions: Conditions) -> Bool {
  identical(@graph, graph) and @penalties.by_gap == period.penalties and @conditions == conditions
}

// slots lists each course's slot. This takes 2 bytes for each pair of a course and a slot, or 4
// once a course has shared more than 65,535 students with one slot.
pub fn Timetable.new(graph: Graph, period: Period, slots: [Int]) -> Timetable fails BadTimetable {
  from graph
  claim if graph.is_timetable(period, slots) {
    succeeds or fails :too_many_slots or fails :penalties_too_large
  } else {
    fails
  }

  claim succeeds == (graph.is_timetable(period, slots) and graph.is_within_limits(period))
  claim if succeeds {
    result.is_for(graph, period)
      and result.slot_count() == period.slot_count
      and result.slots() == slots
  }

  checked = graph.checked(period, slots)
  Timetable.of_checked(graph, period, proof_only(Conditions {}), checked)
}

// The same, for a period that has conditions. Closed or permitted slots take another byte for each
// slot, and as much again for each course that has a list.
pub fn Timetable.new_under(
  graph: Graph,
  period: Period,
  conditions: Conditions,
  slots: [Int],
) -> Timetable fails BadConditions | BadTimetable {
  from graph
  claim succeeds == graph.accepts(period, conditions, slots)
  claim if fails BadConditions.nowhere_to_go(course) {
    conditions.is_first_stranded(course, period)
  }

  claim if fails BadConditions.barred_slot(exam) { conditions.is_first_barred(exam, slots) }
  claim if succeeds {
    result.is_under(graph, period, conditions)
      and result.slot_count() == period.slot_count
      and result.slots() == slots
  }

  checked = graph.checked_under(period, conditions, slots)
  Timetable.of_checked(graph, period, proof_only(conditions), checked)
}

fn Timetable.of_checked(
  graph: Graph,
  period: Period,
  conditions: ProofOnly<Conditions>,
  take checked: Checked,
) -> Timetable {
  from graph
  proved require checked.is_of(graph, period, conditions)
  claim result.is_under(graph, period, conditions)
    and result.slot_count() == period.slot_count
    and result.exam_slots == checked.exam_slots

  Checked { penalties, exam_slots, choices: given, seating } = take checked
  choices = given.map(sets => sets.table(graph.course_count(), period.slot_count))
  loads = graph.loads(exam_slots, penalties.slot_count)
  window = graph.window(period)
  score = graph.total_cost(penalties, window, exam_slots) + (seating?.cost() else 0)
  Timetable { graph, penalties, window, exam_slots, loads, choices, seating, conditions, score }
}

fn Graph.loads(self, slots: [u32], slot_count: u32) -> Loads {
  require slots.size >= @course_count()
  proved require @can_index(slots, slot_count)
  claim result.course_count == @course_count() and result.slot_count == slot_count
  claim sums_up(result, @links, slots, @course_count())

  var loads = Loads.new(u32(@course_count()), slot_count)
  for course in 0..@course_count() {
    invariant loads.course_count == @course_count() and loads.slot_count == slot_count

    // The loads are those of the lists so far.
    invariant sums_up(loads, @links, slots, course)

    move_students(edit loads, @links, course, none, slots[course])
  }

  loads
}

// Moves a course's students to another slot, in the loads of the later courses that it's linked to.
inline fn move_students(edit loads: Loads, links: Links, course: Int, from: u32?, to: u32) {
  proved require (from else 0) < loads.slot_count and to < loads.slot_count
  claim has_moved(loads, old loads, links.row(course), from, to)

  spec row = links.row(course)
  links.each_cell(course, (at, link) => {
    invariant has_moved(loads, old loads, row[..at], from, to)

    prove every other in 0..loads.course_count {
      students_to(row[..at + 1], other)
        == students_to(row[..at], other) + if other == link.course { Int(link.students) } else { 0 }
    }

    if from is some(slot) { loads.add(link.course, slot, -Int(link.students)) }
    loads.add(link.course, to, link.students)
  })
}

spec fn has_moved(loads: Loads, before: Loads, row: [cells.Link], from: u32?, to: u32) -> Bool {
  loads.course_count == before.course_count
    and loads.slot_count == before.slot_count
    and every course in 0..loads.course_count {
      every slot in 0..loads.slot_count {
        loads.load(course, slot)
          == before.load(course, slot)
            + (if slot == to { students_to(row, course) } else { 0 })
            - (if from == slot { students_to(row, course) } else { 0 })
      }
    }
}

pub fn Timetable.course_count(self) -> Size { @graph.course_count() }

pub fn Timetable.slot_count(self) -> Size { @penalties.slot_count }

pub fn Timetable.slot_of(self, course: Int) -> Int {
  require 0 <= course < @course_count()
  claim result == @slots()[course]

  @exam_slots[course]
}

// Each course's slot.
pub fn Timetable.slots(self) -> List<Int> {
  claim result.size == @course_count()
    and every course, slot in result { slot == @exam_slots[course] }

  @exam_slots[..@course_count()].map(slot => Int(slot))
}

// Whether the slot is open, and on each of the course's lists.
pub inline fn Timetable.may_take(self, course: Int, slot: Int) -> Bool {
  require 0 <= course < @course_count(), 0 <= slot < @slot_count()
  claim result == @conditions.allow(course, slot)

  if @choices is some(table) { table.allows(course, slot) } else { true }
}

// The full score that the timetable would have after a move.
spec fn Timetable.score_if_moved(self, course: Int, to: u32) -> Int {
  @graph.seated_score(@penalties.by_gap, @conditions.seats, @exam_slots.with_item_at(course, to))
}

// How much the score would rise if this exam moved to that slot. An improvement is negative.
pub inline fn Timetable.price_move(self, course: Int, to: Int) -> Int {
  require 0 <= course < @course_count(), 0 <= to < @slot_count(), @may_take(course, to)
  claim result == @score_if_moved(course, u32(to)) - @score

  @with_seats(course, u32(to), @price_gaps(course, u32(to)))
}

// A move's whole price, given its price without seats.
inline fn Timetable.with_seats(self, course: Size, to: u32, for_gaps: Int) -> Int {
  seating = @seating else return for_gaps
  for_gaps + seating.change(course, @graph.class_sizes[course], @exam_slots[course], to)
}

// A move's price, leaving out seats.
inline fn Timetable.price_gaps(self, course: Size, to: u32) -> Int {
  proved require course < @course_count() and to < @slot_count()
  claim result
    == @graph.full_score(@penalties.by_gap, @exam_slots.with_item_at(course, to))
      - @graph.full_score(@penalties.by_gap, @exam_slots)

  proof one_exam_gives_price(self, course, to)
  if @window is some(window) and not @loads.has_high() {
    window.change(@graph.links, @loads, @exam_slots, u16(course), to)
  } else {
    @price_any_move(course, to)
  }
}

// What one exam would cost in a slot, going by its own list and its row of loads.
spec fn Timetable.exam_cost(self, course: Int, slot: Int) -> Int {
  by_gap = @penalties.by_gap
  row_cost(@graph.links.row(course), by_gap, @exam_slots, slot)
    + loads_cost(@loads.lows(course), by_gap, slot, @slot_count())
    + if @loads.has_high() {
      loads_cost(@loads.highs(course), by_gap, slot, @slot_count()) * (1 << 16)
    } else {
      0
    }
}

proof fn one_exam_gives_price(timetable: Timetable, course: Int, to: u32) {
  spec slots = timetable.exam_slots
  spec by_gap = timetable.penalties.by_gap

  require 0 <= course < timetable.course_count(), to < timetable.slot_count()

  claim timetable.graph.full_score(by_gap, slots.with_item_at(course, to))
      - timetable.graph.full_score(by_gap, slots)
    == timetable.exam_cost(course, to) - timetable.exam_cost(course, slots[course])

  (links, limit) = (timetable.graph.links, timetable.slot_count())
  (low, high) = (timetable.loads.lows(course), timetable.loads.highs(course))

  // A course has no link to itself, and its two halves of loads make up the whole.
  only_earlier_stores(timetable.graph, course, course)
  halves_make_loads(timetable.loads, course)
  moves.move_changes_lists(links, by_gap, slots, course, to, limit, links.course_count())
  moves.loads_stand_for_links(links, by_gap, slots, course, to, low, high, limit)
  moves.loads_stand_for_links(links, by_gap, slots, course, slots[course], low, high, limit)
}

fn Timetable.price_any_move(self, course: Size, to: u32) -> Int {
  proved require course < @course_count() and to < @slot_count()
  claim result == @exam_cost(course, to) - @exam_cost(course, @exam_slots[course])

  from = @exam_slots[course]
  if to == from { return 0 }

  with_high_halves = if @loads.has_high() {
    @penalties.change_for_loads(@loads.high_row(course), from, to) * (1 << 16)
  } else {
    0
  }

  if @window is some(window) {
    return with_high_halves + window.change(@graph.links, @loads, @exam_slots, u16(course), to)
  }

  with_low_halves = @penalties.change_for_loads(@loads.low_row(course), from, to)
  with_later = @penalties.change_for_links(@graph.links, course, @exam_slots, to)
  with_high_halves + with_low_halves + with_later
}

pub data BestSlot { slot: Int, price: Int }

// The exam may take the slot, at that price, and no slot below end that it may take beats it.
spec fn Timetable.is_best_below(self, course: Int, best: BestSlot, end: Int) -> Bool {
  own = @exam_slots.get(course) else return false
  0 <= best.slot < @slot_count()
    and @conditions.allow(course, best.slot)
    and best.price == @score_if_moved(course, u32(best.slot)) - @score
    and (best.slot == own or (best.price < 0 and best.slot < end))
    and every slot in 0..min(end, @slot_count()) {
      price = @score_if_moved(course, u32(slot)) - @score
      if @conditions.allow(course, slot) {
        best.price < price or (best.price == price and (best.slot == own or best.slot <= slot))
      }
    }
}

// The cheapest slot that an exam may take, and the price of moving it there. A tie goes to the slot
// that it's in, and else to the lowest.
pub fn Timetable.best_slot(self, course: Int) -> BestSlot {
  require 0 <= course < @course_count()
  claim @is_best_below(course, result, @slot_count())

  if @is_quicker_in_runs(course) { return @best_slot_in_runs(course) }
  var best = BestSlot { slot: @slot_of(course), price: 0 }

  // Staying put costs nothing.
  prove @exam_slots.with_item_at(course, @exam_slots[course]) == @exam_slots
  for slot in 0..@slot_count() {
    invariant @is_best_below(course, best, slot)

    if not @may_take(course, slot) { continue }
    price = @price_move(course, slot)
    if price < best.price { best = BestSlot { slot, price } }
  }

  best
}

// Pricing slots singly goes through the penalties for each slot that the exam may take. Pricing
// them in runs does that for each of its links and loads instead, at about twice the cost.
inline fn Timetable.is_quicker_in_runs(self, course: Size) -> Bool {
  if @window is not none { return false }
  choice_count = @choices?.count_for(course) else @slot_count()
  load_count = @loads.low_row(course).count(load => load != 0)
  choice_count > 2 * (@graph.links.count_of(course) + load_count)
}

// A run is no longer than the table of penalties, so it takes about as much memory as that, however
// long the period is.
fn Timetable.best_slot_in_runs(self, course: Size) -> BestSlot {
  proved require course < @course_count()
  claim @is_best_below(course, result, @slot_count())

  cost_now = @exam_costs(course, @slot_of(course), 1)[0]
  var best = BestSlot { slot: @slot_of(course), price: 0 }, start = 0, run = List<Int>()

  // Staying put costs nothing.
  prove @exam_slots.with_item_at(course, @exam_slots[course]) == @exam_slots
  for slot in 0..@slot_count() {
    invariant @is_best_below(course, best, slot)
    invariant 0 <= start <= slot
      and every at, cost in run { cost == @exam_cost(course, start + at) }

    if not @may_take(course, slot) { continue }
    if slot >= start + run.size {
      start = slot
      run = @exam_costs(course, start, min(@penalties.span, @slot_count() - start))
    }

    proof one_exam_gives_price(self, course, u32(slot))
    price = @with_seats(course, u32(slot), run[slot - start] - cost_now)
    if price < best.price { best = BestSlot { slot, price } }
  }

  best
}

// What one exam would cost in each of a run of slots, leaving out seats.
fn Timetable.exam_costs(self, course: Size, start: Size, count: Size) -> List<Int> {
  proved require course < @course_count() and start + count <= @slot_count()
  claim result.size == count and every at, cost in result { cost == @exam_cost(course, start + at) }

  var costs = List.filled(count, 0)
  @penalties.add_links(edit costs, start, @graph.links, course, @exam_slots)
  @penalties.add_loads(edit costs, start, @loads.low_row(course), 1)
  if @loads.has_high() {
    @penalties.add_loads(edit costs, start, @loads.high_row(course), 1 << 16)
  }

  costs
}

// Moves one exam, and updates the score.
pub fn Timetable.move_exam(edit self, course: Int, to: Int) {
  require 0 <= course < @course_count(), 0 <= to < @slot_count(), @may_take(course, to)
  claim @slot_of(course) == to
  claim @score == old @score + (old self).price_move(course, to)

  // Every other exam stays where it was, and the graph, period and conditions don't change.
  claim @slots() == (old self).slots().with_item_at(course, to)
  claim identical(@graph, old @graph) and identical(@penalties, old @penalties)
  claim @conditions == old @conditions

  @score += @price_move(course, to)
  from = replace(edit @exam_slots[course], u32(to))
  if edit @seating is some(seating) {
    seating.move_class(course, @graph.class_sizes[course], from, u32(to))
  }

  move_students(edit @loads, @graph.links, course, from, u32(to))
  prove every other in 0..@loads.course_count {
    every slot in 0..@loads.slot_count {
      @loads.load(other, slot)
        == load_from(@graph.links, @exam_slots, other, slot, @graph.course_count())
    }
  } by {
    moves.move_changes_load(
      @graph.links,
      old @exam_slots,
      course,
      u32(to),
      other,
      slot,
      @graph.course_count(),
    )
  }
}

// A timetable's running score is the one that Graph.score gives its slots.
pub proof fn running_score_is_full_score(timetable: Timetable, graph: Graph, period: Period) {
  require timetable.is_for(graph, period)
  claim if graph.score(period, timetable.slots()) returns score { timetable.score == score }

  prove graph.padded(timetable.slots()) == timetable.exam_slots
}

// A move's predicted change equals the difference between the two full scores.
pub proof fn price_is_difference_of_scores(
  timetable: Timetable,
  graph: Graph,
  period: Period,
  course: Int,
  to: Int,
) {
  spec slots = timetable.slots()

  require timetable.is_for(graph, period)
  require 0 <= course < timetable.course_count(), 0 <= to < timetable.slot_count()

  claim if graph.score(period, slots) returns before
      and graph.score(period, slots.with_item_at(course, to)) returns after
      and timetable.price_move(course, to) returns price {
    price == after - before
  }

  prove graph.padded(slots) == timetable.exam_slots
  prove graph.padded(slots.with_item_at(course, to))
    == timetable.exam_slots.with_item_at(course, u32(to))
}

// Both of those hold under any conditions too, and so with seats counted.
pub proof fn scores_agree_under(
  timetable: Timetable,
  graph: Graph,
  period: Period,
  conditions: Conditions,
  course: Int,
  to: Int,
) {
  spec slots = timetable.slots()

  require timetable.is_under(graph, period, conditions)
  require 0 <= course < timetable.course_count(), 0 <= to < timetable.slot_count()

  claim if graph.score_under(period, conditions, slots) returns score { timetable.score == score }
  claim if graph.score_under(period, conditions, slots) returns before
      and graph.score_under(period, conditions, slots.with_item_at(course, to)) returns after
      and timetable.price_move(course, to) returns price {
    price == after - before
  }

  prove graph.padded(slots) == timetable.exam_slots
  prove graph.padded(slots.with_item_at(course, to))
    == timetable.exam_slots.with_item_at(course, u32(to))
}

// An exam may take its best slot, and no slot that it may take is cheaper.
pub proof fn no_slot_beats_the_best(timetable: Timetable, course: Int, slot: Int) {
  require 0 <= course < timetable.course_count(), 0 <= slot < timetable.slot_count()
  require timetable.may_take(course, slot)

  claim if timetable.best_slot(course) returns best
      and timetable.price_move(course, slot) returns price {
    timetable.may_take(course, best.slot) and best.price <= price
  }
}
