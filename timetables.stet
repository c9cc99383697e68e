// Makes a Timetable, and reads it back.

part of clashes

// A timetable whose exams can be moved one at a time.
//
// A move's price depends on all of a course's links, but those from earlier courses are in other
// courses' lists. So each course adds its students to a table of loads, in the row of each later
// course that it's linked to. Pricing a move then reads one list and one row, and making it walks
// the same list, however many links the course has.
pub type Timetable {
  graph: read Graph,
  penalties: Penalties,
  window: Window?,
  exam_slots: List<u32>,
  loads: Loads,
  // This is none if every exam may take every slot.
  choices: ChoiceTable?,
  // This is none if no seats were given, so that a move then has no headcounts to keep.
  seating: Seating?,
  conditions: ProofOnly<Conditions>,
  pub readonly score: Int,
}
  claim @graph.can_index(@exam_slots, @penalties.slot_count) and is_window_on(@window, @penalties)
  claim @loads.course_count == @graph.course_count() and @loads.slot_count == @penalties.slot_count
  claim sums_up(@loads, @graph.links, @exam_slots, @graph.course_count())
  claim @graph.is_seating(@seating, @conditions.seats, @exam_slots, @penalties.slot_count)
  claim is_table_for(@choices, @conditions, @graph.course_count(), @penalties.slot_count)
  // No exam is ever in a slot that it may not take.
  claim every course in 0..@graph.course_count() { @conditions.allow(course, @exam_slots[course]) }
  // The running score is always the full score.
  claim @score == @graph.seated_score(@penalties.by_gap, @conditions.seats, @exam_slots)

spec fn is_table_for(
  choices: ChoiceTable?,
  conditions: Conditions,
  course_count: Int,
  slot_count: Int,
) -> Bool {
  table = choices else return conditions.closed.is_empty() and conditions.permitted.is_empty()
  every course in 0..course_count {
    every slot in 0..slot_count { table.cell(course, slot) == conditions.allow(course, slot) }
  }
}

// Whether the timetable is for this graph and these penalties, with no conditions.
pub spec fn Timetable.is_for(self, graph: Graph, period: Period) -> Bool {
  @is_under(graph, period, Conditions {})
}

pub spec fn Timetable.is_under(self, graph: Graph, period: Period, conditions: Conditions) -> Bool {
  identical(@graph, graph) and @penalties.by_gap == period.penalties and @conditions == conditions
}

// slots lists each course's slot. This takes 2 bytes for each pair of a course and a slot, or 4
// once a course has shared more than 65,535 students with one slot.
pub fn Timetable.new(graph: Graph, period: Period, slots: [Int]) -> Timetable fails BadTimetable {
  from graph
  claim if graph.is_timetable(period, slots) {
    succeeds or fails :too_many_slots or fails :penalties_too_large
  } else {
    fails
  }

  claim succeeds == (graph.is_timetable(period, slots) and graph.is_within_limits(period))
  claim if succeeds {
    result.is_for(graph, period)
      and result.slot_count() == period.slot_count
      and result.slots() == slots
  }

  checked = graph.checked(period, slots)
  Timetable.of_checked(graph, period, proof_only(Conditions {}), checked)
}

// The same, for a period that has conditions. Closed or permitted slots take another byte for each
// slot, and as much again for each course that has a list.
pub fn Timetable.new_under(
  graph: Graph,
  period: Period,
  conditions: Conditions,
  slots: [Int],
) -> Timetable fails BadConditions | BadTimetable {
  from graph
  claim succeeds == graph.accepts(period, conditions, slots)
  claim if fails BadConditions.nowhere_to_go(course) {
    conditions.is_first_stranded(course, period)
  }

  claim if fails BadConditions.barred_slot(exam) { conditions.is_first_barred(exam, slots) }
  claim if succeeds {
    result.is_under(graph, period, conditions)
      and result.slot_count() == period.slot_count
      and result.slots() == slots
  }

  checked = graph.checked_under(period, conditions, slots)
  Timetable.of_checked(graph, period, proof_only(conditions), checked)
}

fn Timetable.of_checked(
  graph: Graph,
  period: Period,
  conditions: ProofOnly<Conditions>,
  take checked: Checked,
) -> Timetable {
  from graph
  proved require checked.is_of(graph, period, conditions)
  claim result.is_under(graph, period, conditions)
    and result.slot_count() == period.slot_count
    and result.exam_slots == checked.exam_slots

  Checked { penalties, exam_slots, choices: given, seating } = take checked
  choices = given.map(sets => sets.table(graph.course_count(), period.slot_count))
  loads = loads_of(graph.links, exam_slots, u32(graph.course_count()), penalties.slot_count)
  window = graph.window(period)
  score = graph.total_cost(penalties, window, exam_slots) + (seating?.cost() else 0)
  Timetable { graph, penalties, window, exam_slots, loads, choices, seating, conditions, score }
}

pub fn Timetable.course_count(self) -> Size { @graph.course_count() }

pub fn Timetable.slot_count(self) -> Size { @penalties.slot_count }

pub fn Timetable.slot_of(self, course: Int) -> Int {
  require 0 <= course < @course_count()
  claim result == @slots()[course]

  @exam_slots[course]
}

// Each course's slot.
pub fn Timetable.slots(self) -> List<Int> {
  claim result.size == @course_count()
    and every course, slot in result { slot == @exam_slots[course] }

  @exam_slots[..@course_count()].map(slot => Int(slot))
}

// Whether the slot is open, and on each of the course's lists.
pub inline fn Timetable.may_take(self, course: Int, slot: Int) -> Bool {
  require 0 <= course < @course_count(), 0 <= slot < @slot_count()
  claim result == @conditions.allow(course, slot)

  if @choices is some(table) { table.allows(course, slot) } else { true }
}

// A timetable's running score is the one that Graph.score gives its slots.
pub proof fn running_score_is_full_score(timetable: Timetable, graph: Graph, period: Period) {
  require timetable.is_for(graph, period)
  claim if graph.score(period, timetable.slots()) returns score { timetable.score == score }

  prove graph.padded(timetable.slots()) == timetable.exam_slots
}
