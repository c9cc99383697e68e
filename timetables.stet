// Scores timetables, and prices the move of one exam.

part of clashes

// The exam period, whose slots are numbered from 0. For each pair of a student's exams, the score
// rises by penalties[gap], where the gap is 0 in the same slot, 1 in neighboring slots, and so on.
// Gaps past the end of the list cost nothing, so with [1] the score is the number of clashes.
pub data Period { slot_count: Size, penalties: List<u32> }

pub type BadTimetable =
  | wrong_size(Size)
  | unknown_slot(Placement)
  | too_many_slots
  | penalties_too_large

pub data Placement { course: Int, slot: Int }

BadTimetable is Shown {
  fn text(self) -> Text {
    match self {
      :wrong_size(course_count) => "a timetable needs one slot for each of {course_count} courses"
      :unknown_slot(exam) => "course {exam.course} is in slot {exam.slot}, which doesn't exist"
      :too_many_slots => "there are more than {roster.max_count} slots"
      :penalties_too_large => "with these penalties, a score might not fit in 64 bits"
    }
  }
}

// The total penalty of a timetable, which lists each course's slot. Lower is better.
pub fn Graph.score(self, period: Period, slots: [Int]) -> Int fails BadTimetable {
  penalties = @checked_penalties(period)
  @total_cost(penalties, @window(period), @checked_slots(period, slots))
}

// Checking the worst score here means that no later sum, score or price can overflow.
fn Graph.checked_penalties(self, period: Period) -> Penalties fails BadTimetable {
  if period.slot_count > roster.max_count { fail :too_many_slots }
  penalties = Penalties.new(period.slot_count, period.penalties)
  if @exam_pair_count.checked_mul(penalties.largest()) is none { fail :penalties_too_large }
  penalties
}

// Returns the slots, padded for vector code to index.
fn Graph.checked_slots(self, period: Period, slots: [Int]) -> List<u32> fails BadTimetable {
  if slots.size != @course_count() { fail :wrong_size(@course_count()) }
  var padded = List.filled(cells.index_limit(slots.size), u32(0))
  for course, slot in slots {
    if not 0 <= slot < period.slot_count { fail :unknown_slot(Placement { course, slot }) }
    padded[course] = u32(slot)
  }

  padded
}

// The penalties as a vector, or none if this graph and period need the general code.
fn Graph.window(self, period: Period) -> Window? {
  if @links.is_narrow() { Window.of(period.slot_count, period.penalties) } else { none }
}

fn Graph.total_cost(self, penalties: Penalties, window: Window?, slots: [u32]) -> Int {
  shares = Shares.new(@course_count(), @link_count(), most: 12)
  parallel
    .filled_by(shares.count, share => {
      (start, end) = (shares.start(share), shares.start(share + 1))
      match window {
        some(vector) => vector.cost_of_lists(@links, slots, start, end)
        none => penalties.cost_of_lists(@links, slots, start, end)
      }
    })
    .sum()
}

// A timetable whose exams can be moved one at a time.
//
// A move's price depends on all of a course's links, but those from earlier courses are in other
// courses' lists. So each course adds its students to a table of loads, in the row of each later
// course that it's linked to. Pricing a move then reads one list and one row, and making it walks
// the same list, however many links the course has.
pub type Timetable {
  graph: read Graph,
  penalties: Penalties,
  window: Window?,
  exam_slots: List<u32>,
  loads: Loads,
  pub readonly score: Int,
}

// slots lists each course's slot. This takes 2 bytes for each pair of a course and a slot, or 4
// once a course has shared more than 65,535 students with one slot.
pub fn Timetable.new(graph: Graph, period: Period, slots: [Int]) -> Timetable fails BadTimetable {
  from graph

  penalties = graph.checked_penalties(period)
  exam_slots = graph.checked_slots(period, slots)
  var loads = Loads.new(graph.course_count(), u32(period.slot_count))
  for course, slot in slots {
    graph.links.each_cell(course, (_, link) => loads.add(link.course, slot, link.students))
  }

  window = graph.window(period)
  score = graph.total_cost(penalties, window, exam_slots)
  Timetable { graph, penalties, window, exam_slots, loads, score }
}

pub fn Timetable.course_count(self) -> Size { @graph.course_count() }

pub fn Timetable.slot_count(self) -> Size { @penalties.slot_count }

pub fn Timetable.slot_of(self, course: Int) -> Int {
  require 0 <= course < @course_count()

  @exam_slots[course]
}

// Each course's slot.
pub fn Timetable.slots(self) -> List<Int> { @exam_slots[..@course_count()].map(slot => Int(slot)) }

// How much the score would rise if this exam moved to that slot. An improvement is negative.
pub inline fn Timetable.price_move(self, course: Int, to: Int) -> Int {
  require 0 <= course < @course_count(), 0 <= to < @slot_count()

  if @window is some(window) and not @loads.has_high() {
    window.change(@graph.links, @loads, @exam_slots, u16(course), u32(to))
  } else {
    @price_any_move(course, to)
  }
}

fn Timetable.price_any_move(self, course: Int, to: Int) -> Int {
  from = @exam_slots[course]
  if to == from { return 0 }

  with_high_halves = if @loads.has_high() {
    @penalties.change_for_loads(@loads.high_row(course), from, to) * (1 << 16)
  } else {
    0
  }

  if @window is some(window) {
    return with_high_halves + window.change(@graph.links, @loads, @exam_slots, u16(course), u32(to))
  }

  with_low_halves = @penalties.change_for_loads(@loads.low_row(course), from, to)
  with_later = @penalties.change_for_links(@graph.links, course, @exam_slots, to)
  with_high_halves + with_low_halves + with_later
}

// Moves one exam, and updates the score.
pub fn Timetable.move_exam(edit self, course: Int, to: Int) {
  require 0 <= course < @course_count(), 0 <= to < @slot_count()
  claim @slot_of(course) == to
  claim @score == old @score + (old self).price_move(course, to)

  @score += @price_move(course, to)
  from = replace(edit @exam_slots[course], u32(to))
  @graph.links.each_cell(course, (_, link) => {
    @loads.add(link.course, from, -Int(link.students))
    @loads.add(link.course, to, link.students)
  })
}
