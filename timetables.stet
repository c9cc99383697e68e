// Scores timetables.

part of clashes

// The exam period, whose slots are numbered from 0. For each pair of a student's exams, the score
// rises by penalties[gap], where the gap is 0 in the same slot, 1 in neighboring slots, and so on.
// Gaps past the end of the list cost nothing, so with [1] the score is the number of clashes.
pub data Period { slot_count: Size, penalties: List<u32> }

pub type BadTimetable =
  | wrong_size(Size)
  | unknown_slot(Placement)
  | too_many_slots
  | penalties_too_large

pub data Placement { course: Int, slot: Int }

BadTimetable is Shown {
  fn text(self) -> Text {
    match self {
      :wrong_size(course_count) => "a timetable needs one slot for each of {course_count} courses"
      :unknown_slot(exam) => "course {exam.course} is in slot {exam.slot}, which doesn't exist"
      :too_many_slots => "there are more than {roster.max_count} slots"
      :penalties_too_large => "with these penalties, a score might not fit in 64 bits"
    }
  }
}

// The total penalty of a timetable, which lists each course's slot. Lower is better.
pub fn Graph.score(self, period: Period, slots: [Int]) -> Int fails BadTimetable {
  penalties = @checked_penalties(period)
  @total_cost(penalties, @checked_slots(period, slots))
}

// Checking the worst score here means that no later sum, score or price can overflow.
fn Graph.checked_penalties(self, period: Period) -> Penalties fails BadTimetable {
  if period.slot_count > roster.max_count { fail :too_many_slots }
  penalties = Penalties.new(period.slot_count, period.penalties)
  if @exam_pair_count.checked_mul(penalties.largest()) is none { fail :penalties_too_large }
  penalties
}

// Takes the slots by course, and returns them by rank.
fn Graph.checked_slots(self, period: Period, slots: [Int]) -> List<u32> fails BadTimetable {
  if slots.size != @course_count() { fail :wrong_size(@course_count()) }
  for course, slot in slots {
    if not 0 <= slot < period.slot_count { fail :unknown_slot(Placement { course, slot }) }
  }

  @courses_by_rank.map(course => u32(slots[course]))
}

fn Graph.total_cost(self, penalties: Penalties, slots_by_rank: [u32]) -> Int {
  var total = 0
  for rank, slot in slots_by_rank {
    total += penalties.cost_of_links(@links.list(rank), slots_by_rank, slot)
  }

  total
}
