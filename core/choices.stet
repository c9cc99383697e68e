// The slots that each course may take. This takes room only for the slots that a condition names,
// since most of a period's may be unused.

// The only slots that a course may take, in any order. A list of one pins it.
pub data Permit { course: Int, slots: List<Int> }

// The slot isn't closed, and is on each of the course's lists.
pub spec fn is_allowed(closed: [Int], permits: [Permit], course: Int, slot: Int) -> Bool {
  not closed.has(slot)
    and every permit in permits { permit.course != course or permit.slots.has(slot) }
}

pub type Choices {
  closed: Set<Int>,
  // For each course that has a list, the open slots that are on all of its lists.
  listed: Map<Int, Set<Int>>,
}

pub fn Choices.new(closed: [Int], permits: [Permit]) -> Choices {
  claim every course: Int {
    every slot: Int {
      result.allows(course, slot) == is_allowed(closed, permits, course, slot)
    }
  }

  claim every course, _ in result.listed {
    any permit in permits { permit.course == course }
  }

  var choices = Choices { closed: Set.of(closed), listed: Map() }
  for at, permit in permits {
    invariant every course: Int {
      every slot: Int {
        choices.allows(course, slot) == is_allowed(closed, permits[..at], course, slot)
      }
    }

    left = Set.of(permit.slots.filter(slot => choices.allows(permit.course, slot)))
    choices.listed[permit.course] = left
  }

  choices
}

pub fn Choices.allows(self, course: Int, slot: Int) -> Bool {
  if @listed.get(course) is some(slots) { slots.has(slot) } else { not @closed.has(slot) }
}

// Each course's lowest slot, or slot_count if it may take none below that.
pub fn Choices.lowest_slots(self, course_count: Size, slot_count: Size) -> List<Int> {
  claim result.size == course_count
  claim every course, lowest in result { @is_lowest(course, lowest, slot_count) }

  first_open = @first_open(slot_count)
  List.filled_by(course_count, course => {
    if @listed.get(course) is some(slots) { slots.keys().min() else slot_count } else { first_open }
  })
}

spec fn Choices.is_lowest(self, course: Int, lowest: Int, slot_count: Int) -> Bool {
  (lowest == slot_count
      or (@allows(course, lowest) and (@listed.has(course) or 0 <= lowest < slot_count)))
    and every slot in 0..lowest { not @allows(course, slot) }
}

fn Choices.first_open(self, slot_count: Size) -> Int {
  claim 0 <= result <= slot_count and (result == slot_count or not @closed.has(result))
  claim every slot in 0..result { @closed.has(slot) }

  for slot in 0..slot_count {
    if not @closed.has(slot) { return slot }
  }

  slot_count
}

// The same answers, for a timetable that asks on every move and can't wait for two hashes. The
// courses that have no list share the first row.
pub type ChoiceTable { rows: List<List<Bool>>, row_of: List<Size> }

pub spec fn ChoiceTable.cell(self, course: Int, slot: Int) -> Bool? {
  row = try @rows.get(try @row_of.get(course))
  try row.get(slot)
}

pub fn Choices.table(self, course_count: Size, slot_count: Size) -> ChoiceTable {
  claim every course in 0..course_count {
    every slot in 0..slot_count { result.cell(course, slot) == @allows(course, slot) }
  }

  var rows: List<List<Bool>> = [marks(slot_count, @closed, false)], row_of = List<Size>()
  for course in 0..course_count {
    invariant row_of.size == course and rows.size > 0
    invariant every row in rows { row.size == slot_count }
    invariant every slot in 0..slot_count { rows[0][slot] == not @closed.has(slot) }
    invariant every done, row in row_of {
      row < rows.size and every slot in 0..slot_count { rows[row][slot] == @allows(done, slot) }
    }

    if @listed.get(course) is some(slots) {
      row_of.push(rows.size)
      rows.push(marks(slot_count, slots, true))
    } else {
      row_of.push(0)
    }
  }

  ChoiceTable { rows, row_of }
}

// A row that has this mark for these slots, and the opposite for the rest.
fn marks(slot_count: Size, slots: Set<Int>, mark: Bool) -> List<Bool> {
  claim result.size == slot_count
  claim every slot, each in result { (each == mark) == slots.has(slot) }

  var row = List.filled(slot_count, not mark)
  for slot in slots { row[slot] = mark }
  row
}

pub inline fn ChoiceTable.allows(self, course: Int, slot: Int) -> Bool {
  claim @cell(course, slot) == result

  @rows[@row_of[course]][slot]
}

// How many slots a course may take.
pub fn ChoiceTable.count_for(self, course: Int) -> Int {
  @rows[@row_of[course]].count(cell => cell)
}
