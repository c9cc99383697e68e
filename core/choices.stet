// The slots that each course may take. This takes room only for the slots that a condition names,
// since most of a period's may be unused.

// The only slots that a course may take, in any order. A list of one pins it.
pub data Permit { course: Int, slots: List<Int> }

pub type Choices {
  closed: Set<Int>,
  // For each course that has a list, the open slots that are on all of its lists.
  listed: Map<Int, Set<Int>>,
}

pub fn Choices.new(closed: [Int], permits: [Permit]) -> Choices {
  var choices = Choices { closed: Set.of(closed), listed: Map() }
  for permit in permits {
    left = Set.of(permit.slots.filter(slot => choices.allows(permit.course, slot)))
    choices.listed[permit.course] = left
  }

  choices
}

pub fn Choices.allows(self, course: Int, slot: Int) -> Bool {
  if @listed.get(course) is some(slots) { slots.has(slot) } else { not @closed.has(slot) }
}

// Each course's lowest slot, or slot_count if it may take none below that.
pub fn Choices.lowest_slots(self, course_count: Size, slot_count: Size) -> List<Int> {
  first_open = @first_open(slot_count)
  List.filled_by(course_count, course => {
    if @listed.get(course) is some(slots) { slots.keys().min() else slot_count } else { first_open }
  })
}

fn Choices.first_open(self, slot_count: Size) -> Int {
  for slot in 0..slot_count {
    if not @closed.has(slot) { return slot }
  }

  slot_count
}

// The same answers, for a timetable that asks on every move and can't wait for two hashes. The
// courses that have no list share the first row.
pub type ChoiceTable { rows: List<List<Bool>>, row_of: List<Size> }

pub fn Choices.table(self, course_count: Size, slot_count: Size) -> ChoiceTable {
  var rows: List<List<Bool>> = [marks(slot_count, @closed, false)], row_of = List<Size>()
  for course in 0..course_count {
    if @listed.get(course) is some(slots) {
      row_of.push(rows.size)
      rows.push(marks(slot_count, slots, true))
    } else {
      row_of.push(0)
    }
  }

  ChoiceTable { rows, row_of }
}

// A row that has this mark for these slots, and the opposite for the rest.
fn marks(slot_count: Size, slots: Set<Int>, mark: Bool) -> List<Bool> {
  var row = List.filled(slot_count, not mark)
  for slot in slots { row[slot] = mark }
  row
}

pub inline fn ChoiceTable.allows(self, course: Int, slot: Int) -> Bool {
  @rows[@row_of[course]][slot]
}
