// For each course and slot, the students that the course shares with earlier courses in that slot.
//
// Each of those is a different enrollment, so a load fits in 32 bits. Nearly all fit in 16, and the
// table is quicker for being small, so the high halves are only kept once one isn't 0.

// The low halves have this many spare items at each end, so that a vector can be centered on any.
pub const margin = 8

pub type Loads { pub readonly slot_count: u32, pub readonly low: List<u16>, high: List<u16> = [] }

pub fn Loads.new(course_count: Size, slot_count: u32) -> Loads {
  Loads { slot_count, low: List.filled(course_count * slot_count + 2 * margin, u16(0)) }
}

// Where a course's row starts.
pub inline fn Loads.row_start(self, course: Int) -> Int { margin + course * @slot_count }

pub fn Loads.low_row(self, course: Int) -> [u16] { @low[@row_start(course)..][..@slot_count] }

pub fn Loads.has_high(self) -> Bool { not @high.is_empty() }

pub fn Loads.high_row(self, course: Int) -> [u16] {
  require @has_high()

  @high[@row_start(course)..][..@slot_count]
}

// The change may be negative.
pub inline fn Loads.add(edit self, course: Int, slot: Int, change: Int) {
  at = @row_start(course) + slot
  sum = change + @low[at]
  if u16.of(sum) is some(low) { @low[at] = low } else { @carry(at, sum) }
}

fn Loads.carry(edit self, at: Int, sum: Int) {
  @high.grow_to(@low.size, 0)
  @low[at] = u16(sum.floor_mod(1 << 16))
  @high[at] = u16(sum.floor_div(1 << 16) + @high[at])
}
