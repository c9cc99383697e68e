// For each course and slot, the students that the course shares with earlier courses in that slot.
//
// Each of those is a different enrollment, so a load fits in 32 bits. Nearly all fit in 16, and the
// table is quicker for being small, so the high halves are only kept once one isn't 0.

// The students that 1 stands for in a high half.
pub const high_unit = 1 << 16

// The low halves have this many spare items at each end, so that a vector can be centered on any.
pub const margin = 8

pub type Loads {
  pub readonly course_count: u32,
  pub readonly slot_count: u32,
  pub readonly low: List<u16>,
  high: List<u16> = [],
}
  claim @low.size == @course_count * @slot_count + 2 * margin
  claim @high.size == 0 or @high.size == @low.size

spec fn start_of(course: Int, slot_count: Int) -> Int {
  opaque

  margin + course * slot_count
}

spec fn row_in(halves: [u16], start: Int, size: Int) -> List<u16> {
  if 0 <= start <= start + size <= halves.size { halves[start..start + size] } else { [] }
}

// A course's low halves.
pub spec fn Loads.lows(self, course: Int) -> List<u16> {
  claim if 0 <= course < @course_count { result.size == @slot_count }

  row_in(@low, start_of(course, @slot_count), @slot_count)
}

// A course's high halves, or none if they aren't kept.
pub spec fn Loads.highs(self, course: Int) -> List<u16> {
  row_in(@high, start_of(course, @slot_count), @slot_count)
}

pub spec fn joined(low: [u16], high: [u16], at: Int) -> Int {
  Int(low.get(at) else 0) + Int(high.get(at) else 0) * high_unit
}

pub spec fn Loads.load(self, course: Int, slot: Int) -> Int {
  joined(@low, @high, start_of(course, @slot_count) + slot)
}

pub proof fn halves_make_loads(loads: Loads, course: Int) {
  require 0 <= course < loads.course_count
  claim every slot in 0..loads.slot_count {
    joined(loads.lows(course), loads.highs(course), slot) == loads.load(course, slot)
  }
}

pub fn Loads.new(course_count: u32, slot_count: u32) -> Loads {
  claim result.course_count == course_count and result.slot_count == slot_count
  claim every course in 0..course_count {
    every slot in 0..slot_count { result.load(course, slot) == 0 }
  }

  Loads {
    course_count,
    slot_count,
    low: List.filled(Int(course_count) * slot_count + 2 * margin, u16(0)),
  }
}

// Where a course's row starts.
pub inline fn Loads.row_start(self, course: Int) -> Int {
  claim result == start_of(course, @slot_count)

  margin + course * @slot_count
}

pub fn Loads.low_row(self, course: Int) -> [u16] {
  claim result.size == @slot_count and result == @lows(course)

  start = @row_start(course)
  @low[start..start + @slot_count]
}

pub fn Loads.has_high(self) -> Bool { not @high.is_empty() }

pub fn Loads.high_row(self, course: Int) -> [u16] {
  require @has_high()
  claim result.size == @slot_count and result == @highs(course)

  start = @row_start(course)
  @high[start..start + @slot_count]
}

// The change may be negative.
pub inline fn Loads.add(edit self, course: Int, slot: Int, change: Int) {
  claim @course_count == old @course_count and @slot_count == old @slot_count
  claim every c in 0..@course_count {
    every s in 0..@slot_count {
      if 0 <= slot < @slot_count {
        @load(c, s) == (old self).load(c, s) + if c == course and s == slot { change } else { 0 }
      }
    }
  }

  @add_at(@row_start(course) + slot, change)
}

inline fn Loads.add_at(edit self, at: Int, change: Int) {
  claim @course_count == old @course_count
    and @slot_count == old @slot_count
    and 0 <= at < @low.size == old @low.size
  claim every k in 0..@low.size {
    joined(@low, @high, k) == joined(old @low, old @high, k) + if k == at { change } else { 0 }
  }

  sum = change + @low[at]
  if u16.of(sum) is some(low) { @low[at] = low } else { @carry(at, sum) }
}

fn Loads.carry(edit self, at: Int, sum: Int) {
  require 0 <= at < @low.size

  @high.grow_to(@low.size, 0)
  @low[at] = u16(sum.floor_mod(high_unit))
  @high[at] = u16(sum.floor_div(high_unit) + @high[at])
}
