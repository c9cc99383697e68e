// A list of links that takes 4 bytes for each if all their numbers fit in 16 bits, and 8 if not.

// One end of a link, and the number of students on it.
pub data Link { course: u32, students: u32 }

// A link in 32 bits, with its course in the low half.
pub type Narrow = u32

// The largest course and count that fit in a narrow cell.
pub const max_narrow = 0xffff

// Vector code reads this many narrow cells at a time.
pub const lane_count = 16

// The size for a table that vector code indexes by course. It's a power of two, so that the bits
// which a course's number takes are always in range, and a gather needs no test.
pub fn index_limit(course_count: Size) -> Int { 1 << max(course_count - 1, 0).bit_width() }

pub inline fn widen(cell: Narrow) -> Link {
  Link { course: cell & max_narrow, students: cell >> 16 }
}

inline fn narrowed(link: Link) -> Narrow { u32(u16(link.course)) | (u32(u16(link.students)) << 16) }

// Only one of the two lists is used. They aren't a variant, so that a lookup's test of its index
// can also tell which.
pub type Cells {
  pub readonly is_narrow: Bool,
  pub readonly narrow: List<Narrow> = [],
  wide: List<Link> = [],
}

// Makes an empty list, with room for this many cells.
pub fn Cells.new(is_narrow: Bool, room: Int) -> Cells {
  var cells = Cells { is_narrow }
  if is_narrow { cells.narrow.reserve_exact(room) } else { cells.wide.reserve_exact(room) }
  cells
}

pub fn Cells.count(self) -> Int { @narrow.size + @wide.size }

pub inline fn Cells.at(self, index: Int) -> Link {
  if @narrow.get(index) is some(cell) { widen(cell) } else { @wide[index] }
}

pub inline fn Cells.each(self, start: Int, end: Int, visit: fn(Link)) {
  if @is_narrow {
    for cell in @narrow[start..end] { visit(widen(cell)) }
  } else {
    for link in @wide[start..end] { visit(link) }
  }
}

pub fn Cells.extend(edit self, links: [Link]) {
  if @is_narrow {
    for link in links { @narrow.push(narrowed(link)) }
  } else {
    @wide.extend(links)
  }
}

pub fn Cells.append(edit self, more: Cells) {
  require more.is_narrow == @is_narrow

  @narrow.extend(more.narrow)
  @wide.extend(more.wide)
}
