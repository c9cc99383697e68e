// A list of links that takes 4 bytes for each if all their numbers fit in 16 bits, and 8 if not.

// One end of a link, and the number of students on it.
pub data Link { course: u32, students: u32 }

// The students on a list's links to one course.
pub spec fn students_to(links: [Link], course: Int) -> Int {
  opaque

  claim result >= 0

  links.sum(link => if link.course == course { Int(link.students) } else { 0 })
}

// No two links that have students lead to the same course.
pub spec fn has_no_repeats(links: [Link]) -> Bool {
  every i, a in links {
    every j, b in links {
      i == j or a.course != b.course or a.students == 0 or b.students == 0
    }
  }
}

// In a list with no repeats, students_to just finds a link.
pub proof fn students_are_on_one_link(links: [Link], course: Int) {
  require has_no_repeats(links)
  claim every link in links {
    if link.course == course and link.students != 0 { students_to(links, course) == link.students }
  }

  claim students_to(links, course) == 0
    or any link in links { link.course == course and link.students != 0 }

  if links.size > 0 { students_are_on_one_link(links[..links.size - 1], course) }
}

// A link in 32 bits, with its course in the low half.
pub type Narrow = u32

// The largest course and count that fit in a narrow cell.
pub const max_narrow = 0xffff

// Vector code reads this many narrow cells at a time.
pub const lane_count = 16

// The size for a table that vector code indexes by course. It's a power of two, so that the bits
// which a course's number takes are always in range, and a gather needs no test.
pub fn index_limit(course_count: Size) -> Int {
  claim result >= course_count and result >= 1
  claim is_index_limit(result)

  width = max(course_count - 1, 0).bit_width()
  1 << width
}

// Whether the last narrow index of a table of this size is a mask of low bits.
pub spec fn is_index_limit(size: Int) -> Bool {
  size > max_narrow or (size > 0 and (u32(size - 1) & u32(size)) == 0)
}

// A narrow cell's course, if that's an index of the table whose last narrow index is course_bits.
pub inline fn course_in(cell: Narrow, course_bits: u32) -> u32 {
  claim result <= course_bits
  claim if widen(cell).course <= course_bits <= max_narrow
      and (course_bits & (course_bits +% 1)) == 0 {
    result == widen(cell).course
  } by bits

  cell & course_bits
}

pub inline fn widen(cell: Narrow) -> Link {
  Link { course: cell & max_narrow, students: cell >> 16 }
}

inline fn narrowed(link: Link) -> Narrow {
  claim widen(result) == link

  u32(u16(link.course)) | (u32(u16(link.students)) << 16)
}

// Only one of the two lists is used. They aren't a variant, so that a lookup's test of its index
// can also tell which.
pub type Cells {
  pub readonly is_narrow: Bool,
  pub readonly narrow: List<Narrow> = [],
  wide: List<Link> = [],
}
  claim if @is_narrow { @wide.is_empty() } else { @narrow.is_empty() }

pub spec fn Cells.links(self) -> List<Link> {
  opaque

  claim result.size == @count()

  if @is_narrow { @narrow.map(cell => widen(cell)) } else { @wide }
}

// Makes an empty list, with room for this many cells.
pub fn Cells.new(is_narrow: Bool, room: Int) -> Cells {
  claim result.count() == 0 and result.is_narrow == is_narrow

  var cells = Cells { is_narrow }
  if is_narrow { cells.narrow.reserve_exact(room) } else { cells.wide.reserve_exact(room) }
  cells
}

pub fn Cells.count(self) -> Size { @narrow.size + @wide.size }

pub inline fn Cells.at(self, index: Int) -> Link {
  claim @links().get(index) == result

  if @narrow.get(index) is some(cell) { widen(cell) } else { @wide[index] }
}

// Visits each link from start up to end, with its place among those.
pub inline fn Cells.each(self, start: Int, end: Int, visit: fn(Int, Link)) {
  if @is_narrow {
    for at, cell in @narrow[start..end] {
      prove widen(cell) == @links()[start..end][at]
      visit(at, widen(cell))
    }
  } else {
    for at, link in @wide[start..end] {
      prove link == @links()[start..end][at]
      visit(at, link)
    }
  }
}

pub fn Cells.extend(edit self, links: [Link]) {
  claim @links() == (old self).links() + links and @is_narrow == old @is_narrow

  if @is_narrow {
    for link in links { @narrow.push(narrowed(link)) }
  } else {
    @wide.extend(links)
  }
}

pub fn Cells.append(edit self, more: Cells) {
  require more.is_narrow == @is_narrow
  claim @links() == (old self).links() + more.links() and @is_narrow == old @is_narrow

  @narrow.extend(more.narrow)
  @wide.extend(more.wide)
}
