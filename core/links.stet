// The packed links. Each is in the list of its earlier course only.
//
// The lists lie end to end, and each is a perfect hash table (perfect_hash.stet), so a lookup takes
// no branch that depends on its answer. A few of a list's cells are holes, which are links of no
// students from the course to itself. Sums can include those, and needn't test for them.

import ./cells { Cells, Link, Narrow, lane_count }
import ./perfect_hash { Table, max_short_size, short_pilot_count }
import ./shares { Shares }

// A list of n links means that at least n * n / 2 exist in all, so none comes anywhere near this.
pub type ListSize = u32 where it < 1 << 30

// Where a course's list is.
data Head { start: Size, size: ListSize, link_count: u32 }

// A long list's pilots don't fit in one of these, which holds their place in long_pilots instead.
type Pilots = [u8; short_pilot_count]

// Only lookups read the pilots, so they're kept apart from the heads, which every walk reads.
pub type Links { heads: List<Head>, pilots: List<Pilots>, cells: Cells, long_pilots: List<u8> }
  where pilots.size == heads.size

// list_of has to replace what's in a list with a course's links, in any order, and link_counts says
// how many those are. With is_narrow, no course or count can be above max_narrow.
pub fn Links.new(
  link_counts: [u32],
  is_narrow: Bool,
  list_of: pure fn(Int, edit List<Link>),
) -> Links {
  shares = Shares.new(link_counts.size, link_counts.sum(count => Int(count)), most: 16)

  // The room is made here, because a thread that allocates memory keeps it after it's freed.
  var parts = List.filled_by(shares.count, share => {
    counts = link_counts[shares.start(share)..shares.start(share + 1)]
    Links.empty(is_narrow, counts.size, counts.sum(count => perfect_hash.likely_size(count)))
  })

  parts.parallel_each((share, edit part) => {
    var table = Table.new(), list = List<Link>()
    for course in shares.start(share)..shares.start(share + 1) {
      list_of(course, edit list)
      table.lay_out(u32(course), list)
      part.push(table, u32(list.size))
    }
  })

  cell_count = parts.sum(part => part.cell_count())
  var links = Links.empty(is_narrow, link_counts.size, cell_count + lane_count)
  for part in take parts { links.append(part) }

  // This lets a vector start at any cell.
  links.cells.extend([Link { course: 0, students: 0 }; lane_count])
  links
}

// No lists yet, but room for this many lists and cells.
fn Links.empty(is_narrow: Bool, list_count: Size, cell_count: Int) -> Links {
  var links = Links {
    heads: [],
    pilots: [],
    cells: Cells.new(is_narrow, cell_count),
    long_pilots: [],
  }

  links.heads.reserve_exact(list_count)
  links.pilots.reserve_exact(list_count)
  links
}

fn Links.append(edit self, more: Links) {
  for at, head in more.heads {
    var pilots = more.pilots[at]
    if head.size > max_short_size {
      pilots.store_le64(0, pilots.load_le64(0) + u64(@long_pilots.size))
    }

    @heads.push(Head { ..head, start: head.start + @cells.count() })
    @pilots.push(pilots)
  }

  @cells.append(more.cells)
  @long_pilots.extend(more.long_pilots)
}

fn Links.push(edit self, table: Table, link_count: u32) {
  var pilots = [u8(0); short_pilot_count]
  if table.cells.size <= max_short_size {
    pilots.copy_from(table.pilots)
  } else {
    pilots.store_le64(0, u64(@long_pilots.size))
    @long_pilots.extend(table.pilots)
  }

  @heads.push(Head { start: @cells.count(), size: u32(table.cells.size), link_count })
  @pilots.push(pilots)
  @cells.extend(table.cells)
}

pub fn Links.course_count(self) -> Size { @heads.size }

// The number of links and holes, which is what a walk over all the lists visits.
pub fn Links.cell_count(self) -> Int { @cells.count() }

// The number of links that a course stores.
pub fn Links.count_of(self, course: Int) -> Size { @heads[course].link_count }

pub fn Links.is_narrow(self) -> Bool { @cells.is_narrow }

// A course's narrow cells and then a vector's worth of others, and how many are its own.
pub inline fn Links.padded_cells(self, course: Int) -> ([Narrow], ListSize) {
  head = @heads[course]
  (@cells.narrow[head.start..head.start + head.size + lane_count], head.size)
}

// Visits a course's links to later courses, and its holes too.
pub inline fn Links.each_cell(self, course: Int, visit: fn(Link)) {
  head = @heads[course]
  @cells.each(head.start, head.start + head.size, visit)
}

// Visits a course's links to later courses.
pub inline fn Links.each_link(self, course: Int, visit: fn(Link)) {
  @each_cell(course, link => {
    if link.students != 0 { visit(link) }
  })
}

// The number of students on a link, or 0 if there's no such link.
pub inline fn Links.students(self, earlier: Int, later: u32) -> u32 {
  head = @heads[earlier]
  cell = if head.size <= max_short_size {
    perfect_hash.short_cell(later, @pilots[earlier][perfect_hash.short_bucket(later)], head.size)
  } else {
    @cell_in_long_list(earlier, head.size, later)
  }

  link = @cells.at(head.start + cell)
  if link.course == later { link.students } else { 0 }
}

inline fn Links.cell_in_long_list(self, earlier: Int, size: u32, later: u32) -> Int {
  pilot = @long_pilots[Int(@pilots[earlier].load_le64(0)) + perfect_hash.long_bucket(later, size)]
  perfect_hash.long_cell(later, pilot, size)
}
