// The packed links. Each is in the list of its earlier course only.
//
// The lists lie end to end, and each is a perfect hash table (perfect_hash.stet), so a lookup takes
// no branch that depends on its answer. A few of a list's cells are holes, which are links of no
// students from the course to itself. Sums can include those, and needn't test for them.

import ./cells { Cells, Link, Narrow, has_no_repeats, lane_count, students_to, widen }
import ./perfect_hash { Table, hole, home, max_short_size, pilot_count, short_pilot_count }
import ./shares { Shares, bounds_rise }

// A list of n links means that at least n * n / 2 exist in all, so none comes anywhere near this.
pub type ListSize = u32 where it < 1 << 30

// Where a course's list is.
data Head { start: Size, size: ListSize, link_count: u32 }

// A long list's pilots don't fit in one of these, which holds their place in long_pilots instead.
type Pilots = [u8; short_pilot_count]

// A list's hash table, apart from where it's stored.
spec data Layout { cells: List<Link>, pilots: List<u8> }

// Only lookups read the pilots, so they're kept apart from the heads, which every walk reads.
pub type Links {
  heads: List<Head> = [],
  pilots: List<Pilots> = [],
  cells: Cells,
  long_pilots: List<u8> = [],
  layouts: ProofOnly<List<Layout>> = proof_only([]),
} where pilots.size == heads.size
  claim @layouts.size == @heads.size
  claim every at, layout in @layouts {
    is_stored(layout, @heads[at], @pilots[at], @cells.links(), @long_pilots) and is_perfect(layout)
  }

spec fn is_stored(
  layout: Layout,
  head: Head,
  pilots: Pilots,
  cells: [Link],
  long_pilots: [u8],
) -> Bool {
  opaque

  first = first_pilot(pilots)
  head.start + head.size <= cells.size
    and layout.cells == cells[head.start..head.start + head.size]
    and head.link_count == layout.cells.count(cell => cell.students != 0)
    and if head.size <= max_short_size {
      layout.pilots == pilots
    } else {
      first + layout.pilots.size <= long_pilots.size
        and layout.pilots == long_pilots[first..first + layout.pilots.size]
    }
}

// Each link is in the cell that a lookup of its course reads.
spec fn is_perfect(layout: Layout) -> Bool {
  opaque

  0 < layout.cells.size <= u32.max_value()
    and layout.pilots.size == pilot_count(u32(layout.cells.size))
    and every at, cell in layout.cells {
      cell.students == 0 or home(cell.course, layout.pilots, u32(layout.cells.size)) == at
    }
}

// A course's links and holes.
pub spec fn Links.row(self, course: Int) -> List<Link> {
  if 0 <= course < @layouts.size { @layouts[course].cells } else { [] }
}

// The students on the link that one course stores to another, or 0 if it stores none.
pub spec fn Links.stored(self, owner: Int, other: Int) -> Int { students_to(@row(owner), other) }

// Whether either course stores a link to the other.
pub spec fn Links.join(self, a: Int, b: Int) -> Bool { @stored(a, b) > 0 or @stored(b, a) > 0 }

// Apart from holes, the cells are just the links of the list.
pub spec fn is_packing(cells: [Link], owner: Int, list: [Link]) -> Bool {
  opaque

  has_no_repeats(cells)
    and (every link in list { link.students == 0 or cells.has(link) })
    and every cell in cells {
      list.has(cell) or (cell.course == owner and cell.students == 0)
    }
}

// list_of gives a course's links, in any order, and link_counts says how many those are. With
// is_narrow, no course or count can be above max_narrow. lists tells proofs what list_of gives.
pub fn Links.new(
  link_counts: [u32],
  is_narrow: Bool,
  list_of: pure fn(Int) -> List<Link>,
  lists: ProofOnly<List<List<Link>>>,
) -> Links {
  proved require lists.size == link_counts.size
  proved require every course in 0..link_counts.size {
    if list_of(course) returns list { list == lists[course] }
  }

  claim result.course_count() == link_counts.size and result.is_narrow() == is_narrow

  // A packed list gives back just the links that were put in it.
  claim every course in 0..link_counts.size {
    is_packing(result.row(course), course, lists[course])
  }

  shares = Shares.new(link_counts.size, link_counts.sum(count => Int(count)), most: 16)

  // The room is made here, because a thread that allocates memory keeps it after it's freed.
  var parts = List.filled_by(shares.count, share => {
    counts = link_counts[shares.start(share)..shares.start(share + 1)]
    Links.empty(is_narrow, counts.size, counts.sum(count => perfect_hash.likely_size(count)))
  })

  parts.parallel_each((share, edit part) => {
    invariant every later in share..parts.size { parts[later].layouts.is_empty() }
    invariant every done in 0..share {
      parts[done].layouts.size == shares.bound(done + 1) - shares.bound(done)
        and every course in shares.bound(done)..shares.bound(done + 1) {
          is_packing(parts[done].row(course - shares.bound(done)), course, lists[course])
        }
    }

    proof bounds_rise(shares, share)
    part.pack(shares.start(share), shares.start(share + 1), list_of, lists)
  })

  cell_count = parts.sum(part => part.cell_count())
  var links = Links.empty(is_narrow, link_counts.size, cell_count + lane_count)
  for share, part in take parts {
    invariant links.is_narrow() == is_narrow and links.course_count() == shares.bound(share)
    invariant every course in 0..links.course_count() {
      is_packing(links.row(course), course, lists[course])
    }

    spec before = links
    prove part.layouts.size == shares.bound(share + 1) - shares.bound(share)
    prove every course in shares.bound(share)..shares.bound(share + 1) {
      is_packing(part.row(course - shares.bound(share)), course, lists[course])
    }

    links.append(part)
    prove every course in 0..links.course_count() {
      links.row(course)
        == if course < shares.bound(share) {
          before.row(course)
        } else {
          part.row(course - shares.bound(share))
        }
    }
  }

  links.pad()
  links
}

// No lists yet, but room for this many lists and cells.
fn Links.empty(is_narrow: Bool, list_count: Size, cell_count: Int) -> Links {
  claim result.layouts.is_empty() and result.is_narrow() == is_narrow

  var links = Links { cells: Cells.new(is_narrow, cell_count) }
  links.heads.reserve_exact(list_count)
  links.pilots.reserve_exact(list_count)
  links
}

// Fills an empty part with the lists of the courses from start up to end.
fn Links.pack(
  edit self,
  start: Size,
  end: Size,
  list_of: pure fn(Int) -> List<Link>,
  lists: ProofOnly<List<List<Link>>>,
) {
  proved require @layouts.is_empty() and start <= end <= lists.size
  proved require every course in 0..end {
    if list_of(course) returns list { list == lists[course] }
  }

  claim @layouts.size == end - start
  claim every course in start..end { is_packing(@row(course - start), course, lists[course]) }

  var table = Table.new()
  for course in start..end {
    invariant @layouts.size == course - start
    invariant every done in start..course { is_packing(@row(done - start), done, lists[done]) }

    list = list_of(course)
    table.lay_out(u32(course), list)
    @push(table)
  }
}

fn Links.append(edit self, more: Links) {
  claim @layouts == old @layouts + more.layouts and @is_narrow() == (old self).is_narrow()

  spec cells = @cells.links() + more.cells.links()
  spec long_pilots = @long_pilots + more.long_pilots
  prove every at, layout in @layouts {
    is_stored(layout, @heads[at], @pilots[at], cells, long_pilots)
  }

  for at, head in more.heads {
    invariant @heads.size == @layouts.size + at and @pilots.size == @heads.size
    invariant every k in 0..@heads.size {
      is_stored((@layouts + more.layouts)[k], @heads[k], @pilots[k], cells, long_pilots)
    }

    var pilots = more.pilots[at]
    if head.size > max_short_size { pilots = pilots_at(first_pilot(pilots) + @long_pilots.size) }
    moved = Head { ..head, start: head.start + @cells.count() }

    @heads.push(moved)
    @pilots.push(pilots)
  }

  @cells.append(more.cells)
  @long_pilots.extend(more.long_pilots)
  @layouts = proof_only(@layouts + more.layouts)
}

fn Links.push(edit self, table: Table) {
  spec layout = Layout { cells: table.cells, pilots: table.pilots }

  proved require is_perfect(layout)
  claim @layouts == old @layouts + [layout]

  var pilots = pilots_at(@long_pilots.size)
  if table.cells.size <= max_short_size {
    pilots.copy_from(table.pilots)
  } else {
    @long_pilots.extend(table.pilots)
  }

  size: ListSize = u32(table.cells.size)
  link_count = u32(table.cells.count(cell => cell.students != 0))
  head = Head { start: @cells.count(), size, link_count }
  @cells.extend(table.cells)

  @heads.push(head)
  @pilots.push(pilots)
  @layouts = proof_only(@layouts + [layout])
}

// This lets a vector start at any cell.
fn Links.pad(edit self) {
  claim @layouts == old @layouts and @is_narrow() == (old self).is_narrow()

  @cells.extend([hole(0); lane_count])
}

// Where a long list's pilots start in long_pilots. That takes seven bytes, so it's always a Size.
inline fn first_pilot(pilots: Pilots) -> Size { Int(pilots.load_le64(0) >> 8) }

fn pilots_at(first: Int) -> Pilots {
  require 0 <= first < 1 << 56
  claim first_pilot(result) == first

  var pilots = [u8(0); short_pilot_count]
  pilots.store_le64(0, u64(first) << 8)
  pilots
}

pub fn Links.course_count(self) -> Size { @heads.size }

// The number of links and holes, which is what a walk over all the lists visits.
pub fn Links.cell_count(self) -> Int { @cells.count() }

// The number of links that a course stores.
pub fn Links.count_of(self, course: Int) -> Size {
  claim result == @row(course).count(cell => cell.students != 0)

  @head(course).link_count
}

pub fn Links.is_narrow(self) -> Bool { @cells.is_narrow }

inline fn Links.head(self, course: Int) -> Head {
  claim @heads.get(course) == result
  claim result.start + result.size <= @cells.count()
  claim @row(course) == @cells.links()[result.start..result.start + result.size]
  claim result.link_count == @row(course).count(cell => cell.students != 0)

  @heads[course]
}

// A course's narrow cells and then a vector's worth of others, and how many are its own.
pub inline fn Links.padded_cells(self, course: Int) -> ([Narrow], ListSize) {
  claim result.1 == @row(course).size and result.0.size == result.1 + lane_count
  claim every at, link in @row(course) { widen(result.0[at]) == link }

  head = @head(course)
  (@cells.narrow[head.start..head.start + head.size + lane_count], head.size)
}

// Visits a course's links to later courses, and its holes too, each with its place in the row.
pub inline fn Links.each_cell(self, course: Int, visit: fn(Int, Link)) {
  head = @head(course)
  @cells.each(head.start, head.start + head.size, visit)
}

// Visits a course's links to later courses.
pub inline fn Links.each_link(self, course: Int, visit: fn(Link)) {
  @each_cell(course, (_, link) => {
    if link.students != 0 { visit(link) }
  })
}

// A link is what its course stores, and a course stores nothing else.
pub proof fn stored_is_in_row(links: Links, owner: Int, other: Int) {
  claim has_no_repeats(links.row(owner))
  claim every link in links.row(owner) {
    if link.course == other and link.students != 0 { links.stored(owner, other) == link.students }
  }

  claim links.stored(owner, other) == 0
    or any link in links.row(owner) { link.course == other and link.students != 0 }
}

// The number of students on a link, or 0 if there's no such link.
pub inline fn Links.students(self, earlier: Int, later: u32) -> u32 {
  // Reading one cell finds what a walk of the whole list would.
  claim result == @stored(earlier, later)

  head = @head(earlier)
  spec layout = @layouts[earlier]
  proof {
    unfold is_perfect(layout)
    unfold is_stored(layout, head, @pilots[earlier], @cells.links(), @long_pilots)
  }

  cell = if head.size <= max_short_size {
    perfect_hash.short_cell(later, @pilots[earlier][perfect_hash.short_bucket(later)], head.size)
  } else {
    @cell_in_long_list(earlier, head.size, later)
  }

  prove cell == home(later, layout.pilots, head.size)
  link = @cells.at(head.start + cell)
  prove link == @row(earlier)[cell]
  if link.course == later { link.students } else { 0 }
}

inline fn Links.cell_in_long_list(self, earlier: Int, size: u32, later: u32) -> Int {
  pilot = @long_pilots[first_pilot(@pilots[earlier]) + perfect_hash.long_bucket(later, size)]
  perfect_hash.long_cell(later, pilot, size)
}
