// One course's later neighbors, with the links among them as a matrix of bits.
//
// Every group lies in the neighborhood of its earliest course, so a search takes one at a time.
// None has more members than the graph's degeneracy, and a set of members is a few words of bits.

import sorted/numbers { sort_u32s }
import ./bit_sets { bits_combine, has_bit, has_member, start_of }
import ./bit_square { Square, transpose }
import ./cells { Link, index_limit, is_index_limit }
import ./links { Links, stored_is_in_row }
import ./order { Order }
import ./peeling { is_forward, leads_forward }
import ./row_filling { all_below }

pub type Neighborhood {
  // The members' courses, latest first. Coloring the best connected ones first takes fewer colors.
  pub readonly courses: List<u32> = [],
  // The number of words in a set of members.
  pub readonly width: Size = 0,
  // For each course, its place among the members plus 1, or 0 if it isn't one.
  numbers: List<u32>,
  // For each member and then each outsider, the set of members that it's linked to. An outsider is
  // an earlier course, which is never searched but can show that a group isn't maximal.
  pub readonly rows: List<u64> = [],
  pub readonly row_count: Size = 0,
  // The members from this one up have their links to later members in their rows.
  linked_from: Size = 0,
  // Scratch space for filling a row.
  found: List<u32> = [],
  // The graph and the course that this is a neighborhood of.
  pub readonly links: ProofOnly<Links>,
  pub readonly center: u32 = 0,
} where numbers.size > 0
  claim is_index_limit(@numbers.size) and all_below(@links, @numbers.size)
  claim are_numbers_of(@numbers, @courses)
  claim @courses.size <= min(64 * @width, @row_count)
  // Every member is linked to the center, and every bit in a member's row stands for a link.
  claim every course in @courses { @links.join(@center, course) }
  claim are_real(@rows, @width, @courses, @links)

spec fn are_numbers_of(numbers: [u32], courses: [u32]) -> Bool {
  every course, number in numbers {
    number == 0 or (number <= courses.size and courses[number - 1] == course)
  }
}

spec fn are_real(rows: [u64], width: Int, courses: [u32], links: Links) -> Bool {
  every a in 0..courses.size {
    every b in 0..courses.size {
      if has_member(rows, start_of(a, width), b) { links.join(courses[a], courses[b]) }
    }
  }
}

pub spec fn Neighborhood.has_same_members(self, other: Neighborhood) -> Bool {
  identical(@links, other.links)
    and @center == other.center
    and @courses == other.courses
    and @width == other.width
}

pub fn Neighborhood.new(links: Links, order: Order) -> Neighborhood {
  proved require leads_forward(links, order)

  Neighborhood {
    numbers: List.filled(index_limit(order.ranks.size), u32(0)),
    links: proof_only(links),
  }
}

// Makes this the neighborhood of another course. Its members' rows start empty.
pub fn Neighborhood.move_to(edit self, links: Links, order: Order, center: u32) {
  require order.ranks.size <= @numbers.size
  proved require leads_forward(links, order)
  claim identical(@links, links) and @center == center

  for at, course in @courses {
    invariant every each, number in @numbers {
      number == 0 or (number > at and number == (old @numbers)[each])
    }

    @numbers[course] = 0
  }

  list_members(links, order, center, edit @courses)
  for member, course in @courses { @numbers[course] = u32(member + 1) }

  (@links, @center) = (proof_only(links), center)
  @width = @courses.size.ceil_div(64)
  (@row_count, @linked_from) = (@courses.size, @courses.size)
  @rows.clear()
  @rows.grow_by(@row_count * @width, 0)
}

// Replaces courses with those that the center's links lead to, latest first.
inline fn list_members(links: Links, order: Order, center: u32, edit courses: List<u32>) {
  proved require leads_forward(links, order)
  claim every course in courses { links.join(center, course) }

  // A hole stands for the center, which is earlier than every member, and so is sorted to the end.
  spec row = links.row(center)
  count = links.count_of(center)
  courses.clear()
  links.each_cell(center, (at, link) => {
    invariant courses.size == at
      and every k in 0..at { courses[k] == sort_key(row[k], order.ranks) }

    courses.push(u32.max_value() - order.ranks[link.course])
  })

  spec keys = courses
  sort_u32s(edit courses)
  proof links_come_first(row, center, order.ranks, keys, courses)
  courses.truncate(count)
  spec kept = courses
  for at, edit course in courses {
    invariant every k, each in courses {
      if k < at { links.join(center, each) } else { each == kept[k] }
    }

    course = order.courses[u32.max_value() - course]
    proof stored_is_in_row(links, center, course)
  }
}

spec fn sort_key(link: Link, ranks: [u32]) -> Int {
  u32.max_value() - (ranks.get(link.course) else 0)
}

spec fn is_key_of_link(key: u32, row: [Link], ranks: [u32]) -> Bool {
  any link in row { link.students != 0 and key == sort_key(link, ranks) }
}

proof fn links_come_first(row: [Link], center: Int, ranks: [u32], keys: [u32], sorted: [u32]) {
  require is_forward(row, center, ranks),
    keys.size == row.size,
    every k, key in keys { key == sort_key(row[k], ranks) }
  require is_permutation(sorted, keys), every k in 1..sorted.size { sorted[k - 1] <= sorted[k] }
  claim every k, key in sorted {
    if k < row.count(cell => cell.students != 0) { is_key_of_link(key, row, ranks) }
  }

  limit = u32.max_value() - ranks[center]
  low_keys_come_first(sorted, limit)
}

proof fn low_keys_come_first(sorted: [u32], limit: Int) {
  require every k in 1..sorted.size { sorted[k - 1] <= sorted[k] }
  claim every k, each in sorted { (each < limit) == (k < sorted.count(key => key < limit)) }

  if sorted.size > 0 { low_keys_come_first(sorted[..sorted.size - 1], limit) }
}

// Fills in a member's links to later members, which are in its own list, and returns their number.
fn Neighborhood.link_to_later(edit self, links: Links, member: Size) -> Int {
  require member < @courses.size
  proved require identical(links, @links)
  claim @has_same_members(old self)

  @fill_row(links, @courses[member], member)
}

// Returns false if it's plain that no group of this size has the center as its earliest course.
// That takes only some of the rows. It also visits each member that may be the earliest of such a
// group without the center.
pub inline fn Neighborhood.may_have_group(
  edit self,
  links: Links,
  size: Int,
  visit: fn(u32),
) -> Bool {
  require size >= 2
  proved require identical(links, @links)
  claim @has_same_members(old self)

  // A group's second course is linked to all the rest, which are later members. With one more than
  // that, those are a large enough group without the center.
  needed = size - 2
  var most = -1
  for member in needed..@courses.size {
    count = @link_to_later(links, member)
    if count > needed { visit(@courses[member]) }
    most = max(most, count)
  }

  @linked_from = min(@linked_from, needed)
  most >= needed
}

// Finishes the members' rows.
pub fn Neighborhood.link_members(edit self, links: Links) {
  proved require identical(links, @links)
  claim @has_same_members(old self)

  for member in 1..@linked_from { _ = @link_to_later(links, member) }

  // Each link is now in the row of its earlier member, and the later one gets its mirror image.
  for word in 0..@width {
    for block in word..@width {
      var square = @square_at(block, word)
      transpose(edit square)
      @add_square(square, word, block)
    }
  }
}

// Every bit of the square stands for a link from a member in this block of 64 to one in that word.
spec fn is_real_square(
  square: Square,
  block: Int,
  word: Int,
  courses: [u32],
  links: Links,
) -> Bool {
  every k in 0..64 {
    every bit in 0..64 {
      if has_bit(square[k], bit)
          and courses.get(block * 64 + k) is some(a)
          and courses.get(word * 64 + bit) is some(b) {
        links.join(a, b)
      }
    }
  }
}

inline fn Neighborhood.square_at(self, block: Size, word: Size) -> Square {
  claim is_real_square(result, block, word, @courses, @links)

  var square: Square = [0; 64]
  for k in 0..min(@courses.size - block * 64, 64) {
    square[k] = @rows[row_start(block * 64 + k, @width) + word]
  }

  square
}

inline fn Neighborhood.add_square(edit self, square: Square, block: Size, word: Size) {
  proved require word < @width and is_real_square(square, block, word, @courses, @links)
  claim @has_same_members(old self)

  for k in 0..min(@courses.size - block * 64, 64) {
    spec before = @rows
    at = row_start(block * 64 + k, @width) + word
    @rows[at] |= square[k]
    proof bits_combine(before[at], square[k])
    prove every a in 0..@courses.size {
      every b in 0..@courses.size {
        if has_member(@rows, start_of(a, @width), b) {
          has_member(before, start_of(a, @width), b)
            or (a == block * 64 + k and b == word * 64 + b % 64 and has_bit(square[k], b % 64))
        }
      }
    }
  }
}

pub inline fn row_start(index: Int, width: Size) -> Int {
  claim result == start_of(index, width)

  index * width
}

// Adds a row for a course that's earlier than the center, and returns how many members it's linked
// to.
pub fn Neighborhood.add_outsider(edit self, links: Links, course: u32) -> Int {
  proved require identical(links, @links)
  claim @has_same_members(old self)

  @rows.grow_by(@width, 0)
  @row_count += 1
  @fill_row(links, course, @row_count - 1)
}

// Sets a row to the members in a course's list, and returns how many there are.
inline fn Neighborhood.fill_row(edit self, links: Links, course: u32, index: Size) -> Int {
  proved require identical(links, @links) and (index >= @courses.size or @courses[index] == course)
  claim @has_same_members(old self)

  start = row_start(index, @width)
  row_filling.fill(edit @rows[start..start + @width], links, course, @numbers, edit @found)
  prove every b in 0..@courses.size {
    if has_member(@rows, start, b) {
      has_member(old @rows, start, b) or links.join(course, @courses[b])
    }
  }

  prove every a in 0..@courses.size {
    every b in 0..@courses.size {
      a == index
        or has_member(@rows, start_of(a, @width), b)
          == has_member(old @rows, start_of(a, @width), b)
    }
  }

  @rows[start..start + @width].sum(word => word.count_ones())
}

pub fn Neighborhood.row(self, index: Int) -> [u64] {
  claim result.size == @width
  claim every at, word in result { @rows.get(start_of(index, @width) + at) == word }

  start = row_start(index, @width)
  @rows[start..start + @width]
}

pub fn Neighborhood.is_linked(self, index: Int, member: Int) -> Bool {
  claim if member >= 0 { result == has_member(@rows, start_of(index, @width), member) }

  ((@rows[row_start(index, @width) + (member >> 6)] >> (member & 63)) & 1) == 1
}
