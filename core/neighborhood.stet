// One course's later neighbors, with the links among them as a matrix of bits.
//
// Every group lies in the neighborhood of its earliest course, so a search takes one at a time.
// None has more members than the graph's degeneracy, and a set of members is a few words of bits.

import cpu/simd
import cpu/simd512
import sorted/numbers { sort_u32s }
import ./bit_square { Square, transpose }
import ./cells { index_limit, lane_count, max_narrow }
import ./links { Links }
import ./order { Order }

// Vector code reads a list once for each word of a row, which pays only up to this many words.
const max_vector_width = 3

pub type Neighborhood {
  // The members' courses, latest first. Coloring the best connected ones first takes fewer colors.
  pub readonly courses: List<u32> = [],
  // The number of words in a set of members.
  pub readonly width: Size = 0,
  // For each course, its place among the members plus 1, or 0 if it isn't one.
  numbers: List<u32>,
  // For each member and then each outsider, the set of members that it's linked to. An outsider is
  // an earlier course, which is never searched but can show that a group isn't maximal.
  pub readonly rows: List<u64> = [],
  pub readonly row_count: Size = 0,
  // Scratch space for fill_row_singly.
  found: List<u32> = [],
}

pub fn Neighborhood.new(course_count: Size) -> Neighborhood {
  Neighborhood { numbers: List.filled(index_limit(course_count), u32(0)) }
}

// Makes this the neighborhood of another course. Its members' rows start empty.
pub fn Neighborhood.move_to(edit self, links: Links, order: Order, center: Int) {
  for course in @courses { @numbers[course] = 0 }

  // A hole stands for the center, which is earlier than every member, and so is sorted to the end.
  @courses.clear()
  links.each_cell(center, (_, link) => @courses.push(~order.ranks[link.course]))
  sort_u32s(edit @courses)
  @courses.truncate(links.count_of(center))
  for member, edit course in @courses {
    course = order.courses[~course]
    @numbers[course] = u32(member + 1)
  }

  @width = @courses.size.ceil_div(64)
  @row_count = @courses.size
  @rows.clear()
  @rows.grow_by(@row_count * @width, 0)
}

// Fills in a member's links to later members, which are in its own list, and returns their number.
pub fn Neighborhood.link_to_later(edit self, links: Links, member: Int) -> Int {
  @fill_row(links, @courses[member], member)
}

// Finishes the members' rows. Those from linked_from up have to have been through link_to_later.
pub fn Neighborhood.link_members(edit self, links: Links, linked_from: Int) {
  for member in 1..linked_from { _ = @link_to_later(links, member) }

  // Each link is now in the row of its earlier member, and the later one gets its mirror image.
  for word in 0..@width {
    for first in word * 64..@courses.size by 64 {
      var square: Square = [0; 64]
      for k in 0..min(@courses.size - first, 64) { square[k] = @rows[(first + k) * @width + word] }
      transpose(edit square)
      for k in 0..min(@courses.size - word * 64, 64) {
        @rows[(word * 64 + k) * @width + first / 64] |= square[k]
      }
    }
  }
}

// Adds a row for a course that's earlier than the center, and returns how many members it's linked
// to.
pub fn Neighborhood.add_outsider(edit self, links: Links, course: Int) -> Int {
  @rows.grow_by(@width, 0)
  @row_count += 1
  @fill_row(links, course, @row_count - 1)
}

// Sets a row to the members in a course's list, and returns how many there are.
inline fn Neighborhood.fill_row(edit self, links: Links, course: Int, index: Int) -> Int {
  edit row = @rows[index * @width..][..@width]
  if links.is_narrow() and @width <= max_vector_width {
    for at, edit word in row {
      word = members_in_word(links, course, @numbers, u32(at * 64 + 1))
    }
  } else {
    @found.grow_to(@courses.size + 1, 0)
    fill_row_singly(edit row, links, course, @numbers, edit @found)
  }

  row.sum(word => word.count_ones())
}

// The bits of the 64 members from first_number up that a course's narrow list leads to.
simd fn members_in_word(links: Links, course: Int, numbers: [u32], first_number: u32) -> u64 {
  require numbers.size > 0

  simd.enable_gathers()
  simd512.enable()
  course_bits = u32(min(numbers.size - 1, max_narrow))
  (cells, size) = links.padded_cells(course)
  var low = [u32(0); lane_count], high = [u32(0); lane_count], at = 0
  while at < size {
    vector = cells[at..at + lane_count]
    left = u32(size - at)
    var found = [u32(0); lane_count]
    for k in 0..lane_count { found[k] = numbers[vector[k] & course_bits] }
    for k in 0..lane_count {
      // A number below the first wraps around, and so is past the last.
      place = found[k] -% first_number
      bit = if (u32(k) < left) & (vector[k] > max_narrow) { u32(1) << (place & 31) } else { 0 }
      low[k] |= if place < 32 { bit } else { 0 }
      high[k] |= if (place >> 5) == 1 { bit } else { 0 }
    }

    at += lane_count
  }

  var all_low: u32 = 0, all_high: u32 = 0
  for k in 0..lane_count { all_low |= low[k] }
  for k in 0..lane_count { all_high |= high[k] }
  u64(all_low) | (u64(all_high) << 32)
}

// Which links lead to members is hard to predict, so every number is written and only a member's
// is kept.
fn fill_row_singly(edit row: [u64], links: Links, course: Int, numbers: [u32], edit found: [u32]) {
  var count = 0
  links.each_cell(course, (_, link) => {
    number = numbers[link.course]
    found[count] = number
    count += Int((number != 0) & (link.students != 0))
  })

  for number in found[..count] { add_member(edit row, Int(number) - 1) }
}

pub fn Neighborhood.row(self, index: Int) -> [u64] { @rows[index * @width..][..@width] }

pub fn Neighborhood.is_linked(self, index: Int, member: Int) -> Bool {
  ((@rows[index * @width + (member >> 6)] >> (member & 63)) & 1) == 1
}

fn add_member(edit set: [u64], member: Int) { set[member >> 6] |= u64(1) << (member & 63) }

pub fn remove_member(edit set: [u64], member: Int) {
  set[member >> 6] &= ~(u64(1) << (member & 63))
}
