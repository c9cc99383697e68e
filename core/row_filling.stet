// Fills one row of a neighborhood with the members that a course's list leads to. Throughout,
// numbers has each course's place among the members plus 1, or 0 if it isn't one.

import cpu/simd
import cpu/simd512
import ./bit_sets { add_member, has_bit, has_member }
import ./cells { Link, course_in, is_index_limit, lane_count, max_narrow }
import ./links { Links }

// Vector code reads a list once for each word of a row, which pays only up to this many words.
const max_vector_width = 3

pub spec fn all_below(links: Links, limit: Int) -> Bool {
  every course in 0..links.course_count() {
    every link in links.row(course) { link.course < limit }
  }
}

// Whether a list has a link to the member with this number.
spec fn leads_to(list: [Link], numbers: [u32], number: Int) -> Bool {
  opaque

  any link in list {
    link.students != 0 and link.course < numbers.size and numbers[link.course] == number
  }
}

// A row has gained only members that the list leads to.
spec fn has_only_gained(row: [u64], before: [u64], list: [Link], numbers: [u32]) -> Bool {
  every member in 0..64 * row.size {
    if has_member(row, 0, member) {
      has_member(before, 0, member) or leads_to(list, numbers, member + 1)
    }
  }
}

// The row has to start empty, and found is scratch space. There are two ways for speed: vectors
// take a short row and narrow links, and the other way takes any.
pub inline fn fill(
  edit row: [u64],
  links: Links,
  course: u32,
  numbers: [u32],
  edit found: List<u32>,
) {
  require numbers.size > 0
  proved require is_index_limit(numbers.size) and all_below(links, numbers.size)
  claim has_only_gained(row, old row, links.row(course), numbers)

  if links.is_narrow() and row.size <= max_vector_width {
    fill_by_vectors(edit row, links, course, numbers)
  } else {
    found.grow_to(64 * row.size + 1, 0)
    fill_singly(edit row, links, course, numbers, edit found)
  }
}

// The list leads to the member for each bit of a word, counting from the first number.
spec fn leads_to_all(list: [Link], numbers: [u32], first: Int, word: u64) -> Bool {
  opaque

  every bit in 0..64 {
    if has_bit(word, bit) { leads_to(list, numbers, first + bit) }
  }
}

inline fn fill_by_vectors(edit row: [u64], links: Links, course: u32, numbers: [u32]) {
  require numbers.size > 0, row.size <= max_vector_width
  proved require is_index_limit(numbers.size) and all_below(links, numbers.size)
  claim has_only_gained(row, old row, links.row(course), numbers)

  for at in 0..row.size {
    row[at] = members_in_word(links, course, numbers, u8(at * 64 + 1))
  }
}

// The bits of the 64 members from first up that a course's narrow list leads to.
simd fn members_in_word(links: Links, course: u32, numbers: [u32], first: u8) -> u64 {
  spec list = links.row(course)

  require numbers.size > 0
  proved require is_index_limit(numbers.size) and all_below(links, numbers.size)
  claim leads_to_all(list, numbers, first, result)

  simd.enable_gathers()
  simd512.enable()
  course_bits = u32(min(numbers.size - 1, max_narrow))
  (cells, size) = links.padded_cells(course)
  var low = [u32(0); lane_count], high = [u32(0); lane_count], at = 0
  prove are_halves(list, numbers, first, 0, 0)
  while at < size {
    invariant every k in 0..lane_count { are_halves(list, numbers, first, low[k], high[k]) }

    vector = cells[at..at + lane_count]
    left = u32(size - at)
    var found = [u32(0); lane_count]
    for k in 0..lane_count { found[k] = numbers[course_in(vector[k], course_bits)] }

    for k in 0..lane_count {
      // A number below the first wraps around, and so is past the last.
      place = found[k] -% u32(first)
      is_link = (u32(k) < left) & (vector[k] > max_narrow)

      proof place_joins_halves(list, numbers, first, low[k], high[k], place, is_link)
      (low[k], high[k]) = with_place(low[k], high[k], place, is_link)
    }

    at += lane_count
  }

  var all_low: u32 = 0, all_high: u32 = 0
  for k in 0..lane_count {
    proof halves_combine(list, numbers, first, all_low, all_high, low[k], high[k])
    all_low |= low[k]
    all_high |= high[k]
  }

  word_of(all_low, all_high)
}

inline fn word_of(low: u32, high: u32) -> u64 { u64(low) | (u64(high) << 32) }

// Sets a link's bit in the two halves of a word, if its place is in that word.
inline fn with_place(low: u32, high: u32, place: u32, is_link: Bool) -> (u32, u32) {
  claim every at in 0..64 {
    has_bit(word_of(result.0, result.1), at)
      == (has_bit(word_of(low, high), at) or (is_link and at == place))
  } by bits

  bit = if is_link { u32(1) << (place & 31) } else { 0 }
  (low | if place < 32 { bit } else { 0 }, high | if (place >> 5) == 1 { bit } else { 0 })
}

spec fn are_halves(list: [Link], numbers: [u32], first: Int, low: u32, high: u32) -> Bool {
  opaque

  leads_to_all(list, numbers, first, word_of(low, high))
}

proof fn place_joins_halves(
  list: [Link],
  numbers: [u32],
  first: Int,
  low: u32,
  high: u32,
  place: u32,
  is_link: Bool,
) {
  spec after = with_place(low, high, place, is_link)

  require are_halves(list, numbers, first, low, high)
  require if is_link and place < 64 { leads_to(list, numbers, first + place) }

  claim are_halves(list, numbers, first, after.0, after.1)
}

proof fn halves_combine(
  list: [Link],
  numbers: [u32],
  first: Int,
  low: u32,
  high: u32,
  more_low: u32,
  more_high: u32,
) {
  require are_halves(list, numbers, first, low, high),
    are_halves(list, numbers, first, more_low, more_high)
  claim are_halves(list, numbers, first, low | more_low, high | more_high)
}

// Which links lead to members is hard to predict, so every number is written and only a member's
// is kept.
fn fill_singly(edit row: [u64], links: Links, course: u32, numbers: [u32], edit found: [u32]) {
  claim has_only_gained(row, old row, links.row(course), numbers)

  var count = 0
  links.each_cell(course, (_, link) => {
    invariant every k in 0..count { leads_to(links.row(course), numbers, found[k]) }

    number = numbers[link.course]
    found[count] = number
    count += Int((number != 0) & (link.students != 0))
  })

  for number in found[..count] { add_member(edit row, Int(number) - 1) }
}
