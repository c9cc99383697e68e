// One course's later neighbors, with the links among them as a matrix of bits.
//
// Every group lies in the neighborhood of its earliest course, so a search takes one at a time.
// None has more members than the graph's degeneracy, and a set of members is a few words of bits.

import ./links { Links }
import ./order { Order }

pub type Neighborhood {
  // The members' courses, latest first. Coloring the best connected ones first takes fewer colors.
  pub readonly courses: List<u32> = [],
  // The number of words in a set of members.
  pub readonly width: Size = 0,
  // For each course, its place among the members plus 1, or 0 if it isn't one.
  numbers: List<u32>,
  // For each member and then each outsider, the set of members that it's linked to. An outsider is
  // an earlier course, which is never searched but can show that a group isn't maximal.
  rows: List<u64> = [],
  pub readonly row_count: Size = 0,
  // Scratch space for find_members.
  found: List<u32> = [],
}

pub fn Neighborhood.new(course_count: Size) -> Neighborhood {
  Neighborhood { numbers: List.filled(course_count, u32(0)) }
}

// Makes this the neighborhood of another course. Its members' rows are empty until link_members.
pub fn Neighborhood.move_to(edit self, links: Links, order: Order, center: Int) {
  for course in @courses { @numbers[course] = 0 }
  @courses.clear()
  links.each_link(center, link => @courses.push(link.course))
  @courses.sort_by_int(course => -Int(order.ranks[course]))
  for member, course in @courses { @numbers[course] = u32(member + 1) }

  @found.grow_to(@courses.size + 1, 0)
  @width = @courses.size.ceil_div(64)
  @row_count = @courses.size
  @rows.clear()
  @rows.grow_by(@row_count * @width, 0)
}

pub fn Neighborhood.link_members(edit self, links: Links) {
  for member, course in @courses {
    count = find_members(links, course, @numbers, edit @found)
    for number in @found[..count] {
      other = Int(number) - 1
      add_member(edit @rows[member * @width..], other)
      add_member(edit @rows[other * @width..], member)
    }
  }
}

// Adds a row for a course that's earlier than the center, and returns how many members it's linked
// to.
pub fn Neighborhood.add_outsider(edit self, links: Links, course: Int) -> Int {
  start = @rows.size
  @rows.grow_by(@width, 0)
  @row_count += 1
  count = find_members(links, course, @numbers, edit @found)
  for number in @found[..count] { add_member(edit @rows[start..], Int(number) - 1) }
  count
}

// Writes the numbers of the members that a list leads to, and returns how many there are. Which
// links those are is hard to predict, so every number is written and only a member's is kept.
fn find_members(links: Links, course: Int, numbers: [u32], edit found: [u32]) -> Int {
  var count = 0
  links.each_cell(course, link => {
    number = numbers[link.course]
    found[count] = number
    count += Int((number != 0) & (link.students != 0))
  })

  count
}

pub fn Neighborhood.row(self, index: Int) -> [u64] { @rows[index * @width..][..@width] }

pub fn Neighborhood.is_linked(self, index: Int, member: Int) -> Bool {
  ((@rows[index * @width + (member >> 6)] >> (member & 63)) & 1) == 1
}

pub fn add_member(edit set: [u64], member: Int) { set[member >> 6] |= u64(1) << (member & 63) }

pub fn remove_member(edit set: [u64], member: Int) {
  set[member >> 6] &= ~(u64(1) << (member & 63))
}
