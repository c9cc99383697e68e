// One course's later neighbors, with the links among them as a matrix of bits.
//
// Every group lies in the neighborhood of its earliest course, so a search takes one at a time.
// None has more members than the graph's degeneracy, and a set of members is a few words of bits.

import ./links { Links }
import ./order { Order }

pub type Neighborhood {
  // The members' courses, latest first. Coloring the best connected ones first takes fewer colors.
  pub readonly courses: List<u32> = [],
  // The number of words in a set of members.
  pub readonly width: Size = 0,
  // For each course, its place among the members plus 1, or 0 if it isn't one.
  numbers: List<u32>,
  // For each member and then each outsider, the set of members that it's linked to. An outsider is
  // an earlier course, which is never searched but can show that a group isn't maximal.
  rows: List<u64> = [],
  pub readonly row_count: Size = 0,
  // Scratch space for find_members.
  found: List<u32> = [],
}

pub fn Neighborhood.new(course_count: Size) -> Neighborhood {
  Neighborhood { numbers: List.filled(course_count, u32(0)) }
}

// Makes this the neighborhood of another course. Its members' rows are empty until link_members.
pub fn Neighborhood.move_to(edit self, links: Links, order: Order, center: Int) {
  for course in @courses { @numbers[course] = 0 }
  @courses.clear()
  links.each_link(center, link => @courses.push(link.course))
  @courses.sort_by_int(course => -Int(order.ranks[course]))
  for member, course in @courses { @numbers[course] = u32(member + 1) }

  @found.grow_to(@courses.size + 1, 0)
  @width = @courses.size.ceil_div(64)
  @row_count = @courses.size
  @rows.clear()
  @rows.grow_by(@row_count * @width, 0)
}

pub fn Neighborhood.link_members(edit self, links: Links) {
  for member, course in @courses {
    count = find_members(links, course, @numbers, edit @found)
    for number in @found[..count] {
      other = Int(number) - 1
      add_member(edit @rows[member * @width..], other)
      add_member(edit @rows[other * @width..], member)
    }
  }
}

// Adds a row for a course that's earlier than the center, and returns how many members it's linked
// to.
pub fn Neighborhood.add_outsider(edit self, links: Links, course: Int) -> Int {
  start = @rows.size
  @rows.grow_by(@width, 0)
  @row_count += 1
  count = find_members(links, course, @numbers, edit @found)
  for number in @found[..count] { add_member(edit @rows[start..], Int(number) - 1) }
  count
}

// Writes the numbers of the members that a list leads to, and returns how many there are. Which
// links those are is hard to predict, so every number is written and only a member's is kept.
fn find_members(links: Links, course: Int, numbers: [u32], edit found: [u32]) -> Int {
  var count = 0
  links.each_cell(course, link => {
    number = numbers[link.course]
    found[count] = number
    count += Int((number != 0) & (link.students != 0))
  })

  count
}

pub fn Neighborhood.row(self, index: Int) -> [u64] { @rows[index * @width..][..@width] }

pub fn Neighborhood.is_linked(self, index: Int, member: Int) -> Bool {
  ((@rows[index * @width + (member >> 6)] >> (member & 63)) & 1) == 1
}

fn add_member(edit set: [u64], member: Int) { set[member >> 6] |= u64(1) << (member & 63) }

fn remove_member(edit set: [u64], member: Int) { set[member >> 6] &= ~(u64(1) << (member & 63)) }

// At each depth of a search, the members that could still join the group chosen so far.
pub type Candidates {
  width: Size = 0,
  sets: List<u64> = [],
  // Scratch space for coloring.
  uncolored: List<u64> = [],
  allowed: List<u64> = [],
}

pub fn Candidates.new() -> Candidates { Candidates {} }

// Starts a search, with every member a candidate at depth 0.
pub fn Candidates.reset(edit self, around: Neighborhood) {
  @width = around.width
  @sets.grow_to((around.courses.size + 1) * @width, 0)
  @sets[..@width].fill(0)
  for member in 0..around.courses.size { add_member(edit @sets, member) }
  @uncolored.grow_to(@width, 0)
  @allowed.grow_to(@width, 0)
}

fn Candidates.at(self, depth: Int) -> [u64] { @sets[depth * @width..][..@width] }

pub fn Candidates.count(self, depth: Int) -> Int { @at(depth).sum(word => word.count_ones()) }

// How many candidates are in a row of the neighborhood.
pub fn Candidates.count_in(self, depth: Int, row: [u64]) -> Int {
  var count = 0
  for at, word in @at(depth) { count += (word & row[at]).count_ones() }
  count
}

pub fn Candidates.each(self, depth: Int, visit: fn(Int)) {
  for at, whole_word in @at(depth) {
    var word = whole_word
    while word != 0 {
      visit(at * 64 + word.trailing_zeros())
      word &= word - 1
    }
  }
}

// Uses up a candidate at this depth, and makes those that are linked to it the next depth's.
pub fn Candidates.choose(edit self, around: Neighborhood, depth: Int, member: Int) {
  start = depth * @width
  remove_member(edit @sets[start..], member)
  for at, word in around.row(member) { @sets[start + @width + at] = @sets[start + at] & word }
}

// Colors the candidates greedily, so that linked ones differ, and visits each with its color. The
// colors start at 1 and never fall. A group has at most one member of each color, so those visited
// up to any point have no group that's larger than the last color.
pub inline fn Candidates.color(edit self, around: Neighborhood, depth: Int, visit: fn(Int, Int)) {
  width = @width
  edit uncolored = @uncolored[..width]
  edit allowed = @allowed[..width]
  uncolored.copy_from(@sets[depth * width..][..width])

  var color = 0
  while uncolored.find_where(word => word != 0) is some(first) {
    color += 1
    for at in first..width { allowed[at] = uncolored[at] }
    for at in first..width {
      var word = allowed[at]
      while word != 0 {
        member = at * 64 + word.trailing_zeros()
        row = around.row(member)
        remove_member(edit uncolored, member)
        word &= (word - 1) & ~row[at]
        for later in at + 1..width { allowed[later] &= ~row[later] }
        visit(member, color)
      }
    }
  }
}
