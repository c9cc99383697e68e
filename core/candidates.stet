// The sets of members that a search within one neighborhood works on.

import masks
import ./bit_sets { remove_member }
import ./neighborhood { Neighborhood }

// At each depth of a search, the members that could still join the group chosen so far.
pub type Candidates {
  width: Size = 0,
  sets: List<u64> = [],
  // Scratch space for coloring.
  uncolored: List<u64> = [],
  allowed: List<u64> = [],
}

pub fn Candidates.new() -> Candidates { Candidates {} }

// Starts a search, with every member a candidate at depth 0.
pub fn Candidates.reset(edit self, around: Neighborhood) {
  @width = around.width
  @sets.grow_to((around.courses.size + 1) * @width, 0)
  @sets[..@width].fill(u64.max_value())
  if @width > 0 { @sets[@width - 1] >>= 64 * @width - around.courses.size }
  @uncolored.grow_to(@width, 0)
  @allowed.grow_to(@width, 0)
}

fn Candidates.at(self, depth: Int) -> [u64] { @sets[depth * @width..][..@width] }

// Sets of one word are by far the most common, so the busiest calls have a short way for them.
pub inline fn Candidates.count(self, depth: Int) -> Int {
  if @width == 1 { return @sets[depth].count_ones() }
  @at(depth).sum(word => word.count_ones())
}

// The candidate or other row that's linked to the most candidates, and how many that is. There has
// to be a candidate.
pub inline fn Candidates.best_linked(
  self,
  around: Neighborhood,
  depth: Int,
  others: [u32],
) -> (Int, Int) {
  if @width == 1 {
    set = @sets[depth]
    @first_best(depth, others, row => (set & around.rows[row]).count_ones())
  } else {
    @first_best(depth, others, row => @count_in(depth, around.row(row)))
  }
}

inline fn Candidates.first_best(
  self,
  depth: Int,
  others: [u32],
  count_for: fn(Int) -> Int,
) -> (Int, Int) {
  var best = 0, most = -1
  @each(depth, member => keep_best(edit best, edit most, member, count_for(member)))
  for row in others { keep_best(edit best, edit most, row, count_for(row)) }
  (best, most)
}

inline fn keep_best(edit best: Int, edit most: Int, row: Int, count: Int) {
  best = if count > most { row } else { best }
  most = max(most, count)
}

// How many candidates are in a row of the neighborhood.
fn Candidates.count_in(self, depth: Int, row: [u64]) -> Int {
  var count = 0
  for at, word in @at(depth) { count += (word & row[at]).count_ones() }
  count
}

inline fn Candidates.each(self, depth: Int, visit: fn(Int)) {
  for at, word in @at(depth) { each_bit(word, at, visit) }
}

// Visits the candidates that a row of the neighborhood isn't linked to.
pub inline fn Candidates.each_outside(self, depth: Int, row: [u64], visit: fn(Int)) {
  for at, word in @at(depth) { each_bit(word & ~row[at], at, visit) }
}

inline fn each_bit(whole_word: u64, at: Int, visit: fn(Int)) {
  var word = whole_word
  while word != 0 {
    visit(at * 64 + word.trailing_zeros())
    word &= word - 1
  }
}

// Uses up a candidate at this depth, and makes those that are linked to it the next depth's.
pub fn Candidates.choose(edit self, around: Neighborhood, depth: Int, member: Int) {
  start = depth * @width
  remove_member(edit @sets[start..], member)
  for at, word in around.row(member) { @sets[start + @width + at] = @sets[start + at] & word }
}

// Colors the candidates greedily, so that linked ones differ, and visits each with its color. The
// colors start at 1 and never fall. A group has at most one member of each color, so those visited
// up to any point have no group that's larger than the last color.
pub inline fn Candidates.color(edit self, around: Neighborhood, depth: Int, visit: fn(Int, Int)) {
  if @width == 1 { return color_word(@sets[depth], around.rows, visit) }
  width = @width
  edit uncolored = @uncolored[..width]
  edit allowed = @allowed[..width]
  uncolored.copy_from(@sets[depth * width..][..width])

  var color = 0
  while uncolored.find_where(word => word != 0) is some(first) {
    color += 1
    for at in first..width { allowed[at] = uncolored[at] }
    for at in first..width {
      var word = allowed[at]
      while word != 0 {
        member = at * 64 + word.trailing_zeros()
        row = around.row(member)
        remove_member(edit uncolored, member)
        word &= (word - 1) & ~row[at]
        for later in at + 1..width { allowed[later] &= ~row[later] }
        visit(member, color)
      }
    }
  }
}

// Where one color ends is hard to predict, so this is one loop over all the members.
inline fn color_word(set: u64, rows: [u64], visit: fn(Int, Int)) {
  var uncolored = set, allowed = set, color = 1
  while uncolored != 0 {
    member = allowed.trailing_zeros()
    visit(member, color)
    rest = masks.clear_first_set_bit(allowed)
    uncolored ^= allowed ^ rest
    allowed = rest & ~rows[member]
    color += Int(allowed == 0)
    allowed = if allowed == 0 { uncolored } else { allowed }
  }
}
