// The sets of members that a search within one neighborhood works on.

import ./bit_sets {
  common, common_count, first_bit, has_member, is_within, remove_member, sets_are_apart, start_of,
  without_first_bit,
}
import ./neighborhood { Neighborhood, row_start }

// A member that's still to be tried at a depth, and the largest size of group that it could lead
// to.
pub data Branch { depth: Size, member: Int, bound: Int = Int.max_value() }

// At each depth of a search, the members that could still join the group chosen so far.
pub type Candidates {
  pub readonly width: Size = 0,
  sets: List<u64> = [],
  // Scratch space for coloring.
  uncolored: List<u64> = [],
  allowed: List<u64> = [],
} where uncolored.size >= width and allowed.size >= width

pub spec fn Candidates.has(self, depth: Int, member: Int) -> Bool {
  has_member(@sets, start_of(depth, @width), member)
}

pub fn Candidates.new() -> Candidates { Candidates {} }

// Starts a search, with every member a candidate at depth 0.
pub fn Candidates.reset(edit self, around: Neighborhood) {
  claim @width == around.width

  @width = around.width
  @sets.grow_to((around.courses.size + 1) * @width, 0)
  @sets[..@width].fill(u64.max_value())
  if @width > 0 { @sets[@width - 1] >>= 64 * @width - around.courses.size }
  @uncolored.grow_to(@width, 0)
  @allowed.grow_to(@width, 0)
}

fn Candidates.at(self, depth: Int) -> [u64] {
  claim result.size == @width
  claim every at, word in result { @sets.get(start_of(depth, @width) + at) == word }

  start = row_start(depth, @width)
  @sets[start..start + @width]
}

// Sets of one word are by far the most common, so the busiest calls have a short way for them.
pub inline fn Candidates.count(self, depth: Int) -> Int {
  if @width == 1 { return @sets[depth].count_ones() }
  @at(depth).sum(word => word.count_ones())
}

// The candidate or other row that's linked to the most candidates, and how many that is. There has
// to be a candidate.
pub inline fn Candidates.best_linked(
  self,
  around: Neighborhood,
  depth: Int,
  others: [u32],
) -> (Int, Int) {
  if @width == 1 {
    set = @sets[depth]
    @first_best(depth, others, row => (set & around.rows[row]).count_ones())
  } else {
    @first_best(depth, others, row => common_count(@at(depth), around.row(row)))
  }
}

inline fn Candidates.first_best(
  self,
  depth: Int,
  others: [u32],
  count_for: fn(Int) -> Int,
) -> (Int, Int) {
  var best = 0, most = -1
  @each(depth, member => keep_best(edit best, edit most, member, count_for(member)))
  for row in others { keep_best(edit best, edit most, row, count_for(row)) }
  (best, most)
}

inline fn keep_best(edit best: Int, edit most: Int, row: Int, count: Int) {
  best = if count > most { row } else { best }
  most = max(most, count)
}

inline fn Candidates.each(self, depth: Int, visit: fn(Int)) {
  for at, word in @at(depth) { each_bit(word, at, visit) }
}

// The branches have only had some of a set's members added, at this depth.
pub spec fn are_from_set(
  branches: [Branch],
  before: [Branch],
  depth: Int,
  sets: [u64],
  width: Int,
) -> Bool {
  before.size <= branches.size and every at, branch in branches {
    if at < before.size {
      branch == before[at]
    } else {
      branch.depth == depth and has_member(sets, start_of(depth, width), branch.member)
    }
  }
}

// Pushes the candidates that a row of the neighborhood isn't linked to.
pub inline fn Candidates.push_outside(self, depth: Size, row: [u64], edit branches: List<Branch>) {
  claim are_from_set(branches, old branches, depth, @sets, @width)

  for at, whole_word in @at(depth) {
    var word = common(whole_word, ~row[at])
    while word != 0 {
      invariant is_within(word, whole_word)
      invariant are_from_set(branches, old branches, depth, @sets, @width)
      decreases word

      branches.push(Branch { depth, member: at * 64 + first_bit(word) })
      word = without_first_bit(word)
    }
  }
}

inline fn each_bit(whole_word: u64, at: Int, visit: fn(Int)) {
  var word = whole_word
  while word != 0 {
    visit(at * 64 + word.trailing_zeros())
    word &= word - 1
  }
}

// Uses up a candidate at this depth, and makes those that are linked to it the next depth's.
pub fn Candidates.choose(edit self, around: Neighborhood, depth: Size, member: Int) {
  proved require @width == around.width
  claim @width == old @width
  claim every above in 0..depth + 1 {
    every other in 0..64 * @width {
      if @has(above, other) { (old self).has(above, other) }
    }
  } by {
    sets_are_apart(above, depth, @width)
  }

  claim every other in 0..64 * @width {
    if @has(depth + 1, other) {
      (old self).has(depth, other) and has_member(around.rows, start_of(member, @width), other)
    }
  }

  start = row_start(depth, @width)
  next = start + @width
  remove_member(edit @sets[start..], member)
  row = around.row(member)
  for at, word in row { @sets[next + at] = common(@sets[start + at], word) }
}

// Colors the candidates greedily, so that linked ones differ, and pushes those whose bounds beat a
// size. The colors start at 1 and never fall. A group has at most one member of each color, so
// those up to any point have no group that's larger than the last color.
pub inline fn Candidates.push_colored(
  edit self,
  around: Neighborhood,
  depth: Size,
  size_to_beat: Int,
  edit branches: List<Branch>,
) {
  claim @sets == old @sets and @width == old @width
  claim are_from_set(branches, old branches, depth, @sets, @width)

  if @width == 1 {
    return color_word(@sets, around.rows, depth, size_to_beat, edit branches)
  }

  width = @width
  start = row_start(depth, width)
  set = @sets[start..start + width]
  edit uncolored = @uncolored[..width]
  edit allowed = @allowed[..width]
  uncolored.copy_from(set)

  // Each color takes at least one member.
  for color in 1..64 * width + 1 {
    invariant are_within(uncolored, set, 0)
    invariant are_from_set(branches, old branches, depth, @sets, width)

    first = uncolored.find_where(word => word != 0) else break
    bound = 1 + depth + color
    for at in first..width { allowed[at] = uncolored[at] }
    for at in first..width {
      invariant are_within(uncolored, set, 0) and are_within(allowed, set, first)
      invariant are_from_set(branches, old branches, depth, @sets, width)

      var word = allowed[at]
      while word != 0 {
        invariant is_within(word, set[at])
          and are_within(uncolored, set, 0)
          and are_within(allowed, set, first)
        invariant are_from_set(branches, old branches, depth, @sets, width)
        decreases word

        member = at * 64 + first_bit(word)
        prove has_member(@sets, start, member)
        row = around.row(member)[..width]
        remove_member(edit uncolored, member)
        word = common(without_first_bit(word), ~row[at])
        for later in at + 1..width {
          invariant are_within(allowed, set, first)

          allowed[later] = common(allowed[later], ~row[later])
        }

        if bound > size_to_beat { branches.push(Branch { depth, member, bound }) }
      }
    }
  }
}

spec fn are_within(part: [u64], whole: [u64], first: Int) -> Bool {
  part.size == whole.size and every at, word in part { at < first or is_within(word, whole[at]) }
}

// Where one color ends is hard to predict, so this is one loop over all the members.
inline fn color_word(
  sets: [u64],
  rows: [u64],
  depth: Size,
  size_to_beat: Int,
  edit branches: List<Branch>,
) {
  claim are_from_set(branches, old branches, depth, sets, 1)

  set = sets[depth]
  prove start_of(depth, 1) == depth
  var uncolored = set, allowed = set, bound = 2 + depth
  for _ in 0..set.count_ones() {
    invariant is_within(uncolored, set) and is_within(allowed, set)

    member = first_bit(allowed)
    if bound > size_to_beat { branches.push(Branch { depth, member, bound }) }
    rest = without_first_bit(allowed)
    uncolored = common(uncolored, ~(allowed ^ rest))
    allowed = common(rest, ~rows[member])
    bound += Int(allowed == 0)
    allowed = if allowed == 0 { uncolored } else { allowed }
  }
}
