// Splits a neighborhood into blocks, in each of which no two members are linked. A group has at
// most one member from each block, so their number limits its size.
//
// The coloring that a search does at each step (candidates.stet) gives the same kind of limit, but
// it takes the members as they come, and so mixes up a school's option blocks. This picks each
// member with care, much as Leighton's "recursive largest first" does (1979).

import ./bit_sets { add_member, common_count, has_member, start_of }
import ./neighborhood { Neighborhood }

// A split takes about as long as a few steps for each member, and seldom helps a short search. So
// it waits until a search has taken this many for each.
const steps_per_member = 8

// The size that no group in one neighborhood can exceed, as far as its search knows.
pub type Ceiling { steps: Int = 0, pub readonly size: Int = Int.max_value() }

pub fn Ceiling.new() -> Ceiling { Ceiling {} }

// A search calls this at each step. Once it has taken enough, this runs the whole split into
// blocks, just once, and lowers the size.
pub inline fn Ceiling.split_after_enough_steps(edit self, around: Neighborhood) {
  @steps += 1

  // A group has the center too.
  if @steps == steps_per_member * around.courses.size { @size = 1 + block_count(around) }
}

// Each of two members is in the other's row.
spec fn are_linked(around: Neighborhood, a: Int, b: Int) -> Bool {
  min(a, b) >= 0
    and has_member(around.rows, start_of(a, around.width), b)
    and has_member(around.rows, start_of(b, around.width), a)
}

spec fn is_group_in(around: Neighborhood, members: [Int]) -> Bool {
  every j, b in members {
    0 <= b < around.courses.size
      and every i in 0..j { members[i] != b and are_linked(around, members[i], b) }
  }
}

// The neighborhood's rows have to be finished.
fn block_count(around: Neighborhood) -> Int {
  // This holds however badly the blocks are chosen.
  claim every members: List<Int> {
    if is_group_in(around, members) { members.size <= result }
  }

  var left = List.filled_by(around.courses.size, member => member), count = 0
  spec var block_of = range_list(0, around.courses.size)
  while not left.is_empty() {
    invariant count >= 0 and block_of.size == around.courses.size
    invariant every a in 0..block_of.size { left.has(a) or 0 <= block_of[a] < count }
    invariant every a in 0..block_of.size {
      every b in 0..a {
        left.has(a) or left.has(b) or block_of[a] != block_of[b] or not are_linked(around, a, b)
      }
    }

    block = next_block(around, left)
    spec block_of =
      range_list(0, block_of.size).map(a => if block.has(a) { count } else { block_of[a] })
    left.retain(member => not block.has(member))
    count += 1
  }

  prove every members: List<Int> {
    if is_group_in(around, members) { members.size <= count }
  } by {
    if is_group_in(around, members) {
      pigeonhole_in_range(members, a => block_of.get(a) else 0, 0, count)
    }
  }

  count
}

// A member that could still join a block, and its number of links to all those that are left.
data Open { member: Int, link_count: Int }

// Starts with the best connected of the members that are left. Two courses of an option block clash
// with much the same others, so it then keeps adding the member with the most links to those that
// the block has shut out, less its links to those that could still join.
fn next_block(around: Neighborhood, left: [Int]) -> List<Int> {
  claim every a in result {
    every b in result { a == b or not are_linked(around, a, b) }
  }

  all = set_of(around, left)
  var open = left.map(member => Open { member, link_count: common_count(around.row(member), all) })
  var block = List<Int>(), next = open.max_by(each => each.link_count)?.member
  while next is some(added) {
    invariant every a in block {
      every b in block { a == b or not are_linked(around, a, b) }
    }

    invariant every a in block {
      every each in open { not are_linked(around, a, each.member) }
    }

    invariant if next is some(member) {
      any each in open { each.member == member }
    }

    block.push(added)
    open.retain(each => each.member != added and not around.is_linked(added, each.member))
    rest = set_of(around, open.map(each => each.member))
    next =
      open.max_by(each => each.link_count - 2 * common_count(around.row(each.member), rest))?.member
  }

  block
}

fn set_of(around: Neighborhood, members: [Int]) -> List<u64> {
  var set = List.filled(around.width, u64(0))
  for member in members { add_member(edit set, member) }
  set
}
