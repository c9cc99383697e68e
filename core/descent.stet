// Where a search within one neighborhood has got to. Both searches grow their groups only through
// this, so it's where those are proved to be real.

import ./candidates { Branch, Candidates }
import ./links { Links }
import ./neighborhood { Neighborhood }

// Every pair of the courses is linked.
pub spec fn is_group(links: Links, courses: [u32]) -> Bool {
  every j in 0..courses.size {
    every i in 0..j { links.join(courses[i], courses[j]) }
  }
}

pub proof fn order_keeps_group(links: Links, a: [u32], b: [u32]) {
  require is_permutation(a, b), is_group(links, b)
  claim is_group(links, a)
}

pub type Descent {
  pub readonly candidates: Candidates = Candidates.new(),
  // The center, and then the member that was chosen at each depth.
  pub readonly group: List<u32> = [],
  pub readonly branches: List<Branch> = [],
}

// The group is real, and each candidate and branch is linked to all of it down to its own depth.
pub spec fn Descent.is_sound(self, around: Neighborhood) -> Bool {
  @group.size > 0
    and @candidates.width == around.width
    and is_group(around.links, @group)
    and (every depth in 0..@group.size {
      every member in 0..around.courses.size {
        if @candidates.has(depth, member) { can_join(around, @group, depth, member) }
      }
    })
    and (every branch in @branches { can_join(around, @group, branch.depth, branch.member) })
    and every j in 0..@branches.size {
      every i in 0..j { @branches[i].depth <= @branches[j].depth }
    }
}

spec fn can_join(around: Neighborhood, group: [u32], depth: Int, member: Int) -> Bool {
  depth < group.size and every at in 0..depth + 1 {
    if 0 <= member < around.courses.size { around.links.join(group[at], around.courses[member]) }
  }
}

pub fn Descent.new() -> Descent { Descent {} }

// Starts with just the center in the group.
pub fn Descent.start(edit self, around: Neighborhood) {
  claim @is_sound(around)

  @candidates.reset(around)
  @branches.clear()
  @group.clear()
  @group.push(around.center)
}

// Pushes a branch for each candidate whose color shows that it could lead to a larger group than
// this. The highest color is last, so when a branch is tried, only its color and lower are left.
pub inline fn Descent.branch_by_color(edit self, around: Neighborhood, size_to_beat: Int) {
  proved require @is_sound(around)
  claim @is_sound(around) and @group == old @group

  @candidates.push_colored(around, @group.size - 1, size_to_beat, edit @branches)
}

// Pushes a branch for each candidate that a row of the neighborhood isn't linked to.
pub inline fn Descent.branch_outside(edit self, around: Neighborhood, pivot: Int) {
  proved require @is_sound(around)
  claim @is_sound(around) and @group == old @group

  @candidates.push_outside(@group.size - 1, around.row(pivot), edit @branches)
}

pub inline fn Descent.keep_branches(edit self, count: Size) {
  claim @group == old @group and identical(@candidates, old @candidates)
  claim @branches == (old @branches)[..min(count, old @branches.size)]

  @branches.truncate(count)
}

// Goes back to the last branch's depth, and adds its member to the group.
pub fn Descent.take_branch(edit self, around: Neighborhood) {
  require not @branches.is_empty()
  proved require @is_sound(around)
  claim @is_sound(around)

  Branch { depth, member, .. } = @branches[@branches.size - 1]
  course = around.courses[member]
  @branches.truncate(@branches.size - 1)
  @candidates.choose(around, depth, member)
  @group.truncate(1 + depth)
  @group.push(course)
}
