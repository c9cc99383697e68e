// Finds a largest clique by branch and bound, with a coloring as the bound (Tomita and Seki, 2003).

import ./candidates { Candidates }
import ./links { Links }
import ./neighborhood { Neighborhood }
import ./order { Order }

// The courses of the largest group that was found, and whether the search ruled out a larger one.
pub data Outcome { courses: List<u32>, is_complete: Bool }

// A member that's still to be tried at a depth, and the largest size of group that it could lead
// to.
data Branch { depth: Int, member: Int, bound: Int }

pub fn search(links: Links, order: Order, max_steps: Size) -> Outcome {
  var best = greedy_group(links, order), steps_left = max_steps
  var around = Neighborhood.new(links.course_count()), candidates = Candidates.new()
  var group = List<u32>(), branches = List<Branch>()

  // The densest part of the graph comes last, and a large group from it rules out most of the rest.
  for center in reverse order.courses {
    if 1 + links.count_of(center) <= best.size { continue }
    around.move_to(links, order, center)
    around.link_members(links, around.courses.size)
    candidates.reset(around)
    group.clear()
    group.push(center)
    push_branches(edit branches, edit candidates, around, 0, best.size)

    while branches.pop() is some(Branch { depth, member, bound }) {
      if bound <= best.size { continue }
      if steps_left == 0 { return Outcome { courses: best, is_complete: false } }
      steps_left -= 1

      candidates.choose(around, depth, member)
      group.truncate(1 + depth)
      group.push(around.courses[member])
      if group.size > best.size { best = copy group }
      push_branches(edit branches, edit candidates, around, depth + 1, best.size)
    }
  }

  Outcome { courses: best, is_complete: true }
}

// At this depth the group has its center and depth members. The highest color is pushed last, so
// when a branch is tried, only candidates of its color or lower are left.
fn push_branches(
  edit branches: List<Branch>,
  edit candidates: Candidates,
  around: Neighborhood,
  depth: Int,
  size_to_beat: Int,
) {
  candidates.color(around, depth, (member, color) => {
    bound = 1 + depth + color
    if bound > size_to_beat { branches.push(Branch { depth, member, bound }) }
  })
}

// A quick first answer, for the search to beat.
fn greedy_group(links: Links, order: Order) -> List<u32> {
  var group = List<u32>()
  for course in reverse order.courses {
    if group.all(later => links.students(course, later) > 0) { group.push(course) }
  }

  group
}
