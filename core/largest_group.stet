// Finds a largest clique by branch and bound, with a coloring as the bound (Tomita and Seki, 2003).

import ./candidates { Candidates }
import ./links { Links }
import ./neighborhood { Neighborhood }
import ./order { Order }
import ./peeling { leads_forward }
import ./shares { ShareCount }

// The courses of the largest group that was found, and whether the search ruled out a larger one.
pub data Outcome { courses: List<u32>, is_complete: Bool }

// A member that's still to be tried at a depth, and the largest size of group that it could lead
// to.
data Branch { depth: Int, member: Int, bound: Int }

// Nearly every center can be ruled out without a step. That's done for this many at a time, on
// several cores, and the few that are left are searched in order. So the answer and the number of
// steps don't depend on the cores.
const round_size = 256

pub fn search(links: Links, order: Order, max_steps: Size, search_count: ShareCount) -> Outcome {
  proved require leads_forward(links, order)

  var best = greedy_group(links, order), steps_left: Size = max_steps
  var searches = List.filled_by(search_count, _ => Search.new(links, order))

  // The densest part of the graph comes last, and a large group from it rules out most of the rest.
  centers = order.courses.reversed().into_filtered(center => 1 + links.count_of(center) > best.size)
  for round in centers.chunks(round_size) {
    size_to_beat = best.size
    searches.parallel_each((first, edit search) => {
      search.hopeful.clear()
      for at in first..round.size by search_count {
        if search.start(links, order, round[at], size_to_beat) { search.hopeful.push(at) }
      }
    })

    for at in searches.flat_map(search => search.hopeful).sorted() {
      edit search = searches[0]
      if not search.start(links, order, round[at], best.size) { continue }
      if not search.finish(edit best, edit steps_left) {
        return Outcome { courses: best, is_complete: false }
      }
    }
  }

  Outcome { courses: best, is_complete: true }
}

type Search {
  around: Neighborhood,
  candidates: Candidates,
  // The center, and then the member that was chosen at each depth.
  group: List<u32> = [],
  branches: List<Branch> = [],
  // The places in this round of the centers that couldn't be ruled out.
  hopeful: List<Int> = [],
}

fn Search.new(links: Links, order: Order) -> Search {
  proved require leads_forward(links, order)

  Search { around: Neighborhood.new(links, order), candidates: Candidates.new() }
}

// Sets up the search for the groups whose earliest course is center, or returns false if it's plain
// that none is larger than size_to_beat.
fn Search.start(edit self, links: Links, order: Order, center: u32, size_to_beat: Int) -> Bool {
  proved require leads_forward(links, order)

  if 1 + links.count_of(center) <= size_to_beat { return false }
  @around.move_to(links, order, center)

  // A larger group's second course is linked to all the rest, which are later members.
  needed = size_to_beat - 1
  var most = -1
  for member in needed..@around.courses.size {
    most = max(most, @around.link_to_later(links, member))
  }

  if most < needed { return false }

  @around.link_members(links, needed)
  @candidates.reset(@around)
  @group.clear()
  @group.push(center)
  @branches.clear()
  @push_branches(0, size_to_beat)
  not @branches.is_empty()
}

// Replaces best with each larger group that it finds. Returns false if the steps run out.
fn Search.finish(edit self, edit best: List<u32>, edit steps_left: Size) -> Bool {
  while @branches.pop() is some(Branch { depth, member, bound }) {
    if bound <= best.size { continue }
    if steps_left == 0 { return false }
    steps_left -= 1

    @candidates.choose(@around, depth, member)
    @group.truncate(1 + depth)
    @group.push(@around.courses[member])
    if @group.size > best.size { best = copy @group }
    @push_branches(depth + 1, best.size)
  }

  true
}

// At this depth the group has its center and depth members. The highest color is pushed last, so
// when a branch is tried, only candidates of its color or lower are left.
fn Search.push_branches(edit self, depth: Int, size_to_beat: Int) {
  @candidates.color(@around, depth, (member, color) => {
    bound = 1 + depth + color
    if bound > size_to_beat { @branches.push(Branch { depth, member, bound }) }
  })
}

// A quick first answer, for the search to beat.
fn greedy_group(links: Links, order: Order) -> List<u32> {
  proved require leads_forward(links, order)

  var group = List<u32>()
  for course in reverse order.courses {
    if group.all(later => links.students(course, later) > 0) { group.push(course) }
  }

  group
}
