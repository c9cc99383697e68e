// Finds a largest clique by branch and bound, with a coloring as the bound (Tomita and Seki, 2003).

import ./blocks { Ceiling }
import ./descent { Descent, is_group }
import ./links { Links }
import ./neighborhood { Neighborhood }
import ./order { Order }
import ./peeling { leads_forward }
import ./shares { ShareCount }

// The courses of the largest group that was found, and whether the search ruled out a larger one.
pub data Outcome { courses: List<u32>, is_complete: Bool }

// Nearly every center can be ruled out without a step. That's done for this many at a time, on
// several cores, and the few that are left are searched in order. So the answer and the number of
// steps don't depend on the cores.
const round_size = 256

pub fn search(links: Links, order: Order, max_steps: Size, search_count: ShareCount) -> Outcome {
  proved require leads_forward(links, order)
  claim is_group(links, result.courses)

  var best = greedy_group(links, order), steps_left: Size = max_steps
  var searches = List.filled_by(search_count, _ => LargestSearch.new(links, order))

  // The densest part of the graph comes last, and a large group from it rules out most of the rest.
  centers = order.courses.reversed().into_filtered(center => 1 + links.count_of(center) > best.size)
  for round in centers.chunks(round_size) {
    // The best so far is always a real group, so the search can stop anywhere.
    invariant is_group(links, best)

    size_to_beat = best.size
    searches.parallel_each((first, edit search) => {
      search.hopeful.clear()
      for at in first..round.size by search_count {
        if search.start(links, order, round[at], size_to_beat) { search.hopeful.push(at) }
      }
    })

    for at in searches.flat_map(search => search.hopeful).sorted() {
      edit search = searches[0]
      if not search.start(links, order, round[at], best.size) { continue }
      if not search.finish(edit best, edit steps_left) {
        return Outcome { courses: best, is_complete: false }
      }
    }
  }

  Outcome { courses: best, is_complete: true }
}

// Looks for a larger group than the best so far, around one center at a time.
type LargestSearch {
  around: Neighborhood,
  descent: Descent = Descent.new(),
  // The places in this round of the centers that couldn't be ruled out.
  hopeful: List<Int> = [],
}

fn LargestSearch.new(links: Links, order: Order) -> LargestSearch {
  proved require leads_forward(links, order)

  LargestSearch { around: Neighborhood.new(links, order) }
}

// Sets up the search for the groups whose earliest course is center, or returns false if it's plain
// that none is larger than size_to_beat.
fn LargestSearch.start(
  edit self,
  links: Links,
  order: Order,
  center: u32,
  size_to_beat: Int,
) -> Bool {
  proved require leads_forward(links, order)
  claim if result {
    @descent.is_sound(@around) and identical(@around.links, links)
  }

  if 1 + links.count_of(center) <= size_to_beat { return false }
  @around.move_to(links, order, center)
  if not @around.may_have_group(links, size_to_beat + 1, _ => {}) { return false }

  @around.link_members(links)
  @descent.start(@around)
  @descent.branch_by_color(@around, size_to_beat)
  not @descent.branches.is_empty()
}

// Replaces best with each larger group that it finds. Returns false if the steps run out.
fn LargestSearch.finish(edit self, edit best: List<u32>, edit steps_left: Size) -> Bool {
  proved require @descent.is_sound(@around) and is_group(@around.links, best)
  claim is_group(old @around.links, best)

  var ceiling = Ceiling.new()
  while @descent.branches.last()?.bound is some(bound) {
    // A sound descent's group is real, so it can become the best.
    invariant @descent.is_sound(@around) and is_group(@around.links, best)
    decreases (steps_left, @descent.branches.size)

    if min(bound, ceiling.size) <= best.size {
      @descent.keep_branches(@descent.branches.size - 1)
      continue
    }

    if steps_left == 0 { return false }
    steps_left -= 1
    ceiling.split_after_enough_steps(@around)
    @descent.take_branch(@around)
    if @descent.group.size > best.size { best = copy @descent.group }
    @descent.branch_by_color(@around, best.size)
  }

  true
}

// A quick first answer, for the search to beat.
fn greedy_group(links: Links, order: Order) -> List<u32> {
  claim is_group(links, result)

  var group = List<u32>()
  for course in reverse order.courses {
    if group.all(later => links.students(course, later) > 0) { group.push(course) }
  }

  group
}
