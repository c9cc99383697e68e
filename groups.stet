// Searches for groups of courses that all clash: each pair in a group shares a student. A group is
// reported as its courses in rising order.
//
// No known search is quick on every graph, so each takes a limit on its steps. A step tries adding
// one course to a group.

part of clashes

const no_step_limit = 1 << 56

// How many searches run side by side. No answer depends on it.
fn Graph.search_count(self) -> shares.ShareCount { shares.count_for(@links.cell_count(), most: 8) }

// The search used up max_steps. This is a real group, but there may be a larger one.
pub data Unconfirmed { largest_found: List<Int> }

Unconfirmed is Shown {
  fn text(self) -> Text {
    "the search reached max_steps, and there may be a group of more than {@largest_found.size}"
  }
}

// Every pair of the courses is linked.
pub spec fn Graph.all_clash(self, courses: [Int]) -> Bool {
  every j in 0..courses.size {
    every i in 0..j { @links.join(courses[i], courses[j]) }
  }
}

// Two of a group's courses are different ones, and really share a student.
pub proof fn pairs_in_a_group_share(graph: Graph, group: [Int], i: Int, j: Int) {
  require graph.all_clash(group), 0 <= i < j < group.size
  claim group[i] != group[j] and graph.shared(group[i], group[j]) > 0

  // Either course may be the one that stores the link.
  only_earlier_stores(graph, group[i], group[j])
  only_earlier_stores(graph, group[j], group[i])
}

// A largest group. A timetable with no clashes needs at least as many slots as it has courses.
pub fn Graph.largest_group(self, max_steps: Size = no_step_limit) -> List<Int> fails Unconfirmed {
  claim if succeeds { @all_clash(result) and result.is_sorted() }
  claim if fails Unconfirmed { largest_found } {
    @all_clash(largest_found) and largest_found.is_sorted()
  }

  outcome = largest_group.search(@links, @removal, max_steps, @search_count())
  spec found = outcome.courses
  sorted = outcome.courses.sorted()

  // Sorting a group leaves its pairs the same.
  proof descent.order_keeps_group(@links, sorted, found)
  group = sorted.map(course => Int(course))
  if not outcome.is_complete { fail Unconfirmed { largest_found: group } }
  group
}

// each_group used up max_steps. The groups that it visited are right, but there may be more.
pub type OutOfSteps = maximal_groups.OutOfSteps

// Visits, once each, the groups of at least min_size that no other course could join. There can be
// very many, so they aren't collected, and the search stops if visit fails.
pub fn Graph.each_group<E>(
  self,
  min_size: Size,
  visit: fn([Int]) fails E,
  max_steps: Size = no_step_limit,
) fails E | OutOfSteps {
  var group = List<Int>()
  maximal_groups.each(@links, @removal, min_size, max_steps, @search_count(), courses => {
    group.clear()
    for at, course in courses {
      invariant group.size == at and every k in 0..at { group[k] == courses[k] }

      group.push(course)
    }

    @hand_over(group, visit)
  })
}

// This is the only call of the caller's visit, so each group that it's given is proved to be real.
inline fn Graph.hand_over<E>(self, group: [Int], visit: fn([Int]) fails E) fails E {
  proved require @all_clash(group) and group.is_sorted()

  visit(group)
}
