// A graph of the students that courses share, for timetabling exams.
//
// The courses are put in order by repeatedly removing a least connected one, and each link is
// stored only with the earlier of its two courses. A course that overlaps with nearly every other
// is removed late, so its own list stays short.

pub module

part best_slots, checks, conditions, groups, headcounts, moves, scores, swaps, timetables

import parallel
import ./core/cells
import ./core/choices { ChoiceTable, Choices, is_allowed }
import ./core/costs { lists_cost, slot_at, swapped }
import ./core/descent
import ./core/enrollment { sharing_is_symmetric, students_in_both }
import ./core/exam_costs
import ./core/largest_group
import ./core/links { Links, stored_is_in_row }
import ./core/load_upkeep { loads_of, move_students, sums_up }
import ./core/loads { Loads, halves_make_loads }
import ./core/maximal_groups
import ./core/move_proofs { load_from }
import ./core/order { Order }
import ./core/overlaps { Overlaps }
import ./core/peeling { Peeled, leads_forward, peel }
import ./core/penalties { Penalties }
import ./core/roster { Roster }
import ./core/seating { Seating, heads_in, heads_over_in, seat_cost }
import ./core/shares { Shares }
import ./core/window { Window, is_window_on }

pub type Enrollment = enrollment.Enrollment
pub type BadEnrollments = roster.BadEnrollments

// The far end of a link, and the number of students that the two courses share.
pub data Overlap { course: Int, students: Int }

// Courses are numbered from 0.
pub type Graph {
  removal: Order,
  class_sizes: List<u32>,
  links: Links,
  total_links: Size,
  // The students on all the links, added up.
  exam_pair_count: Int,
  // The size of the longest list of links.
  pub readonly degeneracy: Size,
}
  where removal.ranks.size == links.course_count() <= roster.max_count
    and class_sizes.size == removal.ranks.size
  // No course stores a link to an earlier one.
  claim leads_forward(@links, @removal)
  claim @total_links == links_below(@links, @removal.ranks.size)
  claim @exam_pair_count == students_below(@links, @removal.ranks.size)
  claim @degeneracy == longest_below(@links, @removal.ranks.size)

spec fn list_size(links: Links, course: Int) -> Int {
  links.row(course).count(link => link.students != 0)
}

// How many links the courses below end store.
spec fn links_below(links: Links, end: Int) -> Int {
  if end <= 0 { 0 } else { links_below(links, end - 1) + list_size(links, end - 1) }
}

// The most that any one of them stores.
spec fn longest_below(links: Links, end: Int) -> Int {
  if end <= 0 {
    0
  } else {
    max(longest_below(links, end - 1), list_size(links, end - 1))
  }
}

// The students on all the links of the courses below end.
spec fn students_below(links: Links, end: Int) -> Int {
  claim result >= 0

  if end <= 0 { return 0 }
  students_below(links, end - 1) + links.row(end - 1).sum(link => Int(link.students))
}

// The students on the link that one course stores to another, or 0 if it stores none.
pub spec fn Graph.stored(self, owner: Int, other: Int) -> Int { @links.stored(owner, other) }

pub spec fn Graph.is_earlier(self, a: Int, b: Int) -> Bool {
  0 <= a < @course_count() and 0 <= b < @course_count() and @removal.ranks[a] < @removal.ranks[b]
}

// The enrollments may be in any order, and one that's repeated counts once.
pub fn Graph.new(course_count: Size, enrollments: [Enrollment]) -> Graph fails BadEnrollments {
  spec is_valid = roster.is_valid(course_count, enrollments)

  // Enrollments are refused only for an unknown course, or for passing a 32-bit limit.
  claim if is_valid { succeeds or fails :too_many_links } else { fails }
  claim if succeeds { result.course_count() == course_count }

  // Up to this many courses can all be linked to each other, and are never refused for that.
  claim if is_valid and course_count <= 92_682 { succeeds }

  // The shared count is exact.
  claim if succeeds {
    every a in 0..course_count {
      every b in 0..course_count { result.shared(a, b) == students_in_both(enrollments, a, b) }
    }
  }

  // Each link is stored once, with its earlier course.
  claim if succeeds {
    every a in 0..course_count {
      every b in 0..course_count {
        result.stored(a, b)
          == if result.is_earlier(a, b) { students_in_both(enrollments, a, b) } else { 0 }
      }
    }
  }

  (class_sizes, counted) = count_students(course_count, enrollments)
  Peeled { order, links } = take peel(counted)
  graph = Graph.of_parts(order, class_sizes, links)
  prove every a in 0..course_count {
    every b in 0..course_count {
      a == b or graph.stored(a, b) + graph.stored(b, a) == students_in_both(enrollments, a, b)
    }
  } by {
    sharing_is_symmetric(enrollments, a, b)
  }

  graph
}

// This is a function of its own so that the roster is freed before the links are packed.
fn count_students(course_count: Size, enrollments: [Enrollment]) -> (List<u32>, Overlaps)
    fails BadEnrollments {
  claim if roster.is_valid(course_count, enrollments) {
    succeeds or (fails :too_many_links and course_count > 92_682)
  } else {
    fails
  }

  claim if succeeds {
    result.1.course_count() == course_count
      and result.1.rows == enrollments
      and result.0.size == course_count
      and every course, size in result.0 { size == students_in_both(enrollments, course, course) }
  }

  classes = Roster.new(course_count, enrollments)
  class_sizes = List.filled_by(course_count, course => u32(classes.class_size(course)))
  (class_sizes, Overlaps.new(classes))
}

fn Graph.of_parts(take removal: Order, take class_sizes: List<u32>, take links: Links) -> Graph {
  proved require leads_forward(links, removal)
  claim identical(result.removal, removal)
    and result.class_sizes == class_sizes
    and identical(result.links, links)

  var total_links = 0, exam_pair_count = 0, degeneracy = 0
  for course in 0..links.course_count() {
    // Each total covers the lists so far.
    invariant total_links == links_below(links, course)
    invariant exam_pair_count == students_below(links, course)
    invariant degeneracy == longest_below(links, course)

    total_links += links.count_of(course)
    degeneracy = max(degeneracy, links.count_of(course))
    links.each_cell(course, (at, link) => {
      invariant exam_pair_count
        == students_below(links, course) + links.row(course)[..at].sum(done => Int(done.students))

      exam_pair_count += link.students
    })
  }

  Graph { removal, class_sizes, links, total_links, exam_pair_count, degeneracy }
}

pub fn Graph.course_count(self) -> Size { @removal.ranks.size }

// The number of pairs of courses that share a student.
pub fn Graph.link_count(self) -> Size {
  claim result == links_below(@links, @course_count())

  @total_links
}

// The number of students who take both courses. A course shares its whole class with itself.
pub inline fn Graph.shared(self, a: Int, b: Int) -> Int {
  require 0 <= a < @course_count(), 0 <= b < @course_count()
  claim result == if a == b { Int(@class_sizes[a]) } else { @stored(a, b) + @stored(b, a) }

  // Whichever course is later stores nothing, so one list has the whole count.
  proof {
    only_earlier_stores(self, a, b)
    only_earlier_stores(self, b, a)
  }

  (rank_a, rank_b) = (@removal.ranks[a], @removal.ranks[b])
  if rank_a == rank_b { return @class_sizes[a] }

  is_in_order = rank_a < rank_b
  earlier = if is_in_order { a } else { b }
  later = if is_in_order { b } else { a }
  @links.students(earlier, u32(later))
}

// So no link is stored at both ends.
pub proof fn only_earlier_stores(graph: Graph, a: Int, b: Int) {
  claim graph.is_earlier(a, b) or graph.stored(a, b) == 0

  // What a course stores is in its row, and that only leads forward.
  stored_is_in_row(graph.links, a, b)
}

pub proof fn shared_is_symmetric(graph: Graph, a: Int, b: Int) {
  require 0 <= a < graph.course_count(), 0 <= b < graph.course_count()
  claim graph.shared(a, b) == graph.shared(b, a)
}

// The courses in the order of their removal. Each had the fewest links to those that were left.
pub fn Graph.order(self) -> List<Int> {
  claim result.size == @course_count()
  claim every j in 0..result.size {
    every i in 0..j { @is_earlier(result[i], result[j]) }
  }

  @removal.courses.map(course => Int(course))
}

// The links that are stored with a course, in no particular order. Those are its links to later
// courses only, so going through every course's list meets each link once.
pub fn Graph.stored_links(self, course: Int) -> List<Overlap> {
  spec row = @links.row(course)

  require 0 <= course < @course_count()
  claim result.size == list_size(@links, course)
  claim every link in result { 0 < link.students == @stored(course, link.course) }
  claim every other in 0..@course_count() {
    @stored(course, other) == 0 or any link in result { link.course == other }
  } by {
    stored_is_in_row(@links, course, other)
  }

  var overlaps = List<Overlap>()
  @links.each_cell(course, (at, link) => {
    invariant overlaps.size == row[..at].count(done => done.students != 0)

    // Only real links have been copied.
    invariant every each in overlaps { 0 < each.students == @stored(course, each.course) }
    invariant every done in row[..at] {
      done.students == 0 or any each in overlaps { each.course == done.course }
    }

    proof stored_is_in_row(@links, course, link.course)
    if link.students != 0 {
      overlaps.push(Overlap { course: link.course, students: link.students })
    }
  })

  overlaps
}
