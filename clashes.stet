// A graph of the students that courses share, for timetabling exams.
//
// The courses are put in order by repeatedly removing a least connected one, and each link is
// stored only with the earlier of its two courses. A course that overlaps with nearly every other
// is removed late, so its own list stays short.

pub module

part groups, timetables

import parallel
import ./core/cells
import ./core/enrollment
import ./core/largest_group
import ./core/links { Links }
import ./core/loads { Loads }
import ./core/maximal_groups
import ./core/order { Order }
import ./core/overlaps { Overlaps }
import ./core/peeling { Peeled, peel }
import ./core/penalties { Penalties }
import ./core/roster { Roster }
import ./core/shares { Shares }
import ./core/window { Window }

pub type Enrollment = enrollment.Enrollment
pub type BadEnrollments = roster.BadEnrollments

// The far end of a link, and the number of students that the two courses share.
pub data Overlap { course: Int, students: Int }

// Courses are numbered from 0.
pub type Graph {
  removal: Order,
  // By rank.
  class_sizes: List<u32>,
  links: Links,
  total_links: Size,
  // The students on all the links, added up.
  exam_pair_count: Int,
  // The size of the longest list of links.
  pub readonly degeneracy: Size,
} where removal.ranks.size == links.course_count() <= roster.max_count

// The enrollments may be in any order, and one that's repeated counts once.
pub fn Graph.new(course_count: Size, enrollments: [Enrollment]) -> Graph fails BadEnrollments {
  (class_sizes, counted) = count_students(course_count, enrollments)
  Peeled { order, links } = take peel(course_count, counted)
  sizes_by_rank = order.courses.map(course => class_sizes[course])
  Graph.of_parts(order, sizes_by_rank, links)
}

// This is a function of its own so that the roster is freed before the links are packed.
fn count_students(course_count: Size, enrollments: [Enrollment]) -> (List<u32>, Overlaps)
    fails BadEnrollments {
  classes = Roster.new(course_count, enrollments)
  class_sizes = List.filled_by(course_count, course => u32(classes.class_size(course)))
  (class_sizes, Overlaps.new(classes))
}

fn Graph.of_parts(take removal: Order, take class_sizes: List<u32>, take links: Links) -> Graph {
  var total_links = 0, exam_pair_count = 0, degeneracy = 0
  for course in 0..links.course_count() {
    total_links += links.count_of(course)
    degeneracy = max(degeneracy, links.count_of(course))
    links.each_cell(course, (_, link) => { exam_pair_count += link.students })
  }

  Graph { removal, class_sizes, links, total_links, exam_pair_count, degeneracy }
}

pub fn Graph.course_count(self) -> Size { @removal.ranks.size }

// The number of pairs of courses that share a student.
pub fn Graph.link_count(self) -> Size { @total_links }

// The number of students who take both courses. A course shares its whole class with itself.
pub inline fn Graph.shared(self, a: Int, b: Int) -> Int {
  require 0 <= a < @course_count(), 0 <= b < @course_count()

  (rank_a, rank_b) = (@removal.ranks[a], @removal.ranks[b])
  if rank_a == rank_b { return @class_sizes[rank_a] }

  is_in_order = rank_a < rank_b
  earlier = if is_in_order { a } else { b }
  later = if is_in_order { b } else { a }
  @links.students(earlier, u32(later))
}

pub proof fn shared_is_symmetric(graph: Graph, a: Int, b: Int) {
  require 0 <= a < graph.course_count(), 0 <= b < graph.course_count()
  claim graph.shared(a, b) == graph.shared(b, a)
}

// The courses in the order of their removal. Each had the fewest links to those that were left.
pub fn Graph.order(self) -> List<Int> { @removal.courses.map(course => Int(course)) }

// The links that are stored with a course, in no particular order. Those are its links to later
// courses only, so going through every course's list meets each link once.
pub fn Graph.stored_links(self, course: Int) -> List<Overlap> {
  require 0 <= course < @course_count()

  var overlaps = List<Overlap>()
  @links.each_link(course, link => {
    overlaps.push(Overlap { course: link.course, students: link.students })
  })

  overlaps
}
