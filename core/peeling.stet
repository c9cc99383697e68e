// Puts the courses in degeneracy order, by removing a least connected one until none are left.
//
// When a course is removed, the links that it still has are exactly those to later courses. They're
// worked out from the roster at that moment, so even the build never holds a link twice.

import ./cells { Link, max_narrow }
import ./links { Links }
import ./order { Order }
import ./removal_queue { RemovalQueue }
import ./roster { BadEnrollments, Roster, max_count }

pub data Peeled { order: Order, links: Links }

pub fn peel(roster: Roster) -> Peeled fails BadEnrollments {
  course_count = roster.course_count()
  var tally = Tally.new(course_count), degrees = List.filled(course_count, u32(0)), link_count = 0
  for course in 0..course_count {
    // Looking only at the courses above this one meets each link once.
    tally.each_overlap(roster, course, course + 1, (other, _) => {
      degrees[course] += 1
      degrees[other] += 1
      link_count += 1
    })

    if link_count > max_count { fail :too_many_links }
  }

  var queue = RemovalQueue.new(degrees), removed = List<u32>()
  var links = List<Link>(), starts: List<u32> = [0]
  links.reserve(link_count)
  while queue.remove_least() is some(course) {
    tally.each_overlap(roster, course, 0, (other, students) => {
      if not queue.is_waiting(other) { return }
      queue.drop_link(other)
      links.push(Link { course: other, students })
    })

    removed.push(course)
    starts.push(u32(links.size))
  }

  order = Order.new(removed)
  is_narrow = links.all(link => max(link.course, link.students) <= max_narrow)
    and course_count <= max_narrow + 1
  packed = Links.new(course_count, is_narrow, (course, edit list) => {
    list.extend(links[starts[order.ranks[course]]..starts[order.ranks[course] + 1]])
  })

  Peeled { order, links: packed }
}

// Scratch space for counting one course's overlaps. Between calls, every count is 0.
type Tally { counts: List<u32>, seen: List<u32> }

fn Tally.new(course_count: Size) -> Tally {
  Tally { counts: List.filled(course_count, u32(0)), seen: List.filled(course_count + 1, u32(0)) }
}

// Visits each course from lowest up that has any of this course's students, with how many it has.
fn Tally.each_overlap(edit self, roster: Roster, course: Int, lowest: Int, visit: fn(u32, u32)) {
  var seen_count = 0
  for student in roster.students_in(course) {
    for other in reverse roster.courses_of(student) {
      if other < lowest { break }

      // Whether a course is new is hard to predict, so it's always written and only then kept.
      @seen[seen_count] = other
      seen_count += Int(@counts[other] == 0)
      @counts[other] += 1
    }
  }

  for other in @seen[..seen_count] { visit(other, replace(edit @counts[other], 0)) }
}
