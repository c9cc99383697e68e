// A first pass for listing groups, which finds the few centers and outsiders that can matter.
//
// Whether a group is maximal depends on earlier courses too, and the graph doesn't store that
// direction. But an earlier course can only join a group if it's linked to all of it, and that
// shows in the earlier course's own neighborhood.

import parallel
import ./links { Links }
import ./lists { Filling, Lists }
import ./neighborhood { Neighborhood }
import ./order { Order }
import ./peeling { leads_forward }
import ./shares { Shares }

// A course with more links than this passes unexamined. Examining it takes time that grows with
// their square, and the search itself often has a quicker way to dismiss it.
const max_examined = 192

pub data Screened {
  // In the order of removal, the courses that may be the earliest of a large enough group.
  centers: List<u32>,
  // For each course, the earlier ones that may be able to join such a group of its.
  outsiders: Lists,
}

// For each course in one share of the order, the later ones whose groups it may be able to join.
data Part { centers: List<u32> = [], joinable: Lists = Lists.new() }

pub fn screen(links: Links, order: Order, min_size: Size) -> Screened {
  proved require leads_forward(links, order)

  shares = Shares.new(links.course_count(), links.cell_count(), most: 16)
  parts = parallel.filled_by(shares.count, share => {
    var part = Part {}, around = Neighborhood.new(links, order), joinable = List<u32>()
    for course in order.courses[shares.start(share)..shares.start(share + 1)] {
      joinable.clear()
      if examine(links, order, course, min_size, edit around, edit joinable) {
        part.centers.push(course)
      }

      part.joinable.push(joinable)
    }

    part
  })

  var sizes = lists.zeros(links.course_count())
  for part in parts { part.joinable.count_items(edit sizes) }
  var outsiders = Filling.new(sizes)
  for rank, course in reverse order.courses {
    (share, at) = shares.locate(rank)
    for center in parts[share].joinable.at(at) { outsiders.push_front(center, course) }
  }

  Screened { centers: parts.flat_map(part => part.centers), outsiders: outsiders.finish() }
}

// Returns whether a course may be a center, and lists the centers whose groups it may join.
fn examine(
  links: Links,
  order: Order,
  course: u32,
  min_size: Size,
  edit around: Neighborhood,
  edit joinable: List<u32>,
) -> Bool {
  proved require leads_forward(links, order)

  if 1 + links.count_of(course) < min_size { return false }
  if min_size <= 2 or links.count_of(course) > max_examined {
    links.each_link(course, link => joinable.push(link.course))
    return true
  }

  around.move_to(links, order, course)
  around.may_have_group(links, min_size, center => joinable.push(center))
}
