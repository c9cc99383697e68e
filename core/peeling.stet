// Puts the courses in degeneracy order, by removing a least connected one until none are left, and
// then packs each link with its earlier course.

import ./cells { Link }
import ./links { Links }
import ./order { Order }
import ./overlaps { Overlaps }
import ./removal_queue { RemovalQueue }

pub data Peeled { order: Order, links: Links }

pub fn peel(course_count: Size, overlaps: Overlaps) -> Peeled {
  var queue = RemovalQueue.new(List.filled_by(course_count, course => overlaps.degree(course)))
  var removed = List<u32>(), remaining = List<Link>()
  var link_counts = List.filled(course_count, u32(0))
  while queue.remove_least() is some(course) {
    overlaps.select(course, queue.places, queue.removed_count, edit remaining)
    for link in remaining { queue.drop_link(link.course) }
    link_counts[course] = u32(remaining.size)
    removed.push(course)
  }

  order = Order.new(removed)
  links = Links.new(link_counts, overlaps.is_narrow(), course => {
    var list = List<Link>()
    overlaps.select(course, order.ranks, Int(order.ranks[course]) + 1, edit list)
    list
  })

  Peeled { order, links }
}
