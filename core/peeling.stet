// Puts the courses in degeneracy order, by removing a least connected one until none are left, and
// then packs each link with its earlier course.

import ./cells { Link }
import ./enrollment { Enrollment, students_in_both }
import ./links { Links, is_packing }
import ./order { Order }
import ./overlaps { Overlaps, are_links_of, ranked_from }
import ./removal_queue { RemovalQueue }

pub data Peeled { order: Order, links: Links }

// Each course's links lead to later courses, and its holes to itself.
pub spec fn leads_forward(links: Links, order: Order) -> Bool {
  links.course_count() == order.ranks.size
    and every course in 0..order.ranks.size { is_forward(links.row(course), course, order.ranks) }
}

pub spec fn is_forward(row: [Link], owner: Int, ranks: [u32]) -> Bool {
  0 <= owner < ranks.size and every cell in row {
    cell.course < ranks.size
      and if cell.students == 0 { cell.course == owner } else { ranks[owner] < ranks[cell.course] }
  }
}

pub fn peel(overlaps: Overlaps) -> Peeled {
  spec count = overlaps.course_count()

  claim result.order.ranks.size == count and leads_forward(result.links, result.order)
  claim every a in 0..count {
    every b in 0..count {
      result.links.stored(a, b)
        == if result.order.ranks[a] < result.order.ranks[b] {
          students_in_both(overlaps.rows, a, b)
        } else {
          0
        }
    }
  }

  (order, link_counts) = removal_order(overlaps)
  spec lists =
    range_list(0, count).map(a => ranked_from(overlaps.list(a), order.ranks, order.ranks[a] + 1))
  links = Links.new(
    link_counts,
    overlaps.is_narrow(),
    course => later_links(overlaps, order, course),
    proof_only(lists),
  )

  prove every a in 0..count { is_forward(links.row(a), a, order.ranks) } by {
    row_has_later_links(links.row(a), overlaps.list(a), overlaps.rows, order.ranks, a, a)
  }

  prove every a in 0..count {
    every b in 0..count {
      links.stored(a, b)
        == if order.ranks[a] < order.ranks[b] { students_in_both(overlaps.rows, a, b) } else { 0 }
    }
  } by {
    row_has_later_links(links.row(a), overlaps.list(a), overlaps.rows, order.ranks, a, b)
  }

  Peeled { order, links }
}

// Also returns the number of links that each course had when it was removed.
fn removal_order(overlaps: Overlaps) -> (Order, List<u32>) {
  claim result.0.ranks.size == overlaps.course_count() and result.1.size == overlaps.course_count()

  count = overlaps.course_count()
  var queue = RemovalQueue.new(List.filled_by(count, course => overlaps.degree(course)))
  var removed = List.filled(count, u32(0)), remaining = List<Link>()
  var link_counts = List.filled(count, u32(0))
  for edit course in removed {
    course = queue.remove_least() else panic("the queue has every course")
    overlaps.select(course, queue.places, queue.removed_count, edit remaining)
    for link in remaining { queue.drop_link(link.course) }
    link_counts[course] = u32(remaining.size)
  }

  (Order.new(removed), link_counts)
}

fn later_links(overlaps: Overlaps, order: Order, course: Int) -> List<Link> {
  claim 0 <= course < min(overlaps.course_count(), order.ranks.size)
  claim result == ranked_from(overlaps.list(course), order.ranks, order.ranks[course] + 1)

  var list = List<Link>()
  overlaps.select(course, order.ranks, Int(order.ranks[course]) + 1, edit list)
  list
}

proof fn row_has_later_links(
  row: [Link],
  all: [Link],
  rows: [Enrollment],
  ranks: [u32],
  a: Int,
  b: Int,
) {
  require 0 <= a < ranks.size, 0 <= b < ranks.size, are_links_of(all, a, rows, ranks.size)
  require is_packing(row, a, ranked_from(all, ranks, ranks[a] + 1))
  claim is_forward(row, a, ranks)
  claim cells.students_to(row, b)
    == if ranks[a] < ranks[b] { students_in_both(rows, a, b) } else { 0 }

  cells.students_are_on_one_link(row, b)
}
