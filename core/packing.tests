// Packs links by hand, for the tests that need links which no enrollments would give them.

import ./cells { Link }
import ./links { Links }

pub fn packed(lists: [List<Link>], is_narrow: Bool) -> Links {
  counts = lists.map(list => u32(list.size))
  Links.new(counts, is_narrow, course => lists[course], proof_only(lists))
}
