// The order in which the courses were removed. A course's rank is its place in that order.

pub type Order { pub readonly courses: List<u32>, pub readonly ranks: List<u32> }

// Takes each course once.
pub fn Order.new(take courses: List<u32>) -> Order {
  var ranks = List.filled(courses.size, u32(0))
  for rank, course in courses { ranks[course] = u32(rank) }
  Order { courses, ranks }
}
