// The order in which the courses were removed. A course's rank is its place in that order.

// The where is checked as each order is made. It says that the order has each course once.
pub type Order { pub readonly courses: List<u32>, pub readonly ranks: List<u32> }
  where ranks.size == courses.size <= u32.max_value()
    and (every rank, course in courses { course < ranks.size and ranks[course] == rank })
    and every course, rank in ranks { rank < courses.size and courses[rank] == course }

pub fn Order.new(take courses: List<u32>) -> Order {
  require courses.size <= u32.max_value()
  claim result.courses == courses

  var ranks = List.filled(courses.size, u32(0))
  for rank, course in courses { ranks[course] = u32(rank) }
  Order { courses, ranks }
}
