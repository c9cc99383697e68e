// A priority queue of courses, by how many links each has left. Both of its steps take constant
// time, since a count only ever falls by one.

pub type RemovalQueue {
  // The removed courses come first, in the order of their removal. The rest follow, sorted by
  // degree.
  order: List<u32>,
  pub readonly removed_count: Size,
  // Each course's place in order.
  pub readonly places: List<u32>,
  degrees: List<u32>,
  // Where the waiting courses with at least each degree begin. Removals don't update this, so a
  // place among the removed courses stands for the first waiting one.
  degree_starts: List<u32>,
}

// Takes the number of links that each course has.
pub fn RemovalQueue.new(take degrees: List<u32>) -> RemovalQueue {
  var degree_starts = List.filled(Int(degrees.max() else 0) + 1, u32(0))
  for degree in degrees { degree_starts[degree] += 1 }
  for degree in 1..degree_starts.size { degree_starts[degree] += degree_starts[degree - 1] }

  var order = List.filled(degrees.size, u32(0)), places = List.filled(degrees.size, u32(0))
  for course, degree in reverse degrees {
    degree_starts[degree] -= 1
    places[course] = degree_starts[degree]
    order[places[course]] = u32(course)
  }

  RemovalQueue { order, removed_count: 0, places, degrees, degree_starts }
}

// Removes a course with the fewest links left, or returns none if all have been removed.
pub fn RemovalQueue.remove_least(edit self) -> u32? {
  course = try @order.get(@removed_count)
  @removed_count += 1
  course
}

pub fn RemovalQueue.is_waiting(self, course: Int) -> Bool { @places[course] >= @removed_count }

// Records that a waiting course has lost a link.
pub fn RemovalQueue.drop_link(edit self, course: u32) {
  require @is_waiting(course)

  // The course trades places with the first of its degree, and the boundary then moves past it.
  degree = @degrees[course]
  front = max(@degree_starts[degree], u32(@removed_count))
  displaced = @order[front]
  @order.swap(front, @places[course])
  @places.swap(course, displaced)
  @degree_starts[degree] = front + 1
  @degrees[course] = degree - 1
}
