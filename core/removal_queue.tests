test "a course that loses links overtakes the others" {
  var queue = RemovalQueue.new([3, 1, 2, 3])
  expect queue.remove_least() == 1
  queue.drop_link(3)
  queue.drop_link(3)
  expect queue.remove_least() == 3
  expect queue.remove_least() == 2
  expect queue.remove_least() == 0
  expect queue.remove_least() is none
}

type Degree = u32 where it <= 5
type Step = remove | drop_link(u8)

test "the course that's removed always has the fewest links" (
  degrees: List<Degree>,
  steps: List<Step>,
) {
  var queue = RemovalQueue.new(degrees.map(degree => u32(degree)))
  var waiting = Map<u32, Int>()
  for course, degree in degrees { waiting[u32(course)] = degree }

  for step in steps + List.filled(degrees.size + 1, Step.remove) {
    match step {
      :remove => {
        fewest = waiting.values().min()
        expect queue.remove_least().map(course => waiting[course]) == fewest
        waiting.retain((course, _) => queue.is_waiting(course))
        expect waiting.size == degrees.size - queue.removed_count
      }
      :drop_link(pick) => {
        linked = waiting.keys().filter(course => waiting[course] > 0)
        if linked.is_empty() { continue }
        course = linked[Int(pick) % linked.size]
        queue.drop_link(course)
        waiting[course] -= 1
      }
    }
  }

  expect waiting.is_empty()
}
