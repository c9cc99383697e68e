// A slow and obvious model, written from the spec's words. It calls none of the package's code.

import clashes { Conditions, Enrollment }

// The students in each course.
pub type Model { classes: List<Set<Int>> }

pub fn Model.new(course_count: Size, enrollments: [Enrollment]) -> Model {
  var classes = List.filled(course_count, Set<Int>())
  for row in enrollments { classes[row.course].add(row.student) }
  Model { classes }
}

pub fn Model.courses(self) -> List<Int> { List.filled_by(@classes.size, course => course) }

pub fn Model.shared(self, a: Int, b: Int) -> Int {
  @classes[a].count(student => @classes[b].has(student))
}

pub fn Model.are_linked(self, a: Int, b: Int) -> Bool { a != b and @shared(a, b) > 0 }

// Goes through each student's exams in pairs, with no graph.
pub fn plain_score(enrollments: [Enrollment], penalties: [u32], slots: [Int]) -> Int {
  var total = 0
  for _, rows in enrollments.group_by(row => row.student) {
    courses = Set.of(rows.map(row => row.course))
    for a in courses {
      for b in courses {
        gap = (slots[a] - slots[b]).abs()
        if a < b and gap < penalties.size { total += penalties[gap] }
      }
    }
  }

  total
}

// Counts the different enrollments whose course is in the slot.
pub fn plain_headcount(enrollments: [Enrollment], slots: [Int], slot: Int) -> Int {
  seated = enrollments.filter(row => slots[row.course] == slot)
  Set.of(seated.map(row => (row.student, row.course))).size
}

pub fn plain_score_under(
  enrollments: [Enrollment],
  penalties: [u32],
  conditions: Conditions,
  slots: [Int],
) -> Int {
  var total = plain_score(enrollments, penalties, slots)
  seats = conditions.seats else return total
  for slot, seat_count in seats.per_slot {
    headcount = plain_headcount(enrollments, slots, slot)
    if headcount > seat_count { total += (headcount - seat_count) * seats.penalty }
  }

  total
}

pub fn plain_may_take(conditions: Conditions, course: Int, slot: Int) -> Bool {
  lists = conditions.permitted.filter(permit => permit.course == course)
  not conditions.closed.has(slot) and lists.all(permit => permit.slots.has(slot))
}

// The slots that a course may take, in rising order.
pub fn plain_choices(conditions: Conditions, slot_count: Size, course: Int) -> List<Int> {
  List.filled_by(slot_count, slot => slot).filter(slot => plain_may_take(conditions, course, slot))
}

pub fn plain_moved(slots: [Int], course: Int, to: Int) -> List<Int> {
  var moved = copy slots
  moved[course] = to
  moved
}

// Each of the two takes the slot that the other was in.
pub fn plain_swapped(slots: [Int], a: Int, b: Int) -> List<Int> {
  var swapped = copy slots
  swapped.swap(a, b)
  swapped
}

// A swap is allowed if it leaves every exam in a slot that it may take.
pub fn plain_may_swap(conditions: Conditions, slots: [Int], a: Int, b: Int) -> Bool {
  for course, slot in plain_swapped(slots, a, b) {
    if not plain_may_take(conditions, course, slot) { return false }
  }

  true
}

pub fn Model.is_group(self, courses: [Int]) -> Bool {
  Set.of(courses).size == courses.size
    and courses.all(a => courses.all(b => a == b or @are_linked(a, b)))
}

// Every group, even the empty one, each in rising order.
pub fn Model.groups(self) -> List<List<Int>> {
  var groups: List<List<Int>> = [[]]
  for course in @courses() {
    is_linked = @courses().map(other => @are_linked(course, other))
    joinable = groups.filter(group => group.all(other => is_linked[other]))
    groups.append(joinable.map(group => group + [course]))
  }

  groups
}

// Takes all the groups, and returns those that aren't another group less one course.
pub fn maximal_among(groups: [List<Int>]) -> List<List<Int>> {
  var extendable = Set<List<Int>>()
  for group in groups {
    for left_out in group { extendable.add(group.filter(course => course != left_out)) }
  }

  groups.filter(group => not extendable.has(group))
}
