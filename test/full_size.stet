// Checks the rules at a large university's size, and on shapes that could make a search slow or
// deep.

import clashes {
  BestPartner, Conditions, Enrollment, Graph, Overfull, Period, Permit, Seats, Timetable,
}
import random
import clashes/made_up { Campus }
import ./checking { check }

fn is_group(graph: Graph, courses: [Int]) -> Bool {
  courses.all(a => courses.all(b => graph.shared(a, b) > 0))
}

// Compares all 25 million ordered pairs with a plain table.
fn check_counts(graph: Graph, enrollments: [Enrollment]) {
  count = graph.course_count()
  var table = List.filled(count * count, u32(0))
  for _, rows in enrollments.group_by(row => row.student) {
    for a in rows {
      for b in rows { table[a.course * count + b.course] += 1 }
    }
  }

  for a in 0..count {
    for b in 0..count {
      check(graph.shared(a, b) == table[a * count + b], "counts are exact")
    }
  }
}

// Each course has to be a least connected one of those from it on, and hold just its links to them.
fn check_order(graph: Graph) {
  order = graph.order()
  var degrees = List.filled_by(order.size, course => linked_among(graph, course, order).size)
  for rank, course in order {
    later = order[rank + 1..]
    check(later.all(other => degrees[course] <= degrees[other]), "a least connected course is next")
    linked = linked_among(graph, course, later).sorted()
    stored = graph.stored_links(course).map(link => link.course).sorted()
    check(stored == linked, "each link is stored once, with its earlier course")
    for other in linked { degrees[other] -= 1 }
  }
}

fn check_shuffled_rows(graph: Graph, enrollments: [Enrollment]) {
  var rng = random.new(1)
  for spacing in [1, 1 << 40] {
    var rows = enrollments.map(row => Enrollment { ..row, student: row.student * spacing })
    for _ in 0..50_000 { rows.push(rows[rng.below(rows.size)]) }
    rng.shuffle(edit rows)
    check(
      Graph.new(graph.course_count(), rows).order() == graph.order(),
      "the rows' order is ignored",
    )
  }
}

fn check_moves(graph: Graph) {
  period = Period { slot_count: 40, penalties: [1000, 16, 8, 4, 2, 1] }
  var rng = random.new(1)
  start = List.filled_by(graph.course_count(), _ => rng.below(period.slot_count))
  var timetable = Timetable.new(graph, period, start), predicted = graph.score(period, start)
  for moved in 1..=1_000_000 {
    (course, to) = (rng.below(graph.course_count()), rng.below(period.slot_count))
    predicted += timetable.price_move(course, to)
    timetable.move_exam(course, to)
    if moved % 10_000 == 0 {
      check(graph.score(period, timetable.slots()) == predicted, "prices add up to the full score")
    }
  }
}

fn settled_in_41_slots(graph: Graph, seat_penalty: u32) -> Timetable {
  from graph

  period = Period { slot_count: 41, penalties: [1000, 16, 8, 4, 2, 1] }
  per_slot = List.filled_by(41, slot => u32(if slot == 0 { 20_000 } else { 7500 }))
  conditions = Conditions {
    seats: Seats { per_slot, penalty: seat_penalty },
    closed: [20],
    permitted: [Permit { course: 0, slots: [0] }],
  }

  settled(graph, period, conditions)
}

// Moves each exam in turn to its best slot, from the starting timetable, until none moves.
fn settled(graph: Graph, period: Period, conditions: Conditions) -> Timetable {
  from graph

  start = graph.starting_slots(period, conditions)
  var timetable = Timetable.new_under(graph, period, conditions, start)
  loop {
    before = timetable.slots()
    for course in 0..graph.course_count() {
      timetable.move_exam(course, timetable.best_slot(course).slot)
    }

    full_score = graph.score_under(period, conditions, timetable.slots())
    check(timetable.score == full_score, "the running score counts seats")
    if timetable.slots() == before { return timetable }
  }
}

fn check_conditions(campus: Campus) {
  graph = Graph.new(campus.course_count, made_up.enrollments(campus, 0))
  seated = settled_in_41_slots(graph, 1000)
  check(seated.score == 535_177 and seated.overfull_slots().is_empty(), "everyone is seated")
  check([0, 20, 40].map(slot => seated.headcount(slot)) == [18_355, 0, 7500], "heads are counted")

  crowded = settled_in_41_slots(graph, 0)
  overfull = crowded.overfull_slots()
  check(crowded.score == 518_530 and overfull.size == 6, "slots overfill if that costs nothing")
  check(overfull.last() == Overfull { slot: 40, heads_over: 3418 }, "the heads over are counted")
}

fn check_swaps(campus: Campus) {
  graph = Graph.new(campus.course_count, made_up.enrollments(campus, 0))
  period = Period { slot_count: 40, penalties: [1000, 16, 8, 4, 2, 1] }
  per_slot = List.filled_by(40, slot => u32(if slot == 0 { 20_000 } else { 7000 }))
  conditions = Conditions { seats: Seats { per_slot, penalty: 1000 } }
  var timetable = settled(graph, period, conditions), swaps = List<(Int, Int, Int)>()
  check(timetable.score == 580_142, "moves alone get this far")

  for course in 4800..5000 {
    partner = timetable.best_partner(course) else continue
    predicted = timetable.score + partner.price
    timetable.swap_exams(course, partner.course)
    swaps.push((course, partner.course, partner.price))
    full_score = graph.score_under(period, conditions, timetable.slots())
    check(full_score == predicted, "a swap's price is the change in the full score")
  }

  check(swaps.size == 80 and swaps[0] == (4802, 2442, -848), "the best partners are found")
  check(timetable.score == 575_736 and timetable.overfull_slots().is_empty(), "swaps get further")
}

fn check_groups(graph: Graph) {
  largest = graph.largest_group()
  var is_listed = false
  graph.each_group(largest.size - 3, group => {
    check(is_group(graph, group), "every pair in a group shares a student")
    check(group.size <= largest.size, "no group is larger than the largest")
    if group == largest { is_listed = true }
  })

  check(is_listed, "the largest group is maximal")
}

// Bron and Kerbosch's search with a pivot, on plain lists, by way of the counts that were checked.
fn plain_groups(
  graph: Graph,
  min_size: Size,
  group: [Int],
  take candidates: List<Int>,
  take excluded: List<Int>,
  edit found: List<List<Int>>,
) {
  if group.size + candidates.size < min_size { return }
  pivot = (candidates + excluded).max_by(
    course => linked_among(graph, course, candidates).size
  ) else {
    found.push(group.sorted())
    return
  }

  for course in candidates.filter(other => other == pivot or graph.shared(pivot, other) == 0) {
    (joinable, barred) =
      (linked_among(graph, course, candidates), linked_among(graph, course, excluded))

    // allow(may-not-terminate): each call has fewer candidates than its caller.
    plain_groups(graph, min_size, group.list() + [course], joinable, barred, edit found)
    candidates.retain(other => other != course)
    excluded.push(course)
  }
}

fn linked_among(graph: Graph, course: Int, others: [Int]) -> List<Int> {
  others.filter(other => other != course and graph.shared(course, other) > 0)
}

// The other tests run parallel loops in order, and this one has them on real threads.
fn check_every_group(graph: Graph, min_size: Size) {
  var expected = List<List<Int>>(), listed = List<List<Int>>()
  order = graph.order()
  for rank, course in order {
    (later, earlier) =
      (linked_among(graph, course, order[rank + 1..]), linked_among(graph, course, order[..rank]))
    plain_groups(graph, min_size, [course], later, earlier, edit expected)
  }

  graph.each_group(min_size, group => listed.push(copy group))
  check(listed.sorted() == expected.sorted(), "the groups are those of a plain search")
  check(expected.map(group => group.size).max() == graph.largest_group().size, "none is larger")
}

// Each of 10 pairs of courses has no student in common, and every other pair has. So there are
// 1,024 groups of 290 courses, which is more than the other cores will hold.
fn check_many_large_groups() {
  var enrollments = List<Enrollment>()
  for student in 0..1024 {
    for course in 0..300 {
      if course >= 20 or ((student >> (course / 2)) & 1) == course % 2 {
        enrollments.push(Enrollment { student, course })
      }
    }
  }

  var groups = Set<List<Int>>(), visit_count = 0
  graph = Graph.new(300, enrollments)
  graph.each_group(3, group => {
    check(group.size == 290 and is_group(graph, group[..20]), "a group has one of each pair")
    groups.add(copy group)
    visit_count += 1
  })

  check(groups.size == 1024 and visit_count == 1024, "each choice is listed once")
}

fn check_one_student_takes_everything() {
  count = 2000
  graph = Graph.new(count, List.filled_by(count, course => Enrollment { student: 0, course }))
  var sizes = List<Int>()
  graph.each_group(1, group => sizes.push(group.size))
  check(sizes == [count] and graph.largest_group().size == count, "all the courses are one group")
}

fn check_everyone_takes_one_course() {
  count = 1_000_000
  enrollments = List.filled_by(2 * count, at => {
    Enrollment { student: at % count, course: if at < count { at } else { count } }
  })

  graph = Graph.new(count + 1, enrollments)
  var group_count = 0
  graph.each_group(1, _ => { group_count += 1 })
  check(graph.degeneracy == 1 and group_count == count, "each course is paired with the giant")

  // This prices 400,000 swaps across the two slots, so none can walk the giant's million links.
  start = List.filled_by(count + 1, course => if 600_000 <= course < count { 1 } else { 0 })
  timetable = Timetable.new(graph, Period { slot_count: 2, penalties: [1] }, start)
  expected = BestPartner { course: 600_000, price: 399_999 - 600_000 }
  check(timetable.best_partner(count) == expected, "the giant's best partner is found")
}

// These are the fewest courses that have 2^32 pairs.
fn check_too_many_links() {
  count = 92_683
  _ = Graph.new(count, List.filled_by(count, course => Enrollment { student: 0, course })) catch e {
    return check(e is :too_many_links, "the refusal is for the links")
  }

  check(false, "2^32 links are refused")
}

fn main() {
  campus = Campus { course_count: 5000, student_count: 60_000 }
  enrollments = made_up.enrollments(campus, 1)
  graph = Graph.new(campus.course_count, enrollments)
  check_counts(graph, enrollments)
  check_order(graph)
  check_shuffled_rows(graph, enrollments)
  check_moves(graph)
  check_conditions(campus)
  check_swaps(campus)
  check_groups(graph)
  check_every_group(graph, 15)
  check_many_large_groups()
  check_one_student_takes_everything()
  check_everyone_takes_one_course()
  check_too_many_links()
}
