// These tests need the package's private parts. Some put a graph together by hand, since it would
// take too many enrollments to build, and others choose how many searches run side by side. The
// tests that need only its public calls are in tests/.

import ./core/cells { Link, max_narrow }
import ./core/packing { packed }
import ./core/shares { ShareCount }
import ./made_up { Campus }

// Two courses with the same students.
fn twin_courses(students: u32) -> Graph {
  links = packed([[Link { course: 1, students }].list(), []], false)
  Graph.of_parts(Order.new([0, 1]), [students, students], links)
}

test "penalties are refused only if a score could overflow" {
  period = Period { slot_count: 2, penalties: [0xffff_ffff] }
  expect twin_courses(1 << 31).score(period, [0, 0]) == 0xffff_ffff << 31
  expect twin_courses((1 << 31) + 1).score(period, [0, 1]) fails :penalties_too_large
}

test "the largest score that's allowed can be moved away and back" {
  graph = twin_courses(1 << 31)
  course = each(0, 1)
  var timetable = Timetable.new(graph, Period { slot_count: 2, penalties: [0xffff_ffff] }, [0, 0])
  timetable.move_exam(course, 1)
  expect timetable.score == 0 and timetable.price_move(course, 0) == 0xffff_ffff << 31
}

fn no_seats(penalty: u32) -> Conditions {
  Conditions { seats: Seats { per_slot: [0, 0], penalty } }
}

test "the seat penalty is refused only if it and the gap penalties could overflow a score" {
  // There are 2^31 - 1 pairs of exams, and twice as many heads.
  graph = twin_courses(0x7fff_ffff)
  period = Period { slot_count: 2, penalties: [0xffff_fffe] }
  expect graph.score_under(period, no_seats(2), [0, 0]) == Int.max_value() - 1
  var timetable = Timetable.new_under(graph, period, no_seats(2), [0, 0])
  timetable.move_exam(0, 1)
  expect timetable.price_move(0, 0) == 0x7fff_ffff * 0xffff_fffe

  conditions = no_seats(each(3, 0xffff_ffff))
  expect graph.score_under(period, conditions, [0, 1]) fails BadTimetable.penalties_too_large
  expect Timetable.new_under(graph, period, conditions, [
    0, 1,
  ]) fails BadTimetable.penalties_too_large
  expect graph.starting_slots(period, conditions) == [0, 0]
}

// Every pair of the courses has the most students that a narrow cell can hold.
fn full_courses(count: Size) -> Graph {
  lists = List.filled_by(count, course => {
    List.filled_by(count - 1 - course, at => Link {
      course: u32(course + 1 + at),
      students: max_narrow,
    })
  })

  links = packed(lists, true)
  Graph.of_parts(Order.new(List.filled_by(count, c => u32(c))), List.filled(count, u32(0)), links)
}

test "the largest counts and loads give exact prices, with or without vectors" {
  penalty: u32 = each(0x7fff, 0x8000)
  graph = full_courses(40)
  period = Period { slot_count: 2, penalties: [penalty] }
  pair_cost = max_narrow * Int(penalty)
  var timetable = Timetable.new(graph, period, List.filled(40, 0))
  expect timetable.score == 40 * 39 / 2 * pair_cost
  for course in 0..40 {
    expect timetable.price_move(course, 1) == (course - (39 - course)) * pair_cost
    timetable.move_exam(course, 1)
  }
}

test "a best slot counts loads that don't fit in 16 bits, all through a long period" {
  graph = twin_courses(0x7_0003)
  course = each(0, 1)

  // Only a gap of 4,999 is free, so the exam has one best slot on either side of the other.
  penalties = List.filled_by(15_000, gap => u32((gap - 4999).abs()))
  period = Period { slot_count: 15_000, penalties }
  (other, best) = each((0, 4999), (4998, 9997), (4999, 0), (14_999, 10_000))
  timetable = Timetable.new(graph, period, [other, other])
  expect timetable.best_slot(course) == BestSlot { slot: best, price: -4999 * 0x7_0003 }
}

fn crowded_campus(seed: Int) -> Graph {
  Graph.new(
    40,
    made_up.enrollments(Campus { course_count: 40, student_count: 70, department_size: 8 }, seed),
  )
}

// The groups in the order of their visits, and whether the listing finished.
fn Graph.listing(self, max_steps: Size, scout_count: ShareCount) -> (List<List<Int>>, Bool) {
  var groups = List<List<Int>>()
  maximal_groups.each(@links, @removal, 3, max_steps, scout_count, group => {
    groups.push(group.map(course => Int(course)))
  }) catch OutOfSteps {} {
    return (groups, false)
  }

  (groups, true)
}

test "a listing stops at the same group under every limit, however many scouts run ahead" {
  graph = crowded_campus(1)
  scout_count: ShareCount = each(2, 7)
  for max_steps in 0..10_000 {
    (groups, is_complete) = graph.listing(max_steps, 1)
    expect graph.listing(max_steps, scout_count) == (groups, is_complete)
    if is_complete {
      expect max_steps > 100
      return
    }
  }

  expect false
}

test "the largest group is the same under every limit, however many searches rule out centers" {
  var cut_short_count = 0
  for seed in 0..20 {
    graph = crowded_campus(seed)
    for max_steps in 0..10_000 {
      alone = largest_group.search(graph.links, graph.removal, max_steps, 1)
      expect largest_group.search(graph.links, graph.removal, max_steps, 2 + seed % 7) == alone
      if alone.is_complete {
        expect alone.courses.size == graph.largest_group().size
        break
      }

      cut_short_count += 1
    }
  }

  expect 20 < cut_short_count < 10_000
}
