// These tests reach states that would take too many enrollments to build. The rest are in tests/.

import ./core/cells { Link }

// Two courses with the same students.
fn twin_courses(students: u32) -> Graph {
  links = Links.new(2, false, (course, edit list) => {
    if course == 0 { list.push(Link { course: 1, students }) }
  })

  Graph.of_parts(Order.new([0, 1]), [students, students], links)
}

test "penalties are refused only if a score could overflow" {
  period = Period { slot_count: 2, penalties: [0xffff_ffff] }
  expect twin_courses(1 << 31).score(period, [0, 0]) == 0xffff_ffff << 31
  expect twin_courses((1 << 31) + 1).score(period, [0, 1]) fails :penalties_too_large
}

test "the largest score that's allowed can be moved away and back" {
  graph = twin_courses(1 << 31)
  course = each(0, 1)
  var timetable = Timetable.new(graph, Period { slot_count: 2, penalties: [0xffff_ffff] }, [0, 0])
  timetable.move_exam(course, 1)
  expect timetable.score == 0 and timetable.price_move(course, 0) == 0xffff_ffff << 31
}
