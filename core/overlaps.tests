import ./roster { Enrollment }

test "links are counted against a limit once each, however many students they have" {
  rows = List.filled_by(15, at => Enrollment { student: at / 5, course: at % 5 })
  classes = Roster.new(6, rows)
  expect classes.exam_pair_count() == 30
  expect has_more_links(classes, 9) and not has_more_links(classes, 10)
}
