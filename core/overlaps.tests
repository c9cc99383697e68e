import ./enrollment { Enrollment }

test "links are counted against a limit once each, however many students they have" {
  rows = List.filled_by(15, at => Enrollment { student: at / 5, course: at % 5 })
  classes = Roster.new(6, rows)
  shares = Shares.new(6, 1 << 20, most: each(1, 6))
  expect count_link_ends(classes, shares, 9) fails :too_many_links
  expect count_link_ends(classes, shares, 10).sum() == 20
}
