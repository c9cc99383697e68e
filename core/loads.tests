fn Loads.at(self, course: Int, slot: Int) -> Int {
  high = if @has_high() { Int(@high_row(course)[slot]) } else { 0 }
  (high << 16) + @low_row(course)[slot]
}

type Two = Int where 0 <= it < 2

test "loads agree with a plain table, through every carry and borrow" (
  targets: List<(Two, Two, u32)>,
) {
  var loads = Loads.new(2, 2), plain = [[0; 2]; 2]
  for (course, slot, target) in targets {
    loads.add(course, slot, target - plain[course][slot])
    plain[course][slot] = target
    for c in 0..2 {
      for s in 0..2 { expect loads.at(c, s) == plain[c][s] }
    }
  }
}

test "high halves aren't kept until a load needs one" {
  var loads = Loads.new(1, 1)
  loads.add(0, 0, 0xffff)
  expect not loads.has_high()
  loads.add(0, 0, 1)
  expect loads.at(0, 0) == 0x1_0000
}
