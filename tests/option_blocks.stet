// Makes up a school with option blocks. It isn't a .tests file, since a script in test/ uses it
// too.

import clashes { Enrollment, Graph }

// Each student picks one course from every block, so no two courses of a block clash. The picks
// follow from the seed.
pub data BlockSchool { block_count: Size, block_size: Size, student_count: Size, seed: Int = 1 }

pub fn BlockSchool.course_count(self) -> Size { @block_count * @block_size }

pub fn BlockSchool.rows(self) -> List<Enrollment> {
  var rows = List<Enrollment>(), x = @seed
  for student in 0..@student_count {
    for block in 0..@block_count {
      x = 48_271 * x % 0x7fff_ffff
      rows.push(Enrollment { student, course: @block_size * block + x % @block_size })
    }
  }

  rows
}

pub fn BlockSchool.graph(self, renumber: fn(Int) -> Int) -> Graph {
  Graph.new(@course_count(), @rows().map(row => Enrollment { ..row, course: renumber(row.course) }))
}
