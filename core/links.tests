import ./cells { max_narrow }
import ./packing { packed }

// Gives each link a count of students that no other link has.
fn numbered(lists: [List<u32>]) -> List<List<Link>> {
  var result = List<List<Link>>(), students: u32 = 0
  for owner, list in lists {
    result.push([])
    for course in Set.of(list) {
      students += 1
      if course != owner { result[owner].push(Link { course, students }) }
    }
  }

  result
}

fn expect_exact_lookups(lists: [List<u32>], probes: [u32], is_narrow: Bool = false) {
  plain = numbered(lists)
  links = packed(plain, is_narrow)
  for course, list in plain {
    var stored = List<Link>()
    links.each_link(course, link => stored.push(link))
    expect stored.sorted_by(link => link.students) == list and links.count_of(course) == list.size

    for later in lists.flatten() + probes.list() {
      expected = list.first_where(link => link.course == later)?.students else 0
      expect links.students(course, later) == expected
    }
  }
}

test "a lookup finds what a search of the list does" (lists: List<List<u32>>, probes: List<u32>) {
  expect_exact_lookups(lists, probes)
}

test "a lookup finds the same in narrow cells" (lists: List<List<u16>>, probes: List<u32>) {
  expect_exact_lookups(lists.map(list => list.map(course => u32(course))), probes, is_narrow: true)
}

test "lists of every size up to several blocks" {
  lists = List.filled_by(20, size => List.filled_by(size, i => u32(100 + i * size)))
  expect_exact_lookups(lists, [0, 99, 0xffff_ffff], is_narrow: each(false, true))
}

test "lists on both sides of the longest short one, and far past it" {
  lists = [88, 92, 93, 96, 97, 500].map(size => List.filled_by(size, i => u32(100 + i * 7)))
  expect_exact_lookups(lists, [0, 99, max_narrow], is_narrow: each(false, true))
}

test "links that all hash to one bucket are told apart" {
  first: u32 = each(0, 0x7fff_fff0, 0xffff_f000)
  colliding = List.filled_by(40, i => first + u32(i * short_pilot_count))
  expect colliding.all(c => perfect_hash.short_bucket(c) == perfect_hash.short_bucket(first))
  expect_exact_lookups([copy colliding[..30], [], copy colliding[25..]], colliding)
}

test "a narrow cell holds the largest course and count" {
  links = packed([[Link { course: max_narrow, students: max_narrow }].list()], true)
  expect links.students(0, max_narrow) == max_narrow
}

test "long and short lists that are packed in several shares are all found" {
  lists = List.filled_by(400, course => {
    List.filled_by(course % 200, at => Link {
      course: u32(400 + 3 * at),
      students: u32(course + at),
    })
  })

  links = packed(lists, is_narrow: each(false, true))
  expect shares.count_for(links.cell_count(), most: 16) > 1
  for course, list in lists {
    expect list.all(link => links.students(course, link.course) == link.students)
    expect list.all(link => links.students(course, link.course + 1) == 0)
  }
}
