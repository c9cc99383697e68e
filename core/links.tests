// Gives each link a count of students that no other link has.
fn numbered(lists: [List<u32>]) -> List<List<Link>> {
  var result = List<List<Link>>(), students: u32 = 0
  for list in lists {
    result.push([])
    for later in Set.of(list) {
      students += 1
      result[result.size - 1].push(Link { later, students })
    }
  }

  result
}

fn expect_exact_lookups(lists: [List<u32>], probes: [u32]) {
  plain = numbered(lists)
  links = Links.new(plain.flatten(), plain.map(list => u32(list.size)))
  for rank, list in plain {
    expect links.list(rank).sorted_by(link => link.students) == list
    for later in lists.flatten() + probes.list() {
      expected = list.first_where(link => link.later == later)?.students else 0
      expect links.students(u32(rank), later) == expected
    }
  }
}

test "a lookup finds what a search of the list does" (lists: List<List<u32>>, probes: List<u32>) {
  expect_exact_lookups(lists, probes)
}

test "lists of every size up to several blocks" {
  lists = List.filled_by(20, size => List.filled_by(size, i => u32(100 + i * size)))
  expect_exact_lookups(lists, [0, 99, 0xffff_ffff])
}

// Multiplying by this undoes the hash.
const unhash: u32 = 0x0e8b_2f51

test "links that all hash to one bit are told apart" {
  first_hash: u32 = each(0, 0x7fff_fff0, 0xffff_ff00)
  colliding = List.filled_by(40, i => (first_hash + u32(i)) *% unhash)
  expect hash(colliding[7]) == first_hash + 7
  expect_exact_lookups([copy colliding[..30], [], copy colliding[25..]], colliding)
}
