// Adds up a timetable's loads from the links, and keeps them up to date as its exams move.

import ./cells { Link, students_to }
import ./links { Links }
import ./loads { Loads }
import ./move_proofs { load_from }

// The loads are those of the lists of the courses below end.
pub spec fn sums_up(loads: Loads, links: Links, slots: [u32], end: Int) -> Bool {
  every course in 0..loads.course_count {
    every slot in 0..loads.slot_count {
      loads.load(course, slot) == load_from(links, slots, course, slot, end)
    }
  }
}

// slots has each course's slot, and may have padding after those.
pub fn loads_of(links: Links, slots: [u32], course_count: u32, slot_count: u32) -> Loads {
  require slots.size >= course_count
  proved require every course in 0..course_count { slots[course] < slot_count }
  claim result.course_count == course_count and result.slot_count == slot_count
  claim sums_up(result, links, slots, course_count)

  var loads = Loads.new(course_count, slot_count)
  for course in 0..Int(course_count) {
    // The loads are those of the lists so far.
    invariant sums_up(loads, links, slots, course)

    move_students(edit loads, links, course, none, slots[course])
  }

  loads
}

// Moves a course's students to another slot, in the loads of the later courses that it's linked to.
pub inline fn move_students(edit loads: Loads, links: Links, course: Int, from: u32?, to: u32) {
  proved require (from else 0) < loads.slot_count and to < loads.slot_count
  claim has_moved(loads, old loads, links.row(course), from, to)

  spec row = links.row(course)
  links.each_cell(course, (at, link) => {
    invariant has_moved(loads, old loads, row[..at], from, to)

    prove every other in 0..loads.course_count {
      students_to(row[..at + 1], other)
        == students_to(row[..at], other) + if other == link.course { Int(link.students) } else { 0 }
    }

    if from is some(slot) { loads.add(link.course, slot, -Int(link.students)) }
    loads.add(link.course, to, link.students)
  })
}

spec fn has_moved(loads: Loads, before: Loads, row: [Link], from: u32?, to: u32) -> Bool {
  loads.course_count == before.course_count
    and loads.slot_count == before.slot_count
    and every course in 0..loads.course_count {
      every slot in 0..loads.slot_count {
        loads.load(course, slot)
          == before.load(course, slot)
            + (if slot == to { students_to(row, course) } else { 0 })
            - (if from == slot { students_to(row, course) } else { 0 })
      }
    }
}
