import clashes { Graph, Overfull, Timetable }
import sim
import ./helpers { enroll, five_slots, four_courses, panics, with_seats }
import ./plain { plain_headcount }
import ./small_cases { SmallCase, small_enrollments }

fn over(slot: Int, heads_over: Int) -> Overfull { Overfull { slot, heads_over } }

test "a timetable gives its headcounts and its overfull slots, whatever the seat penalty" {
  graph = each(four_courses(), Graph.new(4, enroll([[0, 1, 2], [0, 1], [2, 3]]).repeat(2)))
  conditions = with_seats([1, 2, 0, 1, 1], each(100, 0))
  var timetable = Timetable.new_under(graph, five_slots, conditions, [0, 0, 1, 3])
  expect List.filled_by(5, slot => timetable.headcount(slot)) == [4, 2, 0, 1, 0]
  expect timetable.overfull_slots() == [over(0, 3)]

  timetable.move_exam(1, 4)
  expect timetable.overfull_slots() == [over(0, 1), over(4, 1)]
}

test "with no seats there are headcounts, but no slot is overfull" {
  graph = four_courses()
  timetable = Timetable.new(graph, five_slots, [0, 0, 1, 3])
  expect List.filled_by(5, slot => timetable.headcount(slot)) == [4, 2, 0, 1, 0]
  expect timetable.overfull_slots() == []
}

test "asking for a headcount panics only if the slot doesn't exist" {
  graph = four_courses()
  timetable = Timetable.new(graph, five_slots, [0, 0, 1, 3])
  sim.allow_panics(1)
  expect panics(() => { _ = timetable.headcount(5) })
  expect not panics(() => { _ = timetable.headcount(4) })
}

test "under any conditions, the headcounts and overfull slots are the model's" (case: SmallCase) {
  case.after_changes((timetable, slots) => {
    var overfull = List<Overfull>()
    for slot in 0..5 {
      headcount = plain_headcount(small_enrollments(case.school), slots, slot)
      expect timetable.headcount(slot) == headcount
      if case.conditions().seats is some(seats) and headcount > seats.per_slot[slot] {
        overfull.push(over(slot, headcount - seats.per_slot[slot]))
      }
    }

    expect timetable.overfull_slots() == overfull
  })
}
