// Makes up a university, looks at its graph, and improves a timetable one move at a time.

import clashes { Graph, Period, Timetable }
import clashes/made_up { Campus }

// Moves each exam to its cheapest slot, until no move helps. Returns the number of moves.
fn improve(edit timetable: Timetable) -> Int {
  var move_count = 0
  loop {
    score_before = timetable.score
    for course in 0..timetable.course_count() {
      for slot in 0..timetable.slot_count() {
        if timetable.price_move(course, slot) < 0 {
          timetable.move_exam(course, slot)
          move_count += 1
        }
      }
    }

    if timetable.score == score_before { return move_count }
  }
}

fn main() {
  campus = Campus { course_count: 400, student_count: 3000, department_size: 20 }
  graph = Graph.new(campus.course_count, made_up.enrollments(campus, 2027))
  Console.print("{graph.course_count()} courses have {graph.link_count()} links.")
  Console.print("No course stores more than {graph.degeneracy} of them.")

  giant = made_up.introductory_course
  linked = graph.order().count(other => other != giant and graph.shared(giant, other) > 0)
  Console.print(
    "Course {giant} clashes with {linked} others, and stores {graph.stored_links(giant).size} links."
  )

  group = graph.largest_group()
  Console.print("These {group.size} courses all clash: {group}")

  // A clash costs 1,000, and two exams cost less the further apart they are.
  period = Period { slot_count: 30, penalties: [1000, 16, 8, 4, 2, 1] }
  clashes_only = Period { ..period, penalties: [1] }
  start = List.filled_by(graph.course_count(), course => course % period.slot_count)
  var timetable = Timetable.new(graph, period, start)
  Console.print(
    "In course order, the exams score {timetable.score}, with {graph.score(clashes_only, start)} clashes."
  )

  move_count = improve(edit timetable)
  clash_count = graph.score(clashes_only, timetable.slots())
  Console.print(
    "After {move_count} moves they score {timetable.score}, with {clash_count} clashes."
  )
}
