# Notes

## Open questions about the spec
- **What is a timetable's score?** The spec doesn't say. Here the caller gives a penalty for each gap
  between two slots, and each student pays it for each pair of their exams. Lower is better. Rooms
  and seats aren't counted.
- **What does "least connected" count?** Here it's the courses that a course is still linked to, as
  in the usual degeneracy order, and not the students on those links.
- **Does "stored once" cover working memory too?** Here the graph and a `Timetable` never hold a link
  at its later end, and only `Graph.new` and `each_group` do, until they return. If a `Timetable`
  could, a price would be two reads and not a walk of a list, but moving a giant course would visit
  all its links.
- **Which groups are wanted?** Here it's a largest group, or every group that no course could join.
  A group's pairs each share a student, but no one student has to take all of its courses.
- **Should `max_steps` bound a search's whole time?** Here a step tries adding one course to a group,
  and ruling a course out beforehand is free. With 5,000 courses and half their pairs linked,
  `each_group(1000, …, max_steps: 0)` takes 4 s, and that grows with the cube of the courses.
  Charging for that work would make some searches fail at limits that they now meet.
- **Should a `Timetable` that can't fit in memory be refused?** Here it isn't, as the spec gives no
  limit. So 5,000 courses in 30 million slots end the program, even if nearly all the slots are
  unused. A limit would refuse those, and a sparse table would make each price slower.
- **Will courses be numbered with gaps?** Here the lists are laid out for numbers that run 0, 1, 2
  and so on. If every course's number is a multiple of 32, the answers are the same, but the lists
  take 2.5 times the room and `Graph.new` is over 40 times slower. A better hash would add work to
  each lookup.

## Rules that must always hold
1. The shared count is exactly the number of students who take both courses.
2. The shared count is the same whichever course I name first.
3. A move's predicted change is the full score after it, minus the full score before it.
4. Every pair of courses in a reported group really shares a student.
5. Each link is stored once, with the course that was removed first, and the course removed next is
   always a least connected one. So a giant course's list stays short.
6. A search never passes off a smaller group as the largest, and never silently misses a group.

## Other rules
- A course shares its whole class with itself, but has no link to itself.
- The order depends only on which enrollments there are, and not on the order of their rows. Which
  of two equally connected courses goes first isn't promised, and nor is which largest group is found.
- No answer depends on the number of cores, and nor does the point at which `max_steps` runs out.
- A course with no links, even one with no students, is a group of one. With no courses, the largest
  group is empty and none is listed.
- A group's courses are in rising order. The groups themselves come in no promised order.
- A timetable gives every course a slot, even a course with no students.
- A gap is the difference between two slots' numbers. To make a night count as a longer gap, leave
  some numbers unused between the days. `score` takes no memory for those, but a `Timetable` does.
- There can be at most 2^32 - 1 each of courses, enrollments, links and slots, and more are refused.
- Penalties are refused if charging the largest for every pair of exams would overflow a 64-bit score.
  One for a gap that's too long for the period is ignored.
