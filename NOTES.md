# Notes

## Open questions about the spec
None.

## Rules that must always hold
1. The shared count is exactly the number of students who take both courses, whichever is named first.
2. A move's or a swap's predicted change is the full score after it, minus the full score before it,
   with any seats counted in all three.
3. Every pair of courses in a reported group really shares a student.
4. Each link is stored once, with the course that was removed first, and the course removed next is
   always a least connected one. So a giant course's list stays short.
5. A search never passes off a smaller group as the largest, and never silently misses a group.
6. No timetable that the package accepts, makes or changes has an exam in a slot that it may not take.
7. No slot that an exam may take is cheaper than its best slot.
8. Making the same swap twice gives back the timetable and the score that it began with.

## Other rules
The graph:
- "Least connected" counts the courses that a course is still linked to, and not the students on
  those links. Which of two equally connected courses goes first isn't promised.
- The graph and a `Timetable` never hold a link at its later end. Only `Graph.new` and `each_group`
  do, until they return.
- A course shares its whole class with itself, but has no link to itself.
- No answer depends on the number of cores, the order of the rows or gaps in the course numbers. Nor
  does the point at which `max_steps` runs out depend on the cores or the rows' order.

Groups:
- No one student has to take all of a group's courses.
- Which largest group is found isn't promised, and nor is the order in which groups are listed.
- A course with no links, even one with no students, is a group of one. With no courses, the largest
  group is empty and none is listed.
- `max_steps` doesn't count ruling a course out beforehand, or splitting courses into blocks.

Timetables:
- A timetable gives every course a slot, and no exam may take a closed slot. Both hold even for a
  course with no students, and the second even for one whose list has that slot.
- A slot's headcount counts a student with two exams there twice. Rooms aren't counted. With no seats
  given, no slot is overfull, and with a seat penalty of 0, one still can be.
- Swapping an exam with itself, or with another in its slot, is always allowed, is priced 0 and
  changes nothing.

Refusals:
- Penalties are refused if charging the largest for every pair of exams, and the seat penalty for
  every head, would overflow a 64-bit score. One for a gap that's too long for the period is ignored.
  Asking for a starting timetable ignores them all.
- Of several faults, the first of these is reported: seats that aren't one for each slot; a condition
  that names an unknown course or slot; the lowest course with nowhere to go; too many slots;
  penalties too large; a timetable of the wrong size, or with an unknown slot; the lowest course in a
  slot that it may not take.
- In a period of no slots, course 0 has nowhere to go. But with no closed or permitted slots, scoring
  and making a timetable report the timetable's own fault, as they do with no conditions.

Times:
- Nobody says where a school's option blocks are. With 12 blocks of 40 courses and 2,000 students, or
  of 50 and 3,000, finding a largest group and listing the groups of 13 or more each take under 10
  seconds, however the courses are numbered.
- With 20,160 slots and 2,880 penalties, a pass of best slots over the made-up university of 5,000
  courses takes under 22 seconds, with or without conditions.
- A swap's price takes about as long as a few moves' prices, even for a giant course.
