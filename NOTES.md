# Notes

## Open questions about the spec
None.

## Rules that must always hold
1. The shared count is exactly the number of students who take both courses.
2. The shared count is the same whichever course I name first.
3. A move's predicted change is the full score after it, minus the full score before it, with any
   seats counted in all three.
4. Every pair of courses in a reported group really shares a student.
5. Each link is stored once, with the course that was removed first, and the course removed next is
   always a least connected one. So a giant course's list stays short.
6. A search never passes off a smaller group as the largest, and never silently misses a group.
7. No timetable that the package accepts, makes or changes has an exam in a slot that it may not take.
8. No slot that an exam may take is cheaper than its best slot.
9. A swap's predicted change is the full score after it, minus the full score before it, with any
   seats counted in all three.
10. Making the same swap twice gives back the timetable and the score that it began with.

## Other rules
- A score is what each student pays for the gap between each pair of their exams, plus the seat
  penalty for each head over a slot's seats. Lower is better. Rooms aren't counted.
- "Least connected" counts the courses that a course is still linked to, and not the students on
  those links.
- The graph and a `Timetable` never hold a link at its later end. Only `Graph.new` and `each_group`
  do, until they return.
- The groups on offer are a largest one, and every group that no course could join. A group's pairs
  each share a student, but no one student has to take all of its courses.
- A step of `max_steps` tries adding one course to a group. Setup, such as ruling a course out
  beforehand, isn't counted, and nor is splitting courses into blocks.
- Nobody says where a school's option blocks are. With 12 blocks of 40 courses and 2,000 students, or
  of 50 and 3,000, finding a largest group and listing the groups of 13 or more each take under 10
  seconds, however the courses are numbered.
- A `Timetable` that's too large for memory isn't refused.
- Gaps in the course numbers change no answer, but may cost time and room.
- A course shares its whole class with itself, but has no link to itself.
- The order depends only on which enrollments there are, and not on the order of their rows. Which
  of two equally connected courses goes first isn't promised, and nor is which largest group is found.
- No answer depends on the number of cores or the order of the rows, and nor does the point at which
  `max_steps` runs out.
- A course with no links, even one with no students, is a group of one. With no courses, the largest
  group is empty and none is listed.
- A group's courses are in rising order. The groups themselves come in no promised order.
- A timetable gives every course a slot, even a course with no students.
- A gap is the difference between two slots' numbers. To make a night count as a longer gap, leave
  some numbers unused between the days. A full score takes no memory for those unless seats are
  given, but a `Timetable` does.
- There can be at most 2^32 - 1 each of courses, enrollments, links and slots, and more are refused.
- Penalties are refused if charging the largest for every pair of exams, and the seat penalty for
  every head, would overflow a 64-bit score. One for a gap that's too long for the period is ignored.
- Conditions are passed beside a `Period`, and have failures of their own, so that a program with no
  conditions builds unchanged.
- A slot's headcount is its exams' class sizes added up, so a student with two exams there counts
  twice. An overfull timetable isn't refused. With no seats given, no slot is overfull, and with a
  seat penalty of 0, one still can be.
- No exam may take a closed slot, even one with no students, or one whose list has it. Closed slots
  still count in gaps.
- A course with lists of permitted slots may take only the slots that are on all of them.
- A starting timetable has each exam in the lowest slot that it may take. Asking for one ignores the
  penalties, but refuses too many slots.
- An exam's best slot is the cheapest that it may take. A tie goes to the slot it's in, and else to
  the lowest.
- With 20,160 slots and 2,880 penalties, a pass of best slots over the made-up university of 5,000
  courses takes under 22 seconds, with or without conditions.
- Pricing or making a move to a slot that the exam may not take panics. So does asking whether an
  exam may take a slot that doesn't exist.
- In a swap, each of two exams takes the slot that the other was in. It's allowed if each may take
  that slot, and pricing or making any other swap panics. Its price is the same whichever course is
  named first, and takes about as long as a few moves' prices, even for a giant course.
- Swapping an exam with itself, or with another in its slot, is always allowed, is priced 0 and
  changes nothing.
- An exam's best partner is the course whose allowed swap with it lowers the score most. A tie goes
  to the lowest course. If no allowed swap lowers the score, there's none.
- Naming a course that doesn't exist panics, even in asking whether a swap is allowed.
- Of several faults, the first of these is reported: seats that aren't one for each slot; a condition
  that names an unknown course or slot; the lowest course with nowhere to go; too many slots;
  penalties too large; a timetable of the wrong size, or with an unknown slot; the lowest course in a
  slot that it may not take.
- In a period of no slots, course 0 has nowhere to go. But with no closed or permitted slots, scoring
  and making a timetable report the timetable's own fault, as they do with no conditions.
