# clashes
This Stet package helps a program to timetable exams. From a list of who takes which course, it
builds a graph of the students that courses share. It then scores timetables, prices the move of one
exam or the swap of two, and finds groups of courses that all clash. Each link is stored with just
one of its two courses, so even a giant introductory course is quick to move.

## From enrollments to a good timetable
Add the package to your program with `stet add DIR school/clashes`, where DIR is this folder. Then
put this in src/main.stet, and run it with `stet run`.

```stet
import school/clashes { Enrollment, Graph, Period, Timetable }

fn main() {
  // Any number can stand for a student. Courses and slots are numbered from 0.
  rows = [(501, 0), (501, 1), (501, 2), (502, 0), (502, 1), (503, 2), (503, 3)]
  graph = Graph.new(4, rows.map(((student, course)) => Enrollment { student, course }))

  // A student's two exams cost 1,000 in the same slot, and 10 in neighboring slots.
  period = Period { slot_count: 5, penalties: [1000, 10] }
  var timetable = Timetable.new(graph, period, graph.starting_slots(period))
  Console.print("{timetable.slots()} scores {timetable.score}")

  // Move each exam to its best slot, until none moves.
  loop {
    before = timetable.slots()
    for course in 0..graph.course_count() {
      timetable.move_exam(course, timetable.best_slot(course).slot)
    }

    if timetable.slots() == before { break }
  }

  Console.print("{timetable.slots()} scores {timetable.score}")
}
```

It prints each course's slot and the score, before and after:

```
[0, 0, 0, 0] scores 5000
[2, 4, 0, 3] scores 0
```

For each pair of a student's exams, the score rises by `penalties[gap]`, so lower is better. A gap is
the difference between two slots' numbers, and one that's past the end of the list costs nothing. To
make a night count as a longer gap, leave some numbers unused between the days.

The loop ends when no single move helps, which needn't be the best timetable of all. A swap can
often do better from there, especially once the slots are nearly full. For a larger example, run
`stet run demo/main.stet` in this folder.

## Seats, closed slots and permitted slots
A period may have any of these three conditions. To use them, import `Conditions`, `Permit` and
`Seats`, and make the example's timetable like this:

```stet
conditions = Conditions {
  // Each head over a slot's seats adds 100 to the score. An overfull timetable isn't refused.
  seats: Seats { per_slot: [1, 2, 0, 1, 1], penalty: 100 },
  // No exam may take slot 2, though it still counts in gaps.
  closed: [2],
  // Course 3 is pinned. A course that has several lists must meet them all.
  permitted: [Permit { course: 3, slots: [3] }],
}

start = graph.starting_slots(period, conditions)
var timetable = Timetable.new_under(graph, period, conditions, start)
```

## The calls
`stet doc clashes.stet -v` describes them all. These are the main ones.

| Call | What it does |
|-|-|
| `Graph.new(course_count, enrollments)` | It builds the graph. The rows may be in any order, and a repeated one counts once. |
| `graph.shared(a, b)` | It counts the students who take both courses. |
| `graph.starting_slots(period, conditions)` | It puts each exam in the lowest slot that it may take. |
| `graph.score(period, slots)`, `graph.score_under(period, conditions, slots)` | They give a timetable's full score. |
| `timetable.price_move(course, to)`, `move_exam`, `may_take` | They say how much a move would change the score, make it, and say whether it's allowed. |
| `timetable.best_slot(course)` | It gives the cheapest slot that the exam may take. A tie goes to the slot it's in, and else to the lowest. |
| `timetable.price_swap(a, b)`, `swap_exams`, `may_swap` | They do the same for a swap, in which each exam takes the other's slot. |
| `timetable.best_partner(course)` | It gives the course whose allowed swap with this one lowers the score most, if any does. A tie goes to the lowest. |
| `timetable.headcount(slot)`, `overfull_slots()` | They add up a slot's class sizes, and list the slots with more heads than seats. |
| `graph.largest_group()` | It finds a largest group, in which each pair of courses shares a student. |
| `graph.each_group(min_size, visit)` | It visits each group of at least that size that no other course could join. |
| `made_up.enrollments(campus, seed)` | It makes up a university. Import it from `school/clashes/made_up`. |

Bad enrollments, conditions and timetables are refused with a failure that says what's wrong. Asking
about a course or a slot that doesn't exist panics. So does pricing or making a move or a swap that
isn't allowed, so ask `may_take` or `may_swap` first. A best slot or partner is always allowed.

## Limits
- **There can be at most 2^32 - 1 each of courses, enrollments, links and slots.** More are refused,
  as are penalties that could overflow a 64-bit score.
- **A few hundred courses can be enough to stall a search for groups.** A school with 12 option
  blocks of 50 courses is settled quickly, but one with 24 blocks of 15 can take over a minute. Both
  searches accept `max_steps`, and fail if they reach it. A step tries adding one course to a group.
- **`max_steps` doesn't count a search's setup.** With 5,000 courses and half their pairs linked, that
  takes seconds, and it grows with the cube of the courses.
- **A `Timetable` that's too large for memory isn't refused.** It takes 2 bytes for each course and
  slot, so 5,000 courses in 30 million slots end the program. A full score takes no memory for unused
  slots, unless seats are given. A graph takes about 4 to 8 bytes for each link, and 60 for each
  course.
- **Gaps in the course numbers may cost time and room.** If every number is a multiple of 32, the
  lists take 2.5 times the room, and `Graph.new` is over 40 times slower.

## How a price's time grows
These times are for 5,000 courses and 60,000 students on a Xeon server with AVX-512, and can double
when it's busy. To get your own, run `stet build bench/prices.stet -o tmp/prices && tmp/prices`.
bench/main.stet times the other calls.

| Slots | Penalties | `price_move` | With all three conditions | `best_slot` | `best_partner` | `score` |
|-:|-:|-:|-:|-:|-:|-:|
| 63 | 6 | 45 ns | 60 ns | 2 µs | 0.3 ms | 0.06 ms |
| 63 | 9 | 140 ns | 170 ns | 6 µs | 1.1 ms | 0.15 ms |
| 1,344 | 6 | 110 ns | 120 ns | 44 µs | 1 ms | 0.08 ms |
| 1,344 | 192 | 660 ns | 860 ns | 20 µs | 4.3 ms | 0.2 ms |
| 20,160 | 6 | 120 ns | | 660 µs | 1 ms | 0.09 ms |
| 20,160 | 192 | 1,500 ns | | 100 µs | 9 ms | 0.7 ms |
| 20,160 | 2,880 | 4,600 ns | | 290 µs | 37 ms | 0.7 ms |
| 20,160 | 10,080 | 10,000 ns | | 640 µs | 91 ms | 0.5 ms |

- A price takes two or three times as long once a gap above 7 has a penalty, or a penalty is above
  32,767. From there its time keeps rising with the length of the list, until that spans the period.
  So do the times of a move, a swap and `best_partner`, but not a full score's.
- More slots make a price a few times slower, once the `Timetable` outgrows the processor's cache.
- Conditions add to a price's time, and lists of permitted slots add more as the slots grow.
- A best slot takes a price's time for each slot that the exam may take. Under a long list of
  penalties it usually takes far less, and grows with the penalties and the exam's clashes instead.

## What's proved and what's only tested
These rules are proved for every call that returns. `stet prove --list-claims` has the exact words.
- **The shared count is exact,** and the same whichever course is named first.
- **Each link is stored once,** with whichever of its courses comes first in `graph.order()`.
- **A score is each link's students times the penalty for its gap,** added up, plus the seat penalty
  for each head over a slot's seats. A `Timetable`'s running score is always that full score, and its
  headcounts and overfull slots are exact.
- **A move's or a swap's price is the difference between the two full scores.** A swap's price is the
  same whichever course is named first.
- **A move or a swap changes just the exams that it names,** and puts them where it was asked to.
  Making a swap twice gives back the timetable and the score.
- **No exam is ever in a slot that it may not take.** `may_take` and `may_swap` allow just what the
  conditions do.
- **Starting slots, best slots and best partners are as the table of calls says,** ties included, and
  the prices that come with them are exact.
- **Every pair in a reported group shares a student,** and its courses are in rising order, even if
  the search runs out of steps. For `each_group`, the proof covers only the `visit` functions in this
  project's own programs, none of which fails.
- **Enrollments are refused just when they should be, for up to 92,682 courses.** That's when one
  names an unknown course, or there are too many.
- **A timetable is refused just when it should be.** That's when it doesn't give each course a slot of
  the period, passes a limit on slots or penalties, or has conditions that it breaks or that don't
  fit the graph and period. A starting timetable is refused just if the conditions don't fit, a course
  has nowhere to go, or there are too many slots.

These are only tested, by examples or against a plain model on generated schools.
- The order repeatedly removes a least connected course, which is what keeps a giant course's list
  short. It doesn't depend on the order of the rows.
- The largest group is a largest one, and `each_group` lists just the groups that it should, once
  each. A search that found nothing would still meet the proof.
- A search fails if it reaches its `max_steps`, at the same point on any number of cores.
- With over 92,682 courses, valid enrollments are refused only if they make too many links.
- A refusal gives the right failure, and the first of several faults.
- Searches in schools with option blocks, and best slots under long lists of penalties, keep to the
  times in NOTES.md. No time is proved.

These are checked on every call, and panic if they fail.
- The order that `Graph.new` makes has each course once.
- A move or a swap is allowed. The proof that no exam is in a slot that it may not take relies on this.
- Indexes and sums are in range, where the compiler can't show it. The package isn't proved never to
  panic.

To check all this, run `stet prove --thorough` and then `stet test --thorough --scripts`. AGENTS.md
says where the code and the tests are, and NOTES.md has the finer rules.
