# clashes
A Stet package for timetabling exams. It builds a graph of the students that courses share, scores
timetables, prices the move of one exam or the swap of two, and finds groups of courses that all
clash. It can count each slot's seats, and keep each exam to the slots that it may take.

Add it to your program with `stet add DIR school/clashes`, where DIR is this folder.

```stet
import school/clashes { Enrollment, Graph, Period, Timetable }

fn main() {
  // Any number can stand for a student. Courses and slots are numbered from 0.
  rows = [(501, 0), (501, 1), (501, 2), (502, 0), (502, 1), (503, 2), (503, 3)]
  graph = Graph.new(4, rows.map(((student, course)) => Enrollment { student, course }))
  Console.print("{graph.shared(0, 1)}")  // 2

  // A student's two exams cost 1,000 in the same slot, and 10 in neighboring slots.
  period = Period { slot_count: 5, penalties: [1000, 10] }
  var timetable = Timetable.new(graph, period, [0, 0, 1, 3])
  Console.print("{timetable.score}")  // 2020
  Console.print("{timetable.price_move(1, 4)}")  // -2010
  timetable.move_exam(1, 4)
  Console.print("{timetable.score}")  // 10

  Console.print("{graph.largest_group()}")  // [0, 1, 2]
  graph.each_group(2, group => Console.print("{group}"))  // [2, 3] and [0, 1, 2]
}
```

| Call | What it does |
|-|-|
| `Graph.new(course_count, enrollments)` | Builds the graph. The rows may be in any order, and a repeated one counts once. |
| `graph.shared(a, b)` | Counts the students who take both courses. |
| `graph.order()`, `graph.stored_links(course)`, `graph.degeneracy` | Give the order of removal, the links that one course stores, and the longest such list's size. |
| `graph.score(period, slots)` | Adds up `penalties[gap]` for each pair of each student's exams. With `[1]`, that counts the clashes. |
| `Timetable.new(graph, period, slots)` | Makes a timetable that keeps its `score` up to date. `slots()` reads it back. |
| `timetable.price_move(course, to)` | Says how much a move would change the score. |
| `timetable.move_exam(course, to)` | Makes the move. |
| `timetable.best_slot(course)` | Gives the cheapest `slot` that the exam may take, and the `price` of moving there. A tie goes to the slot it's in, and else to the lowest. |
| `timetable.may_take(course, slot)` | Says whether the exam may take the slot. |
| `timetable.price_swap(a, b)` | Says how much the score would change if each of two exams took the other's slot. |
| `timetable.swap_exams(a, b)` | Makes the swap. |
| `timetable.best_partner(course)` | Gives the `course` whose allowed swap with it lowers the score most, and that swap's `price`, or none if no such swap lowers it. A tie goes to the lowest course. |
| `timetable.may_swap(a, b)` | Says whether the swap is allowed, which is when each exam may take the other's slot. |
| `timetable.headcount(slot)`, `timetable.overfull_slots()` | Give a slot's class sizes added up, and each slot with more heads than seats, in rising order. |
| `graph.starting_slots(period, conditions)` | Puts each exam in the lowest slot that it may take. The conditions may be left out. |
| `graph.score_under(period, conditions, slots)`, `Timetable.new_under(graph, period, conditions, slots)` | Are `score` and `Timetable.new` for a period that has conditions. |
| `graph.largest_group()` | Finds a largest group, in which each pair of courses shares a student. |
| `graph.each_group(min_size, visit)` | Visits each group of at least that size that no other course could join. |
| `made_up.enrollments(campus, seed)` | Makes up a university. Import it as `school/clashes/made_up`. |

Bad enrollments and timetables are refused with a failure that says what's wrong. Asking about a
course or a slot that doesn't exist is the caller's bug, and panics. On a dense graph a search for
groups can take very long, so both searches accept `max_steps`, and fail if they reach it. A step
tries adding one course to a group.

A gap is the difference between two slots' numbers. To make a night count as a longer gap, leave some
numbers unused between the days.

demo/main.stet improves a timetable for a made-up university: `stet run demo/main.stet`.

## Seats, closed slots and permitted slots
A period may have any of these three conditions. Import `Conditions`, `Permit` and `Seats`, and go on
from the example above:

```stet
conditions = Conditions {
  // Each head over a slot's seats costs 100. An overfull timetable isn't refused.
  seats: Seats { per_slot: [1, 2, 0, 1, 1], penalty: 100 },
  // No exam may take slot 2, though it still counts in gaps.
  closed: [2],
  // Course 3 is pinned. A course that has several lists must meet them all.
  permitted: [Permit { course: 3, slots: [3] }],
}

start = graph.starting_slots(period, conditions)  // [0, 0, 0, 3]
var seated = Timetable.new_under(graph, period, conditions, start)
Console.print("{seated.score}")  // 4500
best = seated.best_slot(1)  // Slot 1, at a price of -3170
seated.move_exam(1, best.slot)
for each in seated.overfull_slots() {
  Console.print("slot {each.slot} is over by {each.heads_over}")  // slot 0 is over by 3
}
```

Pricing or making a move to a slot that the exam may not take is the caller's bug, and panics, so ask
`may_take` first. Conditions that don't fit the period or leave a course nowhere to go, and a timetable
that breaks them, are refused with a `BadConditions`. Penalties that could overflow a score, the seat
penalty among them, are refused with a `BadTimetable`.

## Swaps
Once the slots are nearly full, an exam can often get into a better one only if another comes out. A
swap's price isn't the sum of its two moves' prices, so it has calls of its own:

```stet
var full = Timetable.new(graph, period, [0, 0, 1, 3])
Console.print("{full.price_swap(1, 2)}")  // -990
if full.best_partner(3) is some(partner) {  // Course 0, at a price of -2000
  full.swap_exams(3, partner.course)
}

Console.print("{full.slots()} scores {full.score}")  // [3, 0, 1, 0] scores 20
```

If courses have permitted slots, ask `may_swap` before you price or make a swap, since one that isn't
allowed panics, as a move does. A best partner is always allowed. So is a swap of an exam with itself
or with another in its slot, which is priced 0 and changes nothing.

## Limits
- **There can be at most 2^32 - 1 each of courses, enrollments, links and slots.** More are refused.
- **A few hundred courses can be enough to stall a search.** One rule settles a school with option
  blocks: if courses split into blocks with no clash inside any, no group has more courses than there
  are blocks. With 12 blocks of 50 courses and 3,000 students, finding a largest group takes 0.2 s,
  and so does listing those of 13 or more. The rule only settles a search if the courses fit in as
  many blocks as a largest group has courses, and if its one greedy try finds those blocks. That's
  less likely with many small blocks: with 24 blocks of 15 courses and 400 students, each search ran
  for a minute without finishing. If 30 of the first school's students take two courses in a block,
  its searches take up to 5 s. Pass `max_steps` if you can't wait.
- **`max_steps` doesn't count a search's setup.** With 5,000 courses and half their pairs linked, that
  takes 4 s, and it grows with the cube of the courses.
- **A `Timetable` that's too large for memory isn't refused.** It takes 2 bytes for each course and
  slot, so 5,000 courses in 30 million slots end the program. A full score takes no memory for unused
  slots, unless seats are given.
- **Gaps in the course numbers may cost time and room.** If every number is a multiple of 32, the
  lists take 2.5 times the room, and `Graph.new` is over 40 times slower.

## How it works
The courses are ordered by repeatedly removing a least connected one, and each link is stored only
with the earlier of its two courses. In the demo, the introductory course clashes with 387 others and
stores 7 links. A graph takes about 4 bytes for each link and 60 for each course. A link takes 8 if
there are over 65,536 courses, or two with over 65,535 students.

- **A lookup** goes to the earlier course, whose list is a perfect hash table, and reads one cell of
  it (core/links.stet).
- **A price** needs the links at both ends of a course. A `Timetable` sums up those that earlier
  courses store in a table of 2 bytes for each course and slot, so it only walks the course's own
  short list (timetables.stet). Prices and scores take 16 links at a time if links take 4 bytes, no
  penalty is above 32,767 and no gap above 7 has one (core/window.stet). Otherwise they take one at
  a time, and a price reads a load for every slot that's within a penalty's reach of the exam's old
  slot or its new one.
- **Conditions** add a few reads to a price. With seats, a `Timetable` keeps each slot's headcount
  (core/seating.stet), and without them `headcount` visits every course. With closed or permitted
  slots, it keeps a byte for each slot, and as much again for each course that has a list
  (core/choices.stet).
- **A best slot** comes from pricing each slot that the exam may take. If prices take one link at a
  time, and those slots are over twice as many as its links and loads, it adds each link's and load's
  cost to a whole run of slots instead (core/penalties.stet). A run takes up to 8 bytes for each
  penalty, or 32 KB if that's more.
- **A swap's price** is its two moves' prices, corrected for the students that the two courses share,
  with the seats of both slots counted together (swaps.stet). A swap is made as two moves.
  `best_partner` prices a swap with every course, since one that shares no student can be the best.
- **A search** takes each course's later neighbors in turn, as a matrix of bits
  (core/neighborhood.stet). If it spends long on one course, it splits those neighbors into blocks
  (core/blocks.stet). While it runs, `each_group` also holds a reversed list of the links that could
  extend a large enough group.
- **Building, scoring and searching** use several cores on a large graph, with the same answers as on
  one. `visit` always runs on the caller's thread. While it runs, `Graph.new` holds each link at both
  ends.

These times are from four cores of a Xeon server with AVX-512, with 40 slots, and vary there by up to
2x. To get your own, run `stet build bench/main.stet -o tmp/bench && tmp/bench`.

| | 5,000 courses, 60,000 students | 100,000 courses, 1,000,000 students |
|-|-:|-:|
| Links, and the longest list | 243,783 and 62 | 4,301,969 and 55 |
| `Graph.new` | 17 ms | 0.5 s |
| `shared`, for any pair (and from a Map of pairs) | 7 ns (19) | 36 ns (38) |
| `shared`, for a linked pair (and from a Map of pairs) | 8 ns (30) | 38 ns (66) |
| `score` | under 0.1 ms | 3 ms |
| `price_move` | 45 ns | 400 ns |
| `move_exam` | 190 ns | 800 ns |
| `price_swap` | 70 ns | 630 ns |
| `swap_exams` | 230 ns | 860 ns |
| `best_partner` | 0.3 ms | 14 ms |
| `largest_group` | 3 ms | 0.25 s |

bench/terms.stet is a registrar's work for ten terms of the smaller size. The package's part of it
takes 2.1 s, and the whole program peaks at 16 MB.

### How a price's time grows
These are for 5,000 courses and random moves, on four cores of an AMD EPYC server with AVX-512. To get
your own, run `stet build bench/prices.stet -o tmp/prices && tmp/prices`.

| Slots | Penalties | `price_move` | With all three conditions | `best_slot` | `best_partner` | `score` |
|-:|-:|-:|-:|-:|-:|-:|
| 63 | 6 | 38 ns | 44 ns | 1.4 µs | 0.25 ms | 0.04 ms |
| 63 | 9 | 83 ns | 90 ns | 4 µs | 0.7 ms | 0.07 ms |
| 1,344 | 6 | 40 to 110 ns | 65 to 140 ns | 31 µs | 0.3 to 1 ms | 0.04 ms |
| 1,344 | 192 | 180 ns | 280 ns | 9 µs | 1.4 ms | 0.07 ms |
| 20,160 | 6 | 150 ns | | 450 µs | 1 ms | 0.04 ms |
| 20,160 | 192 | 740 ns | | 45 µs | 4.4 ms | 0.3 ms |
| 20,160 | 2,880 | 3,100 ns | | 125 µs | 20 ms | 0.3 ms |
| 20,160 | 10,080 | 5,900 ns | | 265 µs | 43 ms | 0.2 ms |

- **Penalties.** A price takes about twice as long once a gap above 7 has a penalty. From there its
  time keeps rising with the length of the list, by 0.5 to 1 ns for each penalty, until the list spans
  the period. So do the times of a move, a swap and `best_partner`, but not a full score's.
- **Slots.** More slots make the table of loads larger, and a price is about four times slower once
  that's far too large for the processor's cache.
- **Conditions** add some nanoseconds to a price, and not a fixed share of it. In 63 slots, all three
  added 6 ns here, and 25 ns for another set of conditions. Another machine took 94 to 116 ns with
  them and 30 to 63 without, so allow for two or three times as long. Lists cost more as the slots
  grow, since each has a byte for every slot: 100 ns more in 1,344 slots.
- **A best slot** under a long list of penalties takes time for each penalty and each course that the
  exam clashes with, and a little for each slot. With 2,880 penalties, a pass over all 5,000 courses
  takes under a second, though the introductory course takes 4 ms by itself. An exam with few slots to
  choose from takes a price's time for each.

## What's proved and what's tested
Proved, for calls that return (`stet prove --list-claims` has the exact words):
- **The shared count is exact.** It's the number of different students who are in both courses, and
  the same whichever is named first.
- **Each link is stored once,** with whichever of its courses comes first in `order()`.
  `stored_links` gives just a course's own links, `link_count` counts them all, and `degeneracy` is
  the most that any course stores.
- **A score is each link's students times the penalty for its gap,** added up, plus the seat
  penalty for each head over a slot's seats. A `Timetable`'s running score is always that full score,
  and its headcounts and overfull slots are exact.
- **A move's or a swap's price is the difference between the two full scores,** with or without
  seats. A swap's price is the same whichever course is named first.
- **A move or a swap changes just the exams that it names,** and puts them where it was asked to.
  Making a swap twice gives back the timetable and the score.
- **No exam is ever in a slot that it may not take,** in any timetable that's scored under conditions,
  made or changed. `may_take` is true just for an open slot that's on all of the course's lists, and
  `may_swap` just when each exam may take the other's slot. A starting timetable has each exam in the
  lowest slot that it may take.
- **An exam's best slot is the cheapest that it may take,** at the price given. A tie goes to the slot
  it's in, and else to the lowest.
- **An exam's best partner gives the allowed swap that lowers the score most,** at the price given. A
  tie goes to the lowest course. There's none just when no allowed swap lowers the score.
- **Every pair in a reported group shares a student,** and its courses are in rising order, even if
  the search runs out of steps. For `each_group`, the proof covers only the `visit` functions in this
  project's own programs, none of which fails.
- **Enrollments are refused just when they should be, for up to 92,682 courses:** if one names an
  unknown course, or there are over 2^32 - 1 of them.
- **A timetable is refused just when it should be:** if it doesn't give each course a slot of the
  period, has too many slots, passes NOTES.md's limit on penalties, or breaks its conditions, or if those
  don't fit the graph and period. A starting timetable is refused just if the conditions don't fit, a
  course has nowhere to go, or there are too many slots. If a failure names a course as having nowhere
  to go, or as in a slot that it may not take, that's the lowest such course.

Only tested, by examples or against a plain model on generated schools:
- Each course removed is a least connected one, which is what keeps a giant course's list short. The
  order doesn't depend on that of the rows.
- The largest group is a largest one, and `each_group` lists every group that it should and no other,
  once each. A search that found nothing would still meet the proof. Of the rule for blocks, it's
  proved that no group in a search's matrix of links has more courses than the split has blocks. That
  the matrix has every link, and that the searches use the count rightly, are only tested.
- A search fails if it reaches its `max_steps`, at the same point on any number of cores.
- With over 92,682 courses, valid enrollments are refused only if they make over 2^32 - 1 links.
- Which failure a refusal gives, and which comes first if there are several faults.

test/full_size.stet also checks every count, the order, shuffled rows, a million moves and every
group of 15 or more at 5,000 courses, on real threads. It seats that university in 41 slots too, and
improves a timetable for it by swaps. No time is proved. test/time_limits.stet puts limits on the
searches in schools with option blocks, and on best slots under long lists of penalties.

Checked at run time, with a panic if they fail:
- The order has each course once, on every call of `Graph.new`.
- A move or a swap is allowed, on every call that prices or makes one. The proof that no exam is in a
  slot that it may not take relies on this.
- Indexes and sums that the compiler can't show to be safe. `stet add` says how many those are. The
  package isn't proved never to panic.
