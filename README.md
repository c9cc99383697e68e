# clashes
A Stet package for timetabling exams. It builds a graph of the students that courses share, scores
timetables, prices the move of one exam, and finds groups of courses that all clash.

Add it to your program with `stet add DIR school/clashes`, where DIR is this folder.

```stet
import school/clashes { Enrollment, Graph, Period, Timetable }

fn main() {
  // Any number can stand for a student. Courses and slots are numbered from 0.
  rows = [(501, 0), (501, 1), (501, 2), (502, 0), (502, 1), (503, 2), (503, 3)]
  graph = Graph.new(4, rows.map(((student, course)) => Enrollment { student, course }))
  Console.print("{graph.shared(0, 1)}")  // 2

  // A student's two exams cost 1,000 in the same slot, and 10 in neighboring slots.
  period = Period { slot_count: 5, penalties: [1000, 10] }
  var timetable = Timetable.new(graph, period, [0, 0, 1, 3])
  Console.print("{timetable.score}")  // 2020
  Console.print("{timetable.price_move(1, 4)}")  // -2010
  timetable.move_exam(1, 4)
  Console.print("{timetable.score}")  // 10

  Console.print("{graph.largest_group()}")  // [0, 1, 2]
  graph.each_group(2, group => Console.print("{group}"))  // [2, 3] and [0, 1, 2]
}
```

| Call | What it does |
|-|-|
| `Graph.new(course_count, enrollments)` | Builds the graph. The rows may be in any order, and a repeated one counts once. |
| `graph.shared(a, b)` | Counts the students who take both courses. |
| `graph.order()`, `graph.stored_links(course)`, `graph.degeneracy` | Give the order of removal, the links that one course stores, and the longest such list's size. |
| `graph.score(period, slots)` | Adds up `penalties[gap]` for each pair of each student's exams. With `[1]`, that counts the clashes. |
| `Timetable.new(graph, period, slots)` | Makes a timetable that keeps its `score` up to date. `slots()` reads it back. |
| `timetable.price_move(course, to)` | Says how much a move would change the score. |
| `timetable.move_exam(course, to)` | Makes the move. |
| `graph.largest_group()` | Finds a largest group, in which each pair of courses shares a student. |
| `graph.each_group(min_size, visit)` | Visits each group of at least that size that no other course could join. |
| `made_up.enrollments(campus, seed)` | Makes up a university. Import it as `school/clashes/made_up`. |

Bad enrollments and timetables are refused with a failure that says what's wrong. Asking about a
course or a slot that doesn't exist is the caller's bug, and panics. On a dense graph a search for
groups can take very long, so both searches accept `max_steps`, and fail if they reach it. A step
tries adding one course to a group. Setting up isn't counted, and can take seconds on a dense graph.

demo/main.stet improves a timetable for a made-up university: `stet run demo/main.stet`.

## How it works
The courses are ordered by repeatedly removing a least connected one, and each link is stored only
with the earlier of its two courses. In the demo, the introductory course clashes with 387 others and
stores 7 links. A graph takes about 4 bytes for each link and 60 for each course. A link takes 8 if
there are over 65,536 courses, or two with over 65,535 students. Leaving course numbers unused can
take more room and time, so number the courses without gaps.

- **A lookup** goes to the earlier course, whose list is a perfect hash table, and reads one cell of
  it (core/links.stet).
- **A price** needs the links at both ends of a course. A `Timetable` sums up those that earlier
  courses store in a table of 2 bytes for each course and slot, so it only walks the course's own
  short list (timetables.stet). Prices and scores take 16 links at a time if links take 4 bytes, no
  penalty is above 32,767 and no gap above 7 has one (core/window.stet). Otherwise they take one at
  a time, and are about three times slower.
- **A search** takes each course's later neighbors in turn, as a matrix of bits
  (core/neighborhood.stet). While it runs, `each_group` also holds a reversed list of the links that
  could extend a large enough group.
- **Building, scoring and searching** use several cores on a large graph, with the same answers as on
  one. `visit` always runs on the caller's thread. While it runs, `Graph.new` holds each link at both
  ends.

These times are from four cores of a Xeon server with AVX-512, with 40 slots, and vary there by up to
2x. To get your own, run `stet build bench/main.stet -o tmp/bench && tmp/bench`.

| | 5,000 courses, 60,000 students | 100,000 courses, 1,000,000 students |
|-|-:|-:|
| Links, and the longest list | 243,783 and 62 | 4,301,969 and 55 |
| `Graph.new` | 17 ms | 0.5 s |
| `shared`, for any pair (and from a Map of pairs) | 7 ns (19) | 36 ns (38) |
| `shared`, for a linked pair (and from a Map of pairs) | 8 ns (30) | 38 ns (66) |
| `score` | under 0.1 ms | 3 ms |
| `price_move` | 45 ns | 400 ns |
| `move_exam` | 190 ns | 800 ns |
| `largest_group` | 3 ms | 0.25 s |

bench/terms.stet is a registrar's work for ten terms of the smaller size. The package's part of it
takes 2.1 s, and the whole program peaks at 16 MB.

## What's proved and what's tested
Proved, for calls that return (`stet prove --list-claims` has the exact words):
- **The shared count is exact.** It's the number of different students who are in both courses, and
  the same whichever is named first. Enrollments are refused only for an unknown course, or as too
  many. `too_many_links` never comes with 92,682 courses or fewer. With more, that it comes at just
  the right number of links is only tested.
- **Each link is stored once,** with its earlier course. A packed list has just the links that were
  put in it, and a lookup finds what a walk of the list would. `stored_links` gives just those links,
  `link_count` counts them all, and `degeneracy` is the longest list's size.
- **A move's price is the difference between the two full scores,** and a timetable's running score
  is always the full score. A move puts one exam where it was asked to, and leaves the rest alone.
- **A score is each link's students times the penalty for its gap,** added up. Scores and prices are
  the same 16 links at a time as singly.
- **A timetable is refused just when it should be:** if it doesn't give each course a slot of the
  period, or passes the limit on slots or on penalties that NOTES.md gives.
- **Every pair in a reported group shares a student,** and its courses are in rising order. That
  covers `largest_group`, even when it runs out of steps, and each list that `each_group` hands to
  `visit`. The proof tries only the `visit`s that this project's programs pass, none of which fails.

Only tested, against a plain model on generated schools (tests/):
- Each course removed is a least connected one, and the order doesn't depend on that of the rows.
- The largest group is a largest one, and `each_group` lists just the groups that it should, once
  each. An empty answer would meet the claims above.
- A search stops at just its `max_steps`, however many others run ahead of it.

test/full_size.stet also checks every count, the order, shuffled rows, a million moves and every
group of 15 or more at 5,000 courses, on real threads.

Checked at run time, with a panic if they fail:
- The order has each course once, on every call of `Graph.new`.
- Indexes and sums that the compiler can't show to be safe. `stet add` says how many those are. The
  package isn't proved never to panic.
