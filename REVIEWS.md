# Reviews

## 2027-01-09, after swaps were added
**No bug found.**

### What I tried
All of it went through a separate program that imports the package.
- **About 2,400 generated schools, against a model in Python:** counts, order, stored links, both
  searches, scores, moves, swaps, best slots, best partners and headcounts, with and without
  conditions. They went to either side of 65,535 students and 65,536 courses, and had groups of 63 to
  257, the most extreme student numbers, penalties up to 2^32 - 1 and many ties. Searches were also
  cut short by `max_steps`, and by a `visit` that fails.
- **Each of those again** on one core, with its rows shuffled and repeated, which changed no answer.
  Another 234 ran under Valgrind, which has no AVX-512.
- **The edges:** no courses, no slots, 2^32 - 1 slots, several faults at once, a listing inside a
  listing, and README.md's examples. With 4,299 students in all of 1,000 courses and the largest
  penalty, scores near 2^63 were exact. One more student was refused.
- **Times:** one course linked to 2 million others, placeholder students who take up to 4,000 courses,
  and a group of 1,000 hidden outside the densest part. The slowest search took 5.5 s. At 5,000
  courses, the giant course's swap was priced in the time of 3 or 4 of its moves.

I didn't run a swap of two classes that share a billion students, for lack of memory.

### Known gaps that could hurt a user
Each behaves as NOTES.md says. The first is for the owner to decide:
- **A swap that isn't allowed panics, even if it's only priced.** With course 0 pinned to slot 0 and
  the timetable [0, 1], `price_swap(0, 1)` ends the program. So a loop that prices swaps without
  asking `may_swap` works until someone pins an exam.

The owner has already accepted these:
- **A `Timetable` that's too large isn't refused.** 5,000 courses in 30 million slots ended the
  program, out of memory.
- **`max_steps` doesn't count setup.** With 5,000 courses and half their pairs linked, listing the
  groups of 400 or more took 5 s with `max_steps` of 0.
- **Gaps in course numbers cost time.** With every number a multiple of 32, `Graph.new` took 0.76 s
  for 5,000 courses, against 0.02 s, and 8 s for 100,000.
