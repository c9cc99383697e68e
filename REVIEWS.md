# Reviews

## 2027-01-09, after swaps were added
**No bug found.**

### What I tried
All of it went through a separate program that imports the package.
- **About 2,400 generated schools, against a model in Python:** counts, order, stored links, both
  searches, scores, moves, swaps, best slots, best partners and headcounts, with and without
  conditions. They went to either side of 65,535 students and 65,536 courses, and had groups of 63 to
  257, the most extreme student numbers, penalties up to 2^32 - 1 and many ties. Searches were also
  cut short by `max_steps`, and by a `visit` that fails.
- **Each of those again** on one core, with its rows shuffled and repeated, which changed no answer.
  Another 234 ran under Valgrind, which has no AVX-512.
- **The edges:** no courses, no slots, 2^32 - 1 slots, several faults at once, a listing inside a
  listing, and README.md's examples. With 4,299 students in all of 1,000 courses and the largest
  penalty, scores near 2^63 were exact. One more student was refused.
- **Times:** one course linked to 2 million others, placeholder students who take up to 4,000 courses,
  and a group of 1,000 hidden outside the densest part. The slowest search took 5.5 s. At 5,000
  courses, the giant course's swap was priced in the time of 3 or 4 of its moves.

I didn't run a swap of two classes that share a billion students, for lack of memory.

### Known gaps that could hurt a user
Each behaves as NOTES.md says. The first is for the owner to decide:
- **A swap that isn't allowed panics, even if it's only priced.** With course 0 pinned to slot 0 and
  the timetable [0, 1], `price_swap(0, 1)` ends the program. So a loop that prices swaps without
  asking `may_swap` works until someone pins an exam.

The owner has already accepted these:
- **A `Timetable` that's too large isn't refused.** 5,000 courses in 30 million slots ended the
  program, out of memory.
- **`max_steps` doesn't count setup.** With 5,000 courses and half their pairs linked, listing the
  groups of 400 or more took 5 s with `max_steps` of 0.
- **Gaps in course numbers cost time.** With every number a multiple of 32, `Graph.new` took 0.76 s
  for 5,000 courses, against 0.02 s, and 8 s for 100,000.

## 2027-01-09, a second review
**No bug found.** I looked where the review above didn't, again from a separate program.

### What I tried
- **Graphs with published answers:** Hamming, Johnson, Paley, Keller and Moon-Moser graphs of up to
  1,024 courses, and all but the last again scattered among 70,000. Every search that finished
  found a largest group of the right size.
- **60 schools with overlapping groups of 190 to 420,** less a few links, against NetworkX's lists.
- **32 callers at once,** as threads and as tasks, with one graph or each with its own. Their moves,
  swaps and searches gave the same answers as one at a time, and a copied `Timetable` kept its score.
- **Work that's stopped partway** by `tasks.isolated`'s limit on time or on memory. The searches
  stopped promptly, and later calls gave their usual answers.
- **Other builds:** a release of the caller, with a `visit` that prints and fails, and JavaScript and
  WebAssembly builds. Those two matched the native one, with scores above 2^53 too.
- **"As before, and as fast":** both benchmarks give the answers that they gave before swaps were
  added, and price and make moves in about the same time.
- **Times on other shapes:** year groups, option blocks, a few very popular courses, 7-digit course
  numbers, one student in 10,000 courses, and up to 20,160 slots. I also tried `made_up`'s edges.

### Known gaps that could hurt a user
Both are for the owner to decide, as is the panic on a swap that isn't allowed, above.
- **`largest_group` can take minutes on a small school with option blocks.** README.md warns of
  dense graphs, but 600 courses can be enough. Take 12 blocks of 50 courses, and 3,000 students who
  each pick one course from every block. To make the picks, start x at 1, and for each student and
  each block b, set x to 48271x mod (2^31 - 1) and take course 50b + x mod 50.
  - The answer is 12, since no two courses in a block clash. A general coloring (DSATUR, in Python)
    shows in 3 s that no group is larger.
  - I stopped `largest_group()` after 7 minutes. With 12 blocks of 40 and 2,000 students it took 86 s.
  - With `max_steps` of 0, it failed in 3 ms, with a group of 12 in `largest_found`.
  - It takes courses that are about equally popular. When each block's first course was 2.7 times as
    popular as its last, the search took 0.1 s.
- **A long list of penalties slows every price.** README.md says that gaps above 7 make prices about
  three times slower, but there's no such bound. With a slot for each minute of two weeks (20,160)
  and penalties for two days (2,880), a price took 25 times as long as usual. `best_slot` took 23 ms,
  which comes to about 2 minutes for one pass over 5,000 courses. With quarter hours it took 0.13 ms.
