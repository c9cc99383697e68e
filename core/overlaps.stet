// Counts the students that each course shares with each other one. Which end of a link is earlier
// isn't known yet, so this has every link at both ends. It only lasts while a graph is being built.

import parallel
import ./cells { Cells, Link, max_narrow }
import ./enrollment { Enrollment, students_in_both }
import ./roster { BadEnrollments, Roster, max_count }
import ./shares { Shares }

pub type Overlaps {
  shares: Shares,
  parts: List<Part>,
  pub readonly rows: ProofOnly<List<Enrollment>>,
} where parts.size == shares.count and shares.item_count <= max_count
  claim every share, part in @parts {
    part.covers(@shares.bound(share), @shares.bound(share + 1), @rows, @shares.item_count)
  }

// The list has one link to each other course that shares a student with this one, and no more.
pub spec fn are_links_of(
  links: [Link],
  course: Int,
  rows: [Enrollment],
  course_count: Int,
) -> Bool {
  opaque

  links.all_distinct(link => link.course)
    and (every link in links {
      link.course < course_count
        and link.course != course
        and 0 < link.students == students_in_both(rows, course, link.course)
    })
    and every other in 0..course_count {
      other == course
        or students_in_both(rows, course, other) == 0
        or any link in links { link.course == other }
    }
}

// The lists of one share of the courses. Each ends where the next one starts.
type Part {
  starts: List<Size> = [0],
  cells: Cells,
  lists: ProofOnly<List<List<Link>>> = proof_only([]),
}
  claim @starts.size == @lists.size + 1 and @starts[@lists.size] == @cells.count()
  claim every at, list in @lists {
    @starts[at] <= @starts[at + 1] <= @cells.count()
      and list == @cells.links()[@starts[at]..@starts[at + 1]]
  }

spec fn Part.covers(self, start: Int, end: Int, rows: [Enrollment], course_count: Int) -> Bool {
  @lists.size == end - start
    and every at, list in @lists { are_links_of(list, start + at, rows, course_count) }
}

fn Part.push(edit self, links: [Link]) {
  claim @lists == old @lists + [links]

  @cells.extend(links)
  @starts.push(@cells.count())
  @lists = proof_only(@lists + [links])
}

// Fills an empty part with the lists of the courses from start up to end.
fn Part.fill(edit self, roster: Roster, start: Size, end: Size) {
  proved require @lists.is_empty() and start <= end <= roster.course_count()
  claim @covers(start, end, roster.rows, roster.course_count())

  var tally = Tally.new(roster.course_count()), links = List<Link>()
  for course in start..end {
    tally.find_links(roster, course, edit links)
    @push(links)
  }
}

pub fn Overlaps.new(roster: Roster) -> Overlaps fails BadEnrollments {
  claim if succeeds {
    result.course_count() == roster.course_count() and result.rows == roster.rows
  }

  claim succeeds or (fails :too_many_links and could_pass(roster.course_count(), max_count))

  course_count = roster.course_count()
  shares = Shares.new(course_count, roster.enrollment_count(), most: 16)
  end_counts = count_link_ends(roster, shares, max_count)

  // The room is made here, because a thread that allocates memory keeps it after it's freed.
  is_narrow = fits_narrow(roster)
  var parts =
    List.filled_by(shares.count, share => Part { cells: Cells.new(is_narrow, end_counts[share]) })
  parts.parallel_each((share, edit part) => {
    invariant every done in 0..share {
      parts[done].covers(shares.bound(done), shares.bound(done + 1), roster.rows, course_count)
    }

    part.fill(roster, shares.start(share), shares.start(share + 1))
  })

  Overlaps { shares, parts, rows: roster.rows }
}

// Whether there are more pairs of courses than a limit on links.
pub spec fn could_pass(course_count: Int, max_links: Int) -> Bool {
  course_count * (course_count - 1) > 2 * max_links
}

// For each share, its courses' numbers of links, added up.
fn count_link_ends(roster: Roster, shares: Shares, max_links: u32) -> List<Int>
    fails BadEnrollments {
  proved require shares.item_count == roster.course_count()
  claim succeeds or (fails :too_many_links and could_pass(roster.course_count(), max_links))

  end_counts =
    parallel.filled_by(shares.count, share => count_share(roster, shares, share, max_links))
  var total = 0
  for share, count in end_counts {
    invariant total <= shares.bound(share) * (roster.course_count() - 1)

    total += count
  }

  if total > 2 * Int(max_links) { fail :too_many_links }
  end_counts
}

// One share's part of that. It stops counting once that alone is past the limit.
fn count_share(roster: Roster, shares: Shares, share: Int, max_links: u32) -> Int {
  spec others = roster.course_count() - 1

  proved require shares.item_count == roster.course_count()
  claim result <= shares.bound(share + 1) * others - shares.bound(share) * others

  // This has the last course that was linked to each one, plus 1.
  var marks = List.filled(roster.course_count(), u32(0)), end_count = 0
  for course in shares.start(share)..shares.start(share + 1) {
    invariant end_count <= course * others - shares.bound(share) * others

    end_count += count_links(roster, course, edit marks)
    if end_count > 2 * Int(max_links) { break }
  }

  end_count
}

// Marks the courses that one course is linked to, and counts them.
inline fn count_links(roster: Roster, course: Size, edit marks: [u32]) -> Int {
  claim 0 <= result < marks.size

  mark = u32(course + 1)
  marks[course] = mark
  var count = 0
  roster.each_student_in(course, (_, courses) => {
    invariant 0 <= count < marks.count(each => each == mark)

    for other in courses {
      invariant 0 <= count < marks.count(each => each == mark)

      count += Int(replace(edit marks[other], mark) != mark)
    }
  })

  count
}

// Two courses can't share more students than the smaller has, so one giant course does no harm.
fn fits_narrow(roster: Roster) -> Bool {
  var giant_count = 0
  for course in 0..roster.course_count() {
    if roster.class_size(course) > max_narrow { giant_count += 1 }
  }

  roster.course_count() <= max_narrow + 1 and giant_count <= 1
}

pub fn Overlaps.is_narrow(self) -> Bool { @parts[0].cells.is_narrow }

pub fn Overlaps.course_count(self) -> Size { @shares.item_count }

// All of a course's links.
pub spec fn Overlaps.list(self, course: Size) -> List<Link> {
  opaque

  require course < @course_count()
  claim are_links_of(result, course, @rows, @course_count())

  (share, at) = @shares.locate(course)
  @parts[share].lists[at]
}

// Which part has a course's list, and where in its cells.
data Place { share: Size, start: Size, end: Size }

inline fn Overlaps.place_of(self, course: Size) -> Place {
  require course < @course_count()
  claim result.share < @parts.size
  claim result.start <= result.end <= @parts[result.share].cells.count()
  claim @list(course) == @parts[result.share].cells.links()[result.start..result.end]

  (share, at) = @shares.locate(course)
  Place { share, end: @parts[share].starts[at + 1], start: @parts[share].starts[at] }
}

// The number of links that a course has.
pub fn Overlaps.degree(self, course: Size) -> u32 {
  require course < @course_count()
  claim result == @list(course).size

  place = @place_of(course)
  u32(place.end - place.start)
}

// Those of the links whose far ends have at least some rank.
pub spec fn ranked_from(links: [Link], ranks: [u32], first: Int) -> List<Link> {
  links.filter(link => ranks.get(link.course) is some(rank) and rank >= first)
}

// Replaces links with those of a course's links whose far ends have a rank of at least first.
pub fn Overlaps.select(self, course: Size, ranks: [u32], first: Int, edit links: List<Link>) {
  require course < @course_count()
  claim links == ranked_from(@list(course), ranks, first)

  Place { share, start, end } = @place_of(course)
  links.grow_to(end - start, Link { course: 0, students: 0 })

  // Which ones pass is hard to predict, so each is written and only then kept.
  var count = 0
  @parts[share].cells.each(start, end, (at, link) => {
    invariant links[..count] == ranked_from(@list(course)[..at], ranks, first)

    links[count] = link
    count += Int(ranks[link.course] >= first)
  })

  links.truncate(count)
}

// Scratch space for counting one course's overlaps.
type Tally { counts: List<u32>, seen: List<u32> }
  claim every count in @counts { count == 0 }

fn Tally.new(course_count: Size) -> Tally {
  Tally { counts: List.filled(course_count, u32(0)), seen: List.filled(course_count + 1, u32(0)) }
}

// Replaces links with a course's links. Their order depends only on who takes what.
fn Tally.find_links(edit self, roster: Roster, course: Size, edit links: List<Link>) {
  proved require course < roster.course_count() and @counts.size == roster.course_count()
  claim are_links_of(links, course, roster.rows, roster.course_count())
  claim @counts.size == old @counts.size

  // Starting its own count above 0 keeps the course from being seen.
  @counts[course] = 1
  seen_count = roster.count_shared(course, edit @counts, edit @seen)
  @counts[course] = 0
  spec counted = @counts
  links.clear()
  seen = @seen[..seen_count]
  for at, other in seen {
    invariant links.size == at
    invariant every k, link in links {
      link.course == seen[k] and link.students == counted[seen[k]]
    }

    invariant every k in at..seen.size { @counts[seen[k]] == counted[seen[k]] }
    invariant every each, count in @counts { count <= counted[each] }

    links.push(Link { course: other, students: replace(edit @counts[other], 0) })
  }
}
