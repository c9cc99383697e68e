// Counts the students that each course shares with each other one. Which end of a link is earlier
// isn't known yet, so this has every link at both ends. It only lasts while a graph is being built.

import parallel
import ./cells { Cells, Link, max_narrow }
import ./roster { BadEnrollments, Roster, max_count }
import ./shares { Shares }

pub type Overlaps { shares: Shares, parts: List<Part> }

// The lists of one share of the courses. Each ends where the next one starts.
type Part { starts: List<Size>, cells: Cells }

pub fn Overlaps.new(roster: Roster) -> Overlaps fails BadEnrollments {
  course_count = roster.course_count()
  shares = Shares.new(course_count, roster.enrollment_count(), most: 16)
  end_counts = count_link_ends(roster, shares, max_count)

  // The room is made here, because a thread that allocates memory keeps it after it's freed.
  is_narrow = fits_narrow(roster)
  var parts = end_counts.map(count => Part { starts: [0], cells: Cells.new(is_narrow, count) })
  parts.parallel_each((share, edit part) => {
    var tally = Tally.new(course_count), links = List<Link>()
    for course in shares.start(share)..shares.start(share + 1) {
      tally.find_links(roster, course, edit links)
      part.cells.extend(links)
      part.starts.push(part.cells.count())
    }
  })

  Overlaps { shares, parts }
}

// For each share, its courses' numbers of links, added up.
fn count_link_ends(roster: Roster, shares: Shares, max_links: Int) -> List<Int>
    fails BadEnrollments {
  end_counts = parallel.filled_by(shares.count, share => {
    // This has the last course that was linked to each one, plus 1.
    var marks = List.filled(roster.course_count(), u32(0)), end_count = 0
    for course in shares.start(share)..shares.start(share + 1) {
      mark = u32(course + 1)
      marks[course] = mark
      roster.each_course_taken_with(course, other => {
        end_count += Int(replace(edit marks[other], mark) != mark)
      })

      if end_count > 2 * max_links { fail BadEnrollments.too_many_links }
    }

    end_count
  })

  if end_counts.sum() > 2 * max_links { fail :too_many_links }
  end_counts
}

// Two courses can't share more students than the smaller has, so one giant course does no harm.
fn fits_narrow(roster: Roster) -> Bool {
  var giant_count = 0
  for course in 0..roster.course_count() {
    if roster.students_in(course).size > max_narrow { giant_count += 1 }
  }

  roster.course_count() <= max_narrow + 1 and giant_count <= 1
}

pub fn Overlaps.is_narrow(self) -> Bool { @parts[0].cells.is_narrow }

// The number of links that a course has.
pub fn Overlaps.degree(self, course: Int) -> u32 {
  (share, at) = @shares.locate(course)
  u32(@parts[share].starts[at + 1] - @parts[share].starts[at])
}

// Replaces links with those of a course's links whose far ends pass a test.
pub inline fn Overlaps.select(self, course: Int, edit links: List<Link>, keep: fn(u32) -> Bool) {
  (share, at) = @shares.locate(course)
  part = @parts[share]
  links.grow_to(part.starts[at + 1] - part.starts[at], Link { course: 0, students: 0 })

  // Which ones pass is hard to predict, so each is written and only then kept.
  var count = 0
  part.cells.each(part.starts[at], part.starts[at + 1], (_, link) => {
    links[count] = link
    count += Int(keep(link.course))
  })

  links.truncate(count)
}

// Scratch space for counting one course's overlaps. Between calls, every count is 0.
type Tally { counts: List<u32>, seen: List<u32> }

fn Tally.new(course_count: Size) -> Tally {
  Tally { counts: List.filled(course_count, u32(0)), seen: List.filled(course_count + 1, u32(0)) }
}

// Replaces links with a course's links. Their order depends only on who takes what.
fn Tally.find_links(edit self, roster: Roster, course: Int, edit links: List<Link>) {
  // Starting its own count above 0 keeps the course from being seen.
  @counts[course] = 1
  seen_count = count_courses(roster, course, edit @counts, edit @seen)
  @counts[course] = 0
  links.clear()
  for other in @seen[..seen_count] {
    links.push(Link { course: other, students: replace(edit @counts[other], 0) })
  }
}

// Counts the courses that a course's students take. It lists each whose count was 0, and returns
// how many those are.
fn count_courses(roster: Roster, course: Int, edit counts: [u32], edit seen: [u32]) -> Int {
  var seen_count = 0
  roster.each_course_taken_with(course, other => {
    // Whether a course is new is hard to predict, so it's always written and only then kept.
    seen[seen_count] = other
    seen_count += Int(counts[other] == 0)
    counts[other] += 1
  })

  seen_count
}
