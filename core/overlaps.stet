// Counts the students that each course shares with each other one. Which end of a link is earlier
// isn't known yet, so this has every link at both ends. It only lasts while a graph is being built.

import parallel
import ./cells { Cells, Link, max_narrow }
import ./roster { BadEnrollments, Roster, max_count }
import ./shares { Shares }

pub type Overlaps { shares: Shares, parts: List<Part> }

// The lists of one share of the courses. Each ends where the next one starts.
type Part { starts: List<Size>, cells: Cells }

pub fn Overlaps.new(roster: Roster) -> Overlaps fails BadEnrollments {
  // Too many links have to be refused before any memory is spent on them.
  pair_count = roster.exam_pair_count()
  if pair_count > max_count and has_more_links(roster, max_count) { fail :too_many_links }

  course_count = roster.course_count()
  is_narrow = fits_narrow(roster)
  shares = Shares.new(course_count, pair_count, most: 16)
  parts = parallel.filled_by(shares.count, share => {
    var tally = Tally.new(course_count), links = List<Link>()
    var part = Part { starts: [0], cells: Cells.new(is_narrow) }
    for course in shares.start(share)..shares.start(share + 1) {
      tally.find_links(roster, course, edit links)
      part.cells.extend(links)
      part.starts.push(part.cells.count())
    }

    part
  })

  Overlaps { shares, parts }
}

fn has_more_links(roster: Roster, limit: Int) -> Bool {
  var tally = Tally.new(roster.course_count()), links = List<Link>(), end_count = 0
  for course in 0..roster.course_count() {
    tally.find_links(roster, course, edit links)
    end_count += links.size
    if end_count > 2 * limit { return true }
  }

  false
}

// Two courses can't share more students than the smaller has, so one giant course does no harm.
fn fits_narrow(roster: Roster) -> Bool {
  var giant_count = 0
  for course in 0..roster.course_count() {
    if roster.students_in(course).size > max_narrow { giant_count += 1 }
  }

  roster.course_count() <= max_narrow + 1 and giant_count <= 1
}

pub fn Overlaps.is_narrow(self) -> Bool { @parts[0].cells.is_narrow }

pub fn Overlaps.link_count(self) -> Int { @parts.sum(part => part.cells.count()) / 2 }

// The number of links that a course has.
pub fn Overlaps.degree(self, course: Int) -> u32 {
  (share, at) = @shares.locate(course)
  u32(@parts[share].starts[at + 1] - @parts[share].starts[at])
}

// Replaces links with those of a course's links whose far ends pass a test.
pub inline fn Overlaps.select(self, course: Int, edit links: List<Link>, keep: fn(u32) -> Bool) {
  (share, at) = @shares.locate(course)
  part = @parts[share]
  links.grow_to(part.starts[at + 1] - part.starts[at], Link { course: 0, students: 0 })

  // Which ones pass is hard to predict, so each is written and only then kept.
  var count = 0
  part.cells.each(part.starts[at], part.starts[at + 1], link => {
    links[count] = link
    count += Int(keep(link.course))
  })

  links.truncate(count)
}

// Scratch space for counting one course's overlaps. Between calls, every count is 0.
type Tally { counts: List<u32>, seen: List<u32> }

fn Tally.new(course_count: Size) -> Tally {
  Tally { counts: List.filled(course_count, u32(0)), seen: List.filled(course_count + 1, u32(0)) }
}

// Replaces links with a course's links. Their order depends only on who takes what.
fn Tally.find_links(edit self, roster: Roster, course: Int, edit links: List<Link>) {
  // Starting its own count above 0 keeps the course from being seen.
  @counts[course] = 1
  seen_count = count_courses(roster, roster.students_in(course), edit @counts, edit @seen)
  @counts[course] = 0
  links.clear()
  for other in @seen[..seen_count] {
    links.push(Link { course: other, students: replace(edit @counts[other], 0) })
  }
}

// Counts the students' courses, lists each whose count was 0, and returns how many those are.
fn count_courses(roster: Roster, students: [u32], edit counts: [u32], edit seen: [u32]) -> Int {
  var seen_count = 0
  for at, student in students {
    if at + 16 < students.size { roster.prefetch(students[at + 8], students[at + 16]) }
    for course in reverse roster.courses_of(student) {
      // Whether a course is new is hard to predict, so it's always written and only then kept.
      seen[seen_count] = course
      seen_count += Int(counts[course] == 0)
      counts[course] += 1
    }
  }

  seen_count
}
