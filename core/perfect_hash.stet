// Gives each link of a list a cell of its own, so that a lookup reads just one cell.
//
// The links are hashed into buckets of one or two, and each bucket has a byte called its pilot,
// which is chosen so that the bucket's links hash to free cells (Pibiri and Trani, 2021).

import ./cells { Link, lane_count }

// A table of up to this many cells is short. It has a fixed number of pilots and a very cheap hash.
pub const max_short_size = 96
pub const short_pilot_count = 32

pub inline fn short_bucket(course: Int) -> Int { course & (short_pilot_count - 1) }

// Without the 1, no pilot could move course 0.
pub inline fn short_cell(course: u32, pilot: u8, size: u32) -> Int {
  scaled((course +% 1) *% 0x1e37_79b1 *% u32(pilot), size)
}

// A long table has a pilot for every two cells. Its hash mixes thoroughly, so it also takes the
// few lists that defeat the cheap one.
fn long_pilot_count(size: u32) -> u32 { size / 2 }

pub inline fn long_bucket(course: u32, size: u32) -> Int {
  scaled(mixed(course, 0), long_pilot_count(size))
}

pub inline fn long_cell(course: u32, pilot: u8, size: u32) -> Int {
  scaled(mixed(course, pilot), size)
}

inline fn mixed(course: u32, pilot: u8) -> u32 {
  product = (u64(course) | (u64(pilot) << 32)) *% 0x9e37_79b9_7f4a_7c15
  u32(((product ^ (product >> 32)) *% 0xd6e8_feb8_6659_fd93) >> 32)
}

// Maps a hash evenly to a number below the limit.
inline fn scaled(hash: u32, limit: u32) -> Int { Int((u64(hash) * u64(limit)) >> 32) }

// Lays out one list at a time.
pub type Table {
  // A cell that holds no link names the list's own course, and has no students.
  pub readonly cells: List<Link> = [],
  pub readonly pilots: List<u8> = [],
  // The rest is scratch space. A bucket's links are chained together, as are the buckets of each
  // size.
  buckets: List<Bucket> = [],
  next_links: List<u32> = [],
  last_of_size: List<u32> = [],
  // The links of the bucket that's being placed.
  placing: List<Link> = [],
  // For each cell, the last attempt that wanted it.
  wanted_by: List<Int> = [],
}

data Bucket { size: u32 = 0, last_link: u32 = 0, next: u32 = 0 }

const no_bucket: u32 = 0xffff_ffff

// A cell that has its link counts as wanted by every attempt.
const taken = Int.max_value()

// A few more cells than a list of this many links takes on average.
pub fn likely_size(link_count: Int) -> Int { link_count + link_count / 16 + 1 }

pub fn Table.new() -> Table { Table {} }

// The links have to lead to different courses, none of them the owner, and each have a student.
pub fn Table.lay_out(edit self, owner: u32, links: [Link]) {
  // Even an empty list needs a cell, for lookups to read.
  var size = u32(links.size + links.size / 32 + 1)
  while not @try_size(owner, links, size) {
    // The last size that fits in a number of vectors is worth a try, as it's quicker to walk.
    grown = size + size / 32 + 1
    size = if size < max_short_size { min(grown, (size + 1).round_up(lane_count)) } else { grown }
  }
}

fn Table.try_size(edit self, owner: u32, links: [Link], size: u32) -> Bool {
  @cells.clear()
  @cells.grow_by(size, Link { course: owner, students: 0 })
  @wanted_by.clear()
  @wanted_by.grow_by(size, 0)
  if size <= max_short_size {
    @fill_buckets(links, short_pilot_count, course => short_bucket(course))
    @choose_pilots(links, (course, pilot) => short_cell(course, pilot, size))
  } else {
    @fill_buckets(links, long_pilot_count(size), course => long_bucket(course, size))
    @choose_pilots(links, (course, pilot) => long_cell(course, pilot, size))
  }
}

inline fn Table.fill_buckets(edit self, links: [Link], count: Int, bucket_of: fn(u32) -> Int) {
  @buckets.clear()
  @buckets.grow_by(count, Bucket {})
  @next_links.grow_to(links.size, 0)
  var largest: u32 = 0
  for at, link in links {
    edit bucket = @buckets[bucket_of(link.course)]
    @next_links[at] = replace(edit bucket.last_link, u32(at))
    bucket.size += 1
    largest = max(largest, bucket.size)
  }

  @last_of_size.clear()
  @last_of_size.grow_by(Int(largest) + 1, no_bucket)
  for at in 0..count {
    edit bucket = @buckets[at]
    bucket.next = replace(edit @last_of_size[bucket.size], u32(at))
  }
}

// The largest buckets go first, while there's the most room. Returns false if one doesn't fit.
inline fn Table.choose_pilots(edit self, links: [Link], cell_of: fn(u32, u8) -> Int) -> Bool {
  @pilots.clear()
  @pilots.grow_by(@buckets.size, 0)
  var first_attempt = 0
  @placing.grow_to(@last_of_size.size, Link { course: 0, students: 0 })
  for size in reverse 1..@last_of_size.size {
    edit placing = @placing[..size]
    var at = @last_of_size[size]
    while at != no_bucket {
      var next = @buckets[at].last_link
      for edit link in placing { link = links[replace(edit next, @next_links[next])] }

      pilot = find_pilot(placing, edit @wanted_by, first_attempt, cell_of) else return false
      first_attempt += pilot
      for link in placing {
        cell = cell_of(link.course, pilot)
        @cells[cell] = link
        @wanted_by[cell] = taken
      }

      @pilots[at] = pilot
      at = @buckets[at].next
    }
  }

  true
}

// A pilot that sends a bucket's links to different free cells. Each attempt has a number of its
// own, counted from first_attempt, so one that fails has nothing to undo.
inline fn find_pilot(
  bucket: [Link],
  edit wanted_by: [Int],
  first_attempt: Int,
  cell_of: fn(u32, u8) -> Int,
) -> u8? {
  if bucket is [only] {
    for pilot in 1..256 {
      if wanted_by[cell_of(only.course, u8(pilot))] != taken { return u8(pilot) }
    }

    return none
  }

  for pilot in 1..256 {
    attempt = first_attempt + pilot
    var clashes = 0
    for link in bucket {
      edit wanted = wanted_by[cell_of(link.course, u8(pilot))]
      clashes += Int(wanted >= attempt)
      wanted = max(wanted, attempt)
    }

    if clashes == 0 { return u8(pilot) }
  }

  none
}
