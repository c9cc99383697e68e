// Gives each link of a list a cell of its own, so that a lookup reads just one cell.
//
// The links are hashed into buckets of one or two, and each bucket has a byte called its pilot,
// which is chosen so that the bucket's links hash to free cells (Pibiri and Trani, 2021).

import ./buckets { Buckets, no_bucket }
import ./cells { Link, lane_count }

// A table of up to this many cells is short. It has a fixed number of pilots and a very cheap hash.
pub const max_short_size = 96
pub const short_pilot_count = 32

pub inline fn short_bucket(course: Int) -> Int { course & (short_pilot_count - 1) }

// Without the 1, no pilot could move course 0.
pub inline fn short_cell(course: u32, pilot: u8, size: u32) -> Int {
  scaled((course +% 1) *% 0x1e37_79b1 *% u32(pilot), size)
}

// A long table has a pilot for every two cells. Its hash mixes thoroughly, so it also takes the
// few lists that defeat the cheap one.
fn long_pilot_count(size: u32) -> u32 { size / 2 }

pub inline fn long_bucket(course: u32, size: u32) -> Int {
  scaled(mixed(course, 0), long_pilot_count(size))
}

pub inline fn long_cell(course: u32, pilot: u8, size: u32) -> Int {
  scaled(mixed(course, pilot), size)
}

inline fn mixed(course: u32, pilot: u8) -> u32 {
  product = (u64(course) | (u64(pilot) << 32)) *% 0x9e37_79b9_7f4a_7c15
  u32(((product ^ (product >> 32)) *% 0xd6e8_feb8_6659_fd93) >> 32)
}

// Maps a hash evenly to a number below the limit.
inline fn scaled(hash: u32, limit: u32) -> Int {
  claim 0 <= result and (result < limit or limit == 0)

  Int((u64(hash) * u64(limit)) >> 32)
}

pub fn pilot_count(size: u32) -> u32 {
  if size <= max_short_size { short_pilot_count } else { long_pilot_count(size) }
}

inline fn bucket_of(course: u32, size: u32) -> Int {
  claim result == bucket_for(course, size)

  if size <= max_short_size { short_bucket(course) } else { long_bucket(course, size) }
}

inline fn cell_of(course: u32, pilot: u8, size: u32) -> Int {
  claim result == cell_for(course, pilot, size)

  if size <= max_short_size {
    short_cell(course, pilot, size)
  } else {
    long_cell(course, pilot, size)
  }
}

// These two hide the hashes from proofs, which only need their ranges.
pub spec fn bucket_for(course: u32, size: u32) -> Int {
  opaque

  claim 0 <= result < pilot_count(size)

  if size <= max_short_size { short_bucket(course) } else { long_bucket(course, size) }
}

pub spec fn cell_for(course: u32, pilot: u8, size: u32) -> Int {
  opaque

  claim 0 <= result and (result < size or size == 0)

  if size <= max_short_size {
    short_cell(course, pilot, size)
  } else {
    long_cell(course, pilot, size)
  }
}

// The one cell that a lookup of this course reads.
pub spec fn home(course: u32, pilots: [u8], size: u32) -> Int {
  require pilots.size == pilot_count(size)

  cell_for(course, pilots[bucket_for(course, size)], size)
}

// Every link is in its home cell, and every other cell is a hole.
pub spec fn is_table_of(cells: [Link], pilots: [u8], owner: u32, links: [Link]) -> Bool {
  0 < cells.size <= u32.max_value()
    and has_no_strays(cells, pilots, u32(cells.size), owner, links)
    and every link in links {
      link == hole(owner) or cells[home(link.course, pilots, u32(cells.size))] == link
    }
}

spec fn has_no_strays(cells: [Link], pilots: [u8], size: u32, owner: u32, links: [Link]) -> Bool {
  pilots.size == pilot_count(size) and every at, cell in cells {
    cell == hole(owner) or (links.has(cell) and home(cell.course, pilots, size) == at)
  }
}

// A cell that holds no link names the list's own course, and has no students.
pub fn hole(owner: u32) -> Link { Link { course: owner, students: 0 } }

// Lays out one list at a time.
pub type Table {
  pub readonly cells: List<Link> = [],
  pub readonly pilots: List<u8> = [],
  // The rest is scratch space.
  buckets: Buckets = Buckets.new(),
  // The links of the bucket that's being placed.
  placing: List<Link> = [],
  // For each cell, the last attempt that wanted it.
  wanted_by: List<Int> = [],
}

// A cell that has its link counts as wanted by every attempt.
const taken = Int.max_value()

// A few more cells than a list of this many links takes on average.
pub fn likely_size(link_count: u32) -> Int { Int(link_count) + link_count / 16 + 1 }

pub fn Table.new() -> Table { Table {} }

// The links have to lead to different courses, none of them the owner, and each have a student.
pub fn Table.lay_out(edit self, owner: u32, links: [Link]) {
  require links.size < 1 << 30
  claim is_table_of(@cells, @pilots, owner, links)
  claim terminates

  // Even an empty list needs a cell, for lookups to read.
  var size = u32(links.size + links.size / 32 + 1)
  while not @try_size(owner, links, size) {
    decreases u32.max_value() - size

    // The last size that fits in a number of vectors is worth a try, as it's quicker to walk.
    step = size / 32 + 1
    size += if size < max_short_size { min(step, lane_count - size % lane_count) } else { step }
  }
}

// Whether a bucket's turn came before this point in the chain of those with this many links.
spec fn is_past(members: [List<u32>], bucket: Int, link_count: Int, at: u32) -> Bool {
  0 <= bucket < members.size
    and (members[bucket].size > link_count
      or (members[bucket].size == link_count and (at == no_bucket or bucket > at)))
}

// The largest buckets go first, while there's the most room. Returns false if one doesn't fit.
fn Table.try_size(edit self, owner: u32, links: [Link], size: u32) -> Bool {
  require size > 0, links.size < 1 << 30
  claim if result { is_table_of(@cells, @pilots, owner, links) }

  @cells.clear()
  @cells.grow_by(size, hole(owner))
  @wanted_by.clear()
  @wanted_by.grow_by(size, 0)
  @pilots.clear()
  @pilots.grow_by(pilot_count(size), 0)
  @buckets.fill(links, pilot_count(size), course => bucket_of(course, size))
  @placing.grow_to(@buckets.last_of_size.size, hole(owner))

  spec members = @buckets.members
  prove members.size == pilot_count(size)

  prove every k, link in links { members[bucket_for(link.course, size)].has(u32(k)) }
  var first_attempt = 0
  for count in reverse 1..@buckets.last_of_size.size {
    invariant has_no_strays(@cells, @pilots, size, owner, links)

    edit placing = @placing[..count]
    var at = @buckets.last_of_size[count]
    while at != no_bucket {
      invariant at == no_bucket or (at < members.size and members[at].size == count)
      invariant every k, cell in @cells {
        cell == hole(owner)
          or (@wanted_by[k] == taken and is_past(members, bucket_for(cell.course, size), count, at))
      }

      invariant every link in links {
        if link != hole(owner) and is_past(members, bucket_for(link.course, size), count, at) {
          @cells[home(link.course, @pilots, size)] == link
        }
      }

      decreases if at == no_bucket { 0 } else { Int(at) + 1 }

      @buckets.copy_links(at, links, edit placing)
      prove every link in links {
        if bucket_for(link.course, size) == at { placing.has(link) }
      }

      pilot = find_pilot(placing, edit @wanted_by, first_attempt, size) else return false
      first_attempt += pilot
      place(placing, pilot, size, edit @cells, edit @wanted_by)
      @pilots[at] = pilot

      at = @buckets.all[at].next
    }
  }

  true
}

spec fn are_apart(bucket: [Link], pilot: u8, size: u32) -> Bool {
  bucket.all_distinct(link => cell_for(link.course, pilot, size))
}

inline fn place(bucket: [Link], pilot: u8, size: u32, edit cells: [Link], edit wanted_by: [Int]) {
  require size > 0, cells.size == size, wanted_by.size == size
  proved require are_apart(bucket, pilot, size)
  claim every link in bucket { cells[cell_for(link.course, pilot, size)] == link }
  claim every k, cell in cells {
    (cell == (old cells)[k] and wanted_by[k] == (old wanted_by)[k])
      or (bucket.has(cell) and cell_for(cell.course, pilot, size) == k and wanted_by[k] == taken)
  }

  for link in bucket {
    cell = cell_of(link.course, pilot, size)
    cells[cell] = link
    wanted_by[cell] = taken
  }
}

// A pilot that sends a bucket's links to different free cells. Each attempt has a number of its
// own, counted from first_attempt, so one that fails has nothing to undo.
inline fn find_pilot(bucket: [Link], edit wanted_by: [Int], first_attempt: Int, size: u32) -> u8? {
  require size > 0, wanted_by.size == size
  claim every k, wanted in old wanted_by { wanted <= wanted_by[k] }
  claim if result is some(pilot) {
    are_apart(bucket, pilot, size)
      and every link in bucket { (old wanted_by)[cell_for(link.course, pilot, size)] != taken }
  }

  if bucket is [only] {
    for pilot in 1..256 {
      if wanted_by[cell_of(only.course, u8(pilot), size)] != taken { return u8(pilot) }
    }

    return none
  }

  for pilot in 1..256 {
    invariant every k, wanted in old wanted_by { wanted <= wanted_by[k] }

    attempt = first_attempt + pilot
    var clashes = 0
    for at, link in bucket {
      invariant every j in 0..at {
        wanted_by[cell_for(bucket[j].course, u8(pilot), size)] >= attempt
      }

      invariant if clashes == 0 {
        are_apart(bucket[..at], u8(pilot), size) and every j in 0..at {
          (old wanted_by)[cell_for(bucket[j].course, u8(pilot), size)] != taken
        }
      }

      edit wanted = wanted_by[cell_of(link.course, u8(pilot), size)]
      clashes += Int(wanted >= attempt)
      wanted = max(wanted, attempt)
    }

    if clashes == 0 { return u8(pilot) }
  }

  none
}
