// The packed links. Here a course goes by its rank, which is its place in the order of removal, and
// each link is in the list of its earlier course only.
//
// The lists lie end to end with no gaps, each sorted by a hash of the later course. That hash also
// picks one bit in a small bitmap that each list has. A clear bit, which is the usual answer, means
// that there's no link. For a set bit, the number of set bits before it says where to look.

// With 32 bits to a block, under a tenth of the bits are set, and the blocks take a third as much
// memory as the links.
const links_per_block = 3
const links_per_cache_line = 8

pub data Link { later: u32, students: u32 }

// 32 bits of a list's bitmap, and where the links that hash to those bits begin.
data Block { bits: u32, first_link: u32 }

pub type Links {
  links: List<Link>,
  // Where each list starts, and then where the last one ends.
  starts: List<u32>,
  // A block's links end where the next block's begin, so there's an extra block at the end.
  blocks: List<Block>,
}

// Which blocks are a list's bitmap.
data Bitmap { first_block: Int, block_count: u32 }

// Working this out is quicker than loading it. Adding the rank gives every list at least one block.
inline fn bitmap_of(starts: [u32], rank: Int) -> Bitmap {
  low = starts[rank] / links_per_block
  high = starts[rank + 1] / links_per_block
  Bitmap { first_block: rank + low, block_count: high - low + 1 }
}

// Fibonacci hashing, which spreads neighboring ranks evenly. Those are the common case, since most
// links lead to the last few courses.
fn hash(rank: u32) -> u32 { rank *% 0x9e37_79b1 }

// Which of the bitmap's bits stands for a course. It never falls as the hash rises.
fn Bitmap.bit_for(self, rank: u32) -> Int { Int((u64(hash(rank)) * u64(@block_count)) >> 27) }

// Takes all the lists end to end, and the size of each. A list may be in any order.
pub fn Links.new(take links: List<Link>, list_sizes: [u32]) -> Links {
  var starts: List<u32> = [0], blocks = List<Block>()
  for rank, size in list_sizes {
    start = starts[rank]
    end = start + size
    starts.push(end)
    links[start..end].sort_by_int(link => hash(link.later))

    bitmap = bitmap_of(starts, rank)
    var at = start
    for block in 0..Int(bitmap.block_count) {
      var bits: u32 = 0
      first_link = at
      while at < end and bitmap.bit_for(links[at].later) >> 5 == block {
        bits |= u32(1) << (bitmap.bit_for(links[at].later) & 31)
        at += 1
      }

      blocks.push(Block { bits, first_link })
    }
  }

  blocks.push(Block { bits: 0, first_link: u32(links.size) })
  Links { links, starts, blocks }
}

pub fn Links.course_count(self) -> Size { @starts.size - 1 }

pub fn Links.count(self) -> Size { @links.size }

pub fn Links.total_students(self) -> Int { @links.sum(link => Int(link.students)) }

// A course's links to later courses.
pub fn Links.list(self, rank: Int) -> [Link] { @links[@starts[rank]..@starts[rank + 1]] }

// Starts loading a list that's about to be walked.
pub inline fn Links.prefetch(self, rank: Int) {
  for at in Int(@starts[rank])..Int(@starts[rank + 1]) by links_per_cache_line {
    @links.prefetch(at)
  }
}

// The number of students on a link, or 0 if there's no such link.
pub inline fn Links.students(self, earlier: u32, later: u32) -> u32 {
  bitmap = bitmap_of(@starts, earlier)
  bit = bitmap.bit_for(later)
  at = bitmap.first_block + (bit >> 5)

  // If there's a link, it's likely to be near here, so load that while waiting for the block.
  @links.prefetch((at - earlier) * links_per_block)
  block = @blocks[at]
  mask = u32(1) << (bit & 31)
  if (block.bits & mask) == 0 { return 0 }

  // The link is at start unless two links in this block share a bit, which can only push it on.
  start = Int(block.first_link) + (block.bits & (mask - 1)).count_ones()
  for link in @links[start..@blocks[at + 1].first_link] {
    if link.later == later { return link.students }
  }

  0
}
