// Divides a job into shares, for several cores to take.

// Starting a share on another core costs about as much as visiting a few thousand links.
const least_work = 16_384

pub type ShareCount = Int where 1 <= it <= 255

// A job's items from 0 up to item_count, in runs of equal length. The last ones may be shorter.
pub type Shares {
  pub readonly item_count: Size,
  run_length: Int where 1 <= it <= 1 << 48,
  pub readonly count: ShareCount,
}
  claim @item_count <= @count * @run_length

// work is roughly how many links the job visits. A small job gets one share, and so no threads.
pub fn count_for(work: Int, most: u8) -> ShareCount { max(min(work / least_work, most), 1) }

pub fn Shares.new(item_count: Size, work: Int, most: u8) -> Shares {
  require item_count <= 1 << 48
  claim result.item_count == item_count

  count = count_for(work, most)
  Shares { item_count, run_length: max(item_count.ceil_div(count), 1), count }
}

// The first item of a share, which is also where the one before it ends.
pub fn Shares.start(self, share: Int) -> Size {
  require 0 <= share <= 256
  claim result <= @item_count
  claim result == @bound(share)

  min(share * @run_length, @item_count)
}

// start, for proofs. The shares cover every item once, in order.
pub spec fn Shares.bound(self, share: Int) -> Int {
  opaque

  claim if share >= 0 { 0 <= result <= @item_count }
  claim if share == 0 { result == 0 }
  claim if share == @count { result == @item_count }

  min(share * @run_length, @item_count)
}

pub proof fn bounds_rise(shares: Shares, share: Int) {
  claim shares.bound(share) <= shares.bound(share + 1)
}

// The share that has an item, and the item's place in it.
pub fn Shares.locate(self, item: Size) -> (Size, Size) {
  claim if item < @item_count {
    result.0 < @count and item == @bound(result.0) + result.1 and item < @bound(result.0 + 1)
  }

  (item / @run_length, item % @run_length)
}
