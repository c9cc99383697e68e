// Divides a job into shares, for several cores to take.

// Starting a share on another core costs about as much as visiting a few thousand links.
const least_work = 16_384

pub type ShareCount = Int where 1 <= it <= 255

// A job's items from 0 up to item_count, in runs of equal length. The last ones may be shorter.
pub type Shares { item_count: Size, run_length: Int where it >= 1, pub readonly count: ShareCount }

// work is roughly how many links the job visits. A small job gets one share, and so no threads.
pub fn count_for(work: Int, most: u8) -> ShareCount { max(min(work / least_work, most), 1) }

pub fn Shares.new(item_count: Size, work: Int, most: u8) -> Shares {
  count = count_for(work, most)
  Shares { item_count, run_length: max(item_count.ceil_div(count), 1), count }
}

// The first item of a share, which is also where the one before it ends.
pub fn Shares.start(self, share: Int) -> Int { min(share * @run_length, @item_count) }

// The share that has an item, and the item's place in it.
pub fn Shares.locate(self, item: Int) -> (Int, Int) { (item / @run_length, item % @run_length) }
