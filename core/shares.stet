// Divides a job into shares, for several cores to take.

// Starting a share on another core costs about as much as visiting a few thousand links.
const least_work = 16_384

// A job's items from 0 up to item_count, in runs of nearly equal length.
pub type Shares { item_count: Size, pub readonly count: Int where it >= 1 }

// work is roughly how many links the job visits. A small job gets one share, and so no threads.
pub fn Shares.new(item_count: Size, work: Int, most: Int) -> Shares {
  Shares { item_count, count: max(min(work / least_work, most), 1) }
}

// The first item of a share, which is also where the one before it ends.
pub fn Shares.start(self, share: Int) -> Int { @item_count * share / @count }
