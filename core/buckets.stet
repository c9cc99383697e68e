// Sorts a list's links into buckets, and the buckets by their sizes, without moving either. A
// bucket's links are chained together, as are the buckets of each size.

import ./cells { Link }

pub data Bucket { size: u32 = 0, last_link: u32 = 0, next: u32 = 0 }

// Ends a chain of buckets.
pub const no_bucket: u32 = 0xffff_ffff

pub type Buckets {
  pub readonly all: List<Bucket> = [],
  pub readonly last_of_size: List<u32> = [],
  next_links: List<u32> = [],
  // For each bucket, its links' places in the list.
  pub readonly members: ProofOnly<List<List<u32>>> = proof_only([]),
}
  claim are_chained(@all, @next_links, @members)
  claim every at, bucket in @all {
    bucket.size < @last_of_size.size and is_last_of_size(@members, bucket.next, bucket.size, at)
  }
  claim every size, last in @last_of_size { is_last_of_size(@members, last, size, @all.size) }

spec fn are_chained(all: [Bucket], next_links: [u32], members: [List<u32>]) -> Bool {
  members.size == all.size and every at, list in members {
    all[at].size == list.size
      and (list.is_empty() or all[at].last_link == list[0])
      and (every k in list { k < next_links.size })
      and every j in 1..list.size { next_links[list[j - 1]] == list[j] }
  }
}

// Whether found is the last bucket before end that has this size, or no_bucket if none has.
pub spec fn is_last_of_size(members: [List<u32>], found: u32, size: Int, end: Int) -> Bool {
  end <= members.size
    and (found == no_bucket or (found < end and members[found].size == size))
    and every at in 0..end { members[at].size != size or at <= found < no_bucket }
}

pub fn Buckets.new() -> Buckets { Buckets {} }

pub inline fn Buckets.fill(edit self, links: [Link], count: u32, bucket_of: fn(u32) -> Int) {
  require links.size < 1 << 30
  claim @all.size == count
  claim every at, list in @members {
    every k in list { k < links.size and bucket_of(links[k].course) == at }
  }

  claim every k, link in links {
    @members.get(bucket_of(link.course)) is some(list) and list.has(u32(k))
  }

  @all.clear()
  @all.grow_by(count, Bucket {})
  @members = proof_only(range_list(0, count).map(_ => List<u32>()))
  @next_links.grow_to(links.size, 0)
  var largest: u32 = 0
  for place, link in links {
    invariant every at, list in @members {
      every k in list { k < place and bucket_of(links[k].course) == at }
    }

    at = bucket_of(link.course)
    edit bucket = @all[at]
    @next_links[place] = replace(edit bucket.last_link, u32(place))
    bucket.size += 1
    largest = max(largest, bucket.size)
    @members = proof_only(@members.with_item_at(at, [u32(place)] + @members[at]))
  }

  @last_of_size.clear()
  @last_of_size.grow_by(Int(largest) + 1, no_bucket)
  for at in 0..@all.size {
    invariant every size, last in @last_of_size { is_last_of_size(@members, last, size, at) }

    edit bucket = @all[at]
    bucket.next = replace(edit @last_of_size[bucket.size], u32(at))
  }
}

// Copies a bucket's links out of the list that filled it.
pub inline fn Buckets.copy_links(self, at: u32, links: [Link], edit copies: [Link]) {
  proved require at < @members.size and copies.size == @members[at].size
  claim every j, k in @members[at] { links.get(k) == copies[j] }

  var next = @all[at].last_link
  for j in 0..copies.size {
    invariant j == copies.size or next == @members[at][j]

    copies[j] = links[replace(edit next, @next_links[next])]
  }
}
