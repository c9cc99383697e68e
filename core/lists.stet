// Many lists of numbers, laid end to end.

// List i ends where list i + 1 starts.
pub type Lists { starts: List<u32>, items: List<u32> } where starts.size > 0

// The lists lie in order, and cover all the items.
pub spec fn Lists.is_whole(self) -> Bool {
  @starts[0] == 0 and @starts[@count()] == @items.size and is_in_order(@starts)
}

// One of the lists, or an empty one if there's no such list.
pub spec fn Lists.list(self, index: Int) -> List<u32> {
  opaque

  if 0 <= index < @count() and @starts[index] <= @starts[index + 1] <= @items.size {
    @items[@starts[index]..@starts[index + 1]]
  } else {
    []
  }
}

pub spec fn is_in_order(list: [u32]) -> Bool {
  every j in 0..list.size {
    every i in 0..j { list[i] <= list[j] }
  }
}

// In order, with no repeats.
pub spec fn is_rising(list: [u32]) -> Bool {
  every j in 0..list.size {
    every i in 0..j { list[i] < list[j] }
  }
}

pub fn Lists.new() -> Lists {
  claim result.is_whole() and result.count() == 0

  Lists { starts: [0], items: [] }
}

pub fn Lists.push(edit self, list: [u32]) {
  claim @count() == (old self).count() + 1
  claim if (old self).is_whole() {
    @is_whole()
      and @list(@count() - 1) == list
      and every index in 0..@count() - 1 { @list(index) == (old self).list(index) }
  }

  @items.extend(list)
  @starts.push(u32(@items.size))
}

pub fn Lists.clear(edit self) {
  claim @is_whole() and @count() == 0

  @starts.clear()
  @starts.push(0)
  @items.clear()
}

pub fn Lists.count(self) -> Size { @starts.size - 1 }

pub fn Lists.at(self, index: Int) -> [u32] {
  claim result == @list(index)

  @items[@starts[index]..@starts[index + 1]]
}

pub fn Lists.item_count(self) -> Size { @items.size }

// Starts loading a list that's needed soon, and the place of one that's needed later.
pub inline fn Lists.prefetch(self, soon: Int, later: Int) {
  @starts.prefetch(later)
  @items.prefetch(@starts[soon])
}

// Lists whose sizes are known, and whose items arrive in any order.
pub type Filling {
  // Each list is filled from its end, which leaves its cursor at its start.
  cursors: List<u32>,
  items: List<u32>,
  pub readonly sizes: ProofOnly<List<u32>>,
  pub readonly lists: ProofOnly<List<List<u32>>>,
  starts: ProofOnly<List<u32>>,
}
  claim @sizes.size == @cursors.size and @lists.size == @cursors.size
  claim are_starts(@starts, @sizes) and @starts[@sizes.size] == @items.size
  claim if every index, list in @lists { list.size <= @sizes[index] } {
    every index, list in @lists {
      @cursors[index] + list.size == @starts[index + 1] and lies_at(list, @items, @cursors[index])
    }
  }

spec fn lies_at(list: [u32], items: [u32], start: Int) -> Bool {
  0 <= start <= items.size - list.size and list == items[start..start + list.size]
}

spec fn are_starts(starts: [u32], sizes: [u32]) -> Bool {
  starts.size == sizes.size + 1
    and starts[0] == 0
    and is_in_order(starts)
    and every index, size in sizes { starts[index] + size == starts[index + 1] }
}

// Takes the size of each list. Just that many items have to be pushed to it.
pub fn Filling.new(take sizes: List<u32>) -> Filling {
  claim result.sizes == sizes and every list in result.lists { list.is_empty() }

  spec wanted = sizes
  spec var starts: List<u32> = [0]
  var ends = take sizes, total: u32 = 0
  for edit end in ends {
    total += end
    end = total
    spec starts = starts + [total]
  }

  Filling {
    cursors: ends,
    items: List.filled(total, u32(0)),
    sizes: proof_only(wanted),
    lists: proof_only(wanted.map(_ => List<u32>())),
    starts: proof_only(starts),
  }
}

pub inline fn Filling.push_front(edit self, index: Int, item: u32) {
  claim 0 <= index < @lists.size and @sizes == old @sizes
  claim @lists == (old @lists).with_item_at(index, [item] + (old @lists)[index])

  at = @cursors[index] - 1
  @cursors[index] = at
  @items[at] = item
  @lists = proof_only(@lists.with_item_at(index, [item] + @lists[index]))
}

pub fn Filling.finish(take self) -> Lists {
  claim result.count() == @lists.size
  claim if every index, list in @lists { list.size == @sizes[index] } {
    result.is_whole() and every index, list in @lists { result.list(index) == list }
  }

  Filling { cursors, items, .. } = take self
  var starts = take cursors
  starts.push(u32(items.size))
  Lists { starts, items }
}

// Adds 1 to the count of each item.
pub fn Lists.count_items(self, edit counts: [u32]) {
  claim every item, count in counts { count == (old counts)[item] + occurrences(@items, item) }

  for item in @items { counts[item] += 1 }
}

pub spec fn occurrences(list: [u32], item: Int) -> Int { list.count(each => each == item) }

pub spec fn includes(list: [u32], item: Int) -> Bool {
  any each in list { each == item }
}

// Returns, for each number below item_limit, the lists that have it, in order.
pub fn Lists.inverted(self, item_limit: Size) -> Lists {
  require @count() <= u32.max_value()
  proved require @is_whole()
  claim result.is_whole() and result.count() == item_limit
  claim every item in 0..item_limit { result.list(item) == @holders(item, 0) }

  var sizes = zeros(item_limit)
  @count_items(edit sizes)
  var filling = Filling.new(sizes)
  spec wanted = filling.sizes
  for index in reverse 0..@count() {
    invariant every item, list in filling.lists { list == @holders(item, index) }

    for at, item in @at(index) {
      invariant every k, list in filling.lists {
        list == copies(u32(index), occurrences(@list(index)[..at], k)) + @holders(k, index + 1)
      }

      filling.push_front(item, u32(index))
    }
  }

  prove every item, list in filling.lists { list.size == wanted[item] } by {
    holders_are_counted(self, item, 0)
  }

  filling.finish()
}

spec fn copies(item: u32, count: Int) -> List<u32> {
  claim result.size == max(count, 0) and every each in result { each == item }

  if count <= 0 { [] } else { [item] + copies(item, count - 1) }
}

// The lists from first on that have an item, each as many times as it has it.
pub spec fn Lists.holders(self, item: Int, first: Int) -> List<u32> {
  decreases @count() - first

  if not 0 <= first < min(@count(), 1 << 32) { return [] }
  copies(u32(first), occurrences(@list(first), item)) + @holders(item, first + 1)
}

proof fn holders_are_counted(lists: Lists, item: Int, first: Int) {
  require lists.is_whole(), 0 <= first <= lists.count() <= u32.max_value()
  decreases lists.count() - first
  claim lists.holders(item, first).size == occurrences(lists.items[lists.starts[first]..], item)

  if first < lists.count() { holders_are_counted(lists, item, first + 1) }
}

pub proof fn rising_has_no_repeats(list: [u32], item: Int) {
  require is_rising(list)
  claim occurrences(list, item) == Int(includes(list, item))

  if list.size > 0 { rising_has_no_repeats(list[..list.size - 1], item) }
}

pub proof fn holders_have_item(lists: Lists, item: Int, first: Int) {
  spec holders = lists.holders(item, first)

  require 0 <= first <= lists.count() <= u32.max_value()
  decreases lists.count() - first

  claim every index in holders {
    first <= index < lists.count() and includes(lists.list(index), item)
  }

  claim every index in first..lists.count() {
    if includes(lists.list(index), item) { includes(holders, index) }
  }

  claim is_in_order(holders)
  claim if every index in 0..lists.count() { is_rising(lists.list(index)) } { is_rising(holders) }

  if first < lists.count() { holders_have_item(lists, item, first + 1) }
}

// Sizes to count up from. There's room for the item that Filling.finish adds.
pub fn zeros(count: Size) -> List<u32> {
  claim result.size == count
  claim every size in result { size == 0 }

  var sizes = List.filled(count + 1, u32(0))
  sizes.truncate(count)
  sizes
}

// Removes each item that's the same as the one before it in its list.
pub fn Lists.dedup(edit self) {
  proved require @is_whole()
  claim @is_whole() and @count() == (old self).count()
  claim every index in 0..@count() { @list(index) == without_repeats((old self).list(index)) }

  var kept: u32 = 0, start: u32 = 0
  for index in 0..@starts.size - 1 {
    invariant @starts[0] == 0
      and kept == @starts[index]
      and kept <= start
      and start == (old @starts)[index]
    invariant every k in start..@items.size { @items[k] == (old @items)[k] }

    end = @starts[index + 1]
    prove (old self).list(index) == @items[start..end]
    kept = compact(edit @items, kept, start, end)
    @starts[index + 1] = kept
    start = end
  }

  @items.truncate(kept)
}

// Moves the items from start up to end back to first, without their repeats. Returns their new end.
inline fn compact(edit items: [u32], first: u32, start: u32, end: u32) -> u32 {
  require first <= start <= end <= items.size
  claim first <= result <= end
  claim items[first..result] == without_repeats((old items)[start..end])
  claim every k, item in items { first <= k < end or item == (old items)[k] }

  var kept = first, previous = -1
  for at in start..end {
    invariant previous == if at == start { -1 } else { Int((old items)[at - 1]) }

    // What's been kept is the part that's been read, without its repeats.
    invariant items[first..kept] == without_repeats((old items)[start..at])

    item = items[at]
    items[kept] = item
    kept += u32(item != previous)
    previous = item
  }

  kept
}

pub spec fn without_repeats(list: [u32]) -> List<u32> {
  if list.size <= 1 { return list }
  (earlier, last) = (list[..list.size - 1], list[list.size - 1])
  if last == list[list.size - 2] {
    without_repeats(earlier)
  } else {
    without_repeats(earlier) + [last]
  }
}

pub proof fn dropping_repeats_keeps_items(list: [u32]) {
  require is_in_order(list)
  claim every item in without_repeats(list) { includes(list, item) }
  claim every item in list { includes(without_repeats(list), item) }
  claim is_rising(without_repeats(list))

  if list.size > 1 { dropping_repeats_keeps_items(list[..list.size - 1]) }
}
