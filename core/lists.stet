// Many lists of numbers, laid end to end.

// List i ends where list i + 1 starts.
pub type Lists { starts: List<u32>, items: List<u32> }

pub fn Lists.new() -> Lists { Lists { starts: [0], items: [] } }

pub fn Lists.push(edit self, list: [u32]) {
  @items.extend(list)
  @starts.push(u32(@items.size))
}

pub fn Lists.clear(edit self) {
  @starts.truncate(1)
  @items.clear()
}

pub fn Lists.count(self) -> Int { @starts.size - 1 }

pub fn Lists.at(self, index: Int) -> [u32] { @items[@starts[index]..@starts[index + 1]] }

pub fn Lists.item_count(self) -> Size { @items.size }

// Starts loading a list that's needed soon, and the place of one that's needed later.
pub inline fn Lists.prefetch(self, soon: Int, later: Int) {
  @starts.prefetch(later)
  @items.prefetch(@starts[soon])
}

// Takes the size of each list, and fill has to push just that many items to it.
pub inline fn Lists.scattered(take sizes: List<u32>, fill: fn(edit Filling)) -> Lists {
  var ends = take sizes, total: u32 = 0
  for edit end in ends {
    total += end
    end = total
  }

  // Each list is filled from its end, which leaves its cursor at its start.
  var filling = Filling { cursors: ends, items: List.filled(total, u32(0)) }
  fill(edit filling)
  Filling { cursors, items } = take filling
  var starts = take cursors
  starts.push(total)
  Lists { starts, items }
}

pub type Filling { cursors: List<u32>, items: List<u32> }

pub inline fn Filling.push_front(edit self, list: Int, item: u32) {
  at = @cursors[list] - 1
  @cursors[list] = at
  @items[at] = item
}

// Adds 1 to the count of each item.
pub fn Lists.count_items(self, edit counts: [u32]) {
  for item in @items { counts[item] += 1 }
}

// Returns, for each number below item_limit, the lists that have it, in rising order.
pub fn Lists.inverted(self, item_limit: Size) -> Lists {
  var sizes = zeros(item_limit)
  @count_items(edit sizes)
  Lists.scattered(sizes, (edit filling) => {
    for index in reverse 0..@count() {
      for item in @at(index) { filling.push_front(item, u32(index)) }
    }
  })
}

// Sizes to count up from. There's room for the item that scattered adds.
pub fn zeros(count: Size) -> List<u32> {
  var sizes = List.filled(count + 1, u32(0))
  sizes.truncate(count)
  sizes
}

// Removes each item that's the same as the one before it in its list.
pub fn Lists.dedup(edit self) {
  var kept: u32 = 0, start: u32 = 0
  for edit end in @starts[1..] {
    var previous = -1
    for at in start..end {
      item = @items[at]
      @items[kept] = item
      kept += u32(item != previous)
      previous = item
    }

    start = replace(edit end, kept)
  }

  @items.truncate(kept)
}
