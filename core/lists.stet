// Many lists of numbers, laid end to end.

// List i ends where list i + 1 starts.
pub type Lists { starts: List<u32>, items: List<u32> }

pub fn Lists.new() -> Lists { Lists { starts: [0], items: [] } }

pub fn Lists.push(edit self, list: [u32]) {
  @items.extend(list)
  @starts.push(u32(@items.size))
}

pub fn Lists.count(self) -> Int { @starts.size - 1 }

pub fn Lists.at(self, index: Int) -> [u32] { @items[@starts[index]..@starts[index + 1]] }

// Returns, for each number below item_limit, the lists that have it.
pub fn Lists.inverted(self, item_limit: Size) -> Lists {
  var starts = List.filled(item_limit + 1, u32(0))
  for item in @items { starts[item] += 1 }
  for item in 0..item_limit { starts[item + 1] += starts[item] }

  // Each list is filled from its end, which leaves its cursor at its start.
  var items = List.filled(@items.size, u32(0))
  for index in reverse 0..@count() {
    for item in @at(index) {
      starts[item] -= 1
      items[starts[item]] = u32(index)
    }
  }

  Lists { starts, items }
}
