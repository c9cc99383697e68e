test "the shares cover every item once, in order" (item_count: u32, work: Size, most: u8) {
  shares = Shares.new(item_count, work, most)
  expect shares.start(0) == 0 and shares.start(shares.count) == item_count
  for share in 0..shares.count {
    size = shares.start(share + 1) - shares.start(share)
    expect size >= 0
    if size > 0 {
      expect shares.locate(shares.start(share) + size - 1) == (share, size - 1)
    }
  }
}

expect Shares.new(100, 1000, most: 8).count == 1 and Shares.new(100, 1 << 30, most: 8).count == 8
