// Transposes 64 rows of 64 bits.

import cpu/simd512

pub type Square = [u64; 64]

// Swaps the top right and bottom left quarters, then does the same inside each quarter, and so on.
pub simd fn transpose(edit square: Square) {
  simd512.enable()
  swap_quarters<32>(edit square, 0x0000_0000_ffff_ffff)
  swap_quarters<16>(edit square, 0x0000_ffff_0000_ffff)
  swap_quarters<8>(edit square, 0x00ff_00ff_00ff_00ff)
  swap_quarters<4>(edit square, 0x0f0f_0f0f_0f0f_0f0f)
  swap_quarters<2>(edit square, 0x3333_3333_3333_3333)
  swap_quarters<1>(edit square, 0x5555_5555_5555_5555)
}

// left has the bits of the left quarters, each of which is side bits wide.
inline fn swap_quarters<side>(edit square: Square, left: u64) {
  before = square
  for block in 0..8 {
    for k in 0..8 {
      row = block * 8 + k
      (own, other) = (before[row], before[row ^ side])
      square[row] = if (row & side) == 0 {
        (own & left) | ((other & left) <<% side)
      } else {
        (own & ~left) | ((other & ~left) >> side)
      }
    }
  }
}
