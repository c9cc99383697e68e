// Transposes 64 rows of 64 bits.

import cpu/simd512
import ./bit_sets { has_bit }

pub type Square = [u64; 64]

// Swaps the top right and bottom left quarters, then does the same inside each quarter, and so on.
pub simd fn transpose(edit square: Square) {
  claim every row in 0..64 {
    every column in 0..64 {
      has_bit(square[row], column) == has_bit((old square)[column], row)
    }
  }

  simd512.enable()
  spec start = square
  swap_quarters<32>(edit square, 0x0000_0000_ffff_ffff, proof_only(start))
  swap_quarters<16>(edit square, 0x0000_ffff_0000_ffff, proof_only(start))
  swap_quarters<8>(edit square, 0x00ff_00ff_00ff_00ff, proof_only(start))
  swap_quarters<4>(edit square, 0x0f0f_0f0f_0f0f_0f0f, proof_only(start))
  swap_quarters<2>(edit square, 0x3333_3333_3333_3333, proof_only(start))
  swap_quarters<1>(edit square, 0x5555_5555_5555_5555, proof_only(start))
}

// A row's or column's number, with some of its binary digits taken from another.
spec fn traded(own: Int, other: Int, digits: Int) -> Int {
  opaque

  require 0 <= own < 64, 0 <= other < 64, 0 <= digits < 64
  claim 0 <= result < 64
  claim if digits == 0 { result == own }
  claim if digits == 63 { result == other }

  Int((u8(own) & ~u8(digits)) | (u8(other) & u8(digits)))
}

// Each bit's row and column have traded these digits.
spec fn has_traded(square: Square, start: Square, digits: Int) -> Bool {
  0 <= digits < 64 and every row in 0..64 {
    every column in 0..64 {
      has_bit(square[row], column)
        == has_bit(start[traded(row, column, digits)], traded(column, row, digits))
    }
  }
}

spec fn is_left(side: Int, left: u64) -> Bool {
  (side == 32 and left == 0x0000_0000_ffff_ffff)
    or (side == 16 and left == 0x0000_ffff_0000_ffff)
    or (side == 8 and left == 0x00ff_00ff_00ff_00ff)
    or (side == 4 and left == 0x0f0f_0f0f_0f0f_0f0f)
    or (side == 2 and left == 0x3333_3333_3333_3333)
    or (side == 1 and left == 0x5555_5555_5555_5555)
}

// left has the bits of the left quarters, each of which is side bits wide.
inline fn swap_quarters<side>(edit square: Square, left: u64, start: ProofOnly<Square>) {
  proved require is_left(side, left) and has_traded(square, start, 64 - 2 * side)
  claim has_traded(square, start, 64 - side)

  before = square
  for block in 0..8 {
    for k in 0..8 {
      invariant every done in 0..block * 8 + k { is_swapped(square[done], before, done, side) }

      row = block * 8 + k
      square[row] = swapped(before[row], before[row ^ side], row, side, left)
      proof row_is_swapped(before, row, side, left)
    }
  }

  proof one_more_digit(square, before, start, side, left)
}

inline fn swapped(own: u64, other: u64, row: Int, side: Int, left: u64) -> u64 {
  require 0 <= side < 64

  if (row & side) == 0 {
    (own & left) | ((other & left) <<% side)
  } else {
    (own & ~left) | ((other & ~left) >> side)
  }
}

spec fn is_swapped(word: u64, before: Square, row: Int, side: Int) -> Bool {
  opaque

  0 <= row < 64 and 0 <= side < 64 and every column in 0..64 {
    has_bit(word, column) == has_bit(before[traded(row, column, side)], traded(column, row, side))
  }
}

proof fn row_is_swapped(before: Square, row: Int, side: Int, left: u64) {
  require 0 <= row < 64, 0 <= side < 64, is_left(side, left)
  claim is_swapped(swapped(before[row], before[row ^ side], row, side, left), before, row, side)

  word = swapped(before[row], before[row ^ side], row, side, left)
  prove every column in 0..64 {
    has_bit(word, column) == has_bit(before[traded(row, column, side)], traded(column, row, side))
  } by {
    bit_is_swapped(before[row], before[row ^ side], row, column, side, left)
  }
}

proof fn bit_is_swapped(own: u64, other: u64, row: Int, column: Int, side: Int, left: u64) {
  require 0 <= row < 64, 0 <= column < 64, 0 <= side < 64, is_left(side, left)
  claim traded(row, column, side) == row or traded(row, column, side) == (row ^ side) by bits
  claim has_bit(swapped(own, other, row, side, left), column) == has_bit(
    if traded(row, column, side) == row { own } else { other },
    traded(column, row, side),
  ) by bits
}

proof fn one_more_digit(square: Square, before: Square, start: Square, side: Int, left: u64) {
  require is_left(side, left), has_traded(before, start, 64 - 2 * side)
  require every row in 0..64 { is_swapped(square[row], before, row, side) }
  claim has_traded(square, start, 64 - side)

  prove every row in 0..64 {
    every column in 0..64 {
      has_bit(square[row], column)
        == has_bit(start[traded(row, column, 64 - side)], traded(column, row, 64 - side))
    }
  } by {
    // Both the row and the column trade one more digit.
    trades_add_up(row, column, side, left)
    trades_add_up(column, row, side, left)
  }
}

proof fn trades_add_up(a: Int, b: Int, side: Int, left: u64) {
  require 0 <= a < 64, 0 <= b < 64, 1 <= side <= 32, is_left(side, left)
  claim traded(traded(a, b, side), traded(b, a, side), 64 - 2 * side)
    == traded(a, b, 64 - side) by bits
}
