import random

test "each bit trades its row and column" (seed: Int) {
  var rng = random.new(seed), square: Square = [0; 64]
  for edit row in square { row = rng.next() }
  before = square
  transpose(edit square)
  for a in 0..64 {
    for b in 0..64 { expect ((square[a] >> b) & 1) == ((before[b] >> a) & 1) }
  }
}
