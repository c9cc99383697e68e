// Sets that are stored as words of bits, and what proofs need to know about them.

pub spec fn has_bit(word: u64, bit: Int) -> Bool {
  opaque

  0 <= bit < 64 and ((word >> bit) & 1) == 1
}

pub proof fn bits_combine(a: u64, b: u64) {
  claim every bit in 0..64 { has_bit(a | b, bit) == (has_bit(a, bit) or has_bit(b, bit)) } by bits
  claim every bit in 0..64 { has_bit(a & b, bit) == (has_bit(a, bit) and has_bit(b, bit)) } by bits
}

pub proof fn zero_has_no_bits() {
  claim every bit in 0..64 { not has_bit(0, bit) }
}

pub spec fn is_within(part: u64, whole: u64) -> Bool {
  every bit in 0..64 {
    if has_bit(part, bit) { has_bit(whole, bit) }
  }
}

// The bits that two words share.
pub inline fn common(a: u64, b: u64) -> u64 {
  claim result <= a
  claim is_within(result, a) and is_within(result, b)

  a & b
}

pub inline fn first_bit(word: u64) -> Int {
  require word != 0
  claim 0 <= result < 64
  claim has_bit(word, result) by bits

  word.trailing_zeros()
}

pub inline fn without_first_bit(word: u64) -> u64 {
  require word != 0
  claim result < word
  claim is_within(result, word)

  common(word - 1, word)
}

// Whether the set that starts at this word has a member.
pub spec fn has_member(words: [u64], start: Int, member: Int) -> Bool {
  words.get(start + member / 64) is some(word) and has_bit(word, member % 64)
}

// Where a set starts, in a list of sets of one width.
pub spec fn start_of(set: Int, width: Int) -> Int {
  opaque

  set * width
}

pub proof fn sets_are_apart(a: Int, b: Int, width: Int) {
  require width >= 0
  claim if a < b { start_of(a, width) + width <= start_of(b, width) }
  claim if b < a { start_of(b, width) + width <= start_of(a, width) }
}

// How many members two sets of one width share.
pub fn common_count(a: [u64], b: [u64]) -> Int {
  var count = 0
  for at, word in a { count += (word & b[at]).count_ones() }
  count
}

pub inline fn add_member(edit set: [u64], member: Int) {
  claim every other in 0..64 * set.size {
    if has_member(set, 0, other) { other == member or has_member(old set, 0, other) }
  }

  edit word = set[member >> 6]
  word = with_bit(word, member & 63)
}

inline fn with_bit(word: u64, added: Int) -> u64 {
  require 0 <= added < 64
  claim every bit in 0..64 { has_bit(result, bit) == (bit == added or has_bit(word, bit)) } by bits

  word | (u64(1) << added)
}

pub inline fn remove_member(edit set: [u64], member: Int) {
  claim every at, word in set { is_within(word, (old set)[at]) }

  edit word = set[member >> 6]
  word = common(word, ~(u64(1) << (member & 63)))
}
