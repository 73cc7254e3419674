// A row has a bit for each place of a block, so that one operation can deal with all of them.
import ./theory/lists

pub const block_size = 512

pub type Row = [u64; 8]

spec fn word_holds(word: u64, bit: Int) -> Bool { 0 <= bit < 64 and (word >> bit) & 1 == 1 }

pub spec fn holds(row: Row, bit: Int) -> Bool {
  opaque

  0 <= bit < block_size and word_holds(row[bit / 64], bit % 64)
}

pub inline fn empty() -> Row {
  claim every bit in 0..block_size { not holds(result, bit) }

  [0; 8]
}

pub inline fn has(row: Row, bit: Int) -> Bool {
  require 0 <= bit < block_size
  claim result == holds(row, bit)

  (row[bit / 64] >> (bit % 64)) & 1 == 1
}

pub inline fn add(edit row: Row, bit: Int) {
  require 0 <= bit < block_size
  claim every each in 0..block_size { holds(row, each) == (each == bit or holds(old row, each)) }

  row[bit / 64] |= u64(1) << (bit % 64)
}

pub inline fn add_all(edit row: Row, other: Row) {
  claim every bit in 0..block_size {
    holds(row, bit) == (holds(old row, bit) or holds(other, bit))
  }

  for at in 0..8 { row[at] |= other[at] }
}

// Returns how many bits are in both rows.
pub inline fn count_common(row: Row, other: Row) -> Int {
  claim 0 <= result <= block_size
  claim result == range_list(0, block_size).count(bit => holds(row, bit) and holds(other, bit))

  var total = 0
  for at in 0..8 {
    invariant total == range_list(0, 64 * at).count(bit => holds(row, bit) and holds(other, bit))

    proof one_more_word(row, other, at)
    total += (row[at] & other[at]).count_ones()
  }

  total
}

proof fn ones_are_counted(word: u64) {
  claim word.count_ones() == range_list(0, 64).count(bit => word_holds(word, bit))
}

proof fn one_more_word(row: Row, other: Row, at: Int) {
  require 0 <= at < 8
  claim range_list(0, 64 * at + 64).count(bit => holds(row, bit) and holds(other, bit))
    == range_list(0, 64 * at).count(bit => holds(row, bit) and holds(other, bit))
      + (row[at] & other[at]).count_ones()

  word = row[at] & other[at]
  ones_are_counted(word)

  lists.count_further(
    64 * at,
    64,
    bit => holds(row, bit) and holds(other, bit),
    bit => word_holds(word, bit),
  )
}
