// A row has a bit for each place of a block, so that one operation can deal with all of them.

pub const block_size = 512

pub type Row = [u64; 8]

spec fn word_holds(word: u64, bit: Int) -> Bool { 0 <= bit < 64 and (word >> bit) & 1 == 1 }

pub spec fn holds(row: Row, bit: Int) -> Bool {
  opaque

  0 <= bit < block_size and word_holds(row[bit / 64], bit % 64)
}

pub inline fn empty() -> Row {
  claim every bit in 0..block_size { not holds(result, bit) }

  [0; 8]
}

pub inline fn has(row: Row, bit: Int) -> Bool {
  require 0 <= bit < block_size
  claim result == holds(row, bit)

  (row[bit / 64] >> (bit % 64)) & 1 == 1
}

pub inline fn add(edit row: Row, bit: Int) {
  require 0 <= bit < block_size
  claim every each in 0..block_size { holds(row, each) == (each == bit or holds(old row, each)) }

  row[bit / 64] |= u64(1) << (bit % 64)
}

pub inline fn add_all(edit row: Row, other: Row) {
  claim every bit in 0..block_size {
    holds(row, bit) == (holds(old row, bit) or holds(other, bit))
  }

  for at in 0..8 { row[at] |= other[at] }
}
