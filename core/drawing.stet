// Draws a number below a limit of any size, with no bias.
import big { Nat }

// Each try succeeds at least half the time, so fair bits miss this often once in 2^128 draws.
const max_tries = 128

// The random bits are stuck, or nearly. Drawing would otherwise never end.
pub data BadRandomness {}

BadRandomness is Shown {
  fn text(self) -> Text {
    "the supplied bits aren't random: {max_tries} draws were all out of range"
  }
}

// A number that's too large is thrown away, since a remainder would favor the low ones.
pub fn below<E>(limit: Nat, random_word: fn() -> u64 fails E) -> Nat fails BadRandomness | E {
  claim if succeeds { result.value() < limit.value() }

  largest = limit.checked_sub(Nat.from_u64(1)) else panic("a count is never 0")
  for _ in 0..max_tries {
    var words = List<u64>()
    for _ in 0..largest.limbs.size { words.push(random_word()) }
    drawn = Nat.from_limbs(words).low_bits(largest.bit_length())
    if drawn.compare(limit) < 0 { return drawn }
  }

  fail BadRandomness {}
}
