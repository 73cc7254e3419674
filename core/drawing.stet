// Draws a number below a limit of any size, with no bias.
import big { Nat, power }
import ./exact

// Each try succeeds at least half the time, so fair bits miss this often once in 2^128 draws.
const max_tries = 128

// The random bits are stuck, or nearly. Drawing would otherwise never end.
pub data BadRandomness {}

BadRandomness is Shown {
  fn text(self) -> Text {
    "the supplied bits aren't random: {max_tries} draws were all out of range"
  }
}

// A number that's too large is thrown away, since a remainder would favor the low ones.
internal fn below<E>(limit: Nat, random_word: fn() -> u64 fails E) -> Nat fails BadRandomness | E {
  proved require limit.value() >= 1
  claim if succeeds { result.value() < limit.value() }

  // Each try can give any number below the limit, and the first that gives one is the answer.
  claim before try_bits(bits, _) { limit.value() <= power(2, bits) < 2 * limit.value() }
  claim before try_bits(_, _) {
    every try_bits(_, _) returned earlier { earlier.value() >= limit.value() }
  }

  claim if succeeds { last try_bits returned drawn and drawn == result }
  claim if fails BadRandomness(_) {
    try_bits.calls.size == max_tries
      and every try_bits(_, _) returned drawn { drawn.value() >= limit.value() }
  }

  bits = bits_below(limit)
  for _ in 0..max_tries {
    drawn = try_bits(bits, random_word)
    if drawn.compare(limit) < 0 { return drawn }
  }

  fail BadRandomness {}
}

// Returns the fewest bits that can hold every number below the limit.
fn bits_below(limit: Nat) -> Size {
  proved require limit.value() >= 1
  claim limit.value() <= power(2, result) < 2 * limit.value()

  exact.subtract(limit, exact.of(1)).bit_length()
}

// Returns a number of this many bits, each of which is a different one of the supplied bits.
fn try_bits<E>(bits: Size, random_word: fn() -> u64 fails E) -> Nat fails E {
  claim if succeeds { next_word.calls.size == (bits + 63) / 64 }
  claim if succeeds {
    result.value()
      == big.limbs_value(next_word.calls.map(call => call.result else 0)) % power(2, bits)
  }

  var words = List<u64>()
  for done in 0..(bits + 63) / 64 {
    invariant words.size == done and words == next_word.calls.map(call => call.result else 0)

    words.push(next_word(random_word))
  }

  Nat.from_limbs(words).low_bits(bits)
}

// A claim can't name the calls of a closure, so they all go through this.
fn next_word<E>(random_word: fn() -> u64 fails E) -> u64 fails E { random_word() }
