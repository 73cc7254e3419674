// The arithmetic on counts. A division that should be exact panics if it isn't, so that a bug can't
// turn into a count that's nearly right.
import big { Nat }

// The answer is more than an Int can hold.
pub data Overflow {}

Overflow is Shown {
  fn text(self) -> Text {
    "the answer doesn't fit in an Int, so use the call's big_ version"
  }
}

pub fn to_int(n: Nat) -> Int fails Overflow {
  claim fails == (n.value() > Int.max_value())
  claim if succeeds { result == n.value() }

  word = n.to_u64() else fail Overflow {}
  Int.of(word) else fail Overflow {}
}

pub fn of(n: Size) -> Nat { Nat.from_u64(u64(n)) }

pub fn divide(n: Nat, divisor: Nat) -> Nat {
  division = n.div_rem(divisor) else panic("a count is never 0")
  if not division.remainder.is_zero() { panic("a count should divide exactly") }
  division.quotient
}

// Returns `n * times / over`, which has to be a whole number.
pub fn scale(n: Nat, times: Size, over: Size) -> Nat {
  product = n.mul(of(times))
  if over == 1 { product } else { divide(product, of(over)) }
}

pub fn subtract(n: Nat, smaller: Nat) -> Nat {
  n.checked_sub(smaller) else panic("a count is never negative")
}

// Removes the lowest digit of `n` in this base, and returns it.
pub fn pop_digit(edit n: Nat, base: Nat) -> Nat {
  division = n.div_rem(base) else panic("a count is never 0")
  n = division.quotient
  division.remainder
}
