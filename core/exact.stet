// The arithmetic on counts. Each caller has to prove that its division is exact, so that a bug
// can't turn into a count that's nearly right.
import big { Nat }

// The answer is more than an Int can hold.
pub data Overflow {}

Overflow is Shown {
  fn text(self) -> Text {
    "the answer doesn't fit in an Int, so use the call's big_ version"
  }
}

// The fraction `hits / total`, which needn't be in its lowest terms.
pub data Share { hits: Nat, total: Nat }

pub fn to_int(n: Nat) -> Int fails Overflow {
  claim fails == (n.value() > Int.max_value())
  claim if succeeds { result == n.value() }

  word = n.to_u64() else fail Overflow {}
  Int.of(word) else fail Overflow {}
}

// Returns the F64 that's nearest to `hits / total`.
pub fn to_chance(take hits: Nat, total: Nat) -> F64 {
  hits.to_integer().divide_to_float(total.to_integer()) else panic("a count is never 0")
}

pub spec fn values(ns: [Nat]) -> [Int] { ns.map(n => n.value()) }

pub fn of(n: Size) -> Nat {
  claim result.value() == n

  Nat.from_u64(u64(n))
}

internal fn divide(n: Nat, divisor: Nat) -> Nat {
  proved require divisor.value() > 0 and n.value() % divisor.value() == 0
  claim result.value() == n.value() / divisor.value()

  division = n.div_rem(divisor) else never
  if not division.remainder.is_zero() { never }
  division.quotient
}

// Returns `n * times / over`.
internal fn scale(n: Nat, times: Size, over: Size) -> Nat {
  proved require over > 0 and n.value() * times % over == 0
  claim result.value() == n.value() * times / over

  product = n.mul(of(times))
  if over == 1 { product } else { divide(product, of(over)) }
}

internal fn subtract(n: Nat, smaller: Nat) -> Nat {
  proved require smaller.value() <= n.value()
  claim result.value() == n.value() - smaller.value()

  n.checked_sub(smaller) else never
}

// Removes the lowest digit of `n` in this base, and returns it.
internal fn pop_digit(edit n: Nat, base: Nat) -> Nat {
  proved require base.value() > 0
  claim n.value() == (old n).value() / base.value()
  claim result.value() == (old n).value() % base.value()

  division = n.div_rem(base) else never
  n = division.quotient

  // The remainder can have room for all of `n`, and callers keep many digits. A copy has none
  // spare.
  copy division.remainder
}
