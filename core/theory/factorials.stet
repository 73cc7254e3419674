// How many ways there are to merge rows, keeping the order within each.

pub spec fn factorial(n: Int) -> Int {
  claim result >= 1

  if n <= 0 { 1 } else { n * factorial(n - 1) }
}

// The ways to merge two rows of these sizes, by Pascal's rule.
pub spec fn merge_count(a: Int, b: Int) -> Int {
  claim result >= 0 and (result > 0) == (a >= 0 and b >= 0)
  decreases max(a + b, 0)

  if a < 0 or b < 0 { return 0 }
  if a == 0 or b == 0 { 1 } else { merge_count(a - 1, b) + merge_count(a, b - 1) }
}

pub proof fn by_factorials(a: Int, b: Int) {
  require a >= 0, b >= 0
  claim merge_count(a, b) * factorial(a) * factorial(b) == factorial(a + b)
  decreases a + b

  if a > 0 and b > 0 {
    by_factorials(a - 1, b)
    by_factorials(a, b - 1)
  }
}

pub proof fn cancel(a: Int, b: Int, factor: Int) {
  require factor > 0, a * factor == b * factor
  claim a == b
}

pub proof fn divides(n: Int, divisor: Int, quotient: Int) {
  require divisor > 0, n == quotient * divisor
  claim n / divisor == quotient and n % divisor == 0
}

pub proof fn is_symmetric(a: Int, b: Int) {
  claim merge_count(a, b) == merge_count(b, a)
  decreases max(a + b, 0)

  if a > 0 and b > 0 {
    is_symmetric(a - 1, b)
    is_symmetric(a, b - 1)
  }
}

// What one more item in the second row does to the count.
pub proof fn one_more(a: Int, b: Int) {
  require a >= 0, b >= 1
  claim merge_count(a, b) * b == merge_count(a, b - 1) * (a + b)

  // Multiplied by a! (b - 1)!, both sides are (a + b)!.
  by_factorials(a, b)
  cancel(merge_count(a, b) * b, merge_count(a, b - 1) * (a + b), factorial(a) * factorial(b - 1))
}

// The merges with a row of `others` that put just `before` of them ahead of one item, which has
// `earlier` and `later` items beside it in its own row.
pub spec fn merges_around(earlier: Int, later: Int, others: Int, before: Int) -> Int {
  merge_count(earlier, before) * merge_count(later, others - before)
}

pub spec fn product(xs: [Int]) -> Int {
  claim if every x in xs { x >= 1 } { result >= 1 }

  if xs.size == 0 { 1 } else { product(xs[..xs.size - 1]) * xs[xs.size - 1] }
}

// The ways to merge rows of these sizes, one more row at a time.
pub spec fn shuffle_count(sizes: [Int]) -> Int {
  claim result >= 0
  claim if every size in sizes { size >= 0 } { result >= 1 }

  last = sizes.last() else return 1
  earlier = sizes[..sizes.size - 1]
  shuffle_count(earlier) * merge_count(earlier.sum(), last)
}

// The ways to reorder the items within each row.
pub spec fn reorderings(sizes: [Int]) -> Int {
  claim result >= 1

  last = sizes.last() else return 1
  reorderings(sizes[..sizes.size - 1]) * factorial(last)
}

pub proof fn shuffles_by_factorials(sizes: [Int]) {
  require every size in sizes { size >= 0 }
  claim shuffle_count(sizes) * reorderings(sizes) == factorial(sizes.sum())
  decreases sizes.size

  if sizes.last() is some(last) {
    earlier = sizes[..sizes.size - 1]
    shuffles_by_factorials(earlier)
    by_factorials(earlier.sum(), last)
  }
}

pub proof fn two_rows(a: Int, b: Int) {
  require a >= 0, b >= 0
  claim shuffle_count([a, b]) == merge_count(a, b)
}

pub proof fn one_fewer(a: Int, b: Int) {
  require a >= 1, b >= 0
  claim merge_count(a, b) * a % (a + b) == 0
  claim merge_count(a, b) * a / (a + b) == merge_count(a - 1, b)

  one_more(b, a)
}

// Two exact divisions take `merges_around` from one number of others before the item to the next.
pub proof fn one_moves_ahead(factor: Int, earlier: Int, later: Int, before: Int, after: Int) {
  require earlier >= 0, later >= 0, before >= 0, after >= 1

  spec grown =
    factor * merges_around(earlier, later, before + after, before) * (earlier + before + 1)
  spec shrunk = grown / (before + 1) * after
  claim grown % (before + 1) == 0 and shrunk % (later + after) == 0
  claim shrunk / (later + after)
    == factor * merges_around(earlier, later, before + after, before + 1)

  ahead = factor * merge_count(earlier, before + 1)
  one_more(later, after)
  divides(grown, before + 1, ahead * merge_count(later, after))
}
