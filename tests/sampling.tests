import big { Nat }
import orders { BadRandomness, Orders, Precedence, Run }
import random
import ./graphs { all_graphs, chain, grid, letter_n, tree, unrelated, zigzag }
import ./helpers { orders_of }
import ./model

data OutOfWords {}

// Returns none if the draw throws this word away, and asks for another.
fn drawn_by(all: Orders, word: u64) -> List<Int>? {
  var words: List<u64> = [word]
  all.sample(() => words.pop() else fail OutOfWords {}) catch OutOfWords(_) { return none }
}

test "trying every value of the low bits draws each valid order equally often" {
  for example in all_graphs(4) {
    all = orders_of(example)
    var times = Map<List<Int>, Int>()
    for word in 0..64 {
      if drawn_by(all, u64(word)) is some(order) { times.increment(order) }
    }

    expect times.keys().sorted() == model.valid_orders(example).sorted()
    expect times.values().min() == times.values().max()
  }
}

// The count takes two words, and an item's position depends on the high one.
test "a free item is drawn equally often in each position" {
  all = Orders.new(Precedence.new(25, []))
  var rng = random.new(1), times = List.filled(25, 0)
  for _ in 0..2500 { times[model.position(all.sample(() => rng.next()), 24)] += 1 }
  var firsts = List.filled(25, 0)
  for _ in 0..2500 { firsts[all.sample(() => rng.next())[0]] += 1 }

  // A fair draw gives a chi-squared above 52 less than once in a thousand seeds.
  expect [times, firsts].all(seen => seen.sum(n => (n - 100) * (n - 100)) <= 52 * 100)
}

// Returns the index of the order that these words draw, or none if the draw asks for more.
fn index_drawn_by(all: Orders, words: [u64]) -> Nat? {
  var left = words.reversed()
  order = all.sample(() => left.pop() else fail OutOfWords {}) catch OutOfWords(_) { return none }
  expect left.is_empty()
  all.big_rank(order)
}

// Each index then has just as many lists of words that draw it, which is what makes a draw uniform.
// The counts take from 1 to 9 words. Those of 34 and 57 items fill their last, or nearly.
test "every bit of a large index comes from its own random bit" (seed: Int) {
  all = Orders.new(Precedence.new(each(20, 21, 34, 35, 50, 57, 100), []))
  bits = all.big_count().bit_length()
  var rng = random.new(seed)
  words = List.filled_by(bits.ceil_div(64), _ => rng.next())
  index = Nat.from_limbs(words).low_bits(bits)
  expect index_drawn_by(all, words) == if index.compare(all.big_count()) < 0 { index } else { none }
}

test "the last index can be drawn, and the one after it is thrown away whole" {
  all = Orders.new(Precedence.new(each(3, 21, 50), []))
  count = all.big_count()
  last = count.checked_sub(Nat.from_u64(1)) else panic("the count is 0")
  expect index_drawn_by(all, last.limbs) == last
  expect index_drawn_by(all, count.limbs) is none
  expect index_drawn_by(all, count.limbs + last.limbs) == last
}

test "in 200 draws from a large count, each low bit of the index is set about half the time" {
  all = Orders.new(Precedence.new(50, []))
  var rng = random.new(1)
  indexes = List.filled_by(200, _ => all.big_rank(all.sample(() => rng.next())))

  // That's 5 standard deviations. The top few bits are rightly less even.
  for bit in 0..all.big_count().bit_length() - 8 {
    expect 65 <= indexes.count(index => index.has_bit(bit)) <= 135
  }
}

test "the same seed draws the same order" (seed: Int) {
  example = grid(4, 4)
  all = orders_of(example)
  var one = random.new(seed), other = random.new(seed)
  order = all.sample(() => one.next())
  expect model.is_valid(example, order) and order == all.sample(() => other.next())
}

test "a graph with one order needs no randomness" {
  all = Orders.new(Precedence.new(3, [(2, 1), (1, 0)]))
  expect all.sample(() => panic("no bits are needed")) == [2, 1, 0]
}

test "bits that are stuck out of range are reported" {
  expect Orders.new(Precedence.new(3, [])).sample(() => u64.max_value()) fails BadRandomness {}
}

test "a draw gives up after 128 misses in a row, and no sooner" {
  all = Orders.new(Precedence.new(3, []))
  expect index_drawn_by(all, List<u64>.filled(127, 7) + [4]) == Nat.from_u64(4)
  expect index_drawn_by(all, List<u64>.filled(128, 7) + [4]) fails BadRandomness {}
}

test "trying every value of the low bits draws each of a run's completions equally often" {
  for example in all_graphs(4) {
    all = orders_of(example)
    for done, completions in model.by_beginning(model.valid_orders(example)) {
      run = Run.new(all, done)
      var times = Map<List<Int>, Int>()
      for word in 0..32 {
        var words: List<u64> = [u64(word)]
        order = run.sample(() => words.pop() else fail OutOfWords {}) catch OutOfWords(_) {
          continue
        }

        times.increment(order)
      }

      expect times.keys().sorted() == completions.sorted()
      expect times.values().min() == times.values().max()
    }
  }
}

test "with nothing done, a run draws what the whole graph does from the same bits" (seed: Int) {
  all = orders_of(each(letter_n(), tree(40), zigzag(30).beside(chain(9))))
  var one = random.new(seed), other = random.new(seed)
  expect Run.new(all, []).sample(() => one.next()) == all.sample(() => other.next())
  expect one.next() == other.next()
}

test "a finished run needs no randomness, and an unfinished one reports bits that are stuck" {
  all = orders_of(letter_n())
  expect Run.new(all, [1, 3, 0, 2]).sample(() => panic("no bits are needed")) == [1, 3, 0, 2]
  expect Run.new(all, [1]).sample(() => u64.max_value()) fails BadRandomness {}
}

// A source that only has 32 random bits at a time.
fn next_u32(edit rng: random.Rng) -> u32 { u32(rng.next() >> 32) }

// README.md warns of this. Sampling trusts every bit, since no draw can tell poor ones from fair.
test "words whose upper half is zero are trusted, and only draw the first 2^32 orders" {
  all = orders_of(unrelated(14))
  var rng = random.new(1)
  for _ in 0..1_000 {
    order = all.sample(() => u64(next_u32(edit rng)))
    expect order[0] == 0 and all.rank(order) < 1 << 32
  }
}

test "words that are made from two 32-bit draws begin with each item equally often" {
  set_time_limit(120s)
  all = orders_of(unrelated(14))
  var rng = random.new(1), firsts = List.filled(14, 0)
  for _ in 0..100_000 {
    order = all.sample(() => (u64(next_u32(edit rng)) << 32) | u64(next_u32(edit rng)))
    firsts[order[0]] += 1
  }

  expect firsts.all(times => 6_700 <= times <= 7_600)
}
