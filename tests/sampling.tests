import orders { BadRandomness, Orders, Precedence }
import random
import ./helpers { orders_of }
import ./model

data OutOfWords {}

// Returns none if the draw throws this word away, and asks for another.
fn drawn_by(all: Orders, word: u64) -> List<Int>? {
  var words: List<u64> = [word]
  all.sample(() => words.pop() else fail OutOfWords {}) catch OutOfWords(_) { return none }
}

test "trying every value of the low bits draws each valid order equally often" {
  for example in model.all_graphs(4) {
    all = orders_of(example)
    var times = Map<List<Int>, Int>()
    for word in 0..64 {
      if drawn_by(all, u64(word)) is some(order) { times.increment(order) }
    }

    expect times.keys().sorted() == example.valid_orders().sorted()
    expect times.values().min() == times.values().max()
  }
}

// The count takes two words, and an item's position depends on the high one.
test "a free item is drawn equally often in each position" {
  all = Orders.new(Precedence.new(25, []))
  var rng = random.new(1), times = List.filled(25, 0)
  for _ in 0..2500 { times[model.position(all.sample(() => rng.next()), 24)] += 1 }
  var firsts = List.filled(25, 0)
  for _ in 0..2500 { firsts[all.sample(() => rng.next())[0]] += 1 }

  // A fair draw gives a chi-squared above 52 less than once in a thousand seeds.
  expect [times, firsts].all(seen => seen.sum(n => (n - 100) * (n - 100)) <= 52 * 100)
}

test "the same seed draws the same order" (seed: Int) {
  example = model.grid(4, 4)
  all = orders_of(example)
  var one = random.new(seed), other = random.new(seed)
  order = all.sample(() => one.next())
  expect example.is_valid(order) and order == all.sample(() => other.next())
}

test "a graph with one order needs no randomness" {
  chain = Orders.new(Precedence.new(3, [(2, 1), (1, 0)]))
  expect chain.sample(() => panic("no bits are needed")) == [2, 1, 0]
}

test "bits that are stuck out of range are reported" {
  expect Orders.new(Precedence.new(3, [])).sample(() => u64.max_value()) fails BadRandomness {}
}
