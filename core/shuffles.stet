// A *shuffle* is a way to merge several piles into one, keeping the order within each pile.
import big { Nat }
import ./exact

// Returns the number of shuffles of piles with these sizes.
pub fn count(sizes: [Size]) -> Nat {
  // The other piles are merged into the largest, so that its own size costs nothing.
  largest = sizes.find_max_by(size => size) else return exact.of(1)
  var ways = exact.of(1), merged = sizes[largest]
  for pile, size in sizes {
    if pile == largest { continue }
    for added in 1..=size { ways = exact.scale(ways, merged + added, added) }
    merged += size
  }

  ways
}

// Returns about how many operations on machine words `count` takes.
pub fn work(sizes: [Size]) -> Int {
  total = sizes.sum()
  added = total - (sizes.max() else 0)
  added * (1 + added * u64(total).bit_width() / 64)
}

// Returns a shuffle, as the pile that each position is dealt from. Shuffles are numbered in
// dictionary order. `ways` has to be `count(sizes)`, and the index has to be less than that.
pub fn nth(sizes: [Size], take ways: Nat, take index: Nat) -> List<u32> {
  var deck = Deck.new(sizes, ways), rest = index, shuffle = List<u32>()
  while not rest.is_zero() {
    // Each card that's left accounts for an equal share of the shuffles that are left.
    card = rest.mul(exact.of(deck.cards.size)).div_rem(deck.ways)?.quotient.to_u64()
    pile = deck.cards[Int(card else panic("the index is less than the count"))]
    rest = exact.subtract(rest, deck.deal(pile))
    shuffle.push(pile)
  }

  shuffle + deck.cards
}

// Undoes `nth`.
pub fn rank(sizes: [Size], take ways: Nat, shuffle: [u32]) -> Nat {
  var deck = Deck.new(sizes, ways), index = Nat.zero()
  for pile in shuffle { index = index.add(deck.deal(pile)) }
  index
}

// The pile of each card that's left to deal, in ascending order, and their number of shuffles.
type Deck { cards: List<u32>, ways: Nat }

fn Deck.new(sizes: [Size], take ways: Nat) -> Deck {
  var cards = List<u32>()
  for pile, size in sizes { cards.grow_by(size, u32(pile)) }
  Deck { cards, ways }
}

// Deals a card from this pile, and returns how many shuffles would have begun with a lower pile.
fn Deck.deal(edit self, pile: u32) -> Nat {
  start = @cards.partition_point(card => card < pile)
  end = @cards.partition_point(card => card <= pile)
  skipped = exact.scale(@ways, start, @cards.size)
  @ways = exact.scale(@ways, end - start, @cards.size)
  _ = @cards.remove(end - 1)
  skipped
}
