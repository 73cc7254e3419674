// A *shuffle* is a way to merge several piles into one, keeping the order within each pile.
import big { Nat }
import ./exact
import ./theory/dealing { index_of, is_shuffle }
import ./theory/factorials { factorial, merge_count, reorderings, shuffle_count }

// No graph has more items than this.
pub spec fn are_piles(sizes: [Int]) -> Bool { sizes.size <= 1 << 30 and sizes.sum() <= 1 << 30 }

// Returns the number of shuffles of piles with these sizes.
internal fn count(sizes: [Size]) -> Nat {
  proved require are_piles(sizes)
  claim result.value() == shuffle_count(sizes)

  // The other piles are merged into the largest, so that its own size costs nothing.
  largest = sizes.find_max_by(size => size) else return exact.of(1)
  var ways = exact.of(1), merged = sizes[largest]
  for pile, size in sizes {
    spec ahead = if largest < pile { 0 } else { Int(sizes[largest]) }

    invariant merged == sizes[..pile].sum() + ahead
    invariant ways.value() * reorderings(sizes[..pile]) * factorial(ahead) == factorial(merged)

    prove reorderings(sizes[..pile + 1]) == reorderings(sizes[..pile]) * factorial(size)
    if pile == largest { continue }
    prove merged + size <= sizes.sum()
    proof factorials.by_factorials(merged, size)
    ways = times_merges(ways, merged, size)
    merged += size
  }

  proof factorials.shuffles_by_factorials(sizes)
  proof factorials.cancel(ways.value(), shuffle_count(sizes), reorderings(sizes))
  ways
}

// Multiplies `start` by the number of ways to merge two piles.
fn times_merges(take start: Nat, merged: Size, size: Size) -> Nat {
  proved require merged + size <= 1 << 30
  claim result.value() == start.value() * merge_count(merged, size)

  spec factor = start.value()
  var ways = start
  for added in 1..size + 1 {
    invariant ways.value() == factor * merge_count(merged, added - 1)

    proof factorials.one_more(merged, added)
    proof factorials.divides(
      ways.value() * (merged + added),
      added,
      factor * merge_count(merged, added),
    )
    ways = exact.scale(ways, merged + added, added)
  }

  ways
}

// Returns about how many operations on machine words `count` takes.
internal fn work(sizes: [Size]) -> Int {
  proved require are_piles(sizes)
  claim never panics  // A run's claims need this to show that `Run.big_rank` returns.
  claim result >= 0

  total = sizes.sum()
  added = total - (sizes.max() else 0)
  added * (1 + added * u64(total).bit_width() / 64)
}

// Returns a shuffle, as the pile that each position is dealt from. Shuffles are numbered in
// dictionary order.
internal fn nth(sizes: [Size], take ways: Nat, take index: Nat) -> List<u32> {
  proved require are_piles(sizes) and index.value() < ways.value() == shuffle_count(sizes)
  claim is_shuffle(sizes, result) and index_of(sizes, result) == index.value()

  spec wanted = index.value()
  var deck = Deck.new(sizes, ways), rest = index, shuffle = List<u32>()
  card_count = deck.cards.size
  for done in 0..card_count {
    invariant deck.left == dealing.left_after(sizes, shuffle) and deck.left.size == sizes.size
    invariant index_of(sizes, shuffle) + rest.value() == wanted and rest.value() < deck.ways.value()
    invariant done + deck.cards.size == card_count

    if rest.is_zero() { break }
    pile = deck.pile_at(rest)
    proof dealing.index_of_joined(sizes, shuffle, [pile])
    rest = exact.subtract(rest, deck.deal(pile))
    shuffle.push(pile)
  }

  proof if deck.cards.size == 0 { dealing.nothing_to_deal(deck.left, deck.cards) }
  proof dealing.sorted_is_first(deck.left, deck.cards)
  proof dealing.index_of_joined(sizes, shuffle, deck.cards)
  shuffle + deck.cards
}

// Undoes `nth`.
internal fn rank(sizes: [Size], take ways: Nat, shuffle: [u32]) -> Nat {
  proved require are_piles(sizes) and ways.value() == shuffle_count(sizes)
  proved require is_shuffle(sizes, shuffle)
  claim result.value() == index_of(sizes, shuffle)

  var deck = Deck.new(sizes, ways), index = Nat.zero()
  for at, pile in shuffle {
    invariant is_shuffle(deck.left, shuffle[at..])
    invariant index.value() + index_of(deck.left, shuffle[at..]) == index_of(sizes, shuffle)

    index = index.add(deck.deal(pile))
  }

  index
}

// The pile of each card that's left to deal, in ascending order, and their number of shuffles.
type Deck { cards: List<u32>, ways: Nat, left: ProofOnly<List<Int>> }
  claim is_shuffle(@left, @cards) and dealing.is_sorted(@cards)
  claim @ways.value() == shuffle_count(@left)

fn Deck.new(sizes: [Size], take ways: Nat) -> Deck {
  proved require are_piles(sizes) and ways.value() == shuffle_count(sizes)
  claim result.left == sizes

  var cards = List<u32>()
  for pile, size in sizes {
    invariant is_shuffle(sizes[..pile], cards) and dealing.is_sorted(cards)

    cards.grow_by(size, u32(pile))
  }

  Deck { cards, ways, left: proof_only(sizes) }
}

// Returns the pile that the shuffle with this index begins with.
fn Deck.pile_at(self, index: Nat) -> u32 {
  proved require 0 < index.value() < @ways.value()
  claim result < @left.size and @left[result] > 0
  claim 0
    <= index.value() - dealing.starting_below(@left, result)
    < dealing.starting_with(@left, result)

  // Each card that's left accounts for an equal share of the shuffles that are left.
  card = index.mul(exact.of(@cards.size)).div_rem(@ways)?.quotient.to_u64()
  proof dealing.card_finds_pile(@left, @cards, index.value())
  @cards[Int(card else never)]
}

// Deals a card from this pile, and returns how many shuffles would have begun with a lower pile.
fn Deck.deal(edit self, pile: u32) -> Nat {
  proved require pile < @left.size and @left[pile] > 0
  claim @left == dealing.dealt(old @left, pile) and @cards.size == old @cards.size - 1
  claim result.value() == dealing.starting_below(old @left, pile)

  proof {
    dealing.shuffle_size(@left, @cards)
    dealing.place_in_sorted(@left, @cards, pile)
    dealing.place_in_sorted(@left, @cards, pile + 1)
    dealing.share_below(@left, pile)
    dealing.share_of_pile(@left, pile)
  }

  start = @cards.partition_point(card => card < pile)
  end = @cards.partition_point(card => card <= pile)
  prove start == @left[..pile].sum() and end == @left[..pile + 1].sum()

  // Both divisions are exact, since each gives a number of shuffles.
  proof factorials.divides(@ways.value() * start, @cards.size, dealing.starting_below(@left, pile))
  skipped = exact.scale(@ways, start, @cards.size)
  proof factorials.divides(
    @ways.value() * (end - start),
    @cards.size,
    dealing.starting_with(@left, pile),
  )
  @ways = exact.scale(@ways, end - start, @cards.size)
  _ = @cards.remove(end - 1)
  @left = proof_only(dealing.dealt(@left, pile))
  skipped
}
