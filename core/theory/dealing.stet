// The shuffles of some piles in dictionary order. A shuffle names the pile for each position.
import ./factorials { reorderings, shuffle_count }

pub spec fn are_sizes(sizes: [Int]) -> Bool {
  every size in sizes { size >= 0 }
}

pub spec fn is_shuffle(sizes: [Int], shuffle: [Int]) -> Bool {
  (every pile in shuffle { 0 <= pile < sizes.size })
    and every pile, size in sizes { shuffle.count_of(pile) == size }
}

// The sizes after a card is dealt from this pile.
pub spec fn dealt(sizes: [Int], pile: Int) -> [Int] {
  if 0 <= pile < sizes.size { sizes.with_item_at(pile, sizes[pile] - 1) } else { sizes }
}

// The shuffles that begin with this pile.
pub spec fn starting_with(sizes: [Int], pile: Int) -> Int {
  claim result >= 0

  if (sizes.get(pile) else 0) > 0 { shuffle_count(dealt(sizes, pile)) } else { 0 }
}

// The shuffles that begin with a lower pile.
pub spec fn starting_below(sizes: [Int], pile: Int) -> Int {
  claim result >= 0

  if pile <= 0 {
    0
  } else {
    starting_below(sizes, pile - 1) + starting_with(sizes, pile - 1)
  }
}

// The shuffles that come before all those that begin with `start`.
pub spec fn index_of(sizes: [Int], start: [Int]) -> Int {
  claim result >= 0
  decreases start.size

  pile = start.first() else return 0
  starting_below(sizes, pile) + index_of(dealt(sizes, pile), start[1..])
}

pub spec fn left_after(sizes: [Int], start: [Int]) -> [Int] {
  decreases start.size

  pile = start.first() else return sizes
  left_after(dealt(sizes, pile), start[1..])
}

pub proof fn index_of_joined(sizes: [Int], start: [Int], rest: [Int]) {
  claim index_of(sizes, start + rest)
    == index_of(sizes, start) + index_of(left_after(sizes, start), rest)
  claim left_after(sizes, start + rest) == left_after(left_after(sizes, start), rest)
  decreases start.size

  if start.first() is some(pile) { index_of_joined(dealt(sizes, pile), start[1..], rest) }
}

// The cards of the piles below `end` are as many as those piles' sizes.
pub proof fn cards_below(sizes: [Int], shuffle: [Int], end: Int) {
  require is_shuffle(sizes, shuffle), 0 <= end <= sizes.size
  claim shuffle.count(pile => pile < end) == sizes[..end].sum()
  decreases end

  if end > 0 { cards_below(sizes, shuffle, end - 1) }
}

pub proof fn shuffle_size(sizes: [Int], shuffle: [Int]) {
  require is_shuffle(sizes, shuffle)
  claim shuffle.size == sizes.sum() and are_sizes(sizes)

  cards_below(sizes, shuffle, sizes.size)
}

proof fn reorderings_after_deal(sizes: [Int], pile: Int) {
  require 0 <= pile < sizes.size, sizes[pile] > 0
  claim reorderings(dealt(sizes, pile)) * sizes[pile] == reorderings(sizes)
  decreases sizes.size

  earlier = sizes[..sizes.size - 1]
  if pile < earlier.size { reorderings_after_deal(earlier, pile) }
}

// Each card accounts for an equal share of the shuffles.
pub proof fn share_of_pile(sizes: [Int], pile: Int) {
  require are_sizes(sizes), 0 <= pile < sizes.size
  claim starting_with(sizes, pile) * sizes.sum() == shuffle_count(sizes) * sizes[pile]

  if sizes[pile] > 0 {
    fewer = dealt(sizes, pile)
    factorials.shuffles_by_factorials(sizes)
    factorials.shuffles_by_factorials(fewer)
    reorderings_after_deal(sizes, pile)
    factorials.cancel(
      shuffle_count(fewer) * sizes.sum(),
      shuffle_count(sizes) * sizes[pile],
      reorderings(fewer),
    )
  }
}

pub proof fn share_below(sizes: [Int], pile: Int) {
  require are_sizes(sizes), 0 <= pile <= sizes.size
  claim starting_below(sizes, pile) * sizes.sum() == shuffle_count(sizes) * sizes[..pile].sum()
  decreases pile

  if pile > 0 {
    share_below(sizes, pile - 1)
    share_of_pile(sizes, pile - 1)
  }
}

proof fn later_piles_come_later(sizes: [Int], pile: Int, later: Int) {
  require 0 <= pile < later
  claim starting_below(sizes, pile) + starting_with(sizes, pile) <= starting_below(sizes, later)
  decreases later

  if later > pile + 1 { later_piles_come_later(sizes, pile, later - 1) }
}

pub proof fn index_is_in_range(sizes: [Int], shuffle: [Int]) {
  require is_shuffle(sizes, shuffle)
  claim index_of(sizes, shuffle) < shuffle_count(sizes)
  decreases shuffle.size

  if shuffle.first() is some(pile) {
    index_is_in_range(dealt(sizes, pile), shuffle[1..])
    later_piles_come_later(sizes, pile, sizes.size)
    share_below(sizes, sizes.size)
  }
}

pub proof fn indexes_differ(sizes: [Int], a: [Int], b: [Int]) {
  require is_shuffle(sizes, a), is_shuffle(sizes, b), index_of(sizes, a) == index_of(sizes, b)
  claim a == b
  decreases a.size

  if a.size > 0 {
    index_is_in_range(dealt(sizes, a[0]), a[1..])
    index_is_in_range(dealt(sizes, b[0]), b[1..])
    if a[0] != b[0] {
      later_piles_come_later(sizes, min(a[0], b[0]), max(a[0], b[0]))
    }

    indexes_differ(dealt(sizes, a[0]), a[1..], b[1..])
  }
}

// Two shuffles that are the same up to `at` go by their piles there.
pub proof fn in_dictionary_order(sizes: [Int], a: [Int], b: [Int], at: Int) {
  require is_shuffle(sizes, a), is_shuffle(sizes, b), 0 <= at <= a.size == b.size
  require every i in 0..at { a[i] == b[i] }
  claim if at == a.size {
    index_of(sizes, a) == index_of(sizes, b)
  } else {
    (a[at] >= b[at] or index_of(sizes, a) < index_of(sizes, b))
      and (a[at] <= b[at] or index_of(sizes, a) > index_of(sizes, b))
  }

  decreases at

  if at > 0 {
    in_dictionary_order(dealt(sizes, a[0]), a[1..], b[1..], at - 1)
  } else if a.size > 0 and a[0] != b[0] {
    index_is_in_range(dealt(sizes, a[0]), a[1..])
    index_is_in_range(dealt(sizes, b[0]), b[1..])
    later_piles_come_later(sizes, min(a[0], b[0]), max(a[0], b[0]))
  }
}

// A sorted shuffle is the first.
pub proof fn sorted_is_first(sizes: [Int], shuffle: [Int]) {
  require is_shuffle(sizes, shuffle), is_sorted(shuffle)
  claim index_of(sizes, shuffle) == 0
  decreases shuffle.size

  if shuffle.first() is some(pile) {
    sorted_is_first(dealt(sizes, pile), shuffle[1..])
    prove every lower in 0..pile { sizes[lower] == 0 }
  }
}

pub spec fn is_sorted(cards: [Int]) -> Bool {
  every j in 0..cards.size {
    every i in 0..j { cards[i] <= cards[j] }
  }
}

// In a sorted shuffle, a pile's cards come after all those of the lower piles.
pub proof fn place_in_sorted(sizes: [Int], cards: [Int], pile: Int) {
  require is_shuffle(sizes, cards), is_sorted(cards), 0 <= pile <= sizes.size

  spec start = sizes[..pile].sum()
  claim 0 <= start <= cards.size
  claim every at, card in cards { (card < pile) == (at < start) }

  cards_below(sizes, cards, pile)
  end = cards.find_where(card => card >= pile) else cards.size
  prove cards[..end].count(card => card < pile) == end
}

pub proof fn card_finds_pile(sizes: [Int], cards: [Int], index: Int) {
  require is_shuffle(sizes, cards), is_sorted(cards), 0 < index < shuffle_count(sizes)

  spec at = index * cards.size / shuffle_count(sizes)
  claim 0 <= at < cards.size and sizes[cards[at]] > 0
  claim 0 <= index - starting_below(sizes, cards[at]) < starting_with(sizes, cards[at])

  shuffle_size(sizes, cards)
  pile = cards[at]
  place_in_sorted(sizes, cards, pile)
  place_in_sorted(sizes, cards, pile + 1)
  share_below(sizes, pile + 1)
  prove sizes[..pile].sum() <= at < sizes[..pile + 1].sum()
}

pub proof fn nothing_to_deal(sizes: [Int], cards: [Int]) {
  require is_shuffle(sizes, cards), cards.size == 0
  claim shuffle_count(sizes) == 1
}
