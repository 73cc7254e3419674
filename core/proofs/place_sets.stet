// Lemmas about packed sets.
part of place_sets

pub proof fn stands_for_one(set: [u64], a: [Int], b: [Int]) {
  require stands_for(set, a), stands_for(set, b)
  claim a == b

  unfold stands_for(set, a)
  unfold stands_for(set, b)
  prove every x in a { holds(set, u32(x)) and b.has(x) }
  prove every x in b { holds(set, u32(x)) and a.has(x) }
  same_members_sorted(a, b, (x, y) => x < y)
}

pub proof fn has_its_places(set: [u64], places: [Int], place: Place) {
  require stands_for(set, places)
  claim is_packed(set) and holds(set, place) == places.has(place)

  unfold stands_for(set, places)
}

pub proof fn stands_for_rest(set: [u64], places: [Int], place: Place, rest: [u64]) {
  require stands_for(set, places), if is_packed(set) { is_packed(rest) }
  require every each: Place { holds(rest, each) == (each != place and holds(set, each)) }
  claim stands_for(rest, minus(places, place))

  unfold stands_for(set, places)
  unfold stands_for(rest, minus(places, place))
}

spec fn has_bit(bits: u32, bit: Int) -> Bool { 0 <= bit < 32 and (bits >> bit) & 1 == 1 }

proof fn bits_of_word(word: u64) {
  claim every each: Place {
    word_has(word, each) == (word >> 32 == each / 32 and has_bit(u32.wrap(word), each % 32))
  }
}
