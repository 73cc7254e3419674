// Lemmas about packed sets.
part of place_sets

pub proof fn stands_for_one(set: [u64], a: [Int], b: [Int]) {
  require stands_for(set, a), stands_for(set, b)
  claim a == b
}

pub proof fn stands_for_rest(set: [u64], places: [Int], place: Place, rest: [u64]) {
  require stands_for(set, places), if is_packed(set) { is_packed(rest) }
  require every each: Place { holds(rest, each) == (each != place and holds(set, each)) }
  claim stands_for(rest, minus(places, place))

  unfold stands_for(set, places)
  unfold stands_for(rest, minus(places, place))
}

spec fn has_bit(bits: u32, bit: Int) -> Bool { 0 <= bit < 32 and (bits >> bit) & 1 == 1 }
