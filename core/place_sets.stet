// A set of places, packed so that it's small however large the graph is, and can be a Map's key.
// Each word covers a block of 32 places, with the block's number in its high half and a bit for
// each place in its low half. The words are in ascending order, and an empty block has none.
part proofs/place_sets

import ./splitting { Place }
import ./theory/lists { is_ascending, minus }

fn block_of(place: Place) -> u64 { u64(place / 32) }
fn bit_of(place: Place) -> u64 { u64(1) << (place % 32) }

// This doesn't call the two above. An importer's proof has to assume that the code in a `require`
// or a type's claim returns, and can't then use any of the package's claims to show that a loop
// ends.
spec fn word_has(word: u64, place: Place) -> Bool {
  opaque

  word >> 32 == place / 32 and word & (u64(1) << (place % 32)) != 0
}

pub spec fn holds(set: [u64], place: Place) -> Bool {
  any word in set { word_has(word, place) }
}

pub spec fn is_packed(set: [u64]) -> Bool {
  every j in 0..set.size {
    set[j] >> 32 < 1 << 27 and every i in 0..j { set[i] >> 32 < set[j] >> 32 }
  }
}

// The set is the packed form of these places.
pub spec fn stands_for(set: [u64], places: [Int]) -> Bool {
  opaque

  is_packed(set)
    and is_ascending(places)
    and (every place in places { 0 <= place < 1 << 32 })
    and every place: Place { holds(set, place) == places.has(place) }
}

fn with_place(word: u64, place: Place) -> u64 {
  proved require word >> 32 == place / 32
  claim result >> 32 == word >> 32
  claim every each: Place {
    word_has(result, each) == (each == place or word_has(word, each))
  }

  word | bit_of(place)
}

fn empty_word(place: Place) -> u64 {
  claim result >> 32 == block_of(place)
  claim every each: Place { not word_has(result, each) }

  block_of(place) << 32
}

fn without_place(word: u64, place: Place) -> u64 {
  claim result >> 32 == word >> 32
  claim every each: Place {
    word_has(result, each) == (each != place and word_has(word, each))
  }

  if word >> 32 == block_of(place) { word & ~bit_of(place) } else { word }
}

internal fn pack(places: [Place], edit set: List<u64>) {
  proved require is_ascending(places)
  claim stands_for(set, places)

  set.clear()
  for at, place in places {
    invariant every word in set { at > 0 and word >> 32 <= block_of(places[at - 1]) }

    if edit set.last() is some(word) and word >> 32 == block_of(place) {
      word = with_place(word, place)
    } else {
      set.push(with_place(empty_word(place), place))
    }
  }
}

pub fn has(set: [u64], place: Place) -> Bool {
  claim if is_packed(set) { result == holds(set, place) }

  at = set.partition_point(word => word >> 32 < block_of(place))
  set.get(at) is some(word) and word >> 32 == block_of(place) and word & bit_of(place) != 0
}

// Makes `rest` the set without this place.
pub fn without(set: [u64], place: Place, edit rest: List<u64>) {
  claim if is_packed(set) { is_packed(rest) }
  claim every each: Place { holds(rest, each) == (each != place and holds(set, each)) }

  rest.clear()
  for at, word in set {
    invariant if is_packed(set) {
      is_packed(rest) and every kept in rest { at > 0 and kept >> 32 <= set[at - 1] >> 32 }
    }

    kept = without_place(word, place)
    if u32.wrap(kept) != 0 { rest.push(kept) }
  }
}

// Makes `places` the set's places, in ascending order.
internal fn unpack(set: [u64], edit places: List<Place>) {
  proved require is_packed(set)
  claim stands_for(set, places)

  places.clear()
  for word in set { unpack_word(word, edit places) }
}

inline fn unpack_word(word: u64, edit places: List<Place>) {
  proved require word >> 32 < 1 << 27 and is_ascending(places)
  proved require every each in places { each / 32 < word >> 32 }
  claim is_ascending(places) and every each in places { block_of(each) <= word >> 32 }
  claim every each: Place {
    places.has(each) == ((old places).has(each) or word_has(word, each))
  }

  first = u32(word >> 32) * 32
  var bits = u32.wrap(word)
  spec var done = 0
  while bits != 0 {
    invariant every bit in 0..32 {
      has_bit(bits, bit) == (bit >= done and has_bit(u32.wrap(word), bit))
    }

    invariant every each: Place {
      places.has(each) == ((old places).has(each) or (each < first + done and word_has(word, each)))
    }

    decreases 32 - done

    bit = pop_lowest(edit bits)
    places.push(first + bit)
    spec done = Int(bit) + 1
  }
}

inline fn pop_lowest(edit bits: u32) -> u32 {
  proved require bits != 0
  claim result < 32 and has_bit(old bits, result)
  claim every bit in 0..32 {
    has_bit(bits, bit) == (bit != result and has_bit(old bits, bit))
  }

  claim every bit in 0..32 { bit >= result or not has_bit(old bits, bit) }

  lowest = u32(bits.trailing_zeros())
  bits &= bits - 1
  lowest
}
