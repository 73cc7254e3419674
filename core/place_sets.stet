// A set of places, packed so that it's small however large the graph is, and can be a Map's key.
// Each word covers a block of 32 places, with the block's number in its high half and a bit for
// each place in its low half. The words are in ascending order, and an empty block has none.
import ./splitting { Place }

fn block_of(place: Place) -> u64 { u64(place / 32) }
fn bit_of(place: Place) -> u64 { u64(1) << (place % 32) }

// The places have to be in ascending order.
pub fn pack(places: [Place], edit set: List<u64>) {
  set.clear()
  for place in places {
    if edit set.last() is some(word) and word >> 32 == block_of(place) {
      word |= bit_of(place)
    } else {
      set.push((block_of(place) << 32) | bit_of(place))
    }
  }
}

pub fn has(set: [u64], place: Place) -> Bool {
  at = set.partition_point(word => word >> 32 < block_of(place))
  set.get(at) is some(word) and word >> 32 == block_of(place) and word & bit_of(place) != 0
}

// Makes `rest` the set without this place.
pub fn without(set: [u64], place: Place, edit rest: List<u64>) {
  rest.clear()
  for word in set {
    kept = if word >> 32 == block_of(place) { word & ~bit_of(place) } else { word }
    if u32.wrap(kept) != 0 { rest.push(kept) }
  }
}

// Visits the set's places in ascending order.
pub fn each_place(set: [u64], visit: fn(Place)) {
  for word in set {
    var bits = u32.wrap(word)
    while bits != 0 {
      visit(u32(word >> 32) * 32 + u32(bits.trailing_zeros()))
      bits &= bits - 1
    }
  }
}
