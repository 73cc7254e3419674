fn packed(places: [Place]) -> List<u64> {
  var set = List<u64>()
  pack(places, edit set)
  set
}

test "a set gives back its places, and has one form however it was made" (
  numbers: List<u8>,
  gone: u8,
) {
  places = Set.of(numbers.map(n => u32(n))).keys().sorted()
  var visited = List<Place>(), rest = List<u64>()
  unpack(packed(places), edit visited)
  expect visited == places
  expect has(packed(places), gone) == places.has(gone)

  without(packed(places), gone, edit rest)
  expect rest == packed(places.filter(place => place != gone))
}
