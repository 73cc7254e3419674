expect count([]) == exact.of(1)
expect count([1, 1, 1, 1]) == exact.of(24)
expect count([1, 4, 4, 2]) == exact.of(34_650)  // The arrangements of MISSISSIPPI.
expect "{count([50, 50])}" == "100891344545564193334812497256"

test "shuffles are numbered in dictionary order, and rank undoes nth" {
  sizes: List<Size> = [each(1..=3), each(1..=3), each(1..=2)]
  ways = count(sizes)
  var previous = List<u32>()
  for index in 0..exact.to_int(ways) {
    shuffle = nth(sizes, ways, exact.of(index))
    expect List.filled_by(3, pile => shuffle.count(card => card == pile)) == sizes
    expect previous < shuffle
    expect rank(sizes, ways, shuffle) == exact.of(index)
    previous = shuffle
  }
}
