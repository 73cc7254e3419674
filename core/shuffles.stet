// A *shuffle* is a way to merge several piles into one, keeping the order within each pile.
import big { Nat }
import ./exact

// Returns the number of shuffles of piles with these sizes.
pub fn count(sizes: [Size]) -> Nat {
  // The other piles are merged into the largest, so that its own size costs nothing.
  largest = sizes.find_max_by(size => size) else return exact.of(1)
  var ways = exact.of(1), merged = sizes[largest]
  for pile, size in sizes {
    if pile == largest { continue }
    for added in 1..=size { ways = exact.scale(ways, merged + added, added) }
    merged += size
  }

  ways
}

// Returns about how many operations on machine words `count` takes.
pub fn work(sizes: [Size]) -> Int {
  total = sizes.sum()
  added = total - (sizes.max() else 0)
  added * (1 + added * u64(total).bit_width() / 64)
}
