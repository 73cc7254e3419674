// Lemmas about spreads.
part of spreads

proof fn part_fits(inner: [List<Int>], parts: [PartId], at: Int) {
  require 0 <= at < parts.size == inner.size, every i, id in parts { inner[i].size == id.size }

  spec sizes = partitions.sizes_of(inner)
  claim parts[..at].sum(earlier => Int(earlier.size)) == sizes[..at].sum()
  claim 0 <= sizes[..at].sum() and sizes[..at].sum() + parts[at].size <= sizes.sum()
}
