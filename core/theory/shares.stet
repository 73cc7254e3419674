// The other parts of a split multiply a part's counts all alike, so its shares carry over.
import ./consecutive
import ./independent { are_apart, merged_ways, ways_across, ways_ahead }
import ./listing { respects, ways }
import ./lists
import ./merging { apart_from, only }
import ./partitions { are_consecutive, are_independent, joined, sizes_of }
import ./tallies { spread_of, ways_at, ways_before }

// `hits` is the same share of `total` as `part_hits` is of `part_total`, which divides it.
pub spec fn is_same_share(part_hits: Int, part_total: Int, hits: Int, total: Int) -> Bool {
  part_total > 0 and total % part_total == 0 and hits == part_hits * (total / part_total)
}

// Scaling up `counts` to the same total gives `spread`.
pub spec fn scales_to(counts: [Int], spread: [Int]) -> Bool {
  counts.size == spread.size
    and counts.sum() > 0
    and every at, count in counts { is_same_share(count, counts.sum(), spread[at], spread.sum()) }
}

proof fn scales_by(counts: [Int], spread: [Int], factor: Int) {
  require counts.size == spread.size, factor >= 0, spread.sum() > 0
  require every at, count in counts { spread[at] == count * factor }
  claim scales_to(counts, spread)
}

// The ways to order all of the consecutive parts but one.
spec fn ways_around(links: [(Int, Int)], parts: [List<Int>], at: Int) -> Int {
  claim result >= 0

  last = parts.last() else return 1
  earlier = parts[..parts.size - 1]
  if at == earlier.size { return ways(links, joined(earlier)) }
  ways_around(links, earlier, at) * ways(links, last)
}

proof fn around_part(links: [(Int, Int)], parts: [List<Int>], at: Int, x: Int, y: Int, k: Int) {
  require are_consecutive(links, parts), 0 <= at < parts.size, parts[at].has(x), parts[at].has(y)

  spec factor = ways_around(links, parts, at)
  spec offset = sizes_of(parts)[..at].sum()
  claim ways(links, joined(parts)) == ways(links, parts[at]) * factor
  claim ways_before(links, joined(parts), x, y) == ways_before(links, parts[at], x, y) * factor
  claim ways_at(links, joined(parts), x, k) == ways_at(links, parts[at], x, k - offset) * factor

  decreases parts.size

  earlier = parts[..parts.size - 1]
  last = parts[earlier.size]
  partitions.consecutive_count(links, earlier)
  consecutive.respects_both(links, joined(earlier), last)
  prove joined(earlier).has(x) == (at < earlier.size)
    and joined(earlier).has(y) == (at < earlier.size)
  prove sizes_of(parts)[..at] == sizes_of(earlier)[..at]
  consecutive.count(links, joined(earlier), last)
  consecutive.count_at(links, joined(earlier), last, x, k)
  consecutive.count_together(links, joined(earlier), last, x, y)
  if at < earlier.size { around_part(links, earlier, at, x, y, k) }
}

pub proof fn consecutive_spread(
  links: [(Int, Int)],
  parts: [List<Int>],
  at: Int,
  item: Int,
  counts: [Int],
) {
  spec offset = sizes_of(parts)[..at].sum()

  require are_consecutive(links, parts), 0 <= at < parts.size, parts[at].has(item)
  require respects(links, joined(parts)), counts.size == joined(parts).size
  require every k, count in counts {
    count == (spread_of(links, parts[at], item).get(k - offset) else 0)
  }

  claim scales_to(counts, spread_of(links, joined(parts), item))

  spread = spread_of(links, joined(parts), item)
  partitions.consecutive_count(links, parts)
  listing.has_an_order(links, joined(parts))
  tallies.spread_adds_up(links, joined(parts), item)
  prove every k, count in counts { spread[k] == count * ways_around(links, parts, at) } by {
    around_part(links, parts, at, item, item, k)
    if not 0 <= k - offset < parts[at].size {
      tallies.nowhere_else(links, parts[at], item, k - offset)
    }
  }

  scales_by(counts, spread, ways_around(links, parts, at))
}

pub proof fn consecutive_together(
  links: [(Int, Int)],
  parts: [List<Int>],
  at: Int,
  x: Int,
  y: Int,
) {
  require are_consecutive(links, parts), 0 <= at < parts.size, parts[at].has(x), parts[at].has(y)
  require ways(links, parts[at]) > 0
  claim is_same_share(
    ways_before(links, parts[at], x, y),
    ways(links, parts[at]),
    ways_before(links, joined(parts), x, y),
    ways(links, joined(parts)),
  )

  around_part(links, parts, at, x, y, 0)
}

pub proof fn consecutive_across(
  links: [(Int, Int)],
  parts: [List<Int>],
  i: Int,
  j: Int,
  x: Int,
  y: Int,
) {
  require are_consecutive(links, parts), 0 <= i < j < parts.size, parts[i].has(x), parts[j].has(y)
  claim ways_before(links, joined(parts), x, y) == ways(links, joined(parts))
  claim ways_before(links, joined(parts), y, x) == 0
  decreases parts.size

  earlier = parts[..parts.size - 1]
  last = parts[earlier.size]
  partitions.consecutive_count(links, earlier)
  if j < earlier.size {
    consecutive_across(links, earlier, i, j, x, y)
    consecutive.count(links, joined(earlier), last)
    consecutive.count_together(links, joined(earlier), last, x, y)
    consecutive.count_together(links, joined(earlier), last, y, x)
  } else {
    consecutive.count_across(links, joined(earlier), last, x, y)
  }
}

pub proof fn independent_spread(
  links: [(Int, Int)],
  set: [Int],
  parts: [List<Int>],
  at: Int,
  item: Int,
  counts: [Int],
) {
  require are_independent(links, set, parts), 0 <= at < parts.size, parts[at].has(item)
  require respects(links, set), counts.size == set.size
  require every k, count in counts {
    count == merged_ways(spread_of(links, parts[at], item), set.size - parts[at].size, true, k)
  }

  claim scales_to(counts, spread_of(links, set, item))

  other = apart_from(set, parts[at])
  partitions.part_is_apart(links, set, parts, at)
  lists.same_members_same_size(only(set, parts[at]), parts[at])
  listing.has_an_order(links, set)
  tallies.spread_adds_up(links, set, item)
  prove every k, count in counts {
    spread_of(links, set, item)[k] == count * ways(links, other)
  } by {
    independent.count_at(links, set, parts[at], other, item, k)
  }

  scales_by(counts, spread_of(links, set, item), ways(links, other))
}

proof fn together_in(links: [(Int, Int)], set: [Int], one: [Int], x: Int, y: Int) {
  require are_apart(links, set, one, apart_from(set, one)), one.has(x), one.has(y)
  require ways(links, set) > 0
  claim is_same_share(
    ways_before(links, one, x, y),
    ways(links, one),
    ways_before(links, set, x, y),
    ways(links, set),
  )

  other = apart_from(set, one)
  independent.count(links, set, one, other)
  independent.count_together(links, set, one, other, x, y)
}

pub proof fn independent_together(
  links: [(Int, Int)],
  set: [Int],
  parts: [List<Int>],
  at: Int,
  x: Int,
  y: Int,
) {
  require are_independent(links, set, parts),
    0 <= at < parts.size,
    parts[at].has(x),
    parts[at].has(y)
  require ways(links, set) > 0
  claim is_same_share(
    ways_before(links, parts[at], x, y),
    ways(links, parts[at]),
    ways_before(links, set, x, y),
    ways(links, set),
  )

  partitions.part_is_apart(links, set, parts, at)
  together_in(links, set, parts[at], x, y)
}

pub proof fn independent_across(
  links: [(Int, Int)],
  set: [Int],
  parts: [List<Int>],
  i: Int,
  j: Int,
  x: Int,
  y: Int,
) {
  require are_independent(links, set, parts), 0 <= i < parts.size, 0 <= j < parts.size, i != j
  require parts[i].has(x), parts[j].has(y), ways(links, set) > 0

  spec first = spread_of(links, parts[i], x)
  spec second = spread_of(links, parts[j], y)
  claim is_same_share(
    ways_across(first, second),
    ways_ahead(first, second.size, second.size + 1) * second.sum(),
    ways_before(links, set, x, y),
    ways(links, set),
  )

  both = parts[i] + parts[j]
  partitions.part_is_apart(links, set, parts, i)
  partitions.part_is_apart(links, set, parts, j)
  prove are_apart(links, both, parts[i], parts[j])
  prove every b in apart_from(set, both) {
    apart_from(set, parts[i]).has(b) and apart_from(set, parts[j]).has(b)
  }

  prove are_apart(links, set, both, apart_from(set, both))
  independent.count_across(links, both, parts[i], parts[j], x, y)
  tallies.spread_adds_up(links, parts[j], y)
  together_in(links, set, both, x, y)
}
