// The counts of a set that splits into any number of independent or consecutive parts.
import ./consecutive { is_cut }
import ./factorials { product, shuffle_count }
import ./independent { are_apart }
import ./listing { ways }
import ./lists { is_distinct }
import ./merging { apart_from, only }

pub spec fn sizes_of(parts: [List<Int>]) -> [Int] { parts.map(part => Int(part.size)) }

pub spec fn counts_of(links: [(Int, Int)], parts: [List<Int>]) -> [Int] {
  parts.map(part => ways(links, part))
}

pub spec fn joined(parts: [List<Int>]) -> [Int] {
  claim result.size == sizes_of(parts).sum()

  last = parts.last() else return []
  joined(parts[..parts.size - 1]) + last
}

// Each member is in just one part, and no link joins two parts.
pub spec fn are_independent(links: [(Int, Int)], set: [Int], parts: [List<Int>]) -> Bool {
  opaque

  is_partition(set, parts) and every i, one in parts {
    every j, other in parts {
      every a in one {
        every b in other { i == j or not links.has((a, b)) }
      }
    }
  }
}

pub spec fn is_partition(set: [Int], parts: [List<Int>]) -> Bool {
  is_distinct(set)
    and (every x in set {
      any part in parts { part.has(x) }
    })
    and (every part in parts {
      is_distinct(part) and every x in part { set.has(x) }
    })
    and every j, other in parts {
      every i in 0..j {
        every x in other { not parts[i].has(x) }
      }
    }
}

// Each part has to come after all those before it.
pub spec fn are_consecutive(links: [(Int, Int)], parts: [List<Int>]) -> Bool {
  last = parts.last() else return true
  earlier = parts[..parts.size - 1]
  are_consecutive(links, earlier) and is_cut(links, joined(earlier), last)
}

pub proof fn part_is_apart(links: [(Int, Int)], set: [Int], parts: [List<Int>], at: Int) {
  require are_independent(links, set, parts), 0 <= at < parts.size
  claim are_apart(links, set, parts[at], apart_from(set, parts[at]))
  claim are_apart(links, set, apart_from(set, parts[at]), parts[at])

  unfold are_independent(links, set, parts)
}

pub proof fn independent_count(links: [(Int, Int)], set: [Int], parts: [List<Int>]) {
  require are_independent(links, set, parts)
  claim is_partition(set, parts) and set.size == sizes_of(parts).sum()
  claim ways(links, set) == shuffle_count(sizes_of(parts)) * product(counts_of(links, parts))
  decreases parts.size

  unfold are_independent(links, set, parts)
  if parts.last() is some(last) {
    earlier = parts[..parts.size - 1]
    rest = apart_from(set, last)
    part_is_apart(links, set, parts, earlier.size)
    prove are_independent(links, rest, earlier) by { unfold are_independent(links, rest, earlier) }
    independent_count(links, rest, earlier)
    independent.count(links, set, rest, last)
    lists.same_members_same_size(only(set, last), last)
    prove sizes_of(parts)[..earlier.size] == sizes_of(earlier)
    prove counts_of(links, parts)[..earlier.size] == counts_of(links, earlier)
  } else {
    prove set.size == 0
    listing.few_members(links, set)
  }
}

pub proof fn consecutive_count(links: [(Int, Int)], parts: [List<Int>]) {
  require are_consecutive(links, parts)
  claim is_partition(joined(parts), parts)
  claim ways(links, joined(parts)) == product(counts_of(links, parts))
  decreases parts.size

  if parts.last() is some(last) {
    earlier = parts[..parts.size - 1]
    consecutive_count(links, earlier)
    consecutive.count(links, joined(earlier), last)
    consecutive.respects_both(links, joined(earlier), last)
    prove counts_of(links, parts)[..earlier.size] == counts_of(links, earlier)
  }
}
