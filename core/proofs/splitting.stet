// Why the parts that a split finds are independent, or consecutive. Members go by index here.
part of splitting

pub proof fn set_size(members: [Int], place_count: Int) {
  require is_set(members, place_count), place_count >= 0
  claim members.size <= place_count

  pigeonhole_in_range(members, place => place, 0, place_count)
}

// The edges lead upward, and are in order of target and then of source, so none is repeated.
spec fn are_sorted(edges: [(u32, u32)], size: Int) -> Bool {
  every j, edge in edges {
    edge.0 < edge.1 < size and every i in 0..j {
      edges[i].1 < edge.1 or (edges[i].1 == edge.1 and edges[i].0 < edge.0)
    }
  }
}

spec fn are_links(links: [(Int, Int)], members: [Int], edges: [(u32, u32)]) -> Bool {
  every edge in edges {
    edge.0 < edge.1 < members.size and links.has((members[edge.0], members[edge.1]))
  }
}

spec fn has_edge(edges: [(u32, u32)], from: Int, to: Int) -> Bool {
  any edge in edges { edge.0 == from and edge.1 == to }
}

// The edges are just the links between the members.
spec fn are_edges(links: [(Int, Int)], members: [Int], edges: [(u32, u32)]) -> Bool {
  are_sorted(edges, members.size)
    and are_links(links, members, edges)
    and every from, a in members {
      every to, b in members { not links.has((a, b)) or has_edge(edges, from, to) }
    }
}

spec fn has_indexes(member_at: [u32?], members: [Int]) -> Bool {
  (every place, index in member_at {
    if index is some(at) { at < members.size and members[at] == place }
  })
    and every at, place in members {
      0 <= place < member_at.size and member_at[place] is some(index) and index == at
    }
}

// The lowest member of each member's group.
spec fn roots_of(groups: graph.UnionFind, size: Size) -> [Int] {
  opaque

  claim result.size == size and every at, root in result { root == groups.smallest_in_set(at) }

  range_list(0, size).map(at => groups.smallest_in_set(at))
}

spec fn are_roots(roots: [Int]) -> Bool {
  every at, root in roots { 0 <= root <= at and roots[root] == root }
}

spec fn root_count(roots: [Int]) -> Int {
  claim 0 <= result <= roots.size

  last = roots.last() else return 0
  root_count(roots[..roots.size - 1]) + Int(last == roots.size - 1)
}

proof fn one_root_fewer(before: [Int], after: [Int], a: Int, b: Int) {
  require a >= 0, b >= 0, after.size == before.size
  require max(a, b) >= before.size or before[max(a, b)] == max(a, b)
  require every at, root in before {
    root <= at and after[at] == if root == max(a, b) { min(a, b) } else { root }
  }

  claim root_count(after) == root_count(before) - Int(a != b and max(a, b) < before.size)
  decreases before.size

  if before.size > 0 {
    one_root_fewer(before[..before.size - 1], after[..after.size - 1], a, b)
  }
}

// Each member that has a root is in that root's part, and the parts hold nothing else.
spec fn are_grouped(members: [Int], roots: [Int], part_at: [Int], parts: [List<Int>]) -> Bool {
  roots.size <= members.size == part_at.size
    and (every at, root in roots {
      0 <= root <= at and 0 <= part_at[root] < parts.size and parts[part_at[root]].has(members[at])
    })
    and every i, part in parts {
      part.size > 0 and is_ascending(part) and every x in part {
        any at in 0..roots.size { members[at] == x and part_at[roots[at]] == i }
      }
    }
}

spec fn are_levels(edges: [(u32, u32)], levels: [Int]) -> Bool {
  (every edge in edges {
    edge.0 < edge.1 < levels.size and levels[edge.0] < levels[edge.1]
  })
    and every at, level in levels {
      0 <= level <= at
        and (level == 0 or any edge in edges { edge.1 == at and levels[edge.0] + 1 == level })
    }
}

proof fn level_is_used(edges: [(u32, u32)], levels: [Int], level: Int, top: Int) {
  require are_levels(edges, levels), 0 <= level <= top, levels.has(top)
  claim levels.count_of(level) > 0
  claim levels.count(each => each < level + 1)
    == levels.count(each => each < level) + levels.count_of(level)
  decreases top

  if level < top { level_is_used(edges, levels, level, top - 1) }
}

spec fn leads_to_level(edge: (u32, u32), levels: [Int], from: Int, level: Int) -> Bool {
  edge.0 == from and levels.get(edge.1) == some(level)
}

spec fn is_next(
  edges: [(u32, u32)],
  levels: [Int],
  level_count: Int,
  at: Int,
  next: NextLevel,
) -> Bool {
  0 <= next.level <= level_count
    and next.edge_count == edges.count(edge => leads_to_level(edge, levels, at, next.level))
    and (next.level == level_count or next.edge_count > 0)
    and every edge in edges { edge.0 != at or (levels.get(edge.1) else -1) >= next.level }
}

spec fn reaches_level(edges: [(u32, u32)], levels: [Int], from: Int, level: Int) -> Bool {
  every to, each in levels { each != level or has_edge(edges, from, to) }
}

// No edge is repeated, so a member with as many edges to a level as that has members reaches each.
proof fn reaches_whole_level(edges: [(u32, u32)], levels: [Int], from: Int, level: Int) {
  require are_sorted(edges, levels.size)
  require edges.count(edge => leads_to_level(edge, levels, from, level)) == levels.count_of(level)
  claim reaches_level(edges, levels, from, level)

  own = edges.filter(edge => leads_to_level(edge, levels, from, level))
  targets = range_list(0, levels.size).filter(to => levels[to] == level)
  prove every end in 0..levels.size + 1 {
    range_list(0, end).count(to => levels[to] == level) == levels[..end].count_of(level)
  }

  prove every to in 0..levels.size {
    range_list(0, levels.size)[to] == to and (levels[to] != level or targets.has(to))
  }

  pigeonhole(own, edge => Int(edge.1), targets)
}

// The member has a successor at this level or below, or an edge to all of the next level.
spec fn allows_cut(edges: [(u32, u32)], levels: [Int], at: Int, level: Int) -> Bool {
  reaches_level(edges, levels, at, level + 1) or any edge in edges {
    edge.0 == at and edge.1 < levels.size and levels[edge.1] <= level
  }
}

spec fn allows_cuts(
  edges: [(u32, u32)],
  levels: [Int],
  at: Int,
  first_cut: Int,
  level_count: Int,
) -> Bool {
  every level in 0..level_count - 1 {
    level + 1 < first_cut or allows_cut(edges, levels, at, level)
  }
}

spec fn all_allow_cut(edges: [(u32, u32)], levels: [Int], level: Int) -> Bool {
  every at, own in levels { own > level or allows_cut(edges, levels, at, level) }
}

// A path leads from each member below the cut to each one above it, so that has a higher index.
proof fn below_comes_first(edges: [(u32, u32)], levels: [Int], level: Int, a: Int, b: Int) {
  require are_levels(edges, levels), all_allow_cut(edges, levels, level)
  require 0 <= a < levels.size, 0 <= b < levels.size, levels[a] <= level < levels[b]
  claim a < b
  decreases levels[b] - levels[a]

  if edges.first_where(edge => edge.1 == b and levels[edge.0] > level) is some(edge) {
    below_comes_first(edges, levels, level, a, edge.0)
  } else if edges.first_where(edge => edge.0 == a and levels[edge.1] <= level) is some(edge) {
    below_comes_first(edges, levels, level, edge.1, b)
  }
}

proof fn cut_above_level(
  links: [(Int, Int)],
  members: [Int],
  edges: [(u32, u32)],
  levels: [Int],
  level: Int,
) {
  require members.size == levels.size, is_ascending(members), go_up(links, 1 << 30), level >= 0
  require are_edges(links, members, edges),
    are_levels(edges, levels),
    all_allow_cut(edges, levels, level)

  spec end = levels.count(each => each < level + 1)
  claim is_cut(links, members[..end], members[end..])

  first = levels.find_where(each => each > level) else levels.size
  prove every at in first..levels.size { levels[at] > level } by {
    if levels[at] <= level { below_comes_first(edges, levels, level, at, first) }
  }

  prove levels == levels[..first] + levels[first..]
  prove levels[..first].count(each => each < level + 1) == first
  prove every a in 0..end {
    if consecutive.can_go_last(links, members[..end], members[a]) {
      reaches_level(edges, levels, a, level + 1)
    }
  }

  prove every b in end..members.size {
    if listing.can_go_first(links, members[end..], members[b]) { levels[b] == level + 1 }
  }
}

// The parts are the members before `start`, and the rest all have to come after them.
spec fn are_cut_off(links: [(Int, Int)], members: [Int], parts: [List<Int>], start: Int) -> Bool {
  0 <= start <= members.size
    and are_consecutive(links, parts)
    and joined(parts) == members[..start]
    and is_cut(links, members[..start], members[start..])
    and every part in parts { part.size > 0 and is_ascending(part) }
}

proof fn one_more_part(
  links: [(Int, Int)],
  members: [Int],
  parts: [List<Int>],
  start: Int,
  end: Int,
) {
  require are_cut_off(links, members, parts, start),
    is_ascending(members),
    start < end <= members.size
  require end == members.size or is_cut(links, members[..end], members[end..])
  claim are_cut_off(links, members, parts + [members[start..end]], end)

  consecutive.shorter_cut(links, members[..start], members[start..end], members[end..])
}
