// Splits a set of items into independent or consecutive parts, in time that's linear in the set's
// items and their edges.
//
// Items are known here by their *places* in the graph's standard order, so every edge leads to a
// higher place. A set has to hold every item on any path between two of its members. The whole
// graph does, and so do a set's parts and what's left of it without an item that can go first.
part proofs/splitting

import graph
import ./ancestors
import ./precedence { Precedence }
import ./predecessors { Predecessors, go_up }
import ./theory/consecutive { is_cut }
import ./theory/listing { are_firsts }
import ./theory/lists { is_ascending }
import ./theory/partitions { are_consecutive, are_independent, joined }
import ./theory/renaming { is_renaming }

// Finding a graph's implied edges takes time that grows faster than the graph, and the budget isn't
// charged for it. So a graph with more items than this keeps them.
const max_items_to_reduce = 2_000

pub type Place = u32

// Each list of places is in ascending order.
pub type Split =
  | independent(List<List<Place>>)  // No edge joins two of these parts.
  | consecutive(List<List<Place>>)  // All of each part has to come before all of the next.
  | tangled(List<Place>)            // The set doesn't split. These are the items that can go first.

pub type Splitter {
  pub readonly items: List<Int>,     // The item at each place.
  pub readonly places: List<Place>,  // The place of each item.
  pub readonly predecessors: Predecessors,
  // The rest describes the set that's being split, and is only kept to save allocating it again.
  member_at: List<u32?>,  // For each place, its index among the members. All none between calls.
  edges: List<(u32, u32)> = [],  // Between members, by index, in order of their targets.
  groups: graph.UnionFind = graph.UnionFind.new(),
}
  claim @member_at.size == @items.size == @predecessors.place_count
  claim every at in @member_at { at is none }

pub fn Splitter.new(rules: Precedence) -> Splitter {
  claim result.items.size == rules.item_count
  claim is_renaming(rules.edges, result.predecessors.links, result.items, result.places)

  items = rules.standard_order()
  var places = List<Place>.filled(items.size, 0)
  for place, item in items {
    invariant places.size == items.size and every done in 0..place { places[items[done]] == done }

    places[item] = u32(place)
  }

  prove every item, place in places { place < items.size and items[place] == item }
  links = rules.edges.map(((first, second)) => (Int(places[first]), Int(places[second])))
  var predecessors = Predecessors.new(items.size, links)

  // An implied edge changes no split, but would be charged for in each one.
  if items.size <= max_items_to_reduce { ancestors.drop_implied(edit predecessors) }

  Splitter { member_at: List.filled(items.size, none), predecessors, items, places }
}

// Some of the places, in ascending order.
pub spec fn is_set(members: [Int], place_count: Int) -> Bool {
  is_ascending(members) and every place in members { 0 <= place < place_count }
}

// There are several parts, and none is empty.
pub spec fn are_several(parts: [List<Int>]) -> Bool {
  parts.size >= 2 and every part in parts { part.size > 0 and is_ascending(part) }
}

// Returns how many members and edges `split` would look at.
internal fn Splitter.work(self, members: [Place]) -> Int {
  proved require is_set(members, @items.size)
  claim result >= 0

  proof set_size(members, @items.size)
  var total = 0
  for at, place in members {
    invariant 0 <= total <= at << 31

    total += 1 + @predecessors.of(place).size
  }

  total
}

// No part can be split again in the same way.
internal fn Splitter.split(edit self, members: [Place]) -> Split {
  spec links = old @predecessors.links
  proved require members.size >= 2 and is_set(members, @items.size)
  claim @items == old @items and @places == old @places and @predecessors.links == links
  claim match result {
    :independent(parts) => are_several(parts) and are_independent(links, members, parts)
    :consecutive(parts) => {
      are_several(parts) and are_consecutive(links, parts) and joined(parts) == members
    }
    :tangled(firsts) => are_firsts(links, members, firsts)
  }

  proof set_size(members, @items.size)
  @find_edges(members)
  if independent_parts(proof_only(links), members, @edges, edit @groups) is some(parts) {
    return :independent(parts)
  }

  levels = levels_of(members.size, @edges)
  if consecutive_parts(proof_only(links), members, @edges, levels) is some(parts) {
    return :consecutive(parts)
  }

  var firsts = List<Place>()
  for at, level in levels {
    prove (level == 0) == listing.can_go_first(links, members, members[at])
    if level == 0 { firsts.push(members[at]) }
  }

  :tangled(firsts)
}

fn Splitter.find_edges(edit self, members: [Place]) {
  proved require is_set(members, @items.size) and members.size <= @items.size
  claim @items == old @items and @places == old @places
  claim @predecessors.links == old @predecessors.links
  claim are_edges(@predecessors.links, members, @edges)

  spec links = @predecessors.links
  @edges.clear()
  for at, place in members {
    add_edges(
      @predecessors.of(place),
      proof_only(links),
      proof_only(members[..at + 1]),
      u32(at),
      @member_at,
      edit @edges,
    )
    @member_at[place] = u32(at)
  }

  for at, place in members {
    invariant every each, index in @member_at { index is none or members[at..].has(u32(each)) }

    @member_at[place] = none
  }
}

// Adds the edges that lead to the last of the members, which has the index `to`.
inline fn add_edges(
  befores: [Place],
  links: ProofOnly<[(Int, Int)]>,
  members: ProofOnly<[Place]>,
  to: u32,
  member_at: [u32?],
  edit edges: List<(u32, u32)>,
) {
  proved require members.size == to + 1
    and is_set(members, member_at.size)
    and go_up(links, member_at.size)
  proved require predecessors.lead_to(links, befores, members[to])
  proved require has_indexes(member_at, members[..to]) and are_edges(links, members[..to], edges)
  claim are_edges(links, members, edges)

  for done, before in befores {
    invariant every edge in edges {
      edge.1 < to or (done > 0 and members[edge.0] <= befores[done - 1])
    }

    invariant every from in 0..to {
      not befores[..done].has(members[from]) or edges.has((u32(from), to))
    }

    if member_at[before] is some(from) { edges.push((from, to)) }
  }
}

fn independent_parts(
  links: ProofOnly<[(Int, Int)]>,
  members: [Place],
  edges: [(u32, u32)],
  edit groups: graph.UnionFind,
) -> List<List<Place>>? {
  proved require 1 <= members.size <= 1 << 30 and is_ascending(members)
  proved require are_edges(links, members, edges)
  claim if result is some(parts) {
    are_several(parts) and are_independent(links, members, parts)
  }

  if join_groups(members.size, edges, edit groups) == 1 { return none }

  spec roots = roots_of(groups, members.size)
  var parts = List<List<Place>>(), part_at = List.filled(members.size, 0)
  for at, place in members {
    invariant part_at.size == members.size
      and every k in 0..members.size { groups.smallest_in_set(k) == roots[k] }
    invariant parts.size == root_count(roots[..at])
    invariant are_grouped(members, roots[..at], part_at, parts)

    lowest = groups.find(at)
    if lowest == at {
      part_at[at] = parts.size
      parts.push([])
    }

    parts[part_at[lowest]].push(place)
  }

  parts
}

// Joins the two ends of each edge, and returns how many groups that leaves.
fn join_groups(size: Size, edges: [(u32, u32)], edit groups: graph.UnionFind) -> Int {
  proved require 1 <= size <= 1 << 30 and are_sorted(edges, size)
  claim are_roots(roots_of(groups, size)) and result == root_count(roots_of(groups, size)) >= 1
  claim every edge in edges {
    roots_of(groups, size)[edge.0] == roots_of(groups, size)[edge.1]
  }

  groups.truncate(0)
  prove every k in 0..size { groups.smallest_in_set(k) == k }
  var group_count: Int = size
  for done, (from, to) in edges {
    // Each edge so far is inside a group, which is why the groups are independent.
    invariant every i in 0..done {
      roots_of(groups, size)[edges[i].0] == roots_of(groups, size)[edges[i].1]
    }

    spec before = roots_of(groups, size)
    is_new = groups.union(from, to)
    proof one_root_fewer(before, roots_of(groups, size), before[from], before[to])
    if is_new { group_count -= 1 }
  }

  group_count
}

// A member's level is the length of the longest chain that leads to it within the set.
fn levels_of(size: Size, edges: [(u32, u32)]) -> List<Int> {
  proved require are_sorted(edges, size)
  claim result.size == size and are_levels(edges, result)

  var levels = List.filled(size, 0)
  for (from, to) in edges { levels[to] = max(levels[to], levels[from] + 1) }

  levels
}

// A set can only be cut between two levels. It can be cut there if each member below the cut either
// has a successor below the cut, or has an edge to every member of the level just above it.
fn consecutive_parts(
  links: ProofOnly<[(Int, Int)]>,
  members: [Place],
  edges: [(u32, u32)],
  levels: [Int],
) -> List<List<Place>>? {
  proved require 1 <= members.size == levels.size
    and is_ascending(members)
    and go_up(links, 1 << 30)
  proved require are_edges(links, members, edges) and are_levels(edges, levels)
  claim if result is some(parts) {
    are_several(parts) and are_consecutive(links, parts) and joined(parts) == members
  }

  level_count = (levels.max() else never) + 1
  var widths = List.filled(level_count, 0)
  for at, level in levels {
    invariant widths.size == level_count
    invariant every each, width in widths { width == levels[..at].count_of(each) }

    widths[level] += 1
  }

  first_cuts = first_cuts_of(edges, levels, widths)

  // The members are in a valid order, so each part is a run of them.
  var parts = List<List<Place>>(), start = 0, end = 0, first_cut = 0
  for level in 0..level_count - 1 {
    invariant 0 <= start <= end == levels.count(each => each < level)
    invariant every lower in 0..level { first_cuts[lower] <= first_cut }
    invariant are_cut_off(links, members, parts, start)

    proof level_is_used(edges, levels, level, level_count - 1)
    end += widths[level]
    first_cut = max(first_cut, first_cuts[level])
    if first_cut <= level + 1 {
      proof cut_above_level(links, members, edges, levels, level)
      proof one_more_part(links, members, parts, start, end)
      parts.push(copy members[start..end])
      start = end
    }
  }

  if parts.is_empty() { return none }
  prove start < members.size
  proof one_more_part(links, members, parts, start, members.size)
  parts.push(copy members[start..])
  parts
}

// For each level, returns the lowest level above it that its members would let a new part begin
// with.
fn first_cuts_of(edges: [(u32, u32)], levels: [Int], widths: [Int]) -> List<Int> {
  proved require are_sorted(edges, levels.size)
    and every level in levels { 0 <= level < widths.size }
  proved require every level, width in widths { width == levels.count_of(level) }
  claim result.size == widths.size
  claim every at in 0..levels.size {
    allows_cuts(edges, levels, at, result[levels[at]], widths.size)
  }

  level_count = widths.size
  nexts = next_levels(edges, levels, level_count)
  var first_cuts = List.filled(level_count, 0)
  for at, next in nexts {
    reaches_all = next.level == level_count or next.edge_count == widths[next.level]
    proof if reaches_all and next.level < level_count {
      reaches_whole_level(edges, levels, at, next.level)
    }

    first_cuts[levels[at]] = max(first_cuts[levels[at]], next.level + Int(not reaches_all))
  }

  first_cuts
}

// The lowest level that a member has an edge to, and how many of its edges go there.
data NextLevel { level: Int, edge_count: Int }

fn next_levels(edges: [(u32, u32)], levels: [Int], level_count: Size) -> List<NextLevel> {
  proved require are_sorted(edges, levels.size)
    and every level in levels { 0 <= level < level_count }
  claim result.size == levels.size
  claim every at, next in result { is_next(edges, levels, level_count, at, next) }

  var nexts = List.filled(levels.size, NextLevel { level: level_count, edge_count: 0 })
  for done, (from, to) in edges {
    invariant every at, next in nexts { is_next(edges[..done], levels, level_count, at, next) }

    edit next = nexts[from]
    if levels[to] < next.level { next = NextLevel { level: levels[to], edge_count: 0 } }
    if levels[to] == next.level { next.edge_count += 1 }
  }

  nexts
}
