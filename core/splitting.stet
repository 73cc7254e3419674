// Splits a set of items into independent or consecutive parts, in time that's linear in the set's
// items and their edges.
//
// Items are known here by their *places* in the graph's standard order, so every edge leads to a
// higher place. A set has to hold every item on any path between two of its members. The whole
// graph does, and so do a set's parts and what's left of it without an item that can go first.
import graph
import ./precedence { Precedence }
import ./predecessors { Predecessors }
import ./theory/lists
import ./theory/renaming { is_renaming }

pub type Place = u32

// Each list of places is in ascending order.
pub type Split =
  | independent(List<List<Place>>)  // No edge joins two of these parts.
  | consecutive(List<List<Place>>)  // All of each part has to come before all of the next.
  | tangled(List<Place>)            // The set doesn't split. These are the items that can go first.

pub type Splitter {
  pub readonly items: List<Int>,     // The item at each place.
  pub readonly places: List<Place>,  // The place of each item.
  pub readonly predecessors: Predecessors,
  // The rest describes the set that's being split, and is only kept to save allocating it again.
  member_at: List<u32?>,  // For each place, its index among the members. All none between calls.
  edges: List<(u32, u32)> = [],  // Between members, by index, in order of their targets.
  groups: graph.UnionFind = graph.UnionFind.new(),
}
  claim @member_at.size == @items.size == @predecessors.place_count
  claim every at in @member_at { at is none }

pub fn Splitter.new(rules: Precedence) -> Splitter {
  claim result.items.size == rules.item_count
  claim is_renaming(rules.edges, result.predecessors.links, result.items, result.places)

  items = rules.standard_order()
  var places = List<Place>.filled(items.size, 0)
  for place, item in items {
    invariant places.size == items.size and every done in 0..place { places[items[done]] == done }

    places[item] = u32(place)
  }

  proof precedence.allows_is_order(rules, items)
  proof lists.members_of_range(items, items.size)
  prove every item, place in places { place < items.size and items[place] == item }
  links = rules.edges.map(((first, second)) => (Int(places[first]), Int(places[second])))
  prove every a in 0..items.size {
    every b in 0..items.size { links.has((a, b)) == rules.edges.has((items[a], items[b])) }
  }

  Splitter {
    member_at: List.filled(items.size, none),
    predecessors: Predecessors.new(items.size, links),
    items,
    places,
  }
}

// Returns how many members and edges `split` would look at.
pub fn Splitter.work(self, members: [Place]) -> Int {
  members.sum(place => 1 + @predecessors.of(place).size)
}

// The members have to be in ascending order. No part can be split again in the same way.
pub fn Splitter.split(edit self, members: [Place]) -> Split {
  require members.size >= 2

  @find_edges(members)
  if @independent_parts(members) is some(parts) { return :independent(parts) }

  // A member's level is the length of the longest chain that leads to it within the set.
  var levels = List.filled(members.size, 0)
  for (from, to) in @edges { levels[to] = max(levels[to], levels[from] + 1) }
  if consecutive_parts(members, @edges, levels) is some(parts) { return :consecutive(parts) }

  var firsts = List<Place>()
  for at, level in levels {
    if level == 0 { firsts.push(members[at]) }
  }

  :tangled(firsts)
}

fn Splitter.find_edges(edit self, members: [Place]) {
  @edges.clear()
  for at, place in members {
    @member_at[place] = u32(at)
    for before in @predecessors.of(place) {
      if @member_at[before] is some(from) { @edges.push((from, u32(at))) }
    }
  }

  for place in members { @member_at[place] = none }
}

fn Splitter.independent_parts(edit self, members: [Place]) -> List<List<Place>>? {
  @groups.truncate(0)
  var group_count = members.size
  for (from, to) in @edges {
    if @groups.union(from, to) { group_count -= 1 }
  }

  if group_count == 1 { return none }

  var parts = List<List<Place>>(), part_at = List.filled(members.size, 0)
  for at, place in members {
    lowest = @groups.find(at)
    if lowest == at {
      part_at[at] = parts.size
      parts.push([])
    }

    parts[part_at[lowest]].push(place)
  }

  parts
}

// The lowest level that a member has an edge to, and how many of its edges go there.
data NextLevel { level: Int, edge_count: Int }

// A set can only be cut between two levels. It can be cut there if each member below the cut either
// has a successor below the cut, or has an edge to every member of the level just above it.
fn consecutive_parts(members: [Place], edges: [(u32, u32)], levels: [Int]) -> List<List<Place>>? {
  level_count = (levels.max() else panic("a set isn't empty")) + 1
  var widths = List.filled(level_count, 0)
  for level in levels { widths[level] += 1 }

  var nexts = List.filled(members.size, NextLevel { level: level_count, edge_count: 0 })
  for (from, to) in edges {
    edit next = nexts[from]
    if levels[to] < next.level { next = NextLevel { level: levels[to], edge_count: 0 } }
    if levels[to] == next.level { next.edge_count += 1 }
  }

  // For each level, the lowest level above it that its members would let a new part begin with.
  var first_cuts = List.filled(level_count, 0)
  for at, next in nexts {
    reaches_all = next.level == level_count or next.edge_count == widths[next.level]
    first_cuts[levels[at]] = max(first_cuts[levels[at]], next.level + Int(not reaches_all))
  }

  // The members are in a valid order, so each part is a run of them.
  var parts = List<List<Place>>(), start = 0, end = 0, first_cut = 0
  for level in 0..level_count - 1 {
    end += widths[level]
    first_cut = max(first_cut, first_cuts[level])
    if first_cut <= level + 1 {
      parts.push(copy members[start..end])
      start = end
    }
  }

  if parts.is_empty() { return none }
  parts.push(copy members[start..])
  parts
}
