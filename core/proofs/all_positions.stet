// Why counting each place's ancestors gives what a search from each item would.
part of precedence

// The order has each item once, and every edge leads to a later one.
spec fn leads_forward(edges: [(Int, Int)], order: [u32]) -> Bool {
  order.size <= 1 << 30
    and order.all_distinct(item => item)
    and (every item in order { item < order.size })
    and (every item in 0..order.size { position(order, item) < order.size })
    and are_between_items(edges, order.size)
    and every edge in edges { position(order, edge.0) < position(order, edge.1) }
}

spec fn links_by_place(edges: [(Int, Int)], order: [u32]) -> [(Int, Int)] {
  edges.map(edge => (position(order, edge.0), position(order, edge.1)))
}

// The items whose places are `low` or higher and lead to this place, from the highest down.
spec fn ancestors_from(links: [(Int, Int)], order: [u32], place: Int, low: Int) -> [u32] {
  decreases max(place + 1 - low, 0)

  if not 0 <= low <= place < order.size { return [] }
  higher = ancestors_from(links, order, place, low + 1)
  if leads_to(links, low, place) { higher + [order[low]] } else { higher }
}

spec fn ancestors_of(edges: [(Int, Int)], order: [u32], item: Int) -> [u32] {
  ancestors_from(links_by_place(edges, order), order, position(order, item), 0)
}

proof fn ancestors_are_counted(
  links: [(Int, Int)],
  order: [u32],
  is_counted: [Bool],
  skipped: [Int],
  place: Int,
  low: Int,
) {
  require 0 <= place < order.size == is_counted.size, 0 <= low <= place + 1
  require every at, item in order { is_counted[at] == not skipped.has(Int(item)) }
  claim apart_from(ancestors_from(links, order, place, low), skipped).size
    == ancestor_count(links, is_counted, place, place + 1)
      - ancestor_count(links, is_counted, place, low)
  decreases place + 1 - low

  if low <= place {
    ancestors_are_counted(links, order, is_counted, skipped, place, low + 1)
  }
}

proof fn describe_ancestors(links: [(Int, Int)], order: [u32], place: Int, low: Int) {
  require order.all_distinct(item => item), 0 <= place < order.size, 0 <= low <= place + 1

  spec found = ancestors_from(links, order, place, low)
  claim found.all_distinct(item => item) and every item in found { order.has(item) }
  claim every at, item in order {
    found.has(item) == (low <= at and leads_to(links, at, place))
  }

  decreases place + 1 - low

  if low <= place { describe_ancestors(links, order, place, low + 1) }
}

proof fn ancestors_are_a_search(edges: [(Int, Int)], order: [u32], place: Int, low: Int) {
  require leads_forward(edges, order), 0 <= place < order.size, 0 <= low <= place + 1

  spec links = links_by_place(edges, order)
  claim is_search(flipped(edges), order[place], ancestors_from(links, order, place, low))

  decreases place + 1 - low

  if low <= place {
    ancestors_are_a_search(edges, order, place, low + 1)
    if low < place and leads_to(links, low, place) {
      higher = ancestors_from(links, order, place, low + 1)
      describe_ancestors(links, order, place, low + 1)
      paths.has_first_link(links, low, place)
      prove every next in low + 1..place + 1 {
        if links.has((low, next)) and leads_to(links, next, place) {
          higher.has(order[next]) and flipped(edges).has((Int(order[next]), Int(order[low])))
        }
      }
    }
  }
}

proof fn ancestors_are_a_full_search(edges: [(Int, Int)], order: [u32], item: Int) {
  require leads_forward(edges, order), 0 <= item < order.size

  spec reached = ancestors_of(edges, order, item)
  claim is_full_search(flipped(edges), order.size, item, reached)

  (links, place) = (links_by_place(edges, order), position(order, item))
  describe_ancestors(links, order, place, 0)
  ancestors_are_a_search(edges, order, place, 0)
  prove every edge in edges {
    if reached.has(u32.wrap(edge.1)) { reached.has(u32.wrap(edge.0)) }
  } by {
    (from, to) = (position(order, edge.0), position(order, edge.1))
    prove links.has((from, to)) and leads_to(links, from, from)
    paths.paths_join(links, from, to, place)
  }
}

proof fn sorted_leads_forward(rules: Precedence) {
  claim rules.sorted.size == rules.item_count and leads_forward(rules.edges, rules.sorted)
  claim leads_forward(flipped(rules.edges), rules.sorted.reversed())

  sorted_has_each_once(rules)
  prove every item in 0..rules.item_count { position(rules.sorted, item) < rules.item_count }
  prove every edge in rules.edges {
    position(rules.sorted, edge.0) < position(rules.sorted, edge.1)
  }
}

// The range of an item that isn't done, given its numbers of ancestors and descendants.
proof fn range_by_counts(rules: Precedence, done: [Int], item: Int) {
  require is_beginning(rules.edges, rules.item_count, done)
  require 0 <= item < rules.item_count, not done.has(item)

  spec ahead = ancestors_of(rules.edges, rules.sorted, item)
  spec behind = ancestors_of(flipped(rules.edges), rules.sorted.reversed(), item)
  claim is_lowest(rules.completions(done), item, done.size + apart_from(ahead, done).size - 1)
  claim is_highest(rules.completions(done), item, rules.item_count - apart_from(behind, []).size)

  rules.leading_is_exact(item)
  unfold rules.leading(item)
  earliest_after(rules, done, item, ahead)

  sorted_leads_forward(rules)
  ancestors_are_a_full_search(flipped(rules.edges), rules.sorted.reversed(), item)
  prove apart_from(behind, []).size == behind.size
  latest_by_search(rules, item, behind)
  latest_after(rules, done, item, rules.item_count - behind.size)
}
