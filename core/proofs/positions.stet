// Why counting the places that lead to each place gives what a search from each item would.
part of precedence

// The order has each item once, and every edge leads to an earlier one.
spec fn leads_back(edges: [(Int, Int)], order: [u32]) -> Bool {
  order.size <= 1 << 30
    and order.all_distinct(item => item)
    and (every item in order { item < order.size })
    and (every item in 0..order.size { position(order, item) < order.size })
    and are_between_items(edges, order.size)
    and every edge in edges { position(order, edge.1) < position(order, edge.0) }
}

spec fn links_back(edges: [(Int, Int)], order: [u32]) -> [(Int, Int)] {
  edges.map(edge => (position(order, edge.1), position(order, edge.0)))
}

// The items whose places are `low` or higher and lead to this place, from the highest down.
spec fn items_leading(links: [(Int, Int)], order: [u32], place: Int, low: Int) -> [u32] {
  decreases max(place + 1 - low, 0)

  if not 0 <= low <= place < order.size { return [] }
  higher = items_leading(links, order, place, low + 1)
  if leads_to(links, low, place) { higher + [order[low]] } else { higher }
}

spec fn reach_of(edges: [(Int, Int)], order: [u32], item: Int) -> [u32] {
  items_leading(links_back(edges, order), order, position(order, item), 0)
}

// The item and all those that lead to it.
pub spec fn Precedence.leading(self, item: Int) -> [Int] {
  opaque

  reach_of(flipped(@edges), @sorted, item)
}

proof fn leading_are_counted(
  links: [(Int, Int)],
  order: [u32],
  is_counted: [Bool],
  skipped: [Int],
  place: Int,
  low: Int,
) {
  require 0 <= place < order.size == is_counted.size, 0 <= low <= place + 1
  require every at, item in order { is_counted[at] == not skipped.has(Int(item)) }
  claim apart_from(items_leading(links, order, place, low), skipped).size
    == leading_count(links, is_counted, place, place + 1)
      - leading_count(links, is_counted, place, low)
  decreases place + 1 - low

  if low <= place {
    leading_are_counted(links, order, is_counted, skipped, place, low + 1)
  }
}

proof fn describe_leading(links: [(Int, Int)], order: [u32], place: Int, low: Int) {
  require order.all_distinct(item => item), 0 <= place < order.size, 0 <= low <= place + 1

  spec found = items_leading(links, order, place, low)
  claim found.all_distinct(item => item) and every item in found { order.has(item) }
  claim every at, item in order {
    found.has(item) == (low <= at and leads_to(links, at, place))
  }

  decreases place + 1 - low

  if low <= place { describe_leading(links, order, place, low + 1) }
}

proof fn leading_is_a_search(edges: [(Int, Int)], order: [u32], place: Int, low: Int) {
  require leads_back(edges, order), 0 <= place < order.size, 0 <= low <= place + 1

  spec links = links_back(edges, order)
  claim is_search(edges, order[place], items_leading(links, order, place, low))

  decreases place + 1 - low

  if low <= place {
    leading_is_a_search(edges, order, place, low + 1)
    if low < place and leads_to(links, low, place) {
      higher = items_leading(links, order, place, low + 1)
      describe_leading(links, order, place, low + 1)
      paths.has_first_link(links, low, place)
      prove every next in low + 1..place + 1 {
        if links.has((low, next)) and leads_to(links, next, place) {
          higher.has(order[next]) and edges.has((Int(order[next]), Int(order[low])))
        }
      }
    }
  }
}

proof fn describe_reach(edges: [(Int, Int)], order: [u32], item: Int) {
  require leads_back(edges, order), 0 <= item < order.size

  spec reached = reach_of(edges, order, item)
  claim is_full_search(edges, order.size, item, reached)

  (links, place) = (links_back(edges, order), position(order, item))
  describe_leading(links, order, place, 0)
  leading_is_a_search(edges, order, place, 0)
  prove every edge in edges {
    if reached.has(u32.wrap(edge.0)) { reached.has(u32.wrap(edge.1)) }
  } by {
    (from, to) = (position(order, edge.0), position(order, edge.1))
    prove links.has((to, from)) and leads_to(links, to, to)
    paths.paths_join(links, to, from, place)
  }
}

proof fn sorted_leads_back(rules: Precedence) {
  claim rules.sorted.size == rules.item_count and leads_back(flipped(rules.edges), rules.sorted)
  claim leads_back(rules.edges, rules.sorted.reversed())

  sorted_has_each_once(rules)
  prove every item in 0..rules.item_count { position(rules.sorted, item) < rules.item_count }
  prove every edge in rules.edges {
    position(rules.sorted, edge.0) < position(rules.sorted, edge.1)
  }
}

pub proof fn Precedence.leading_is_exact(self, item: Int) {
  require 0 <= item < @item_count
  claim @is_leading_to(item, @leading(item))

  sorted_leads_back(self)
  describe_reach(flipped(@edges), @sorted, item)
  earliest_by_search(self, item, reach_of(flipped(@edges), @sorted, item))
}

proof fn latest_by_reach(rules: Precedence, item: Int) {
  require 0 <= item < rules.item_count

  spec reached = reach_of(rules.edges, rules.sorted.reversed(), item)
  claim is_highest(rules.valid_orders(), item, rules.item_count - apart_from(reached, []).size)

  describe_reach(rules.edges, rules.sorted.reversed(), item)
  prove apart_from(reached, []).size == reached.size
  latest_by_search(rules, item, reached)
}

proof fn following_is_exact(rules: Precedence) {
  spec order = rules.sorted.reversed()
  claim order.size == rules.item_count and leads_back(rules.edges, order)
  claim every item in 0..rules.item_count {
    is_highest(
      rules.valid_orders(),
      item,
      rules.item_count - apart_from(reach_of(rules.edges, order, item), []).size,
    )
  } by {
    latest_by_reach(rules, item)
  }
}

proof fn earliest_by_reach(rules: Precedence, item: Int) {
  require 0 <= item < rules.item_count
  claim is_lowest(rules.valid_orders(), item, apart_from(rules.leading(item), []).size - 1)

  rules.leading_is_exact(item)
  prove apart_from(rules.leading(item), []).size == rules.leading(item).size
}
