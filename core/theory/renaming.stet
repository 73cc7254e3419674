// The counting is done on places. Giving each place its item turns the valid orders of the places
// into those of the items.
import ./listing { is_order, orders, ways }
import ./lists { position }
import ./paths { leads_to }
import ./tallies { ways_before }

// `items` has the item at each place, and `places` undoes that. The links are the edges by place,
// though they may leave out an edge that a path of them implies.
pub spec fn is_renaming(
  edges: [(Int, Int)],
  links: [(Int, Int)],
  items: [Int],
  places: [Int],
) -> Bool {
  places.size == items.size
    and (every place, item in items { 0 <= item < items.size and places[item] == place })
    and (every item, place in places { 0 <= place < items.size and items[place] == item })
    and (every a in 0..items.size {
      every b in 0..items.size { not links.has((a, b)) or edges.has((items[a], items[b])) }
    })
    and edges_have_paths(edges, links, items)
}

// For each edge, a path of links leads from its first item's place to its second's.
pub spec fn edges_have_paths(edges: [(Int, Int)], links: [(Int, Int)], items: [Int]) -> Bool {
  opaque

  every a, first in items {
    every b, second in items {
      not edges.has((first, second)) or (a < b and leads_to(links, a, b))
    }
  }
}

pub spec fn renamed(order: [Int], names: [Int]) -> [Int] {
  claim result.size == order.size
  claim every i, x in order { result[i] == (names.get(x) else -1) }

  order.map(x => names.get(x) else -1)
}

proof fn has_new_name(order: [Int], names: [Int], x: Int) {
  require order.has(x), 0 <= x < names.size
  claim renamed(order, names).has(names[x])
}

pub proof fn stays_valid_by_place(
  edges: [(Int, Int)],
  links: [(Int, Int)],
  items: [Int],
  places: [Int],
  order: [Int],
) {
  require is_renaming(edges, links, items, places)
  require is_order(edges, range_list(0, items.size), order)
  claim is_order(links, range_list(0, items.size), renamed(order, places))
  claim renamed(renamed(order, places), items) == order

  lists.members_of_range(order, items.size)
  prove every place in 0..items.size { renamed(order, places).has(place) } by {
    has_new_name(order, places, items[place])
  }

  lists.members_of_range(renamed(order, places), items.size)
}

proof fn edge_is_respected(
  edges: [(Int, Int)],
  links: [(Int, Int)],
  items: [Int],
  order: [Int],
  i: Int,
  j: Int,
) {
  require edges_have_paths(edges, links, items), is_order(links, range_list(0, items.size), order)
  require 0 <= i < order.size, 0 <= order[i] < items.size
  require 0 <= j < order.size, 0 <= order[j] < items.size
  claim i < j or not edges.has((items[order[i]], items[order[j]]))

  unfold edges_have_paths(edges, links, items)
  if edges.has((items[order[i]], items[order[j]])) {
    paths.path_is_respected(links, items.size, order, order[i], order[j])
  }
}

pub proof fn stays_valid(
  edges: [(Int, Int)],
  links: [(Int, Int)],
  items: [Int],
  places: [Int],
  order: [Int],
) {
  require is_renaming(edges, links, items, places)
  require is_order(links, range_list(0, items.size), order)
  claim is_order(edges, range_list(0, items.size), renamed(order, items))
  claim renamed(renamed(order, items), places) == order

  lists.members_of_range(order, items.size)
  prove every item in 0..items.size { renamed(order, items).has(item) } by {
    has_new_name(order, items, places[item])
  }

  lists.members_of_range(renamed(order, items), items.size)
  prove every j in 0..order.size {
    every i in 0..j + 1 { not edges.has((items[order[j]], items[order[i]])) }
  } by {
    edge_is_respected(edges, links, items, order, j, i)
  }

  prove listing.respects(edges, renamed(order, items))
}

pub proof fn same_counts(
  edges: [(Int, Int)],
  links: [(Int, Int)],
  items: [Int],
  places: [Int],
  test: fn([Int]) -> Bool,
) {
  require is_renaming(edges, links, items, places)

  spec all = range_list(0, items.size)
  claim ways(edges, all) == ways(links, all)
  claim orders(edges, all).count(test)
    == orders(links, all).count(order => test(renamed(order, items)))

  other = orders(links, all).map(order => renamed(order, items))
  listing.all_valid(links, all)
  listing.none_repeated(links, all)
  prove every i, order in orders(links, all) {
    is_order(edges, all, other[i]) and renamed(other[i], places) == order
  } by {
    stays_valid(edges, links, items, places, order)
  }

  prove every order in orders(edges, all) { other.has(order) } by {
    stays_valid_by_place(edges, links, items, places, order)
    listing.listed_if_valid(links, all, renamed(order, places))
  }

  prove every order in orders(edges, all) + other {
    other.count_of(order) == Int(is_order(edges, all, order))
  } by {
    lists.distinct_counts(other, order)
  }

  listing.counts_as(edges, all, other, test)
}

pub proof fn same_ways_before(
  edges: [(Int, Int)],
  links: [(Int, Int)],
  items: [Int],
  places: [Int],
  first: Int,
  second: Int,
) {
  require is_renaming(edges, links, items, places),
    0 <= first < items.size,
    0 <= second < items.size

  spec all = range_list(0, items.size)
  claim ways_before(edges, all, first, second)
    == ways_before(links, all, places[first], places[second])

  same_counts(
    edges,
    links,
    items,
    places,
    order => position(order, first) < position(order, second),
  )
  prove every order in orders(links, all) {
    position(renamed(order, items), first) == position(order, places[first])
      and position(renamed(order, items), second) == position(order, places[second])
  }
}
