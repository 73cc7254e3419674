// A slow, plain statement of which order has which index. It calls nothing in the package.
import ./graphs { Example }

// Lists the example's valid orders by index.
pub fn orders_by_index(example: Example) -> List<List<Int>> {
  // Ties are settled by the longest chain that leads to an item, and then by its number.
  var depths = List.filled(example.item_count, 0), forced = Set.of(example.edges)
  for middle in 0..example.item_count {
    for (first, second) in example.edges { depths[second] = max(depths[second], depths[first] + 1) }
    for first in 0..example.item_count {
      for last in 0..example.item_count {
        if forced.has((first, middle)) and forced.has((middle, last)) { forced.add((first, last)) }
      }
    }
  }

  listed(forced, List.filled_by(example.item_count, item => item).sorted_by(item => depths[item]))
}

fn listed(forced: Set<(Int, Int)>, items: [Int]) -> List<List<Int>> {
  if items.size <= 1 { return [copy items] }

  // Independent parts go by their shuffle first, and then by each part's own order.
  apart = groups(items, (a, b) => forced.has((a, b)) or forced.has((b, a)))
  if apart.size > 1 {
    choices = combinations(forced, apart)
    return shuffles(apart.map(part => Int(part.size)))
      .flat_map(shuffle => { choices.map(piles => deal(piles, shuffle)) })
  }

  in_turn = groups(items, (a, b) => not forced.has((a, b)) and not forced.has((b, a)))
  if in_turn.size > 1 {
    return combinations(forced, in_turn).map(parts => parts.flat_map(part => part))
  }

  items.filter(item => not items.any(other => forced.has((other, item)))).flat_map(first => {
    listed(forced, items.filter(item => item != first)).map(rest => [first].list() + rest)
  })
}

// Groups the items that a chain of links joins. The groups are in order of their first items.
fn groups(items: [Int], are_linked: fn(Int, Int) -> Bool) -> List<List<Int>> {
  var left = copy items, all = List<List<Int>>()
  while not left.is_empty() {
    var group: List<Int> = [left[0]]
    for _ in items {
      group = left.filter(item => group.any(member => member == item or are_linked(member, item)))
    }

    left.retain(item => not group.has(item))
    all.push(group)
  }

  all
}

// Every way to pick an order for each part, with the last part's changing fastest.
fn combinations(forced: Set<(Int, Int)>, parts: [List<Int>]) -> List<List<List<Int>>> {
  var all: List<List<List<Int>>> = [[]]
  for part in parts {
    orders = listed(forced, part)
    all = all.flat_map(earlier => orders.map(order => earlier + [copy order]))
  }

  all
}

// Every list that names each pile as often as its size, in dictionary order.
fn shuffles(sizes: [Int]) -> List<List<Int>> {
  if sizes.sum() == 0 { return [[]] }
  var all = List<List<Int>>()
  for pile, size in sizes {
    if size == 0 { continue }
    var fewer = copy sizes
    fewer[pile] -= 1
    all.append(shuffles(fewer).map(rest => [pile].list() + rest))
  }

  all
}

fn deal(take piles: List<List<Int>>, shuffle: [Int]) -> List<Int> {
  var left = piles
  shuffle.map(pile => left[pile].remove(0))
}
