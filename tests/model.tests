// A slow, plain model of valid orders. It calls nothing in the package.
import ./graphs { Example }

// Every arrangement of the items, valid or not.
pub fn permutations(item_count: Size) -> List<List<Int>> {
  var all: List<List<Int>> = [[]]
  for item in 0..item_count {
    all = all.flat_map(shorter => List.filled_by(item + 1, at => {
      var longer = copy shorter
      longer.insert(at, item)
      longer
    }))
  }

  all
}

pub fn position(order: [Int], item: Int) -> Int { order.find(item) else panic("{item} is missing") }

pub fn is_valid(example: Example, order: [Int]) -> Bool {
  order.sorted() == List.filled_by(example.item_count, item => item)
    and example.edges.all(((first, second)) => position(order, first) < position(order, second))
}

pub fn valid_orders(example: Example) -> List<List<Int>> {
  permutations(example.item_count).filter(order => is_valid(example, order))
}

// Every way that one of these orders begins, with the orders that begin so, in the same sequence.
pub fn by_beginning(orders: [List<Int>]) -> Map<List<Int>, List<List<Int>>> {
  var all = Map<List<Int>, List<List<Int>>>()
  for order in orders {
    for size in 0..=order.size { all.get_or_insert(order[..size], []).push(order) }
  }

  all
}

// The number of valid orders, found by counting the ways to reach every subset of the items. It
// suits graphs that are too large for `valid_orders`, up to 20 items.
pub fn count_by_subsets(example: Example) -> Int {
  var needs = List.filled(example.item_count, 0), ways = List.filled(1 << example.item_count, 0)
  for (first, second) in example.edges { needs[second] |= 1 << first }
  ways[0] = 1
  for done in 0..ways.size {
    if ways[done] == 0 { continue }
    for item, needed in needs {
      if done & (1 << item) == 0 and done & needed == needed {
        ways[done | (1 << item)] += ways[done]
      }
    }
  }

  ways[ways.size - 1]
}
