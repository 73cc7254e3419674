// The earliest and the latest position that an item can have. Its *ancestors*, which are itself and
// the items that lead to it, settle the first, and its descendants settle the second.
part of precedence

// The lowest and the highest position that an item can have.
pub data PositionRange { earliest: Int, latest: Int }

// None of these orders puts the item outside the range, and one reaches each end of it.
pub spec fn PositionRange.is_exact(self, orders: [List<Int>], item: Int) -> Bool {
  is_lowest(orders, item, @earliest) and is_highest(orders, item, @latest)
}

// None of these orders has the item before this position, and one has it there.
pub spec fn is_lowest(orders: [List<Int>], item: Int, at: Int) -> Bool {
  (every order in orders { at <= position(order, item) })
    and any order in orders { position(order, item) == at }
}

// None of these orders has the item after this position, and one has it there.
pub spec fn is_highest(orders: [List<Int>], item: Int, at: Int) -> Bool {
  (every order in orders { position(order, item) <= at })
    and any order in orders { position(order, item) == at }
}

// Returns the lowest position, counting from 0, that any valid order gives the item.
pub fn Precedence.earliest(self, item: Int) -> Int {
  require 0 <= item < @item_count
  claim is_lowest(@valid_orders(), item, result)

  // All that leads to the item has to come before it, and nothing else does.
  @search_back(item).size - 1
}

// Returns the highest position, counting from 0, that any valid order gives the item.
pub fn Precedence.latest(self, item: Int) -> Int {
  require 0 <= item < @item_count
  claim is_highest(@valid_orders(), item, result)

  reached = search(@forward, proof_only(@edges), item)
  proof latest_by_search(self, item, reached)
  @item_count - reached.size
}

// Returns the item's ancestors.
internal fn Precedence.search_back(self, item: Int) -> List<u32> {
  proved require 0 <= item < @item_count
  claim @is_leading_to(item, result)

  reached = search(@backward, proof_only(flipped(@edges)), item)
  proof earliest_by_search(self, item, reached)
  reached
}

// Returns every item's earliest and latest position, by item number. For more than a few items,
// that's much faster than asking about each.
pub fn Precedence.positions(self) -> List<PositionRange> {
  claim result.size == @item_count
  claim every item, range in result { range.is_exact(@valid_orders(), item) }

  @positions_after([])
}

// Positions given all at once are those given one at a time.
pub proof fn Precedence.positions_agree(self, item: Int) {
  require 0 <= item < @item_count
  claim if @positions() returns ranges and @earliest(item) returns at {
    ranges[item].earliest == at
  }

  claim if @positions() returns ranges and @latest(item) returns at { ranges[item].latest == at }
}

// Returns every item's positions among the valid orders that begin with the done items.
internal fn Precedence.positions_after(self, done: [Int]) -> List<PositionRange> {
  proved require is_beginning(@edges, @item_count, done)
  claim result.size == @item_count
  claim every item, range in result { range.is_exact(@completions(done), item) }

  // An item's descendants are its ancestors once the edges are flipped.
  proof sorted_leads_forward(self)
  descendant_counts = count_ancestors(flip(@edges), @sorted.reversed(), [])
  ancestor_counts = count_ancestors(@edges, @sorted, done)
  var ranges = List.filled_by(@item_count, item => PositionRange {
    earliest: done.size + ancestor_counts[item] - 1,
    latest: @item_count - descendant_counts[item],
  })

  prove every item, range in ranges {
    if not done.has(item) { range.is_exact(@completions(done), item) }
  } by {
    range_by_counts(self, done, item)
  }

  // A done item stays where it is.
  for at, item in done {
    invariant ranges.size == @item_count and every each, range in ranges {
      done[at..].has(each) or range.is_exact(@completions(done), each)
    }

    proof stays_put(self, done, item)
    ranges[item] = PositionRange { earliest: at, latest: at }
  }

  ranges
}

// For each item, returns how many of its ancestors aren't skipped. Every edge leads to a later item
// of `order`.
fn count_ancestors(edges: [(Int, Int)], order: [u32], skipped: [Int]) -> List<Int> {
  proved require leads_forward(edges, order) and edges.size <= 1 << 30 and order.size <= 1 << 30
  proved require every item in skipped { 0 <= item < order.size }
  claim result.size == order.size
  claim every item, count in result {
    0 <= count <= 1 << 31 and count == apart_from(ancestors_of(edges, order, item), skipped).size
  }

  var places = List<u32>.filled(order.size, 0)
  for place, item in order {
    invariant places.size == order.size and every done in 0..place { places[order[done]] == done }

    places[item] = u32(place)
  }

  prove every item, place in places { place < order.size and place == position(order, item) }
  var is_counted = List.filled(order.size, true)
  for item in skipped { is_counted[places[item]] = false }

  links = edges.map(((from, to)) => (Int(places[from]), Int(places[to])))
  prove links == links_by_place(edges, order)
  counts = ancestors.count_each(Predecessors.new(order.size, links), is_counted)
  prove every item, place in places {
    counts[place] == apart_from(ancestors_of(edges, order, item), skipped).size
  } by {
    ancestors_are_counted(links, order, is_counted, skipped, place, 0)
  }

  places.map(place => counts[place])
}
