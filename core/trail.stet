// A run's done items are tracked twice: by item in a Beginning, which says what can go next, and by
// place in a Progress, which says how many orders are left. A Trail keeps the two in step.
part proofs/trail

import big { Nat }
import ./beginning { Beginning, is_next }
import ./counted { Orders }
import ./exact { Share }
import ./progress { Progress }
import ./theory/beginnings { can_go_next, is_beginning, is_closed }
import ./theory/remainders { has_share, ways_left }
import ./theory/renaming { renamed }

pub type Trail {
  pub readonly orders: read Orders,
  pub readonly beginning: Beginning,
  pub readonly progress: Progress,
}
  claim identical(@beginning.rules, @orders.rules) and identical(@progress.plan, @orders.plan)
  claim @progress.done == renamed(@beginning.done, @orders.plan.places)

pub fn Trail.new(orders: Orders) -> Trail {
  claim identical(result.orders, orders) and result.beginning.done.size == 0

  Trail { orders, beginning: Beginning.new(orders.rules), progress: Progress.new(orders.plan) }
}

// Does an item that's ready.
internal fn Trail.push(edit self, item: Int) {
  proved require is_next(@orders.rules, @beginning.done, item)
  claim identical(@orders, old @orders) and @beginning.done == old @beginning.done + [item]

  proof step_by_place(@orders, @beginning.done, item)
  @beginning.push(item)
  @progress.push(@orders.plan.places[item])
}

// Undoes the last done item and returns it, or returns none if nothing is done.
pub fn Trail.pop(edit self) -> Int? {
  claim identical(@orders, old @orders) and result == (old @beginning.done).last()
  claim if result is some(item) {
    old @beginning.done == @beginning.done + [item]
      and is_next(@orders.rules, @beginning.done, item)
  } else {
    @beginning.done == old @beginning.done
  }

  item = try @beginning.pop()
  @progress.pop(@orders.plan.places[item])
  item
}

// Undoes items until this many are done.
internal fn Trail.rewind(edit self, size: Size) {
  spec before = old @beginning.done
  proved require size <= @beginning.done.size
  claim identical(@orders, old @orders) and @beginning.done == before[..size]

  for end in reverse size..@beginning.done.size {
    invariant identical(@orders, old @orders) and @beginning.done == before[..end]

    _ = @pop()
  }
}

// Does each of these items in turn.
internal fn Trail.extend(edit self, items: [Int]) {
  spec edges = (old @orders).rules.edges
  spec count = (old @orders).rules.item_count
  spec before = old @beginning.done
  proved require is_beginning(edges, count, before + items)
  claim identical(@orders, old @orders) and @beginning.done == before + items

  for at, item in items {
    invariant identical(@orders, old @orders) and @beginning.done == before + items[..at]

    proof beginnings.first_few(edges, count, before + items, before.size + at + 1)
    proof beginnings.one_more(edges, count, @beginning.done, item)
    @push(item)
  }
}

// Returns the share of the completions that take this item next, which is ready.
internal fn Trail.share(self, item: Int) -> Share {
  spec before = @orders.rules.completions(@beginning.done).size
  spec after = @orders.rules.completions(@beginning.done + [item]).size
  proved require is_next(@orders.rules, @beginning.done, item)
  claim result.hits.value() > 0 and result.total.value() > 0
  claim before * result.hits.value() == after * result.total.value()

  proof step_by_place(@orders, @beginning.done, item)
  share = @progress.share(@orders.plan.places[item])
  proof counts_by_share(@orders, @beginning.done, item, share.hits.value(), share.total.value())
  share
}

// Returns the number of completions, given how many of them take this ready item next. Keeping each
// step's count instead would take memory that grows as the square of the run.
internal fn Trail.count_from(self, item: Int, count_next: Nat) -> Nat {
  proved require is_next(@orders.rules, @beginning.done, item)
  proved require count_next.value() == @orders.rules.completions(@beginning.done + [item]).size
  claim result.value() == @orders.rules.completions(@beginning.done).size

  share = @share(item)
  exact.divide(count_next.mul(share.total), share.hits)
}
