// Has one claim of its own, which follows from the package's.
import local/orders { Orders, Precedence }

fn first(all: Orders) -> List<Int>? {
  claim if result is some(order) { order.size == all.rules.item_count }

  all.nth(0)
}

fn main() {
  all = Orders.new(Precedence.new(4, [(0, 2), (1, 2), (1, 3)]))
  if first(all) is some(order) { Console.print("{order}") }
}
