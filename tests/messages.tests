import orders { BadStep, BadTakeBack, Orders, Precedence, Run }
import ./graphs { letter_n }
import ./helpers { orders_of }

fn message_of<R, E: Shown>(call: fn() -> R fails E) -> Text {
  _ = call() catch e { return "{e}" }
  panic("the call didn't fail")
}

test "a bad graph's message names its items" {
  expect message_of(() => Precedence.new(3, [(0, 3)]))
    == "an edge names item 3, which doesn't exist"
  expect message_of(() => Precedence.new(2, [(1, 1)]))
    == "the edges form a cycle through the items [1]"
}

test "a bad order's message says what's wrong with it" {
  rules = Precedence.new(3, [(2, 0)])
  expect message_of(() => rules.check([2, 0])) == "the order's length isn't the number of items"
  expect message_of(() => rules.check([2, 0, 3])) == "the order has item 3, which doesn't exist"
  expect message_of(() => rules.check([2, 0, 0])) == "the order has item 0 twice"
  expect message_of(() => rules.check([0, 1, 2])) == "item 2 has to come before item 0"
}

test "an exhausted budget's message gives the budget, and an overflow's says what to call" {
  rules = Precedence.new(21, [])
  expect message_of(() => Orders.new(rules, 100))
    == "counting needs more than its budget of 100 steps"

  all = Orders.new(rules)
  expect message_of(() => all.count())
    == "the answer doesn't fit in an Int, so use the call's big_ version"
}

test "the message for an order with another beginning gives the position that differs" {
  all = orders_of(letter_n())
  run = Run.new(all, [1, 0])
  expect message_of(() => run.rank([1, 3, 0, 2]))
    == "the order differs from the run's done items at position 1"
}

test "a bad step's message names its items" {
  expect "{BadStep.no_such_item(4)}" == "item 4 doesn't exist"
  expect "{BadStep.already_done(1)}" == "item 1 is already done"
  expect "{BadStep.waiting(2, 0)}" == "item 2 is still waiting for item 0"
}

test "the message for an item that can't be taken back names the items" {
  expect "{BadTakeBack.no_such_item(4)}" == "item 4 doesn't exist"
  expect "{BadTakeBack.not_done(0)}" == "item 0 isn't done"
  expect "{BadTakeBack.needed(1, 3)}" == "item 1 is needed by item 3, which is done"
}
