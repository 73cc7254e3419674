// Asks how much freedom a small release pipeline has.
import orders { Orders, Precedence }
import random

const steps: List<Text> = ["fetch", "lint", "compile", "docs", "test", "package", "publish"]

// The package knows each item by a number, which here is its position in `steps`.
fn item(name: Str) -> Int { steps.find(name) else panic("there's no step called {name}") }

fn names(order: [Int]) -> Text { order.map(at => steps[at]).join(", ") }

fn main() {
  edges = [
    ("fetch", "lint"),
    ("fetch", "compile"),
    ("compile", "test"),
    ("compile", "package"),
    ("docs", "package"),
    ("lint", "publish"),
    ("test", "publish"),
    ("package", "publish"),
  ]

  rules = Precedence.new(steps.size, edges.map(((first, second)) => (item(first), item(second))))
  for at, name in steps {
    Console.print("{name.pad_end(8)} positions {rules.earliest(at)} to {rules.latest(at)}")
  }

  all = Orders.new(rules)
  Console.print("There are {all.count()} valid orders. The first three are:")
  for index in 0..3 {
    if all.nth(index) is some(order) { Console.print("  {names(order)}") }
  }

  var rng = random.new(2027)
  drawn = all.sample(() => rng.next())
  Console.print("A random one is number {all.rank(drawn)}:\n  {names(drawn)}")

  for (first, second) in [("fetch", "test"), ("lint", "test"), ("docs", "compile")] {
    count = all.count_before(item(first), item(second))
    reason = if rules.is_forced(item(first), item(second)) { " (forced)" } else { "" }
    Console.print("{first} comes before {second} in {count} of them{reason}.")
  }
}
