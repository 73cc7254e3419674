// Needs the package's claims to show that a run's loops end.
must terminate

import local/orders { Orders, Precedence, Run }

fn main() {
  all = Orders.new(Precedence.new(4, [(0, 2), (1, 2), (1, 3)]))
  run = Run.new(all, [1])
  Console.print("{run.count()}")
}
