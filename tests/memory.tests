import orders { OverBudget }
import tasks
import ./helpers { orders_of }
import ./model { chain }

// Fails the test if the call ever holds more than this many bytes.
fn within<R: Copy + Owned, E: Copy>(bytes: Int, call: concurrent fn() -> R fails E) -> R {
  tasks.isolated(limits: tasks.Limits { memory: bytes }, call)
}

test "a pair in two long chains is refused before it outgrows its budget" {
  all = orders_of(chain(2_000).beside(chain(20_000)))
  expect within(8_000_000, () => all.chance_before(1_000, 12_000, 8_000_000)) fails OverBudget {
    ..,
  }
}
