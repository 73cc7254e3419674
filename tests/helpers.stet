import orders { Orders, Precedence }
import ./graphs { Example }

pub fn rules_of(example: Example) -> Precedence {
  Precedence.new(example.item_count, example.edges)
}

pub fn orders_of(example: Example) -> Orders { Orders.new(rules_of(example)) }
