import orders { Orders, Precedence }
import ./graphs { Example }

pub fn orders_of(example: Example) -> Orders {
  Orders.new(Precedence.new(example.item_count, example.edges))
}
