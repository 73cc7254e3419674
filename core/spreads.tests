import /tests/graphs { small_graphs }
import /tests/model
import ./planning
import ./precedence { Precedence }

test "an item's spread counts the valid orders that put it at each position" {
  for example in small_graphs() {
    var budget = Budget.new(1_000_000)
    plan = planning.plan_of(Precedence.new(example.item_count, example.edges), edit budget)
    valid = model.valid_orders(example)
    for item, place in plan.places {
      spread = of_item(plan, place, [plan.whole], edit budget)[plan.whole]
      expect spread.map(exact.to_int)
        == List.filled_by(example.item_count, at => valid.count(order => order[at] == item))
    }
  }
}
