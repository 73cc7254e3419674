import /tests/model
import ./planning
import ./precedence { Precedence }

test "an item's spread counts the valid orders that put it at each position" {
  for example in model.small_graphs() {
    var budget = Budget.new(1_000_000)
    plan = planning.plan_of(Precedence.new(example.item_count, example.edges), edit budget)
    valid = example.valid_orders()
    for item, place in plan.places {
      spread = of_item(plan, place, [plan.whole], edit budget)[plan.whole]
      expect spread.map(exact.to_int)
        == List.filled_by(example.item_count, at => valid.count(order => order[at] == item))
    }
  }
}
