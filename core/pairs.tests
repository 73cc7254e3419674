import /tests/graphs { all_graphs }
import /tests/model
import ./planning
import ./precedence { Precedence }

// Orders answers for a forced pair by itself, so only this reaches a pair in consecutive parts.
test "a pair is counted rightly even if it's forced" {
  for example in all_graphs(4) {
    var budget = Budget.new(1_000_000)
    plan = planning.plan_of(Precedence.new(4, example.edges), edit budget)
    valid = model.valid_orders(example)
    for first, one in plan.places {
      for second, other in plan.places {
        if first == second { continue }
        expect exact.to_int(count_before(plan, one, other, edit budget))
          == valid.count(order => model.position(order, first) < model.position(order, second))
      }
    }
  }
}
