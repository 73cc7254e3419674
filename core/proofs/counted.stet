// Carries what's proved of places over to items.
part of counted

pub proof fn order_by_place(all: Orders, order: [Int]) {
  require all.rules.allows(order)

  spec places = renamed(order, all.plan.places)
  claim indexes.is_order_of(all.plan, all.plan.whole, places)
  claim 0 <= all.index_of(order) < all.plan.count(all.plan.whole)
  claim renamed(places, all.plan.items) == order

  precedence.allows_is_order(all.rules, order)
  renaming.stays_valid_by_place(
    all.rules.edges, all.plan.links, all.plan.items, all.plan.places, order,
  )
  indexes.index_is_in_range(all.plan, all.plan.whole, places)
}

proof fn order_by_item(all: Orders, index: Int) {
  require 0 <= index < all.plan.count(all.plan.whole)

  spec places = indexes.order_at(all.plan, index)
  spec order = renamed(places, all.plan.items)
  claim all.rules.allows(order) and all.index_of(order) == index

  indexes.every_index_is_used(all.plan, index)
  renaming.stays_valid(all.rules.edges, all.plan.links, all.plan.items, all.plan.places, places)
}

proof fn pair_by_place(all: Orders, first: Int, second: Int) {
  require 0 <= first < all.rules.item_count, 0 <= second < all.rules.item_count

  spec plan = all.plan
  spec members = plan.members(plan.whole)
  claim plan.has_all(plan.whole, [plan.places[first], plan.places[second]])
  claim all.rules.orders_with(first, second)
    == tallies.ways_before(plan.links, members, plan.places[first], plan.places[second])

  lists.members_of_range(members, plan.items.size)
  all.rules.pair_by_position(first, second)
  renaming.same_ways_before(all.rules.edges, plan.links, plan.items, plan.places, first, second)
}
