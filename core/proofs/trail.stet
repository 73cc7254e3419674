// Carries a step by an item over to its place, and a place's share back to the completions.
part of trail

// The done items' places are a beginning too, and leave as many orders as there are completions.
pub proof fn done_by_place(all: Orders, done: [Int]) {
  require is_beginning(all.rules.edges, all.rules.item_count, done)

  spec plan = all.plan
  spec places = renamed(done, plan.places)
  claim is_beginning(plan.links, plan.items.size, places)
  claim all.rules.completions(done).size == ways_left(plan.links, plan.members(plan.whole), places)
  claim all.rules.completions(done).size >= 1

  all.rules.beginnings_are_exact(done)
  beginnings.stays_a_beginning(all.rules.edges, plan.links, plan.items, plan.places, done)
  beginnings.count_by_place(all.rules.edges, plan.links, plan.items, plan.places, done, _ => true)
}

pub proof fn step_by_place(all: Orders, done: [Int], item: Int) {
  require is_beginning(all.rules.edges, all.rules.item_count, done)

  spec plan = all.plan
  spec places = renamed(done, plan.places)
  claim is_next(all.rules, done, item) == all.rules.can_begin_with(done + [item])
  claim if is_next(all.rules, done, item) {
    is_beginning(all.rules.edges, all.rules.item_count, done + [item])
      and renamed(done + [item], plan.places) == places + [Int(plan.places[item])]
      and can_go_next(plan.links, places, plan.places[item])
      and is_closed(plan.links, places)
  }

  beginnings.one_more(all.rules.edges, all.rules.item_count, done, item)
  all.rules.beginnings_are_exact(done + [item])
  if is_next(all.rules, done, item) { done_by_place(all, done + [item]) }
}

// A ready item's share turns the count before its step into the count after, and back.
pub proof fn counts_by_share(all: Orders, done: [Int], item: Int, hits: Int, total: Int) {
  spec plan = all.plan

  require is_beginning(all.rules.edges, all.rules.item_count, done), is_next(all.rules, done, item)
  require hits > 0, total > 0
  require has_share(
    plan.links,
    plan.members(plan.whole),
    renamed(done, plan.places),
    plan.places[item],
    hits,
    total,
  )

  spec before = all.rules.completions(done).size
  spec after = all.rules.completions(done + [item]).size
  claim after * total == before * hits
  claim before * hits % total == 0 and before * hits / total == after
  claim after * total % hits == 0 and after * total / hits == before

  step_by_place(all, done, item)
  done_by_place(all, done)
  done_by_place(all, done + [item])
}
