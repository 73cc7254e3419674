// What the tree of a run stands for, and why a step and its undoing keep it so.
part of progress

// The tree as it was before some step.
spec data Snapshot { nodes: List<Node>, homes: List<Size> }

spec fn has(plan: Plan, nodes: [Node], at: Int, place: Int) -> Bool {
  0 <= at < nodes.size and plan.members(nodes[at].id).has(place)
}

spec fn is_home(plan: Plan, nodes: [Node], at: Int, place: Int) -> Bool {
  has(plan, nodes, at, place)
    and every later in at + 1..nodes.size { not plan.members(nodes[later].id).has(place) }
}

// For each of this node's places, its parent is the last node before it to have that place.
spec fn is_nested(plan: Plan, nodes: [Node], at: Int) -> Bool {
  0 <= at < nodes.size and nodes[at].parent < at and every place in plan.members(nodes[at].id) {
    has(plan, nodes, nodes[at].parent, place)
      and every other in nodes[at].parent + 1..at { not plan.members(nodes[other].id).has(place) }
  }
}

spec fn splits(plan: Plan, id: PartId) -> Bool {
  plan.shape(id) is :independent(_) or plan.shape(id) is :consecutive(_)
}

// The part is tangled, and `rest` is what's left of it after the first of its places to be done.
pub spec fn leaves(plan: Plan, done: [Int], id: PartId, rest: PartId) -> Bool {
  plan.shape(id) is :tangled(choices)
    and only(done, plan.members(id)).first() is some(first)
    and any choice in choices { choice.first == first and choice.rest == rest }
}

spec fn has_its_parts(plan: Plan, nodes: [Node], at: Int) -> Bool {
  0 <= at < nodes.size
    and at < nodes[at].children
    and nodes[at].children + parts_in(plan.shape(nodes[at].id)).size <= nodes.size
    and every i, part in parts_in(plan.shape(nodes[at].id)) {
      nodes[nodes[at].children + i].id == part
    }
}

spec fn is_leaf(plan: Plan, nodes: [Node], homes: [Size], at: Int) -> Bool {
  0 <= at < nodes.size
    and nodes[at].children == 0
    and every place in plan.members(nodes[at].id) { 0 <= place < homes.size and homes[place] == at }
}

spec fn has_its_parent(plan: Plan, nodes: [Node], done: [Int], at: Int) -> Bool {
  opaque

  is_nested(plan, nodes, at)
    and if splits(plan, nodes[nodes[at].parent].id) {
      parts_in(plan.shape(nodes[nodes[at].parent].id)).has(nodes[at].id)
    } else {
      leaves(plan, done, nodes[nodes[at].parent].id, nodes[at].id)
    }
}

spec fn has_its_children(plan: Plan, nodes: [Node], homes: [Size], done: [Int], at: Int) -> Bool {
  opaque

  node = nodes.get(at) else return false
  if splits(plan, node.id) { return has_its_parts(plan, nodes, at) }
  if node.children == 0 {
    is_leaf(plan, nodes, homes, at)
      and (plan.shape(node.id) is :single(_)
        or every place in plan.members(node.id) { not done.has(place) })
  } else {
    at < node.children < nodes.size and leaves(plan, done, node.id, nodes[node.children].id)
  }
}

spec fn is_tree(plan: Plan, nodes: [Node], homes: [Size], done: [Int]) -> Bool {
  nodes.size >= 1
    and nodes[0].id == plan.whole
    and homes.size == plan.items.size
    and (every node in nodes {
      plan.knows(node.id) and node.left == apart_from(plan.members(node.id), done).size
    })
    and (every at in 1..nodes.size { has_its_parent(plan, nodes, done, at) })
    and (every at in 0..nodes.size { has_its_children(plan, nodes, homes, done, at) })
    and every place, home in homes { is_home(plan, nodes, home, place) }
}

// The nodes from `start` on are inside the first of them, and have nothing done. Those before `end`
// have been split or made leaves, and the others are waiting for that.
spec fn is_subtree(plan: Plan, nodes: [Node], homes: [Size], start: Int, end: Int) -> Bool {
  0 <= start <= end <= nodes.size
    and start < nodes.size
    and (every at in start..nodes.size {
      plan.knows(nodes[at].id)
        and nodes[at].left == nodes[at].id.size
        and every place in plan.members(nodes[at].id) { has(plan, nodes, start, place) }
    })
    and (every at in start + 1..nodes.size {
      start <= nodes[at].parent < end
        and is_nested(plan, nodes, at)
        and splits(plan, nodes[nodes[at].parent].id)
        and parts_in(plan.shape(nodes[nodes[at].parent].id)).has(nodes[at].id)
    })
    and (every at in start..end {
      if splits(plan, nodes[at].id) {
        has_its_parts(plan, nodes, at)
      } else {
        is_leaf(plan, nodes, homes, at)
      }
    })
    and (every at in end..nodes.size { nodes[at].children == 0 })
    and (every at in start..nodes.size {
      (at < end and splits(plan, nodes[at].id))
        or every place in plan.members(nodes[at].id) { is_home(plan, nodes, at, place) }
    })
    and every place in plan.members(nodes[start].id) {
      any at in start..nodes.size {
        has(plan, nodes, at, place) and (at >= end or not splits(plan, nodes[at].id))
      }
    }
}

spec fn waiting_ids(nodes: [Node], start: Int) -> [PartId] {
  if 0 <= start <= nodes.size { nodes[start..].map(node => node.id) } else { [] }
}

proof fn parts_weigh_less(plan: Plan, id: PartId, parts: [PartId]) {
  require plan.is_split(id, parts)
  claim parts.sum(part => load_of(part)) < load_of(id)

  plan.describe(id)
  plan.describe_split(id, parts)
}

proof fn subtree_is_split(
  plan: Plan,
  before: [Node],
  nodes: [Node],
  homes: [Size],
  start: Int,
  at: Int,
) {
  require is_subtree(plan, before, homes, start, at), at < before.size, splits(plan, before[at].id)

  spec parts = parts_in(plan.shape(before[at].id))

  require nodes.size == before.size + parts.size
  require every i, node in before {
    nodes[i].id == node.id
      and nodes[i].left == node.left
      and nodes[i].parent == node.parent
      and nodes[i].children == if i == at { before.size } else { node.children }
  }

  require every i in before.size..nodes.size {
    nodes[i].id == parts[i - before.size]
      and nodes[i].left == nodes[i].id.size
      and nodes[i].parent == at
      and nodes[i].children == 0
  }

  claim is_subtree(plan, nodes, homes, start, at + 1)

  id = before[at].id
  plan.describe_split(id, parts)
  prove every i in before.size..nodes.size {
    plan.members(nodes[i].id) == plan.inner(parts)[i - before.size] and plan.knows(nodes[i].id)
  }

  prove every i in start + 1..nodes.size { is_nested(plan, nodes, i) }
  prove every i in start..at + 1 {
    not splits(plan, nodes[i].id) or has_its_parts(plan, nodes, i)
  }

  prove every i in start..nodes.size {
    (i <= at and splits(plan, nodes[i].id))
      or every place in plan.members(nodes[i].id) { is_home(plan, nodes, i, place) }
  }

  prove every place in plan.members(id) {
    any i in before.size..nodes.size { has(plan, nodes, i, place) }
  }
}

proof fn subtree_has_leaf(
  plan: Plan,
  nodes: [Node],
  before: [Size],
  homes: [Size],
  start: Int,
  at: Int,
) {
  require is_subtree(plan, nodes, before, start, at),
    at < nodes.size,
    not splits(plan, nodes[at].id)
  require homes.size == before.size == plan.items.size
  require every place, home in homes {
    home == if has(plan, nodes, at, place) { at } else { before[place] }
  }

  claim is_subtree(plan, nodes, homes, start, at + 1)

  plan.describe(nodes[at].id)
}

// A finished subtree fits into a tree, so long as none of its places is done.
proof fn subtree_fits(plan: Plan, nodes: [Node], homes: [Size], done: [Int], start: Int) {
  require is_subtree(plan, nodes, homes, start, nodes.size)
  require every place in plan.members(nodes[start].id) { not done.has(place) }
  claim every at in start..nodes.size {
    plan.knows(nodes[at].id) and nodes[at].left == apart_from(plan.members(nodes[at].id), done).size
  }

  claim every at in start + 1..nodes.size { has_its_parent(plan, nodes, done, at) }
  claim every at in start..nodes.size { has_its_children(plan, nodes, homes, done, at) }
  claim every place in plan.members(nodes[start].id) {
    0 <= place < homes.size and is_home(plan, nodes, homes[place], place)
  }
}

proof fn describe_leaves(plan: Plan, done: [Int], id: PartId, rest: PartId) {
  require plan.knows(id), leaves(plan, done, id, rest)

  spec first = only(done, plan.members(id))[0]
  claim done.has(first) and plan.members(id).has(first) and plan.knows(rest)
  claim plan.members(rest) == lists.minus(plan.members(id), first)
  claim apart_from(plan.members(rest), done) == apart_from(plan.members(id), done)

  if plan.shape(id) is :tangled(choices) { plan.describe_choices(id, choices) }
  beginnings.done_item_is_ignored(plan.members(id), done, first)
}

// A place's home is a leaf with nothing done, unless the place is done itself.
proof fn describe_home(plan: Plan, nodes: [Node], homes: [Size], done: [Int], place: Int) {
  require is_tree(plan, nodes, homes, done), 0 <= place < homes.size

  spec home = homes[place]
  spec id = nodes[home].id
  claim plan.knows(id) and plan.members(id).has(place) and not splits(plan, id)
  claim (nodes[home].left == id.size) == not done.has(place)
  claim done.has(place) or is_leaf(plan, nodes, homes, home)
  claim done.has(place) or every other in plan.members(id) { not done.has(other) }
  claim not plan.shape(id) is :single(_) or plan.members(id) == [place]

  plan.describe(id)
  unfold has_shape(plan.links, plan.sets, plan.members(id), plan.shape(id))
  unfold has_its_children(plan, nodes, homes, done, home)
  children = nodes[home].children
  if splits(plan, id) {
    parts = parts_in(plan.shape(id))
    plan.describe_split(id, parts)
    if plan.inner(parts).find_where(part => part.has(place)) is some(i) {
      prove has(plan, nodes, children + i, place)
    }
  } else if children != 0 {
    describe_leaves(plan, done, id, nodes[children].id)
    prove done.has(place)
  }
}

proof fn describe_path(plan: Plan, nodes: [Node], homes: [Size], done: [Int], place: Int) {
  require is_tree(plan, nodes, homes, done)
  claim every at in 1..nodes.size { is_nested(plan, nodes, at) }
  claim every node in nodes { node.left <= node.id.size <= 1 << 30 }
  claim every node in nodes {
    node.left > 0 or done.has(place) or not plan.members(node.id).has(place)
  }
}

proof fn ready_is_a_choice(plan: Plan, done: [Int], id: PartId, place: Int) {
  require plan.has_all(id, [place]), every other in plan.members(id) { not done.has(other) }
  require can_go_next(plan.links, done, place)
  claim if plan.shape(id) is :tangled(choices) {
    are_choices(plan.sets, plan.members(id), choices)
      and any choice in choices { choice.first == place }
  }

  if plan.shape(id) is :tangled(choices) { plan.describe_choices(id, choices) }
}

// All that doing the place changed in the nodes that were there before, and in the homes.
spec fn is_step(plan: Plan, before: Snapshot, nodes: [Node], homes: [Size], place: Int) -> Bool {
  0 <= place < homes.size == before.homes.size
    and before.nodes.size <= nodes.size
    and is_leaf(plan, before.nodes, before.homes, before.homes[place])
    and (every at, node in before.nodes {
      nodes[at].id == node.id
        and nodes[at].parent == node.parent
        and nodes[at].left == node.left - Int(plan.members(node.id).has(place))
        and nodes[at].children
          == if at == before.homes[place] and nodes.size > before.nodes.size {
            before.nodes.size
          } else {
            node.children
          }
    })
    and every other, home in before.homes {
      homes[other] == home
        or (other != place and home == before.homes[place] and nodes.size > before.nodes.size)
    }
}

// There's a tree in `past` for each done place, and a step leads from each to the next.
spec fn is_history(
  plan: Plan,
  past: [Snapshot],
  nodes: [Node],
  homes: [Size],
  done: [Int],
) -> Bool {
  opaque

  decreases done.size

  place = done.last() else return true
  before = past.last() else return false
  earlier = done[..done.size - 1]
  is_tree(plan, before.nodes, before.homes, earlier)
    and is_step(plan, before, nodes, homes, place)
    and is_history(plan, past[..past.size - 1], before.nodes, before.homes, earlier)
}

// The nodes that were there before are still right, apart from the place's home.
proof fn step_keeps_nodes(
  plan: Plan,
  before: Snapshot,
  nodes: [Node],
  homes: [Size],
  done: [Int],
  place: Int,
) {
  require is_tree(plan, before.nodes, before.homes, done),
    is_step(plan, before, nodes, homes, place)
  require not done.has(place)

  spec after = done + [place]
  spec end = before.nodes.size
  claim every at in 0..end {
    nodes[at].left == apart_from(plan.members(nodes[at].id), after).size
  }

  claim every at in 1..end { has_its_parent(plan, nodes, after, at) }
  claim every at in 0..end {
    at == homes[place] or has_its_children(plan, nodes, homes, after, at)
  }

  prove every at in 0..end {
    nodes[at].left == apart_from(plan.members(nodes[at].id), after).size
  } by {
    plan.describe(nodes[at].id)
    remainders.one_fewer_left(plan.members(nodes[at].id), done, place)
  }

  prove every at in 1..end { has_its_parent(plan, nodes, after, at) } by {
    unfold has_its_parent(plan, before.nodes, done, at)
  }
}

proof fn step_from_single(
  plan: Plan,
  before: Snapshot,
  nodes: [Node],
  homes: [Size],
  done: [Int],
  place: Int,
) {
  require is_tree(plan, before.nodes, before.homes, done),
    is_step(plan, before, nodes, homes, place)
  require not done.has(place), nodes.size == before.nodes.size
  require plan.shape(nodes[homes[place]].id) is :single(_)
  claim is_tree(plan, nodes, homes, done + [place])

  step_keeps_nodes(plan, before, nodes, homes, done, place)
}

proof fn step_from_tangle(
  plan: Plan,
  before: Snapshot,
  nodes: [Node],
  homes: [Size],
  done: [Int],
  place: Int,
) {
  require is_tree(plan, before.nodes, before.homes, done),
    is_step(plan, before, nodes, homes, place)

  spec start = before.nodes.size
  spec home = homes[place]

  require not done.has(place), is_subtree(plan, nodes, homes, start, nodes.size)
  require nodes[start].parent == home,
    plan.shape(nodes[home].id) is :tangled(choices)
      and any choice in choices { choice.first == place and choice.rest == nodes[start].id }

  claim is_tree(plan, nodes, homes, done + [place])

  after = done + [place]
  id = nodes[home].id
  describe_home(plan, before.nodes, before.homes, done, place)
  prove only(done, plan.members(id)).size == 0
  prove only(after, plan.members(id)) == [place]
  describe_leaves(plan, after, id, nodes[start].id)
  step_keeps_nodes(plan, before, nodes, homes, done, place)
  subtree_fits(plan, nodes, homes, after, start)
  prove is_nested(plan, nodes, start)

  prove has_its_children(plan, nodes, homes, after, home)

  prove every other, at in homes { is_home(plan, nodes, at, other) } by {
    cases plan.members(nodes[start].id).has(other)
  }
}

// Of the orders of what's left of the node, `hits` in `total * node.left` begin with the place.
spec fn is_share(plan: Plan, node: Node, done: [Int], place: Int, hits: Int, total: Int) -> Bool {
  hits > 0
    and total > 0
    and node.left > 0
    and plan.members(node.id).has(place)
    and has_share(plan.links, plan.members(node.id), done, place, hits, total * node.left)
}

proof fn share_at_home(plan: Plan, nodes: [Node], homes: [Size], done: [Int], place: Int) {
  require is_tree(plan, nodes, homes, done), 0 <= place < homes.size
  require can_go_next(plan.links, done, place)

  spec node = nodes[homes[place]]
  claim if plan.shape(node.id) is :tangled(choices) {
    (any choice in choices { choice.first == place }) and every choice in choices {
      plan.knows(choice.rest)
        and (choice.first != place
          or is_share(
            plan,
            node,
            done,
            place,
            plan.count(choice.rest) * node.left,
            plan.count(node.id),
          ))
    }
  } else {
    is_share(plan, node, done, place, 1, 1)
  }

  claim node.left == node.id.size

  members = plan.members(node.id)
  describe_home(plan, nodes, homes, done, place)
  plan.describe(node.id)
  ready_is_a_choice(plan, done, node.id, place)
  remainders.one_fewer_left(members, done, place)
  if plan.shape(node.id) is :tangled(choices) {
    prove every choice in choices {
      choice.first != place
        or is_share(
          plan,
          node,
          done,
          place,
          plan.count(choice.rest) * node.left,
          plan.count(node.id),
        )
    } by {
      plan.describe(choice.rest)
    }
  } else {
    listing.few_members(plan.links, members)
    listing.few_members(plan.links, apart_from(members, done + [place]))
  }
}

proof fn share_in_parent(
  plan: Plan,
  nodes: [Node],
  homes: [Size],
  done: [Int],
  place: Int,
  at: Int,
  hits: Int,
  total: Int,
) {
  require is_tree(plan, nodes, homes, done), 0 < at < nodes.size
  require is_closed(plan.links, done), can_go_next(plan.links, done, place)
  require is_share(plan, nodes[at], done, place, hits, total)

  spec node = nodes[at]
  claim node.parent < at
  claim if nodes[node.parent].left != node.left
      and plan.shape(nodes[node.parent].id) is :consecutive(_) {
    is_share(
      plan,
      nodes[node.parent],
      done,
      place,
      hits * nodes[node.parent].left,
      total * node.left,
    )
  } else {
    is_share(plan, nodes[node.parent], done, place, hits, total)
  }

  unfold has_its_parent(plan, nodes, done, at)
  parent = nodes[node.parent]
  members = plan.members(parent.id)
  prove apart_from(members, done).has(place)
  if splits(plan, parent.id) {
    parts = parts_in(plan.shape(parent.id))
    plan.describe_split(parent.id, parts)
    if parts.find(node.id) is some(i) {
      if plan.shape(parent.id) is :independent(_) {
        remainders.independent_share(
          plan.links,
          members,
          plan.inner(parts),
          i,
          done,
          place,
          hits,
          total,
        )
      } else {
        remainders.consecutive_share(
          plan.links,
          plan.inner(parts),
          i,
          done,
          place,
          hits,
          total * node.left,
        )
      }
    }
  } else {
    describe_leaves(plan, done, parent.id, node.id)
    describe_leaves(plan, done + [place], parent.id, node.id)
    unfold has_share(plan.links, plan.members(node.id), done, place, hits, total * node.left)
    unfold has_share(plan.links, members, done, place, hits, total * node.left)
  }
}

// The part `left` of the plan `rest` is what's left of the part `id`.
pub spec fn is_rest(plan: Plan, id: PartId, done: [Int], rest: Plan, left: PartId) -> Bool {
  rest.knows(left)
    and rest.members(left) == apart_from(plan.members(id), done)
    and keeps_sequence(plan, id, done, rest, left)
}

spec fn is_finished(plan: Plan, id: PartId, done: [Int]) -> Bool {
  apart_from(plan.members(id), done).size == 0
}

// From `start` on, `ids` has what's left of each node that isn't finished.
spec fn Progress.has_rests(self, start: Int, rest: Plan, ids: [PartId]) -> Bool {
  ids.size == @nodes.size and every at, node in @nodes {
    at < start or node.left == 0 or is_rest(@plan, node.id, @done, rest, ids[at])
  }
}

spec fn are_rests(plan: Plan, parts: [PartId], done: [Int], rest: Plan, rests: [PartId]) -> Bool {
  rests.size == parts.size and every at, id in parts {
    is_finished(plan, id, done) or is_rest(plan, id, done, rest, rests[at])
  }
}

// Those of `rests` whose parts aren't finished.
spec fn kept_of(plan: Plan, parts: [PartId], done: [Int], rests: [PartId]) -> [PartId] {
  claim result.size <= parts.size
  decreases parts.size

  last = parts.last() else return []
  left = rests.last() else return []
  earlier = kept_of(plan, parts[..parts.size - 1], done, rests[..rests.size - 1])
  if is_finished(plan, last, done) { earlier } else { earlier + [left] }
}

proof fn kept_are_unfinished(
  plan: Plan,
  parts: [PartId],
  done: [Int],
  rest: Plan,
  rests: [PartId],
) {
  require are_rests(plan, parts, done, rest, rests)

  spec kept = kept_of(plan, parts, done, rests)
  claim rest.inner(kept) == unfinished(plan.inner(parts), done)
  claim every id in kept { rest.knows(id) }

  decreases parts.size

  if parts.size > 0 {
    end = parts.size - 1
    kept_are_unfinished(plan, parts[..end], done, rest, rests[..end])
  }
}

proof fn split_is_kept(
  plan: Plan,
  id: PartId,
  parts: [PartId],
  done: [Int],
  rest: Plan,
  rests: [PartId],
) {
  require plan.is_split(id, parts), not is_finished(plan, id, done), is_closed(plan.links, done)
  require rest.builds_on(plan), are_rests(plan, parts, done, rest, rests)

  spec kept = kept_of(plan, parts, done, rests)
  spec left = apart_from(plan.members(id), done)
  claim splitting.is_set(left, rest.items.size) and kept.size <= 1 << 30
  claim if kept.size == 1 {
    rest.knows(kept[0]) and rest.members(kept[0]) == left
  } else {
    has_shape(rest.links, rest.sets, left, split_of(kept, plan.shape(id) is :independent(_)))
  }

  plan.describe(id)
  plan.describe_split(id, parts)
  count_by_shape(plan.links, plan.sets, plan.members(id), plan.shape(id))
  beginnings.what_is_left(plan.members(id), done)
  kept_are_unfinished(plan, parts, done, rest, rests)
  inner = rest.inner(kept)
  if plan.shape(id) is :independent(_) {
    remainders.stay_independent(plan.links, plan.members(id), plan.inner(parts), done)
    partitions.independent_count(plan.links, left, inner)
  } else {
    remainders.stay_consecutive(plan.links, plan.inner(parts), done)
  }

  prove every i, part in inner { lists.is_ascending(part) } by { rest.describe(kept[i]) }
  if kept.size == 1 {
    prove lists.same_members(inner[0], left)
    same_members_sorted(inner[0], left, (a, b) => a < b)
  } else {
    parts_are_smaller(left, inner)
    unfold has_shape(rest.links, rest.sets, left, split_of(kept, plan.shape(id) is :independent(_)))
  }
}

// What's left of a node that hasn't been begun, or that doesn't split.
proof fn describe_node(progress: Progress, at: Int, rest: Plan, ids: [PartId]) {
  spec plan = progress.plan
  spec done = progress.done

  require 0 <= at < progress.nodes.size, rest.builds_on(plan), progress.has_rests(at + 1, rest, ids)

  spec node = progress.nodes[at]
  claim if node.left == node.id.size {
    is_rest(plan, node.id, done, rest, node.id)
  } else if node.left > 0 and not splits(plan, node.id) {
    plan.shape(node.id) is :tangled(_)
      and node.children < ids.size
      and is_rest(plan, node.id, done, rest, ids[node.children])
  }

  plan.describe(node.id)
  unfold has_its_children(plan, progress.nodes, progress.homes, done, at)
  if node.left == node.id.size {
    untouched_sequence(plan, node.id, done, rest)
  } else if node.left > 0 and not splits(plan, node.id) {
    child = progress.nodes[node.children].id
    describe_leaves(plan, done, node.id, child)
    tangled_sequence(plan, node.id, child, done, rest, ids[node.children])
  }
}

proof fn rests_are_kept(progress: Progress, start: Int, before: Plan, rest: Plan, ids: [PartId]) {
  require progress.has_rests(start, before, ids), rest.builds_on(before)
  claim progress.has_rests(start, rest, ids)

  prove every at, node in progress.nodes {
    if at >= start and node.left > 0 {
      is_rest(progress.plan, node.id, progress.done, rest, ids[at])
    }
  } by {
    rest_is_kept(progress.plan, node.id, progress.done, before, rest, ids[at])
  }
}
