// Follows a run through the plan's parts, so that nothing has to be split or counted again.
//
// The parts that the run has reached form a tree. A part that splits has a child for each of its
// own parts. A tangled part is a leaf until one of its items is done, and then has one child, which
// is what that item leaves. An item's share only depends on the path from its leaf to the root.
part proofs/progress, proofs/sequence

import ./exact { Share }
import ./indexes { base_of, index_in, is_order_of, row_digits }
import ./parts {
  Choice, PartId, are_choices, count_by_shape, firsts_of, has_shape, load_of, parts_are_smaller,
  parts_in, split_of,
}
import ./place_sets
import ./plan { Plan }
import ./splitting { Place }
import ./theory/beginnings { can_go_next, is_closed }
import ./theory/dealing
import ./theory/grouping { shuffle_of }
import ./theory/listing
import ./theory/lists
import ./theory/merging { apart_from, only }
import ./theory/partitions
import ./theory/remainders { has_share, unfinished }
import ./theory/sequences { agree, follows }

data Node {
  id: PartId,
  left: u32,           // How many of the part's items aren't done.
  parent: Size,        // An earlier node. The root is node 0, and is its own parent.
  children: Size = 0,  // Where its children begin, or 0 if it's a leaf.
}

pub type Progress {
  pub readonly plan: read Plan,
  nodes: List<Node>,
  homes: List<Size>,  // For each place, the last node that has it.
  pub readonly done: ProofOnly<List<Int>> = proof_only([]),
  past: ProofOnly<List<Snapshot>> = proof_only([]),
}
  claim is_tree(@plan, @nodes, @homes, @done) and is_history(@plan, @past, @nodes, @homes, @done)

internal fn Progress.new(plan: Plan) -> Progress {
  proved require plan.members(plan.whole) == range_list(0, plan.items.size)
  claim identical(result.plan, plan) and result.done.size == 0

  var nodes = List<Node>(), homes = List<Size>.filled(plan.items.size, 0)
  add_subtree(plan, plan.whole, 0, edit nodes, edit homes)
  proof subtree_fits(plan, nodes, homes, [], 0)
  Progress { plan, nodes, homes }
}

// Does a place that's ready.
internal fn Progress.push(edit self, place: Place) {
  proved require place < @plan.items.size and can_go_next(@plan.links, @done, place)
  claim identical(@plan, old @plan) and @done == old @done + [Int(place)]

  spec before = Snapshot { nodes: @nodes, homes: @homes }
  home = @homes[place]
  proof describe_home(@plan, @nodes, @homes, @done, place)
  proof ready_is_a_choice(@plan, @done, @nodes[home].id, place)
  add_to_path(proof_only(@plan), proof_only(place), edit @nodes, home, -1)
  if @plan.part(@nodes[home].id).shape is :tangled(choices) {
    @nodes[home].children = @nodes.size
    add_subtree(@plan, rest_after(choices, place), home, edit @nodes, edit @homes)
    prove is_step(@plan, before, @nodes, @homes, place)
    proof step_from_tangle(@plan, before, @nodes, @homes, @done, place)
  } else {
    proof step_from_single(@plan, before, @nodes, @homes, @done, place)
  }

  @done = proof_only(@done + [Int(place)])
  @past = proof_only(@past + [before])
}

// Takes back the place that was done last.
internal fn Progress.pop(edit self, place: Place) {
  proved require @done.last() == some(Int(place))
  claim identical(@plan, old @plan) and @done == (old @done)[..@done.size]
  claim @done.size == old @done.size - 1

  spec before = @past[@past.size - 1]
  @done = proof_only(@done[..@done.size - 1])
  @past = proof_only(@past[..@past.size - 1])
  proof describe_path(@plan, before.nodes, before.homes, @done, place)
  home = @homes[place]
  if @nodes[home].children != 0 {
    @nodes.truncate(@nodes[home].children)
    @nodes[home].children = 0
    set_homes(@plan, @nodes[home].id, home, edit @homes)
  }

  prove @nodes.size == before.nodes.size and @homes == before.homes
  add_to_path(proof_only(@plan), proof_only(place), edit @nodes, home, 1)
}

// Returns the share of the orders of what's left that begin with this place, which is ready.
internal fn Progress.share(self, place: Place) -> Share {
  proved require place < @plan.items.size
  proved require is_closed(@plan.links, @done) and can_go_next(@plan.links, @done, place)
  claim result.hits.value() > 0 and result.total.value() > 0
  claim has_share(
    @plan.links,
    @plan.members(@plan.whole),
    @done,
    place,
    result.hits.value(),
    result.total.value(),
  )

  proof share_at_home(@plan, @nodes, @homes, @done, place)
  var at = @homes[place], hits = exact.of(1), total = exact.of(1)
  leaf = @nodes[at].id
  if @plan.part(leaf).shape is :tangled(choices) {
    hits = @plan.part(rest_after(choices, place)).count.mul(exact.of(leaf.size))
    total = @plan.part(leaf).count
  }

  // The place's share of a node is `hits / total`, divided by the items that are left there. An
  // independent part goes next in proportion to its items, so that holds for its parent too. A
  // consecutive part goes next for certain, so its parent's other items mustn't thin the share.
  while at != 0 {
    invariant at < @nodes.size
      and is_share(@plan, @nodes[at], @done, place, hits.value(), total.value())
    decreases at

    proof share_in_parent(@plan, @nodes, @homes, @done, place, at, hits.value(), total.value())
    node = @nodes[at]
    parent = @nodes[node.parent]
    if parent.left != node.left and @plan.part(parent.id).shape is :consecutive(_) {
      hits = hits.mul(exact.of(parent.left))
      total = total.mul(exact.of(node.left))
    }

    at = node.parent
  }

  Share { hits, total: total.mul(exact.of(@nodes[0].left)) }
}

// Returns a plan of the places that are left. It splits just as the whole plan does, even where it
// could now split further, and that's what keeps their orders in the same sequence.
internal fn Progress.rest(self) -> Plan {
  proved require is_closed(@plan.links, @done)
  claim result.builds_on(@plan) and is_rest(@plan, @plan.whole, @done, result, result.whole)

  var rest = copy @plan, ids = @nodes.map(node => node.id)
  for at, node in reverse @nodes {
    // A node's children come after it, so what's left of them is known by the time that it's met.
    invariant @has_rests(at, rest, ids)

    proof describe_node(self, at, rest, ids)
    if node.left == 0 or node.left == node.id.size { continue }
    spec earlier = rest
    id = match @plan.part(node.id).shape {
      :single(_) => never
      :tangled(_) => ids[node.children]
      :independent(parts) | :consecutive(parts) => @rest_of_split(at, parts, ids, edit rest)
    }

    proof rests_are_kept(self, at + 1, earlier, rest, ids)
    ids[at] = id
  }

  whole = if @nodes[0].left == 0 { rest.add_split([], [], false) } else { ids[0] }
  proof if @nodes[0].left == 0 { finished_sequence(@plan, @plan.whole, @done, rest, whole) }
  spec wider = rest
  rest.narrow_to(whole)
  proof rest_is_kept(@plan, @plan.whole, @done, wider, rest, whole)
  rest
}

// Returns what's left of a node that splits, given the ids of what's left of its children.
fn Progress.rest_of_split(
  self,
  at: Size,
  parts: [PartId],
  ids: [PartId],
  edit rest: Plan,
) -> PartId {
  proved require at < @nodes.size == ids.size and @plan.is_split(@nodes[at].id, parts)
  proved require is_closed(@plan.links, @done) and @nodes[at].left > 0
  proved require rest.builds_on(@plan) and @has_rests(at + 1, rest, ids)
  claim rest.builds_on(old rest)
  claim is_rest(@plan, @nodes[at].id, @done, rest, result)

  node = @nodes[at]
  part = @plan.part(node.id)
  proof unfold has_its_children(@plan, @nodes, @homes, @done, at)
  spec rests = ids[node.children..node.children + parts.size]
  prove are_rests(@plan, parts, @done, rest, rests)
  var kept = List<PartId>()
  for i in 0..parts.size {
    invariant kept == kept_of(@plan, parts[..i], @done, rests[..i])

    prove parts[..i + 1][..i] == parts[..i] and rests[..i + 1][..i] == rests[..i]
    if @nodes[node.children + i].left > 0 { kept.push(ids[node.children + i]) }
  }

  proof split_is_kept(@plan, node.id, parts, @done, rest, rests)
  left = if kept.size == 1 {
    kept[0]
  } else {
    rest.add_split(@places_left(node.id), kept, part.shape is :independent(_))
  }

  proof split_sequence(@plan, node.id, parts, @done, old rest, rest, rests, left)
  left
}

fn Progress.places_left(self, id: PartId) -> List<Place> {
  proved require @plan.knows(id)
  claim result == apart_from(@plan.members(id), @done)

  places = places_of(@plan, id)
  prove every place in places {
    @homes[place] < @nodes.size
      and (@nodes[@homes[place]].left == @nodes[@homes[place]].id.size) == not @done.has(place)
  } by {
    describe_home(@plan, @nodes, @homes, @done, place)
  }

  places.filter(place => @nodes[@homes[place]].left == @nodes[@homes[place]].id.size)
}

fn places_of(plan: Plan, id: PartId) -> List<Place> {
  proved require plan.knows(id)
  claim result == plan.members(id) and every place in result { place < plan.items.size }

  var places = List<Place>()
  set = plan.part(id).set
  place_sets.unpack(set, edit places)
  proof place_sets.stands_for_one(set, places, plan.members(id))
  places
}

fn rest_after(choices: [Choice], place: Place) -> PartId {
  proved require any choice in choices { choice.first == place }
  claim any choice in choices { choice.first == place and choice.rest == result }

  (choices.first_where(choice => choice.first == place) else never).rest
}

// Adds a part of which nothing is done, and all that it splits into.
fn add_subtree(plan: Plan, id: PartId, parent: Size, edit nodes: List<Node>, edit homes: [Size]) {
  spec start = old nodes.size
  proved require plan.knows(id) and homes.size == plan.items.size
  claim is_subtree(plan, nodes, homes, start, nodes.size)
  claim nodes[start].id == id and nodes[start].parent == parent
  claim every at, node in old nodes { nodes[at] == node }
  claim every place, home in homes { plan.members(id).has(place) or home == (old homes)[place] }

  var at = nodes.size
  nodes.push(Node { id, left: id.size, parent })
  while at < nodes.size {
    invariant is_subtree(plan, nodes, homes, start, at)
    invariant nodes[start].id == id and nodes[start].parent == parent
    invariant every place, home in homes {
      plan.members(id).has(place) or home == (old homes)[place]
    }

    decreases waiting_ids(nodes, at).sum(each => load_of(each))

    spec before = nodes
    spec earlier_homes = homes
    match plan.part(nodes[at].id).shape {
      :single(_) | :tangled(_) => {
        set_homes(plan, nodes[at].id, at, edit homes)
        proof subtree_has_leaf(plan, nodes, earlier_homes, homes, start, at)
      }
      :independent(parts) | :consecutive(parts) => {
        proof parts_weigh_less(plan, nodes[at].id, parts)
        add_children(edit nodes, at, parts)
        proof subtree_is_split(plan, before, nodes, homes, start, at)
        prove waiting_ids(nodes, at + 1) == waiting_ids(before, at + 1) + parts
      }
    }

    at += 1
  }
}

inline fn add_children(edit nodes: List<Node>, parent: Size, parts: [PartId]) {
  spec start = old nodes.size
  proved require parent < nodes.size
  claim nodes.size == start + parts.size
  claim every at, node in old nodes {
    nodes[at].id == node.id
      and nodes[at].left == node.left
      and nodes[at].parent == node.parent
      and nodes[at].children == if at == parent { start } else { node.children }
  }

  claim every at in start..nodes.size {
    nodes[at] == Node { id: parts[at - start], left: parts[at - start].size, parent }
  }

  nodes[parent].children = nodes.size
  for id in parts { nodes.push(Node { id, left: id.size, parent }) }
}

fn set_homes(plan: Plan, id: PartId, home: Size, edit homes: [Size]) {
  proved require plan.knows(id) and homes.size == plan.items.size
  claim every place, each in homes {
    each == if plan.members(id).has(place) { home } else { (old homes)[place] }
  }

  for place in places_of(plan, id) { homes[place] = home }
}

// Changes the number of items that are left in a place's home, and in each node above it. Those are
// all the nodes that have the place.
fn add_to_path(
  plan: ProofOnly<Plan>,
  place: ProofOnly<Place>,
  edit nodes: [Node],
  home: Size,
  change: Int,
) {
  proved require is_home(plan, nodes, home, place)
    and every at in 1..nodes.size { is_nested(plan, nodes, at) }
  proved require every node in nodes {
    not plan.members(node.id).has(place) or 0 <= node.left + change <= 1 << 30
  }

  claim every at, node in old nodes {
    nodes[at].id == node.id
      and nodes[at].parent == node.parent
      and nodes[at].children == node.children
      and nodes[at].left == node.left + if plan.members(node.id).has(place) { change } else { 0 }
  }

  var at = home
  loop {
    invariant has(plan, old nodes, at, place)
    invariant every i, node in old nodes {
      nodes[i].id == node.id
        and nodes[i].parent == node.parent
        and nodes[i].children == node.children
        and nodes[i].left
          == node.left + if i > at and plan.members(node.id).has(place) { change } else { 0 }
    }

    decreases at

    nodes[at].left = u32(nodes[at].left + change)
    if at == 0 { return }
    at = nodes[at].parent
  }
}
