// Follows a run through the plan's parts, so that nothing has to be split or counted again.
//
// The parts that the run has reached form a tree. A part that splits has a child for each of its
// own parts. A tangled part is a leaf until one of its items is done, and then has one child, which
// is what that item leaves. An item's share only depends on the path from its leaf to the root.
import big { Nat }
import ./budget { Steps }
import ./exact
import ./place_sets
import ./plan { Choice, PartId, Plan }
import ./splitting { Place }
import ./theory/remainders

data Node {
  id: PartId,
  left: u32,           // How many of the part's items aren't done.
  parent: Size,        // An earlier node. The root is node 0, and is its own parent.
  children: Size = 0,  // Where its children begin, or 0 if it's a leaf.
}

pub type Progress {
  pub readonly plan: read Plan,
  nodes: List<Node>,
  homes: List<Size>,  // For each place, the last node that has it.
}

// The fraction `hits / total`.
pub data Share { hits: Nat, total: Nat }

pub fn Progress.new(plan: Plan) -> Progress {
  var nodes = List<Node>(), homes = List<Size>.filled(plan.items.size, 0)
  add_subtree(plan, plan.whole, 0, edit nodes, edit homes)
  Progress { plan, nodes, homes }
}

// Does a place that's ready.
internal fn Progress.push(edit self, place: Place) {
  home = @homes[place]
  add_to_path(edit @nodes, home, -1)
  if @plan.part(@nodes[home].id).shape is :tangled(choices) {
    @nodes[home].children = @nodes.size
    add_subtree(@plan, rest_after(choices, place), home, edit @nodes, edit @homes)
  }
}

// Takes back the place that was done last.
internal fn Progress.pop(edit self, place: Place) {
  home = @homes[place]
  if @nodes[home].children != 0 {
    @nodes.truncate(@nodes[home].children)
    @nodes[home].children = 0
    set_homes(@plan, @nodes[home].id, home, edit @homes)
  }

  add_to_path(edit @nodes, home, 1)
}

// Returns the share of the orders of what's left that begin with this place, which is ready.
internal fn Progress.share(self, place: Place) -> Share {
  var at = @homes[place], hits = exact.of(1), total = exact.of(1)
  leaf = @nodes[at].id
  if @plan.part(leaf).shape is :tangled(choices) {
    hits = @plan.part(rest_after(choices, place)).count.mul(exact.of(leaf.size))
    total = @plan.part(leaf).count
  }

  // The place's share of a node is `hits / total`, divided by the items that are left there. An
  // independent part goes next in proportion to its items, so that holds for its parent too. A
  // consecutive part goes next for certain, so its parent's other items mustn't thin the share.
  while at != 0 {
    node = @nodes[at]
    parent = @nodes[node.parent]
    if parent.left != node.left and @plan.part(parent.id).shape is :consecutive(_) {
      hits = hits.mul(exact.of(parent.left))
      total = total.mul(exact.of(node.left))
    }

    at = node.parent
  }

  Share { hits, total: total.mul(exact.of(@nodes[0].left)) }
}

// Returns a plan of the places that are left. It splits just as the whole plan does, even where it
// could now split further, and that's what keeps their orders in the same sequence.
internal fn Progress.rest<E>(self, spend: fn(Steps) fails E) -> Plan fails E {
  var rest = copy @plan, ids = @nodes.map(node => node.id), places = List<Place>()
  for at, node in reverse @nodes {
    if node.left == 0 or node.left == node.id.size { continue }
    part = @plan.part(node.id)
    ids[at] = match part.shape {
      :single(_) => never
      :tangled(_) => ids[node.children]
      :independent(parts) | :consecutive(parts) => {
        spend(node.id.size)
        var kept = List<PartId>()
        for child in node.children..node.children + parts.size {
          if @nodes[child].left > 0 { kept.push(ids[child]) }
        }

        if kept.size == 1 {
          kept[0]
        } else {
          place_sets.unpack(part.set, edit places)
          places.retain(place => @is_left(place))
          rest.add_split(places, kept, part.shape is :independent(_), spend)
        }
      }
    }
  }

  whole = if @nodes[0].left == 0 { rest.add_split([], [], false, spend) } else { ids[0] }
  rest.narrow_to(whole)
  rest
}

fn Progress.is_left(self, place: Place) -> Bool {
  home = @nodes[@homes[place]]
  home.left == home.id.size
}

fn rest_after(choices: [Choice], place: Place) -> PartId {
  (choices.first_where(choice => choice.first == place) else never).rest
}

// Adds a part of which nothing is done, and all that it splits into.
fn add_subtree(plan: Plan, id: PartId, parent: Size, edit nodes: List<Node>, edit homes: [Size]) {
  var at = nodes.size
  nodes.push(Node { id, left: id.size, parent })
  while at < nodes.size {
    match plan.part(nodes[at].id).shape {
      :single(_) | :tangled(_) => set_homes(plan, nodes[at].id, at, edit homes)
      :independent(parts) | :consecutive(parts) => {
        nodes[at].children = nodes.size
        for part in parts { nodes.push(Node { id: part, left: part.size, parent: at }) }
      }
    }

    at += 1
  }
}

fn set_homes(plan: Plan, id: PartId, home: Size, edit homes: [Size]) {
  var places = List<Place>()
  place_sets.unpack(plan.part(id).set, edit places)
  for place in places { homes[place] = home }
}

// Changes the number of items that are left in this node, and in each node above it.
fn add_to_path(edit nodes: [Node], start: Size, change: Int) {
  var at = start
  loop {
    nodes[at].left = u32(nodes[at].left + change)
    if at == 0 { return }
    at = nodes[at].parent
  }
}
