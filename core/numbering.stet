// Turns an index into an order, and back.
//
// A part's index is made from those of the parts in it:
// - Consecutive parts are the digits of a number, with the last part as the lowest.
// - So are independent parts, with their shuffle as one more digit, the highest.
// - A tangled part's orders are grouped by their first item.
import big { Nat }
import ./exact
import ./place_sets
import ./plan { PartId, Plan, sizes_of }
import ./shuffles
import ./splitting { Place }

// A part whose items haven't been placed. It has the positions at `start` in a list of positions.
data Unplaced { id: PartId, start: Size, index: Nat }

// The index has to be less than the count.
pub fn nth(plan: Plan, index: Nat) -> List<Int> {
  var order = List.filled(plan.items.size, -1), positions = List.filled_by(order.size, at => at)
  var todo: List<Unplaced> = [Unplaced { id: plan.whole, start: 0, index }]
  while todo.pop() is some(next) {
    start = next.start
    var rest = next.index
    match plan.part(next.id).shape {
      :single(place) => order[positions[start]] = plan.items[place]
      :consecutive(parts) => share_index(plan, parts, start, edit rest, edit todo)
      :independent(parts) => {
        share_index(plan, parts, start, edit rest, edit todo)
        sizes = sizes_of(parts)
        shuffle = shuffles.nth(sizes, shuffles.count(sizes), rest)
        group_by_pile(edit positions[start..start + shuffle.size], sizes, shuffle)
      }
      :tangled(choices) => for choice in choices {
        count = plan.part(choice.rest).count
        if rest.compare(count) < 0 {
          order[positions[start]] = plan.items[choice.first]
          todo.push(Unplaced { id: choice.rest, start: start + 1, index: rest })
          break
        }

        rest = exact.subtract(rest, count)
      }
    }
  }

  order
}

// Gives each part its digit of the index, and leaves what's above those digits.
fn share_index(
  plan: Plan,
  parts: [PartId],
  start: Size,
  edit index: Nat,
  edit todo: List<Unplaced>,
) {
  var end = start + parts.sum(id => Int(id.size))
  for id in reverse parts {
    end -= id.size
    digit = if id.size == 1 { Nat.zero() } else { exact.pop_digit(edit index, plan.part(id).count) }
    todo.push(Unplaced { id, start: end, index: digit })
  }
}

// A part whose items are at `start` in a list of places. A step in its own index is `weight` steps
// in the whole graph's.
data Unranked { id: PartId, start: Size, weight: Nat }

// Undoes `nth`. The order has to be valid.
pub fn rank(plan: Plan, order: [Int]) -> Nat {
  var places = order.map(item => Int(plan.places[item])), index = Nat.zero()
  var pile_of = List<u32>.filled(order.size, 0), members = List<Place>()
  var todo: List<Unranked> = [Unranked { id: plan.whole, start: 0, weight: exact.of(1) }]
  while todo.pop() is some(next) {
    start = next.start
    var weight = next.weight
    match plan.part(next.id).shape {
      :single(_) => {}
      :consecutive(parts) => share_weight(plan, parts, start, edit weight, edit todo)
      :independent(parts) => {
        share_weight(plan, parts, start, edit weight, edit todo)
        for pile, id in parts {
          place_sets.unpack(plan.part(id).set, edit members)
          for place in members { pile_of[place] = u32(pile) }
        }

        sizes = sizes_of(parts)
        edit own = places[start..start + next.id.size]
        shuffle = own.map(place => pile_of[place])
        index = index.add(weight.mul(shuffles.rank(sizes, shuffles.count(sizes), shuffle)))
        group_by_pile(edit own, sizes, shuffle)
      }
      :tangled(choices) => {
        chosen = choices.find_where(choice => choice.first == places[start])
          else panic("the order is valid")
        var skipped = Nat.zero()
        for choice in choices[..chosen] { skipped = skipped.add(plan.part(choice.rest).count) }
        index = index.add(weight.mul(skipped))
        todo.push(Unranked { id: choices[chosen].rest, start: start + 1, weight })
      }
    }
  }

  index
}

// Gives each part the weight of its digit, and leaves the weight of what's above those digits.
fn share_weight(
  plan: Plan,
  parts: [PartId],
  start: Size,
  edit weight: Nat,
  edit todo: List<Unranked>,
) {
  var end = start + parts.sum(id => Int(id.size))
  for id in reverse parts {
    end -= id.size
    if id.size == 1 { continue }
    todo.push(Unranked { id, start: end, weight })
    weight = weight.mul(plan.part(id).count)
  }
}

// Moves the values that the shuffle gives to the first pile to the front, then those of the second,
// and so on. Each pile's values stay in order.
fn group_by_pile(edit values: [Int], sizes: [Size], shuffle: [u32]) {
  var ends = List<Int>(), total = 0
  for size in sizes {
    ends.push(total)
    total += size
  }

  for at, value in copy values {
    values[ends[shuffle[at]]] = value
    ends[shuffle[at]] += 1
  }
}
