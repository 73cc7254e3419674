import /tests/graphs { small_graphs }

fn split_all(rules: Precedence) -> Split {
  var splitter = Splitter.new(rules)
  splitter.split(List.filled_by(rules.item_count, place => u32(place)))
}

test "items that no edge joins are independent" {
  expect split_all(Precedence.new(4, [(0, 3), (1, 3)])) == :independent([[0, 1, 3], [2]])
}

test "a diamond is three consecutive parts, whatever edges are repeated or implied" {
  rules = Precedence.new(4, [(0, 1), (0, 2), (1, 3), (2, 3), (0, 3), (1, 3)])
  expect split_all(rules) == :consecutive([[0], [1, 2], [3]])
}

test "an N doesn't split, even if a repeated edge makes up the numbers" {
  expect split_all(Precedence.new(4, [(0, 2), (1, 2), (1, 3), (0, 2)])) == :tangled([0, 1])
}

test "a connected graph is cut wherever all the earlier items are forced before all the later" {
  for example in small_graphs() {
    if example.item_count < 2 { continue }
    rules = Precedence.new(example.item_count, example.edges)
    items = rules.standard_order()
    cut_count = List.filled_by(items.size - 1, at => at + 1).count(cut => {
      items[..cut].all(first => items[cut..].all(second => rules.is_forced(first, second)))
    })

    match split_all(rules) {
      :consecutive(parts) => expect parts.size == cut_count + 1
      :independent(_) | :tangled(_) => expect cut_count == 0
    }
  }
}
