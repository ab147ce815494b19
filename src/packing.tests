test "two items that share the resources beat the one that gains most" {
  items = [
    Item { gain: 3.0, usage: [1.0, 1.0], limit: 10.0 },
    Item { gain: 2.0, usage: [1.0, 0.0], limit: 10.0 },
    Item { gain: 2.0, usage: [0.0, 1.0], limit: 4.0 },
  ]
  expect best_amounts(items, [6.0, 6.0]) == [2.0, 4.0, 4.0]
}

test "an item that uses nothing is taken up to its limit" {
  expect best_amounts([Item { gain: 1.0, usage: [0.0], limit: 7.0 }], [0.0]) == [7.0]
}

expect best_amounts([], [1.0]).is_empty()
