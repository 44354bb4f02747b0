fn is_repeat(first: Change, second: Change) -> Bool {
  equation = equations.parse("N2 + H2O + N2 + HOH + H2O(l) -> N2")
  without_repeats(equation, [first, second]) == [first]
}

fn dropping(positions: [Size]) -> Change { Change { dropped: positions } }
fn switching(positions: [Size]) -> Change { Change { dropped: [], switched: positions } }

test "it doesn't matter which copy is named, or in what order" {
  expect is_repeat(switching([0]), switching([2]))
  expect is_repeat(switching([0, 1]), switching([1, 2]))
  expect is_repeat(dropping([0]), dropping([5]))
}

test "another number of copies, action, direction or spelling is different advice" {
  expect not is_repeat(switching([0]), switching([0, 2]))
  expect not is_repeat(switching([0]), dropping([0]))
  expect not is_repeat(switching([0]), switching([5]))
  expect not is_repeat(switching([1]), switching([each(3, 4)]))
}
