fn is_repeat(first: Repair, second: Repair) -> Bool {
  equation = equations.parse("N2 + H2O + N2 + HOH + H2O(l) -> N2")
  without_repeats(equation, [first, second]) == [first]
}

fn dropping(positions: [Size]) -> Repair { Repair { dropped: positions } }
fn switching(positions: [Size]) -> Repair { Repair { dropped: [], switched: positions } }

test "it doesn't matter which copy is named, or in what order" {
  expect is_repeat(switching([0]), switching([2]))
  expect is_repeat(switching([0, 1]), switching([1, 2]))
  expect is_repeat(dropping([0]), dropping([5]))
}

test "another number of copies, change, direction or spelling is different advice" {
  expect not is_repeat(switching([0]), switching([0, 2]))
  expect not is_repeat(switching([0]), dropping([0]))
  expect not is_repeat(switching([0]), switching([5]))
  expect not is_repeat(switching([1]), switching([each(3, 4)]))
}
