import ./labels { Label }
import ./layout

fn complete(line: Str, label: Label, amounts: [Int]) -> Text {
  layout.with_tally(checked(equations.parse(line).labelled(label), amounts))
}

test "what's added follows what was typed on its side, and the tally is in that order" {
  expect complete("SO2 + Br2 -> SO4^2- + Br^-", :acidic_half, [1, 1, 1, 2, -4, 2, 0]) == """
    SO2 + Br2 + 2 H2O -> SO4^2- + 2 Br^- + 4 H^+
              left  right
      S          1      1
      O          4      4
      Br         2      2
      H          4      4
      charge     0      0

    """
  expect complete("Fe -> FeO", :acidic_half, [1, 1, -2, 1, -2]) == """
    Fe + H2O -> FeO + 2 H^+ + 2 e^-
              left  right
      Fe         1      1
      H          2      2
      O          1      1
      charge     0      0

    """
}

test "a substance that's left out adds no line to the tally" {
  expect complete("Zn -> Zn^2+", :basic_half, [1, 1, 0, 0, -2]) == """
    Zn -> Zn^2+ + 2 e^-
              left  right
      Zn         1      1
      charge     0      0

    """
}

test "a typed substance can't be left out or moved, even if that would balance" {
  expect complete("Zn + Ar -> Zn^2+", :half, [1, 0, 1, -2]) fails :wrong
  expect complete("Zn + Zn^2+ -> Zn", :half, [2, -1, 1, -2]) fails :wrong
}

test "the recount covers what's added" {
  expect complete("Zn -> Zn^2+", :half, [1, 1, each(-1, 0, 2)]) fails :wrong
  expect complete("Zn -> Zn^2+", :half, [2, 2, -4]) fails :wrong
  expect complete("Zn -> Zn^2+", :half, [1, 1]) fails :wrong
  expect complete("Zn2 -> Zn^4611686018427387904+", :half, [1, 2, Int.min_value()]) fails :too_large
}
