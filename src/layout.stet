// Writes out a balanced equation and its tally.
import ./equations { Quantity, Side, Substance }
import ./recount { Balance, Total }

// The text is the balance's equation, a heading, and a line for each of its totals.
pub spec fn shows(text: [u8], balance: Balance) -> Bool {
  any widths: Widths {
    text
      == written_side(balance, :left)
        + " -> "
        + written_side(balance, :right)
        + "\n"
        + written_row("", "left", "right", widths)
        + balance.tally.flat_map(total => written_total(total, widths))
  }
}

// The substances of that side, as they were typed and in order, each after its own coefficient.
spec fn written_side(balance: Balance, side: Side) -> [u8] {
  written_terms(balance.equation.substances, balance.coefficients, side).join(" + ")
}

spec fn written_terms(substances: [Substance], coefficients: [Int], side: Side) -> List<List<u8>> {
  substance = substances.last() else return []
  at = substances.size - 1
  coefficient = coefficients.get(at) else 0
  term = if coefficient == 1 {
    substance.formula.text.bytes
  } else {
    signed_decimal(coefficient) + " " + substance.formula.text
  }

  written_terms(substances[..at], coefficients, side)
    + if substance.side == side { [term] } else { [] }
}

spec fn written_total(total: Total, widths: Widths) -> [u8] {
  match total.quantity {
    :atoms(symbol) =>
      written_row(symbol, signed_decimal(total.left), signed_decimal(total.right), widths)
    :charge =>
      written_row("charge", written_charge(total.left), written_charge(total.right), widths)
  }
}

spec fn written_charge(charge: Int) -> [u8] {
  if charge > 0 { "+" + signed_decimal(charge) } else { signed_decimal(charge) }
}

// Whatever the widths are, only spaces are added, and two keep the cells apart.
spec fn written_row(name: [u8], left: [u8], right: [u8], widths: Widths) -> [u8] {
  "  "
    + name.pad_end(widths.name, ' ')
    + "  "
    + left.pad_start(widths.left, ' ')
    + "  "
    + right.pad_start(widths.right, ' ')
    + "\n"
}

data Widths { name: Int, left: Int, right: Int }
data Row { name: Text, left: Text, right: Text }

pub fn with_tally(balance: Balance) -> Text {
  claim shows(result, balance)

  heading = Row { name: "", left: "left", right: "right" }
  widths = widths_of([heading] + balance.tally.map(total => row_for(total)))
  var tally = ""
  for at, total in balance.tally {
    invariant tally == balance.tally[..at].flat_map(done => written_total(done, widths))

    tally.add(row_for(total).line(widths))
  }

  "{side_text(balance, :left)} -> {side_text(balance, :right)}\n{heading.line(widths)}{tally}"
}

fn side_text(balance: Balance, side: Side) -> Text {
  claim result == written_side(balance, side)

  var terms = List<Text>()
  for at, substance in balance.equation.substances {
    invariant terms == written_terms(balance.equation.substances[..at], balance.coefficients, side)

    if substance.side != side { continue }
    coefficient = balance.coefficients[at]
    terms.push(
      if coefficient == 1 {
        substance.formula.text
      } else {
        "{coefficient} {substance.formula.text}"
      }
    )
  }

  terms.join(" + ")
}

fn row_for(total: Total) -> Row {
  match total.quantity {
    :atoms(symbol) => Row { name: symbol, left: "{total.left}", right: "{total.right}" }
    :charge => Row { name: "charge", left: signed(total.left), right: signed(total.right) }
  }
}

fn signed(charge: Int) -> Text {
  if charge > 0 { "+{charge}" } else { "{charge}" }
}

fn widths_of(rows: [Row]) -> Widths {
  var widths = Widths { name: 0, left: 0, right: 0 }
  for row in rows {
    widths.name = max(widths.name, row.name.size)
    widths.left = max(widths.left, row.left.size)
    widths.right = max(widths.right, row.right.size)
  }

  widths
}

fn Row.line(self, widths: Widths) -> Text {
  left = @left.pad_start(widths.left)
  right = @right.pad_start(widths.right)
  "  {@name.pad_end(widths.name)}  {left}  {right}\n"
}
