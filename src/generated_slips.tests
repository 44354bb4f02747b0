// Draws formulas that are well formed, makes one kind of slip in them, and checks what's said of
// the whole line.
import random { Rng }
import ./equations { refusal }

// Checks that the line in these two pieces is refused where the second begins.
fn check_refused(before: Str, rest: Str, reason: Str) {
  line = before + rest
  expect "{line} gets {refusal(line)}" == "{line} gets {before.char_count() + 1}: {reason}"
}

fn one_of(edit rng: Rng, choices: [Str]) -> Text { choices[rng.below(choices.size)] }

// Returns a formula with no charge or state, which has a # wherever a count could be.
fn random_outline(edit rng: Rng) -> Text {
  var outline = ""
  for _ in 0..=rng.below(4) {
    outline.add(one_of(edit rng, ["C#", "O#", "Cl#", "Mn#", "(O#H#)#"]))
    outline = one_of(edit rng, [outline, outline, "({outline})#", "[{outline}]#"])
  }

  outline + one_of(edit rng, ["", "", "", "*H#O#", "*1H#O#", "·12(N#H#)#"])
}

fn with_counts(outline: Str, edit rng: Rng) -> Text {
  var formula = ""
  for c in outline.chars {
    formula.add(
      if c == '#' { one_of(edit rng, ["", "", "2", "₃", "10", "11", "₁₂", "₂₁"]) } else { "{c}" }
    )
  }

  formula
}

fn random_body(edit rng: Rng) -> Text {
  outline = random_outline(edit rng)
  with_counts(outline, edit rng)
}

// Returns what comes before and after a substance that's followed by another.
fn random_setting(edit rng: Rng) -> (Text, Text) {
  before = one_of(edit rng, ["", "Ar + ", "Ar → ", "Ar -> Ne+"])
  next = random_body(edit rng) + one_of(edit rng, ["", "^2-", "³⁺(aq)"])
  arrow = if before is "" | "Ar + " { " = Ar" } else { "" }
  (before, "{next}{arrow}{one_of(edit rng, ["", " (acidic)"])}")
}

test "an ion with no caret is never read as neutral, if a space follows it" (seed: u64) {
  var rng = random.new(seed)
  (before, after) = random_setting(edit rng)
  ion = before + random_body(edit rng)
  for gap in [" ", "   "] {
    check_refused(ion, "+{gap}+ {after}", "a charge needs a ^, as in Na^+ or SO4^2-")
    check_refused(
      ion,
      "+{gap}{after}",
      "this + needs a space before it, or if it's a charge, type it as in Na^+ or Cu^2+",
    )
  }
}

test "any other plus joins two substances" (seed: u64) {
  var rng = random.new(seed)
  (before, after) = random_setting(edit rng)
  body = random_body(edit rng)
  for ending in ["", "^1+", "^2-", "³⁺", "(g)", " (s)", "²⁻(aq)"] {
    for plus in ["+", " +", "+ "] {
      if ending == "" and plus == "+ " { continue }
      expect equations.parse("{before}{body}{ending}{plus}{after}")
        == equations.parse("{before}{body}{ending} + {after}")
    }
  }
}

const count_of_one =
  "leave out a count of 1 (Cl has the letter l, and counts must be whole numbers)"

// Returns a formula in two pieces for each place that a count could be, with no count there.
fn around_each_count(edit rng: Rng) -> List<(Text, Text)> {
  outline = random_outline(edit rng)
  var pieces = List<(Text, Text)>()
  for at, c in outline.bytes {
    if c != '#' { continue }
    start = with_counts(outline[..at], edit rng)
    pieces.push((start, with_counts(outline[at + 1..], edit rng)))
  }

  pieces
}

test "the first count of 1 is refused, wherever it stands" (seed: u64) {
  var rng = random.new(seed)
  (before, after) = random_setting(edit rng)
  for (start, end) in around_each_count(edit rng) {
    ending = one_of(edit rng, ["", "N1", "·8S", "^1-", "²⁺", "(aq)", " (s)"])
    for one in ["1", "₁"] {
      for plus in [" + ", "+", "+ "] {
        check_refused(before + start, "{one}{end}{ending}{plus}{after}", count_of_one)
      }

      check_refused(start, "{one}{end}{ending}->Ar", count_of_one)
      check_refused("Ar -> {start}", "{one}{end}{ending}", count_of_one)
    }
  }
}

test "a count of 1 doesn't change the reason for another slip in its substance" (seed: u64) {
  var rng = random.new(seed)
  for (start, end) in around_each_count(edit rng) {
    for slip in "L (II) (S) N02 N1.5 N1,5 N₁2 N42^- ^3 ^+2 + - +(aq) ) (N".words() {
      // A 7 is as wide as a 1, and the formula has no other.
      with_seven = refusal("{start}7{end}N{slip} -> Ar")
      expect with_seven.cut(':') is (column, some(reason))
        and refusal("{start}1{end}N{slip} -> Ar") == "{column}:{reason.replace("7", "1")}"
    }
  }
}

test "both ways to type an ion whose caret came late are accepted" (seed: u64) {
  var rng = random.new(seed)
  body = random_body(edit rng) + one_of(edit rng, ["H", "Cl", "(OH)", "[CN]"])
  for (count, meant) in [("1", ""), ("2", "2"), ("10", "10"), ("11", "11"), ("21", "21")] {
    (triple, single) = ("{body}{meant}^3+", "{body}{count}3^1+")
    check_refused(
      body + count,
      "3^+ -> Ar",
      "type {triple} for a charge of 3, or {single} for a charge of 1",
    )
    expect refusal("{triple} -> {single}") == "accepted"
  }
}

test "a decimal is refused at its point, wherever it stands" (seed: u64) {
  var rng = random.new(seed)
  reason = "counts must be whole numbers, and a hydrate is typed as CuSO4*5H2O"
  decimals = [("0", ".5"), ("1", ".05"), ("20", ".0"), ("", ".5")]
  for (start, end) in around_each_count(edit rng) {
    for (whole, fraction) in decimals[..] + [("₀", ".₉₅"), ("₁", ".8")] {
      check_refused(start + whole, "{fraction}{end} -> Ar", reason)
    }

    // These have a 0 and a dot too, but no decimal.
    for slip in ["04.5H2O", "0.H2O"] {
      check_refused(
        start,
        "{slip}{end} -> Ar",
        "a number can't start with 0 (oxygen is the letter O)",
      )
    }
  }

  salt = random_body(edit rng) + one_of(edit rng, ["*", "·"])
  for (whole, fraction) in decimals { check_refused(salt + whole, "{fraction}H2O -> Ar", reason) }
}

// Checks each charge on a drawn formula, with each thing that could follow it. A | marks the
// column.
fn check_charges(seed: u64, charges: Str, reason: Str) {
  var rng = random.new(seed)
  (before, after) = random_setting(edit rng)
  body = random_body(edit rng) + one_of(edit rng, ["N", "N₂", "(CN)"])
  for charge in charges.words() {
    (read, some(rest)) = charge.cut('|') else panic("it marks a column")
    for state in ["", "(aq)", " (g)"] {
      for next in ["", " + {after}", "+{after}", " -> Ar", "->Ar"] {
        check_refused("{before}{body}{read}", "{rest}{state}{next}", reason)
      }
    }
  }
}

test "a charge that starts with 0 is called that" (seed: u64) {
  check_charges(
    seed,
    "^|0 ^|0+ ^|02- |⁰ |⁰⁻ |⁰²⁺",
    "a charge can't start with 0 (leave it out if there's none)",
  )
}

test "a charge in two styles is called that" (seed: u64) {
  check_charges(
    seed,
    "³|+ ²|- ¹|2⁺ ³|^+ ^3|⁺ ^|⁻ ^|³⁺ ^|²- ^1|²+",
    "a charge can't mix plain characters and superscripts",
  )
}

test "a charge with a second sign is called that" (seed: u64) {
  check_charges(
    seed,
    "^+|+ ^-|- ^+|- ^2+|+ ^+|++ ^-|-- ⁺|⁺ ⁻|⁻ ²⁻|⁺ ⁺|+ ^-|⁻",
    "a charge has one sign, as in Ca^2+",
  )
}
