// These tests run the real main, and the real Go code, on a simulated machine.
import server/scenarios { CommandResult, run_command, start_command, write_file }
import ./test_helpers/tool { check_key, with_tool }

const copper_sheet = "Cu + Ag^+ -> Cu^2+ + Ag\n"

const copper_key = """
  1. Cu + Ag^+ -> Cu^2+ + Ag
     Balanced: Cu + 2 Ag^+ -> Cu^2+ + 2 Ag
               left  right
       Cu         1      1
       Ag         2      2
       charge    +2     +2

  """

test "a worksheet is read from a file or from standard input" with scenarios {
  with_tool(() => {
    write_file("sheet", copper_sheet)
    expect run_command("sheet") == CommandResult { stdout: copper_key }
    expect run_command("", input: "\u{feff}# Redox\r\n\r\n Cu +\tAg^+ -> Cu^2+ + Ag\r\n")
      == CommandResult { stdout: copper_key }
  })
}

test "a bad equation keeps its number, and doesn't stop the others" with scenarios {
  with_tool(() => {
    write_file("mixed", concat([
      "# Unit 4\nNa + CL2 -> NaCl\n\nH2",
      [0xff, 0x1b],
      " -> H\nH4294967297 -> H4294967296\nCl2 + e^- = Cl^-",
    ]))

    stdout = """
      1. Na + CL2 -> NaCl
         Not understood: line 2, column 7: L isn't an element.

      2. H2\u{fffd}\u{fffd} -> H
         Not understood: line 4, column 3: expected + or ->.

      3. H4294967297 -> H4294967296
         Refused: the coefficients are too large to check.

      4. Cl2 + e^- = Cl^-
         Balanced: Cl2 + 2 e^- -> 2 Cl^-
                   left  right
           Cl         2      2
           charge    -2     -2

      """
    stderr = "balance: equations that need a look: 3 of 4\n"
    expect run_command("mixed") == CommandResult { exit_code: 1, stdout, stderr }
  })
}

test "an ion that could mean two things gets no answer" with scenarios {
  sheet = """
    # Ions
    Al(s) + Cu2^+(aq) -> Al3^+(aq) + Cu(s)

    I2 + I^- -> I3^-
    MnO4^- + SO32^- + H^+ -> Mn^2+ + SO42^- + H2O
    Fe^3+ + CN^- -> [Fe(CN)6]3^-
    H2 + O2 -> H2O
    """
  key = """
    1. Al(s) + Cu2^+(aq) -> Al3^+(aq) + Cu(s)
       Not understood: line 2, column 11: type Cu^2+ for a charge of 2, or Cu2^1+ for a charge of 1.

    2. I2 + I^- -> I3^-
       Not understood: line 4, column 14: type I^3- for a charge of 3, or I3^1- for a charge of 1.

    3. MnO4^- + SO32^- + H^+ -> Mn^2+ + SO42^- + H2O
       Not understood: line 5, column 13: type SO3^2- for a charge of 2, or SO32^1- for a charge of 1.

    4. Fe^3+ + CN^- -> [Fe(CN)6]3^-
       Not understood: line 6, column 26: type [Fe(CN)6]^3- for a charge of 3, or [Fe(CN)6]3^1- for a charge of 1.

    5. H2 + O2 -> H2O
       Balanced: 2 H2 + O2 -> 2 H2O
                 left  right
         H          4      4
         O          2      2
         charge     0      0

    """
  check_key(sheet, key, need_a_look: "4 of 5")
}

test "either meaning is answered once the charge has its number" with scenarios {
  sheet = """
    Cu + Ag^+ -> Cu^2+ + Ag
    Cu + Ag^+ -> Cu2^1+ + Ag
    I2 + I^- -> I3^1-
    """
  key = """
    1. Cu + Ag^+ -> Cu^2+ + Ag
       Balanced: Cu + 2 Ag^+ -> Cu^2+ + 2 Ag
                 left  right
         Cu         1      1
         Ag         2      2
         charge    +2     +2

    2. Cu + Ag^+ -> Cu2^1+ + Ag
       Balanced: 2 Cu + Ag^+ -> Cu2^1+ + Ag
                 left  right
         Cu         2      2
         Ag         1      1
         charge    +1     +1

    3. I2 + I^- -> I3^1-
       Balanced: I2 + I^- -> I3^1-
                 left  right
         I          3      3
         charge    -1     -1

    """
  check_key(sheet, key)
}

test "other ions need no 1 in their charge" with scenarios {
  sheet = """
    Hg2^2+ + Cl^- -> Hg2Cl2
    NH4^+ + NO3^- -> N2O + H2O
    Al(OH)3 + OH^- -> Al(OH)4^-
    C60 + e^- -> C60^-
    """
  key = """
    1. Hg2^2+ + Cl^- -> Hg2Cl2
       Balanced: Hg2^2+ + 2 Cl^- -> Hg2Cl2
                 left  right
         Hg         2      2
         Cl         2      2
         charge     0      0

    2. NH4^+ + NO3^- -> N2O + H2O
       Balanced: NH4^+ + NO3^- -> N2O + 2 H2O
                 left  right
         N          2      2
         H          4      4
         O          3      3
         charge     0      0

    3. Al(OH)3 + OH^- -> Al(OH)4^-
       Balanced: Al(OH)3 + OH^- -> Al(OH)4^-
                 left  right
         Al         1      1
         O          4      4
         H          4      4
         charge    -1     -1

    4. C60 + e^- -> C60^-
       Balanced: C60 + e^- -> C60^-
                 left  right
         C         60     60
         charge    -1     -1

    """
  check_key(sheet, key)
}

test "advice to switch two substances says that other changes may work" with scenarios {
  sheet = """
    SO2 + NH3 + H2 + N2 + NO -> S8
    NO + NH3 + H2 + N2 + SO2 -> S8
    """
  key = """
    1. SO2 + NH3 + H2 + N2 + NO -> S8
       Can't be balanced as written.
       H2 and NO would have to switch to the right side.
       Other changes may work too.
       O appears only on the left side, in SO2 and NO.
       N appears only on the left side, in NH3, N2 and NO.
       H appears only on the left side, in NH3 and H2.

    2. NO + NH3 + H2 + N2 + SO2 -> S8
       Can't be balanced as written.
       NO and H2 would have to switch to the right side.
       Or else NO and NH3 would have to switch to the right side.
       Other changes may work too.
       N appears only on the left side, in NO, NH3 and N2.
       O appears only on the left side, in NO and SO2.
       H appears only on the left side, in NH3 and H2.

    """
  check_key(sheet, key, need_a_look: "2 of 2")
}

test "a comment that ends in a lone CR doesn't hide the equation after it" with scenarios {
  check_key("# Redox\rCu + Ag^+ -> Cu^2+ + Ag\r", copper_key)
}

test "two worksheets that each have a byte-order mark can be joined" with scenarios {
  check_key("\u{feff}# Week 1\n\u{feff}# Week 2\nCu + Ag^+ -> Cu^2+ + Ag\n", copper_key)
}

test "input that's missing or empty exits with 2" with scenarios {
  with_tool(() => {
    expect run_command("x")
      == CommandResult { exit_code: 2, stderr: "balance: \"x\": no such file or folder\n" }
    expect run_command("", input: "# Nothing yet\n")
      == CommandResult { exit_code: 2, stderr: "balance: there are no equations\n" }
  })
}

test "a key that can't be written exits with 3" with scenarios {
  with_tool(() => {
    write_file("sheet", copper_sheet)
    process = start_command("sheet")
    process.close_output()
    expect process.wait_for_exit(1m) == 3
  })
}

table Row  | text: Str {
  blank    | " "
  comment  | "# Unit 4"
  hopeless | "H2O -> H2O2"
  mistyped | "Na + CL2 -> NaCl"
}

// Everything that Unicode says must end a line.
table Break           | text: Str {
  lf                  | "\n"
  cr_lf               | "\r\n"
  cr                  | "\r"
  vertical_tab        | "\x0b"
  form_feed           | "\x0c"
  next_line           | "\u{85}"
  line_separator      | "\u{2028}"
  paragraph_separator | "\u{2029}"
}

type Sheet = List<(Row, Break)> where it.size <= 9

// The key for a worksheet that has these rows, one on each line.
fn key_for(rows: [Row]) -> Text {
  var entries = List<Text>()
  for at, row in rows {
    verdict: Text = match row {
      :blank | :comment => continue
      :hopeless => "Can't be balanced as written.\n"
        + "   Every substance would have to drop out, and switching sides wouldn't help."
      :mistyped => "Not understood: line {at + 1}, column 7: L isn't an element."
    }

    entries.push("{entries.size + 1}. {row.text}\n   {verdict}\n")
  }

  entries.join("\n")
}

test "each equation gets its own entry, however the lines end" (sheet: Sheet) with scenarios {
  input = sheet.map(((row, end)) => "{row.text}{end.text}").join("")
  with_tool(() => {
    expect run_command("", input: input).stdout == key_for(sheet.map(((row, _)) => row))
  })
}

test "any blank character does what a space does" with scenarios {
  sheet = " # Redox\n \n Cu (s) + Ag^+ -> Cu^2+ + Ag \nH2 O -> H2 + O2\n"
  blanks = List
    .filled_by(0x10000, code => code)
    .filter_map(code => Char.of(u32(code)).map(c => "{c}"))
    .filter(text => text.is_blank() and not Break.all.any(end => end.text == text))
  expect blanks.has("\u{a0}") and blanks.has("\u{feff}")

  with_tool(() => {
    plain = run_command("", input: sheet)
    expect plain.stdout.contains("Balanced: Cu (s) + 2 Ag^+")
    expect plain.stdout.contains("2. H2 O -> H2 + O2\n   Not understood: line 4, column 4")
    for blank in blanks {
      expect run_command("", input: sheet.replace(" ", blank)) == plain
    }
  })
}
