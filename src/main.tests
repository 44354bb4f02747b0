// Tests how the real main reads a worksheet, numbers its entries and exits. What the entries say is
// tested in whole_keys/.
import server/scenarios { CommandResult, run_command, start_command, write_file }
import ./test_helpers/tool { check_key, with_tool }

const copper_sheet = "Cu + Ag^+ -> Cu^2+ + Ag\n"

const copper_key = """
  1. Cu + Ag^+ -> Cu^2+ + Ag
     Balanced: Cu + 2 Ag^+ -> Cu^2+ + 2 Ag
               left  right
       Cu         1      1
       Ag         2      2
       charge    +2     +2

  """

test "a worksheet is read from a file or from standard input" with scenarios {
  with_tool(() => {
    write_file("sheet", copper_sheet)
    expect run_command("sheet") == CommandResult { stdout: copper_key }
    expect run_command("", input: "\u{feff}# Redox\r\n\r\n Cu +\tAg^+ -> Cu^2+ + Ag\r\n")
      == CommandResult { stdout: copper_key }
  })
}

test "README.md's worksheet gets the key that's shown there" with scenarios {
  sheet = "# Week 1\nFe + O2 -> Fe2O3\nCu + Ag^+ -> Cu^2+ + Ag\nNaOH + HCl + H2O -> NaCl\n"
  key = """
    1. Fe + O2 -> Fe2O3
       Balanced: 4 Fe + 3 O2 -> 2 Fe2O3
                 left  right
         Fe         4      4
         O          6      6
         charge     0      0

    2. Cu + Ag^+ -> Cu^2+ + Ag
       Balanced: Cu + 2 Ag^+ -> Cu^2+ + 2 Ag
                 left  right
         Cu         1      1
         Ag         2      2
         charge    +2     +2

    3. NaOH + HCl + H2O -> NaCl
       Can't be balanced as written.
       H2O would have to switch to the right side.
       O appears only on the left side, in NaOH and H2O.
       H appears only on the left side, in NaOH, HCl and H2O.

    """
  check_key(sheet, key, need_a_look: "1 of 3")
}

test "a worksheet that was saved on Windows gets its key" with scenarios {
  sheet = "\u{feff}# Week 4\r\n\r\n  Fe +\tO2 = Fe2O3\r\n"
    + "K4[Fe(CN)6] + H2SO4 + H2O -> K2SO4 + FeSO4 + (NH4)2SO4 + CO\r\n"
  key = """
    1. Fe + O2 = Fe2O3
       Balanced: 4 Fe + 3 O2 -> 2 Fe2O3
                 left  right
         Fe         4      4
         O          6      6
         charge     0      0

    2. K4[Fe(CN)6] + H2SO4 + H2O -> K2SO4 + FeSO4 + (NH4)2SO4 + CO
       Balanced: K4[Fe(CN)6] + 6 H2SO4 + 6 H2O -> 2 K2SO4 + FeSO4 + 3 (NH4)2SO4 + 6 CO
                 left  right
         K          4      4
         Fe         1      1
         C          6      6
         N          6      6
         H         24     24
         S          6      6
         O         30     30
         charge     0      0

    """
  with_tool(() => {
    write_file("week4.txt", sheet)
    expect run_command("week4.txt") == CommandResult { stdout: key }
  })
}

test "a bad equation keeps its number, and doesn't stop the others" with scenarios {
  with_tool(() => {
    write_file("mixed", concat([
      "# Unit 4\nNa + CL2 -> NaCl\n\nH2",
      [0xff, 0x1b],
      " -> H\nH4294967297 -> H4294967296\nCl2 + e^- = Cl^-",
    ]))

    stdout = """
      1. Na + CL2 -> NaCl
         Not understood: line 2, column 7: L isn't an element.

      2. H2\u{fffd}\u{fffd} -> H
         Not understood: line 4, column 3: expected + or ->.

      3. H4294967297 -> H4294967296
         Refused: the coefficients are too large to check.

      4. Cl2 + e^- = Cl^-
         Balanced: Cl2 + 2 e^- -> 2 Cl^-
                   left  right
           Cl         2      2
           charge    -2     -2

      """
    stderr = "balance: equations that need a look: 3 of 4\n"
    expect run_command("mixed") == CommandResult { exit_code: 1, stdout, stderr }
  })
}

test "a comment that ends in a lone CR doesn't hide the equation after it" with scenarios {
  check_key("# Redox\rCu + Ag^+ -> Cu^2+ + Ag\r", copper_key)
}

test "two worksheets that each have a byte-order mark can be joined" with scenarios {
  check_key("\u{feff}# Week 1\n\u{feff}# Week 2\nCu + Ag^+ -> Cu^2+ + Ag\n", copper_key)
}

test "input that's missing or empty exits with 2" with scenarios {
  with_tool(() => {
    expect run_command("x")
      == CommandResult { exit_code: 2, stderr: "balance: \"x\": no such file or folder\n" }
    expect run_command("", input: "# Nothing yet\n")
      == CommandResult { exit_code: 2, stderr: "balance: there are no equations\n" }
  })
}

test "a key that can't be written exits with 3" with scenarios {
  with_tool(() => {
    write_file("sheet", copper_sheet)
    process = start_command("sheet")
    process.close_output()
    expect process.wait_for_exit(1m) == 3
  })
}

table Row  | text: Str {
  blank    | " "
  comment  | "# Unit 4"
  hopeless | "H2O -> H2O2"
  mistyped | "Na + CL2 -> NaCl"
}

// Everything that Unicode says must end a line.
table Break           | text: Str {
  lf                  | "\n"
  cr_lf               | "\r\n"
  cr                  | "\r"
  vertical_tab        | "\x0b"
  form_feed           | "\x0c"
  next_line           | "\u{85}"
  line_separator      | "\u{2028}"
  paragraph_separator | "\u{2029}"
}

type Sheet = List<(Row, Break)> where it.size <= 9

// The key for a worksheet that has these rows, one on each line.
fn key_for(rows: [Row]) -> Text {
  var entries = List<Text>()
  for at, row in rows {
    verdict: Text = match row {
      :blank | :comment => continue
      :hopeless => "Can't be balanced as written.\n"
        + "   Every substance would have to drop out, and switching sides wouldn't help."
      :mistyped => "Not understood: line {at + 1}, column 7: L isn't an element."
    }

    entries.push("{entries.size + 1}. {row.text}\n   {verdict}\n")
  }

  entries.join("\n")
}

test "each equation gets its own entry, however the lines end" (sheet: Sheet) with scenarios {
  input = sheet.map(((row, end)) => "{row.text}{end.text}").join("")
  with_tool(() => {
    expect run_command("", input: input).stdout == key_for(sheet.map(((row, _)) => row))
  })
}

test "any blank character does what a space does" with scenarios {
  sheet = " # Redox\n \n Cu (s) + Ag^+ -> Cu^2+ + Ag \nH2 O -> H2 + O2\n"
  blanks = List
    .filled_by(0x10000, code => code)
    .filter_map(code => Char.of(u32(code)).map(c => "{c}"))
    .filter(text => text.is_blank() and not Break.all.any(end => end.text == text))
  expect blanks.has("\u{a0}") and blanks.has("\u{feff}")

  with_tool(() => {
    plain = run_command("", input: sheet)
    expect plain.stdout.contains("Balanced: Cu (s) + 2 Ag^+")
    expect plain.stdout.contains("2. H2 O -> H2 + O2\n   Not understood: line 4, column 4")
    for blank in blanks {
      expect run_command("", input: sheet.replace(" ", blank)) == plain
    }
  })
}
