// Finds the lines that a teacher sees in her worksheet, whichever program saved it.
import unicode

// Splits text that has no LF at each other kind of line break. The lines have only plain spaces.
pub fn lines_in(text: Str) -> List<Text> {
  // A page break at either end of a line doesn't make another line.
  lines = unicode.split_where(text.trim_chars("\x0c"), is_line_break)
  lines.map(line => with_plain_spaces(line))
}

expect lines_in("") == [""]
expect lines_in("\x0cH2\r\rO2\x0cN2") == ["H2", "", "O2", "N2"]

fn is_line_break(c: Char) -> Bool {
  c is '\r' | '\x0b' | '\x0c' | '\u{85}' | '\u{2028}' | '\u{2029}'
}

// Each blank character becomes one space, so the columns stay as they were.
fn with_plain_spaces(line: Str) -> Text {
  var plain = ""
  for c in line.chars {
    plain.push_char(if "{c}".is_blank() { ' ' } else { c })
  }

  plain
}
