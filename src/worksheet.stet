// Finds the lines that a teacher sees in her worksheet, whichever program saved it.
import unicode

// Splits text that has no LF at each other kind of line break.
pub fn lines_in(text: Str) -> List<Str> {
  // A page break at either end of a line doesn't make another line.
  unicode.split_where(
    text.trim_chars("\x0c"),
    c => c is '\r' | '\x0b' | '\x0c' | '\u{85}' | '\u{2028}' | '\u{2029}',
  )
}

expect lines_in("") == [""]
expect lines_in("\x0cH2\r\rO2\x0cN2") == ["H2", "", "O2", "N2"]
