// An equation as the tests hold it, which shares nothing with the program's own.
import ./plain_reader

pub data Term { formula: Text, is_left: Bool }

pub fn typed(terms: [Term]) -> Text {
  [true, false]
    .map(
      is_left => terms.filter(term => term.is_left == is_left).map(term => term.formula).join(" + ")
    )
    .join(" -> ")
}

pub fn counts(formula: Str) -> Map<Text, Int> {
  found = plain_reader.counts_in(formula) else panic("it's a formula")
  Map.of(found.entry_list(), entry => (entry.key, entry.value.to_int() else panic("it's small")))
}
