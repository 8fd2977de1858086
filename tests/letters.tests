// Tries a rule on every character in Unicode, since a list of examples leaves out whole scripts.

import unicode
import wholequery { Corrector, Counts }

fn every_char() -> List<Char> {
  List.filled_by(0x110000, code => Char.of(u32(code))).filter_map(c => c)
}

fn best(counts: Counts, query: Str) -> Text? {
  (try Corrector(counts).correct(query).rewrites().first()).text
}

test "a word is respelled whatever is inside it, unless that's a digit, a dot, _ or @" {
  set_time_limit(120s)
  var wrong = List<Char>(), tried = 0
  for c in every_char() {
    var counts = Counts()
    counts.add_word("cho{c}late", 100) catch _ { continue }
    expected: Text? = if unicode.is_digit(c) or c is '.' | '_' | '@' { none } else { "cho{c}late" }
    if best(counts, "cho{c}ltae") != expected { wrong.push(c) }
    tried += 1
  }

  expect wrong == [] and tried > 140_000
}

test "lower case wins a tie between two spellings, whichever letter they differ in" {
  set_time_limit(120s)
  var wrong = List<Char>()
  for capital in every_char() {
    small = unicode.lower_char(capital)
    if small == capital or not unicode.is_letter(capital) { continue }
    var counts = Counts()
    counts.add_text("{capital}hocolate {small}hocolate")
    if best(counts, "{small}hocoltae") != "{small}hocolate" { wrong.push(capital) }
  }

  expect wrong == []
}
