// Tries a rule on every character in Unicode, since a list of examples leaves out whole scripts.

import unicode
import wholequery { Corrector, Costs, Counts, Options }
import ../src/fixtures { every_char }
import ./helpers { best, corrector_of, offers }

test "a word is respelled whatever is inside it, unless that's a digit, a dot, _ or @" {
  set_time_limit(120s)
  var wrong = List<Char>(), tried = 0
  for c in every_char() {
    var counts = Counts()
    counts.add_word("cho{c}late", 100) catch _ { continue }
    expected: Text? = if unicode.is_digit(c) or c is '.' | '_' | '@' { none } else { "cho{c}late" }
    if best(Corrector(counts), "cho{c}ltae") != expected { wrong.push(c) }
    tried += 1
  }

  expect wrong == [] and tried > 140_000
}

test "lower case wins a tie between two spellings, whichever letter they differ in" {
  set_time_limit(120s)
  var wrong = List<Char>()
  for capital in every_char() {
    small = unicode.lower_char(capital)
    if small == capital or not unicode.is_letter(capital) { continue }
    corrector = corrector_of(["{capital}hocolate {small}hocolate"], 1)
    if best(corrector, "{small}hocoltae") != "{small}hocolate" { wrong.push(capital) }
  }

  expect wrong == []
}

test "a word gets or loses any number of accents for one edit, whichever letter has them" {
  set_time_limit(120s)
  var wrong = List<Char>(), tried = 0
  for c in every_char() {
    parts = unicode.nfd("{c}").char_list()
    bare = Text.from_chars(parts.filter(part => not 0x300 <= Int(part) <= 0x36f))

    // The iota below a Greek letter counts as the letter ι, as it does in capitals.
    if not unicode.is_letter(c) or bare.char_count() == parts.size or parts.has('\u{345}') {
      continue
    }

    if c == 'İ' { continue }  // It's a capital i.
    for (typed, meant) in [(bare, "{c}"), ("{c}", bare)] {
      var counts = Counts()
      counts.add_word(meant.repeat(4), 100)
      options = Options { costs: Costs { unknown_letter: 0, edit: 7 } }

      // An unknown word is 1 in 101, and the known one is 100.
      if offers(Corrector(counts), typed.repeat(4), options) != [(meant.repeat(4), 666 - 1 - 7)] {
        wrong.push(c)
      }
    }

    tried += 1
  }

  expect wrong.first_items(20) == [] and tried > 700
}
