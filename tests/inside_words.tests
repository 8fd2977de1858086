// Apostrophes and break hints inside words. A break hint is a soft hyphen or a word joiner.

import wholequery { Change, Corrector, Counts, Rewrite }
import ./helpers { best, matching_case, offers, texts, while_typing }
import ./sites { polyglot }
import ./writing

test "a look-alike apostrophe is an apostrophe" {
  mark = each(writing.look_alike_apostrophes)
  expect offers(polyglot(), "it doesn{mark}t work") == []
  expect offers(polyglot(), "it doesn{mark}", while_typing) == []
  expect offers(polyglot(), "it doesn{mark}t wrok") == [("it doesn{mark}t work", 1556)]
  expect offers(polyglot(), "it dosn{mark}t work") == [("it doesn't work", 2527)]
}

test "a break hint doesn't cut a word in two" {
  mark = each(writing.break_hints)
  expect offers(polyglot(), each("Schokolade", "Schoko{mark}lade", "choco{mark}late cake")) == []
  change = Change { start: 0, end: 8 + mark.utf8_size(), words: ["chocolate"] }
  expect polyglot().correct("choco{mark}lte cake").rewrites()
    == [Rewrite { text: "chocolate cake", changes: [change], gain: 1962 }]
}

test "a break hint doesn't cut a word beside an apostrophe, an accent or another one" {
  mark = each(writing.break_hints)
  query = each("it doesn{mark}'t", "it doesn'{mark}t", "e{mark}\u{301}té", "ca{mark}{mark}ke")
  expect offers(polyglot(), query) == []
  expect offers(polyglot(), each("it doesn{mark}'", "it doesn'{mark}", "it do{mark}"), while_typing)
    == []
}

test "a break hint at either end of a word isn't part of it" {
  mark = each(writing.break_hints)
  expect offers(polyglot(), "{mark}chocolte{mark} cake") == [("{mark}chocolate{mark} cake", 1962)]
  expect Counts().add_word(each("{mark}cake", "cake{mark}", "{mark}"), 1) fails :not_one_word(_)
}

test "a new word has the break hints that it was most often supplied with" {
  expect offers(polyglot(), "Schokolad") == [("Schoko\u{ad}lade", 1840)]
  expect texts(polyglot(extra: "Schokolade Schokolade"), "Schokolad") == ["Schokolade"]
  expect texts(polyglot(), "SCHOKOLAD", matching_case) == ["SCHOKO\u{ad}LADE"]

  mark = each(writing.break_hints)
  var counts = Counts()
  counts.add_word("Schoko{mark}lade", 30)
  expect best(Corrector(counts), "Schokolad") == "Schoko{mark}lade"
}
