// What a caller gets for an ordinary query, and how the margin and the costs change it.

import wholequery { Change, Corrector, Costs, Counts, Options }
import ./helpers { best, corrector_of, offers }
import ./sites { market, market_content, portal }

test "a wrong word and a missing space are fixed together" {
  :did_you_mean(rewrites) = portal().correct("peace ofcake") else panic("there's a rewrite")
  expect rewrites.map(rewrite => rewrite.text) == ["piece of cake", "peace of cake", "peace cake"]
  expect rewrites[0].changes == [
    Change { start: 0, end: 5, words: ["piece"] },
    Change { start: 6, end: 12, words: ["of", "cake"] },
  ]

  expect wholequery.apply("peace ofcake", rewrites[0].changes[..1]) == "piece ofcake"
}

test "each kind of mistake is fixed" {
  expect best(portal(), "chocolte cake recpie") == "chocolate cake recipe"
  expect best(portal(), "flights form new york") == "flights from new york"
  expect best(portal(), "order from template") == "order form template"
  expect best(portal(), "apieceofcake") == "a piece of cake"
  expect best(portal(), "key board") == "keyboard"
  expect best(portal(), "chocolat ecake") == "chocolate cake"
  expect best(portal(), "choco lote caekrecipe") == "chocolate cake recipe"
  expect best(portal(), "keyboard for ps5") == "keyboard for PS 5"
  expect best(portal(), "keybaord5") == "keyboard 5"
  expect best(portal(), "dont panic") == "don't panic"
  expect best(portal(), "cafe au lait") == "café au lait"
  expect best(portal(), "новыйгот") is none and best(portal(), "новйыгод") == "новый год"
}

test "two words are neighbors even with punctuation between them" {
  rest = each(" of", ", of", ". Of")
  expect offers(market(), "peace{rest}") == [("piece{rest}", 516)]
}

test "multiplying all the counts can get a word dropped from a correct query" {
  expect market().correct("chocolate no cake") == :leave_alone
  expect offers(corrector_of(market_content, 3000), "chocolate no cake")
    == [("chocolate cake", 301)]
}

test "a Persian word with a zero-width non-joiner is corrected like any other" {
  // The non-joiner is left out, then a space is typed for it, and then the last letter is wrong.
  query = each("میخواهم", "می خواهم", "می\u{200c}خواهن")
  expect best(portal(), query) == "می\u{200c}خواهم"
}

test "a new word is spelled as in the content, and the rest stays as it was typed" {
  expect best(portal(), "  FLIGHTS,\tfrom  newyork?! ") == "  FLIGHTS,\tfrom  New York?! "
}

test "if a Georgian word is as common in capitals as in lower case, it's suggested in lower case" {
  corrector = corrector_of(["ᲗᲑᲘᲚᲘᲡᲘ თბილისი"], 1)
  expect best(corrector, "თბილისო") == "თბილისი"
}

test "a query that's right, empty or beyond help is left alone" {
  query = each("a piece of cake", "WORLD PEACE", "Don’t panic", "", " ?! ", "kubernetes", "ps 4")
  expect portal().correct(query) == :leave_alone
}

test "with no vocabulary, every query is left alone" (query: Text) {
  expect Corrector(Counts()).correct(query) == :leave_alone
}

test "a dotted capital İ is the same letter as i" {
  corrector = corrector_of(["İstanbul"], 1)
  expect corrector.correct(each("istanbul", "İSTANBUL", "I\u{307}stanbul")) == :leave_alone
}

test "a rewrite is offered up to a margin of exactly its gain" {
  gain = portal().correct("recpie").rewrites()[0].gain
  expect best(portal(), "recpie", Options { margin: gain }) == "recipe"
  expect best(portal(), "recpie", Options { margin: each(gain + 1, Int.max_value()) }) is none
}

test "a tie isn't offered, even with no margin" {
  gain = portal().correct("recpie").rewrites()[0].gain
  tying_cost = Costs {}.edit + u32(gain)
  expect best(portal(), "recpie", Options { margin: 0, costs: Costs { edit: tying_cost } }) is none
  expect best(portal(), "recpie", Options { margin: 0, costs: Costs { edit: tying_cost - 1 } })
    == "recipe"
}

test "no more rewrites are listed than were asked for" {
  count = each(1, 2, 3)
  all = portal().correct("chocolte recpie", Options { max_rewrites: Int.max_value() })
  expect all.rewrites().size == 3
  first_few = portal().correct("chocolte recpie", Options { max_rewrites: count })
  expect first_few.rewrites() == all.rewrites()[..count]
}

test "the highest prices don't overflow, even on a long query" {
  most = u32.max_value()
  costs = Costs { edit: most, vowels: most, split: most, join: most, unknown_letter: most }
  rewrites = portal().correct("recpie, ".repeat(500), Options { costs }).rewrites()
  expect rewrites[0].text == "recipe, ".repeat(500) and rewrites[0].gain > 2500 * Int(most)
}

test "a hyphen, a comma or a quotation mark between two pieces is never swallowed" {
  gap = each("-", ", ", " \"", "\" ", " ‹", "› ", " ' ", " 🍰 ")
  costs = Costs { edit: 1, vowels: 1, split: 1, join: 1 }
  options = Options { margin: 0, max_rewrites: 100, costs }
  rewrites = portal().correct("recpie key{gap}board", options).rewrites()
  expect not rewrites.is_empty() and rewrites.all(rewrite => rewrite.text.contains(gap))
}

// Whoever sends the rewrite as their next query has to get the words that were scored.
test "in any text, a rewrite has the query's words but for those that it changes" (
  before: Text,
  after: Text,
) {
  costs = Costs { edit: 1, vowels: 1, split: 1, join: 1 }
  query = "recpie {before}caek{after}"
  rewrites = portal().correct(query, Options { margin: 0, costs }).rewrites()
  expect not rewrites.is_empty()
  for rewrite in rewrites {
    var expected = Counts(), found = Counts(), copied = 0
    for change in rewrite.changes {
      expected.add_text(query[copied..change.start])
      for word in change.words { expected.add_word(word, 1) }
      copied = change.end
    }

    expected.add_text(query[copied..])
    found.add_text(rewrite.text)
    expect found.spellings == expected.spellings
  }
}
