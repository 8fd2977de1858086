// Which marks are quotes, and what a quote keeps from being changed.

import random
import wholequery { Costs, Options, Protected }
import ./helpers { best, offers, texts, while_typing }
import ./sites { market, polyglot, portal, shop }
import ./writing { pick }

test "a quoted word stays, and still helps to fix its neighbors" {
  expect best(portal(), `"chocolte" recpie`) == `"chocolte" recipe`
  expect best(portal(), `recpie "chocolte caek`) == `recipe "chocolte caek`
  expect best(portal(), `"flights" form "new york"`) == `"flights" from "new york"`
  expect best(portal(), `"key board"`) is none and best(portal(), `key "board"`) is none
}

test "a word stays in each kind of quote, whatever stray marks came before it" {
  before = each(
    "",
    `"cake” recipe `,
    `“cake" recipe `,
    `5" cake `,
    `cake" `,
    "cake» ",
    "cake” (",
    "「cake ",
  )
  quote =
    each(`"chocolte"`, "“chocolte”", "\u{201f}chocolte”", "‹chocolte›", "«chocolte»", "｢chocolte｣")
  expect best(portal(), "recpie {before}{quote}") == "recipe {before}{quote}"
}

test "a quote that begins with punctuation is still safe after an inch mark or a stray one" {
  stray = each(`9"`, `a"`)
  quote = each(`"$5 chocolte"`, `"#chocolte"`, `"¿chocolte?"`, `"...chocolte"`, `("(chocolte)")`)
  expect best(portal(), "recpie {stray} cake {quote}") == "recipe {stray} cake {quote}"
}

test "a quote with spaces inside it is safe after an inch mark" {
  expect offers(shop(), `27" monitor " chocolte caek "`) == []
}

test "the words after an inch mark are corrected" {
  size = each(`27"`, "27”", `(27")`)
  expect offers(shop(), "{size} monitr stand") == [("{size} monitor stand", 2360)]
}

test "the words on both sides of a quote are corrected after an inch mark" {
  found = offers(shop(), `27" monitr "chocolte" caek recipe`)
  expect found.first() == (`27" monitor "chocolte" cake recipe`, 2456)
  expect found.all(((text, _)) => text.contains(`"chocolte"`))
}

test "a mark after a digit still closes a quote that's open" {
  expect texts(shop(), `"monitr 27" chocolte`) == [`"monitr 27" chocolate`]
}

test "a quote with two sizes in it ends at the first" {
  expect texts(shop(), `"monitr 5" b 6" chocolte"`) == [`"monitr 5" b 6" chocolate"`]
}

test "a mark still opens a quote if it's attached to a word, or doesn't follow a digit" {
  expect offers(shop(), each(`27"chocolte caek"`, `27"#chocolte caek"`, `monitor" chocolte`)) == []
}

test "the marks in a width and a height are a quote, and so is one after a fraction" {
  expect offers(market(), `24"x36" recpie`) == [(`24"x36" recipe`, 1091)]
  expect offers(market(), each(`24"x36 recpie`, `1½" recpie`)) == []
}

test "apostrophes around a word aren't part of it, and don't quote it" {
  (before, after) = each(("‘", "’"), ("`", "´"), ("′", "＇"))
  expect offers(polyglot(), "{before}chocolte{after} cake")
    == [("{before}chocolate{after} cake", 1962)]
}

test "a Hebrew abbreviation doesn't end a quote" {
  expect offers(polyglot(), `"דו"ח שנתית"`) == []
  expect offers(polyglot(), `"דו"ח שנתית" recpie`) == [(`"דו"ח שנתית" recipe`, 1090)]
  expect texts(polyglot(), `"שנתית דו"ח" recpie`) == [`"שנתית דו"ח" recipe`]
}

test "a Hebrew abbreviation doesn't open a quote" {
  expect offers(polyglot(), `דו"ח שנתית`) == [(`דו"ח שנתי`, 840)]
  expect offers(polyglot(), `דו"ח שנתית`, while_typing) == [(`דו"ח שנתי`, 840)]
}

test "any other mark beside a Hebrew letter is still a quotation mark" {
  expect offers(polyglot(), `ה"דוח שנתית"`) == []
  start =
    each(`דו"חן`, `דו"ח5`, `דו"ח's`, "דו\"ח\u{5b7}", "דו\u{5b9}\"ח", `דו"a`, `a"ח`, "דו”ח", `דו" ח`)
  expect offers(polyglot(), "{start} שנתית") == []
}

test "a quote that begins with one letter needs a space after a prefix" {
  expect texts(polyglot(), `ה"ב שנתית"`) == [`ה"ב שנתי"`] and texts(polyglot(), `ה "ב שנתית"`) == []
}

test "wherever it stands, an abbreviation is as good as two quoted words" (seed: u32) {
  var rng = random.new(seed), query = "", quoted = ""
  for _ in 0..rng.between(1, 4) {
    (opening, closing) = pick(edit rng, [("", ""), ("", ""), (`"`, `"`), (`ה"`, `"`), ("“", "”")])
    query.add(opening)
    quoted.add(opening)
    for i in 0..rng.between(1, 4) {
      word = (if i > 0 { " " } else { "" }) + pick(edit rng, ["שנתית", "דוח", "דו", "נתי"])
      letter = Char.of(u32(0x5d0 + rng.below(27))) else panic("it's a letter")
      abbreviates = rng.chance(0.4)
      query.add(if abbreviates { "{word}\"{letter}" } else { word })
      quoted.add(if abbreviates { "«{word} {letter}»" } else { word })
    }

    query.add(closing + " ")
    quoted.add(closing + " ")
  }

  options = Options { margin: 0, max_rewrites: 20, costs: Costs { edit: 50, split: 50, join: 50 } }
  expect offers(polyglot(), query, options).map(offer => offer.1)
    == offers(polyglot(), quoted, options).map(offer => offer.1)
}

test "whatever surrounds them, a quote and a protected word survive in every rewrite" (
  before: Text,
  after: Text,
) {
  // With changes this cheap, nearly anything that can be changed is.
  costs = Costs { edit: 1, vowels: 1, split: 1, join: 1 }
  options = Options { margin: 0, max_rewrites: 20, protected: Protected(["Caek"]), costs }
  query = "recpie \"choco late\" {before} CAEK {after}"
  rewrites = portal().correct(query, options).rewrites().map(rewrite => rewrite.text)
  expect not rewrites.is_empty()
  expect rewrites.all(text => text.contains(` "choco late" `) and text.contains(" CAEK "))
}
