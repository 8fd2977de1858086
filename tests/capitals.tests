// What a user sees who types with capitals, when the service asks to match their case.

import wholequery { Change, Corrector, Counts, Options, Protected, Rewrite }

const content: List<Text> = [
  "piece of cake",
  "peace talks",
  "chocolate cake recipe",
  "chocolate chip cookies",
  "it doesn't work",
  "iPhone 15 case",
  "New York",
  "USB cable",
  "éclair",
  "шоколад",
]

// The content also has the `extra` text.
fn rewrites(query: Str, options: Options, extra: Str = "") -> List<Rewrite> {
  var counts = Counts()
  for text in content + ["{extra}"] {
    for _ in 0..30 { counts.add_text(text) }
  }

  Corrector(counts).correct(query, options).rewrites()
}

// Returns the text and the gain of each rewrite.
fn offers(
  query: Str,
  options: Options = Options { match_case: true },
  extra: Str = "",
) -> List<(Text, Int)> {
  rewrites(query, options, extra).map(each => (each.text, each.gain))
}

test "a change takes the case of the text that it replaces, and of nothing else" {
  change = Change { start: 0, end: 8, words: ["CHOCOLATE"] }
  expect rewrites("CHOCOLTE CAKE", Options { match_case: true })
    == [Rewrite { text: "CHOCOLATE CAKE", changes: [change], gain: 1939 }]
  expect offers("Chocolte cake") == [("Chocolate cake", 1939)]
  expect offers("chocolte CAKE") == [("chocolate CAKE", 1939)]
}

test "the case isn't matched by default" {
  expect offers("CHOCOLTE CAKE", Options {}) == [("chocolate CAKE", 1939)]
}

test "case alone is never corrected" {
  expect offers(each("CHOCOLATE CAKE", "cHOCOLATE Cake", "Iphone 15", "new york")) == []
}

test "each change of a rewrite has its own case" {
  expect offers("Peace OFCAKE") == [
    ("Piece OF CAKE", 2129),
    ("Peace OF CAKE", 1586),
    ("Peace CAKE", 290),
    ("Piece OF CASE", 285),
  ]
  found = rewrites("Peace OFCAKE", Options { match_case: true })
  expect wholequery.apply("Peace OFCAKE", found[0].changes[..1]) == "Piece OFCAKE"
}

test "a join or a split goes by all of the text that it replaces" {
  expect offers("CHOCO LATE") == [("CHOCOLATE", 3283)]
  expect offers("CHOCO late") == [("Chocolate", 3283)]
  expect offers("choco LATE") == [("chocolate", 3283)]
  expect offers("ChocolateCake") == [("Chocolate cake", 3586), ("Chocolate case", 1842)]
}

test "the service's own capitals are kept" {
  expect offers("Iphnoe case") == [("iPhone case", 595)]
  expect offers("IPHNOE CASE") == [("IPHONE CASE", 595)]
  expect offers("Ubs cable") == [("USB cable", 788)]
  expect offers("newyork") == [("New York", 1835)]
}

test "digits and apostrophes have no case" {
  expect offers("IPHONE15") == [("IPHONE 15", 2085)]
  expect offers("15CASE") == [("15 CASE", 1585)]
  expect offers("15Case") == [("15 case", 1585)]
  expect offers("DOESNT WORK") == [("DOESN'T WORK", 1538)]
}

test "capitals are matched in any script" {
  expect offers("ECLAIR") == [("ÉCLAIR", 1090)]
  expect offers("Eclair") == [("Éclair", 1090)]
  expect offers("ШОКАЛАД") == [("ШОКОЛАД", 1340)]
  expect offers("STRASE", extra: "Straße").first()?.0 == "STRASSE"
}

test "the case is matched while the user is typing" {
  options = Options { match_case: true, is_typing: true }
  expect offers("CHOCL", options) == [("CHOCOLATE", 940)]
  expect offers("Piece TA", options) == [("Peace TA", 543)]
  expect offers("CHOCOLATE CAK", options) == []
}

test "whatever isn't changed stays exactly as it was typed" {
  options = Options { match_case: true, protected: Protected(["Cakr"]) }
  expect offers("CHOCOLTE\tcAkE,  «caek» cAKR RECPIE!", options).first()?.0
    == "CHOCOLATE\tcAkE,  «caek» cAKR RECIPE!"
}

test "capitals never turn a rewrite into the query itself" {
  expect offers("Işık", extra: "ışık").map(offer => offer.0) == ["ışık"]
  expect offers("KAPI", extra: "kapı").map(offer => offer.0) == ["kapı"]
}

test "capitals never turn two rewrites into one" {
  expect offers("SXR", extra: "sir sir sır").map(offer => offer.0) == ["SIR", "sır"]
}
