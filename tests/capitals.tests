// What a user sees who types with capitals, when the service asks to match their case.

import wholequery { Change, Options, Rewrite }
import ./helpers { best, matching_case, offers, protecting, texts }
import ./sites { brands, market }

test "a change takes the case of the text that it replaces, and of nothing else" {
  change = Change { start: 0, end: 8, words: ["CHOCOLATE"] }
  expect brands().correct("CHOCOLTE CAKE", matching_case).rewrites()
    == [Rewrite { text: "CHOCOLATE CAKE", changes: [change], gain: 1939 }]
  expect offers(brands(), "Chocolte cake", matching_case) == [("Chocolate cake", 1939)]
  expect offers(brands(), "chocolte CAKE", matching_case) == [("chocolate CAKE", 1939)]
}

test "the case isn't matched by default" {
  expect offers(brands(), "CHOCOLTE CAKE") == [("chocolate CAKE", 1939)]
}

test "case alone is never corrected" {
  query = each("CHOCOLATE CAKE", "cHOCOLATE Cake", "Iphone 15", "new york")
  expect offers(brands(), query, matching_case) == []
}

test "each change of a rewrite has its own case" {
  expect offers(brands(), "Peace OFCAKE", matching_case) == [
    ("Piece OF CAKE", 2129),
    ("Peace OF CAKE", 1586),
    ("Peace CAKE", 290),
    ("Piece OF CASE", 285),
  ]
  advice = brands().correct("Peace OFCAKE", matching_case)
  expect wholequery.apply("Peace OFCAKE", advice.rewrites()[0].changes[..1]) == "Piece OFCAKE"
}

test "a join or a split goes by all of the text that it replaces" {
  expect offers(brands(), "CHOCO LATE", matching_case) == [("CHOCOLATE", 3283)]
  expect offers(brands(), "CHOCO late", matching_case) == [("Chocolate", 3283)]
  expect offers(brands(), "choco LATE", matching_case) == [("chocolate", 3283)]
  expect offers(brands(), "ChocolateCake", matching_case)
    == [("Chocolate cake", 3586), ("Chocolate case", 1842)]
}

test "the service's own capitals are kept" {
  expect offers(brands(), "Iphnoe case", matching_case) == [("iPhone case", 595)]
  expect offers(brands(), "IPHNOE CASE", matching_case) == [("IPHONE CASE", 595)]
  expect offers(brands(), "Ubs cable", matching_case) == [("USB cable", 788)]
  expect offers(brands(), "newyork", matching_case) == [("New York", 1835)]
}

test "digits and apostrophes have no case" {
  expect offers(brands(), "IPHONE15", matching_case) == [("IPHONE 15", 2085)]
  expect offers(brands(), "15CASE", matching_case) == [("15 CASE", 1585)]
  expect offers(brands(), "15Case", matching_case) == [("15 case", 1585)]
  expect offers(brands(), "DOESNT WORK", matching_case) == [("DOESN'T WORK", 1538)]
}

test "capitals are matched in any script" {
  expect offers(brands(), "ECLAIR", matching_case) == [("ÉCLAIR", 1090)]
  expect offers(brands(), "Eclair", matching_case) == [("Éclair", 1090)]
  expect offers(brands(), "ШОКАЛАД", matching_case) == [("ШОКОЛАД", 1340)]
  expect best(brands(extra: "Straße"), "STRASE", matching_case) == "STRASSE"
}

test "the case is matched while the user is typing" {
  options = Options { match_case: true, is_typing: true }
  expect offers(brands(), "CHOCL", options) == [("CHOCOLATE", 940)]
  expect offers(brands(), "Piece TA", options) == [("Peace TA", 543)]
  expect offers(brands(), "CHOCOLATE CAK", options) == []
}

test "the case is matched for accents and completions, around a quote and linked words" {
  query = "DEJA VU, “caek” T-SHIRT RECP"
  options = Options { match_case: true, is_typing: true }
  expect offers(market(), query, options) == [
    ("DÉJÀ VU, “caek” T-SHIRT RECIPE", 1603),
    ("DÉJÀ VU, “caek” T-SHIRT RECP", 1012),
    ("DEJA VU, “caek” T-SHIRT RECIPE", 591),
  ]

  advice = market().correct(query, options)
  changes = advice.rewrites()[0].changes
  expect changes.map(change => (change.start, change.end)) == [(0, 4), (28, 32)]
  expect wholequery.apply(query, changes[1..]) == advice.rewrites()[2].text
}

test "whatever isn't changed stays exactly as it was typed" {
  options = protecting("Cakr", matching_case)
  expect best(brands(), "CHOCOLTE\tcAkE,  «caek» cAKR RECPIE!", options)
    == "CHOCOLATE\tcAkE,  «caek» cAKR RECIPE!"
}

test "capitals never turn a rewrite into the query itself" {
  expect texts(brands(extra: "ışık"), "Işık", matching_case) == ["ışık"]
  expect texts(brands(extra: "kapı"), "KAPI", matching_case) == ["kapı"]
}

test "capitals never turn two rewrites into one" {
  expect texts(brands(extra: "sir sir sır"), "SXR", matching_case) == ["SIR", "sır"]
}
