// What a search box asks at each keystroke.

import wholequery { Change, Corrector, Counts, Options, Protected }

const content: List<Text> = [
  "piece of cake",
  "peace talks",
  "chocolate cake",
  "chocolate cake recipe",
  "chocolate chip cookies",
  "it doesn't work",
  "flicker photos",
  "iphone 15 case",
]

fn corrector(extra: Str = "") -> Corrector {
  var counts = Counts()
  for text in content + ["{extra}"] {
    for _ in 0..30 { counts.add_text(text) }
  }

  Corrector(counts)
}

// Returns the text and the gain of each rewrite, when the content also has the `extra` text.
fn offers(
  query: Str,
  protected: Str = "",
  extra: Str = "",
  is_typing: Bool = true,
) -> List<(Text, Int)> {
  options = Options { is_typing, protected: Protected([protected]) }
  corrector(extra).correct(query, options).rewrites().map(each => (each.text, each.gain))
}

test "every beginning of a correct text is left alone" {
  for text in content {
    for size in 0..=text.size { expect offers(text[..size]) == [] }
  }

  expect offers(each("CHOCOLATE CAK", "it doesn’")) == []
}

test "a beginning matches in any case, and however its accents were typed" {
  (query, extra) =
    each(("ΟΔΟΣ", "οδοσα"), ("STRASS", "Straße"), ("cre\u{300}m", "crème"), ("İZMİ", "izmir"))
  expect offers(query, extra: extra, is_typing: false) != []
  expect offers(query, extra: extra) == []
}

test "a word without its accent isn't on its way" {
  expect offers("creme", extra: "crème").first()?.0 == "crème"
}

test "a syllable that's still being composed isn't a beginning" {
  expect offers("대한민", extra: "대한민국") == []
  expect offers("대한민구", extra: "대한민국").first()?.0 == "대한민국"
}

test "a query with no open word is corrected as a finished one" {
  expect corrector().correct("chocolate cak") != :leave_alone
  expect offers("chocolate cak", is_typing: false) == [("chocolate cake", 1271)]
  expect offers("chocolate cak!") == [("chocolate cake!", 1271)]
  expect offers("chocolate cak ") == [("chocolate cake ", 1271)]
  expect offers("chocolte.") == [("chocolate.", 1749)]

  query =
    each("chocolate cak.", "chocolate cak'", "chocl'", "it doesn''", "it doesn' ", "piece ta.")
  expect offers(query) == offers(query, is_typing: false)
}

test "a word is still open after any one character that can stand inside it" {
  inside = each("'", "’", ".", "_", "@", "\u{200c}", "\u{200d}")
  extra = "cak{inside}js"
  expect offers("chocolate cak{inside}", extra: extra, is_typing: false) != []
  expect offers("chocolate cak{inside}", extra: extra) == []
}

test "a word that's on its way is context for the others" {
  expect offers("piece ta") == [("peace ta", 529)]
  expect corrector().correct("piece ta", Options { is_typing: true }).rewrites()[0].changes
    == [Change { start: 0, end: 5, words: ["peace"] }]
  expect offers(`piece "ta`) == [(`peace "ta`, 529)]
  expect offers("chocolte c") == [("chocolate c", 1969)]
  expect offers("piece ca") == [] and offers("piece ta", is_typing: false) == []
  expect corrector().correct("piece ta", Options { is_typing: true, margin: 530 }) == :leave_alone
}

test "a word that's on its way is only joined if that takes no edit" {
  expect offers("chocolate ch ip") == [("chocolate chip", 1760)]
  expect offers("cake rec ip") == []
  expect offers("cake rec ip", is_typing: false).first()?.0 == "cake recipe"
}

test "a word that begins a protected word is on its way" {
  expect offers("chocolate cakep") == [("chocolate cake", 1771)]
  expect offers("chocolate cakep", protected: "Cakepop") == []
  expect offers("chocolate cak'", protected: "Cak’n Bake") == []
  expect offers("chocolate CHIPI", protected: "chıpıt") == []
}

test "a word that only begins protected words costs what a finished one does" {
  finished = offers("chocolat e", is_typing: false)
  expect finished != [] and offers("chocolat e", protected: "Etsy") == finished
}

test "a mistyped word is completed, with one edit if it has four letters" {
  expect offers("chocl") == [("chocolate", 999)]
  expect offers("chocolate cooik") == [("chocolate cookies", 841)]
  expect offers("chocolate cuok") == [("chocolate cookies", 1091)]
  expect offers("chocolate cik") == []
}

test "a piece of two letters or more is completed after a split" {
  expect offers("peace ofca")
    == [("piece of cake", 1616), ("peace of cake", 1087), ("piece of case", 686)]
  expect offers("chocolatec") == [("chocolate", 2249)]
}

test "a join is completed, unless it takes in a word of one letter" {
  expect offers("choco late") == [("chocolate", 3329)]
  expect offers("choco lat") == [("chocolate", 3079)]
  expect offers(each("choco l", "c hocol", "cho c ol")).all(offer => offer.0 != "chocolate")
}

test "a quoted or protected word isn't completed, and nor is a protected piece" {
  expect offers(`chocolate "cooik`) == []
  expect offers("chocolate cooik", protected: "Cooik") == []
  expect offers("it deosn's", protected: "deosn") == []
  query = each("chipcook", "chip co ok")
  expect offers(query).first()?.0 == "chip cookies"
  expect offers(query, protected: "Cook").all(offer => not offer.0.contains("cookies"))
}

test "nothing with a digit or a symbol is completed, or is a completion" {
  expect offers("iphone15") == [("iphone 15", 2086)]
  expect offers("iphone1") == []
  expect offers("iphone15ca").first()?.0 == "iphone 15 case"
  expect offers(each("choc0", "choc.l")) == []

  expect offers("worknod", extra: "nodejs").first()?.0 == "work nodejs"
  extra = each("node.js", "node_js", "node@js", "node18")
  expect offers("worknod", extra: extra).all(offer => not offer.0.contains(extra))
}

test "the word before picks the best of hundreds of completions" {
  var counts = Counts()
  for first in "abcdefghijklmnopqrstuvwxyz".chars {
    for second in "abcdefghijklmnopqrstuvwxyz".chars { counts.add_word("con{first}{second}x", 50) }
  }

  counts.add_word("control", 5000)
  for _ in 0..30 { counts.add_text("baby conure") }
  counts.add_word("bay", 100)
  options = Options { is_typing: true, max_rewrites: 2 }
  expect Corrector(counts).correct("bayb xcon", options).rewrites().map(each => each.text)
    == ["baby conure", "bay control"]
}
