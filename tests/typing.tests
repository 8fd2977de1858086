// What a search box asks at each keystroke.

import wholequery { Change, Corrector, Counts, Options }
import ./helpers { best, offers, protecting, texts, while_typing }
import ./sites { recipes, recipes_content }

test "every beginning of a correct text is left alone" {
  for text in recipes_content {
    for size in 0..=text.size { expect offers(recipes(), text[..size], while_typing) == [] }
  }

  expect offers(recipes(), each("CHOCOLATE CAK", "it doesn’"), while_typing) == []
}

test "a beginning matches in any case, and however its accents were typed" {
  (query, extra) =
    each(("ΟΔΟΣ", "οδοσα"), ("STRASS", "Straße"), ("cre\u{300}m", "crème"), ("İZMİ", "izmir"))
  expect offers(recipes(extra: extra), query) != []
  expect offers(recipes(extra: extra), query, while_typing) == []
}

test "a word without its accent isn't on its way" {
  expect best(recipes(extra: "crème"), "creme", while_typing) == "crème"
}

test "a syllable that's still being composed isn't a beginning" {
  expect offers(recipes(extra: "대한민국"), "대한민", while_typing) == []
  expect best(recipes(extra: "대한민국"), "대한민구", while_typing) == "대한민국"
}

test "a query with no open word is corrected as a finished one" {
  expect recipes().correct("chocolate cak") != :leave_alone
  expect offers(recipes(), "chocolate cak") == [("chocolate cake", 1271)]
  expect offers(recipes(), "chocolate cak!", while_typing) == [("chocolate cake!", 1271)]
  expect offers(recipes(), "chocolate cak ", while_typing) == [("chocolate cake ", 1271)]
  expect offers(recipes(), "chocolte.", while_typing) == [("chocolate.", 1749)]

  query =
    each("chocolate cak.", "chocolate cak'", "chocl'", "it doesn''", "it doesn' ", "piece ta.")
  expect offers(recipes(), query, while_typing) == offers(recipes(), query)
}

test "a word is still open after any one character that can stand inside it" {
  inside = each("'", "’", ".", "_", "@", "\u{200c}", "\u{200d}")
  extra = "cak{inside}js"
  expect offers(recipes(extra: extra), "chocolate cak{inside}") != []
  expect offers(recipes(extra: extra), "chocolate cak{inside}", while_typing) == []
}

test "a word that's on its way is context for the others" {
  expect offers(recipes(), "piece ta", while_typing) == [("peace ta", 529)]
  expect recipes().correct("piece ta", while_typing).rewrites()[0].changes
    == [Change { start: 0, end: 5, words: ["peace"] }]
  expect offers(recipes(), `piece "ta`, while_typing) == [(`peace "ta`, 529)]
  expect offers(recipes(), "chocolte c", while_typing) == [("chocolate c", 1969)]
  expect offers(recipes(), "piece ca", while_typing) == [] and offers(recipes(), "piece ta") == []
  expect recipes().correct("piece ta", Options { is_typing: true, margin: 530 }) == :leave_alone
}

test "a word that's on its way is only joined if that takes no edit" {
  expect offers(recipes(), "chocolate ch ip", while_typing) == [("chocolate chip", 1760)]
  expect offers(recipes(), "cake rec ip", while_typing) == []
  expect best(recipes(), "cake rec ip") == "cake recipe"
}

test "a word that begins a protected word is on its way" {
  expect offers(recipes(), "chocolate cakep", while_typing) == [("chocolate cake", 1771)]
  expect offers(recipes(), "chocolate cakep", protecting("Cakepop", while_typing)) == []
  expect offers(recipes(), "chocolate cak'", protecting("Cak’n Bake", while_typing)) == []
  expect offers(recipes(), "chocolate CHIPI", protecting("chıpıt", while_typing)) == []
}

test "a word that only begins protected words costs what a finished one does" {
  finished = offers(recipes(), "chocolat e")
  expect finished != []
    and offers(recipes(), "chocolat e", protecting("Etsy", while_typing)) == finished
}

test "a mistyped word is completed, with one edit if it has four letters" {
  expect offers(recipes(), "chocl", while_typing) == [("chocolate", 999)]
  expect offers(recipes(), "chocolate cooik", while_typing) == [("chocolate cookies", 841)]
  expect offers(recipes(), "chocolate cuok", while_typing) == [("chocolate cookies", 1091)]
  expect offers(recipes(), "chocolate cik", while_typing) == []
}

test "a piece of two letters or more is completed after a split" {
  expect offers(recipes(), "peace ofca", while_typing)
    == [("piece of cake", 1616), ("peace of cake", 1087), ("piece of case", 686)]
  expect offers(recipes(), "chocolatec", while_typing) == [("chocolate", 2249)]
}

test "a join is completed, unless it takes in a word of one letter" {
  expect offers(recipes(), "choco late", while_typing) == [("chocolate", 3329)]
  expect offers(recipes(), "choco lat", while_typing) == [("chocolate", 3079)]
  expect offers(recipes(), each("choco l", "c hocol", "cho c ol"), while_typing)
    .all(offer => offer.0 != "chocolate")
}

test "a quoted or protected word isn't completed, and nor is a protected piece" {
  expect offers(recipes(), `chocolate "cooik`, while_typing) == []
  expect offers(recipes(), "chocolate cooik", protecting("Cooik", while_typing)) == []
  expect offers(recipes(), "it deosn's", protecting("deosn", while_typing)) == []
  query = each("chipcook", "chip co ok")
  expect best(recipes(), query, while_typing) == "chip cookies"
  expect offers(recipes(), query, protecting("Cook", while_typing))
    .all(offer => not offer.0.contains("cookies"))
}

test "nothing with a digit or a symbol is completed, or is a completion" {
  expect offers(recipes(), "iphone15", while_typing) == [("iphone 15", 2086)]
  expect offers(recipes(), "iphone1", while_typing) == []
  expect best(recipes(), "iphone15ca", while_typing) == "iphone 15 case"
  expect offers(recipes(), each("choc0", "choc.l"), while_typing) == []

  expect best(recipes(extra: "nodejs"), "worknod", while_typing) == "work nodejs"
  extra = each("node.js", "node_js", "node@js", "node18")
  expect offers(recipes(extra: extra), "worknod", while_typing)
    .all(offer => not offer.0.contains(extra))
}

test "the word before picks the best of hundreds of completions" {
  var counts = Counts()
  for first in "abcdefghijklmnopqrstuvwxyz".chars {
    for second in "abcdefghijklmnopqrstuvwxyz".chars { counts.add_word("con{first}{second}x", 50) }
  }

  counts.add_word("control", 5000)
  for _ in 0..30 { counts.add_text("baby conure") }
  counts.add_word("bay", 100)
  options = Options { is_typing: true, max_rewrites: 2 }
  expect texts(Corrector(counts), "bayb xcon", options) == ["baby conure", "bay control"]
}
