// What a user sees whose words have hyphens, apostrophes, accents or other marks in them.

import random
import wholequery { Change, Corrector, Costs, Counts, Options, Rewrite }
import ./helpers { best, matching_case, offers, protecting, texts, while_typing }
import ./sites { polyglot }
import ./writing { pick }

test "two words that spell a known one are kept if a hyphen links them" {
  query = each("t-shirt", "e-mail list", "re-written", "E\u{2011}MAIL list", "t\u{2010}shirt")
  expect offers(polyglot(), query) == [] and offers(polyglot(), query, while_typing) == []
  expect offers(polyglot(), "t-shirt recpie") == [("t-shirt recipe", 1090)]
}

test "other words beside a hyphen are corrected" {
  expect offers(polyglot(), "chocolte-cake") == [("chocolate-cake", 1962)]
  expect offers(polyglot(), "cake-recp", while_typing) == [("cake-recipe", 1067)]
  expect texts(polyglot(), "t-shirt-recpie") == ["t-shirt-recipe"]
  expect texts(polyglot(), "t-shrit") == []
  expect texts(polyglot(extra: "cakespop"), "cakes-po-p") == ["cake-po-p"]
  expect texts(polyglot(), "cakes-pop", protecting("cakespop")) == ["cake-pop"]
}

test "only a hyphen links two words, with nothing beside it" {
  gap = each("--", " -", "- ", "–", "/")
  expect texts(polyglot(), "t{gap}shirt") == ["t{gap}tshirt"]
}

test "an open word is kept if it begins a known one with the word before its hyphen" {
  expect offers(polyglot(), "t-shir", while_typing) == []
  expect offers(polyglot(extra: "cakespop"), "cakes-p", while_typing) == []
  expect texts(polyglot(extra: "cakespop"), "cakes-p") == ["cake-p"]
  expect texts(polyglot(extra: "cakespop"), "cakes-p ", while_typing) == ["cake-p "]
}

test "the apostrophe that ends an open word has to begin the known one too" {
  expect offers(polyglot(extra: "cakesdoesn't"), "cakes-doesn'", while_typing) == []
  expect texts(polyglot(extra: "cakesdoesnt"), "cakes-doesn'", while_typing) == ["cake-doesn'"]
}

test "linked words cost what they would if quoted, and still give context" {
  (linked, quoted) = each(("e-mail lst", `"e-mail" lst`), ("peace o-f", `peace "o-f"`))
  gains = offers(polyglot(extra: "mail list, piece o"), linked).map(offer => offer.1)
  expect gains != []
    and gains == offers(polyglot(extra: "mail list, piece o"), quoted).map(offer => offer.1)
}

const look_alikes: List<Text> = ["´", "‘", "`", "′", "＇"]

test "a look-alike apostrophe is an apostrophe" {
  mark = each(look_alikes)
  expect offers(polyglot(), "it doesn{mark}t work") == []
  expect offers(polyglot(), "it doesn{mark}", while_typing) == []
  expect offers(polyglot(), "it doesn{mark}t wrok") == [("it doesn{mark}t work", 1556)]
  expect offers(polyglot(), "it dosn{mark}t work") == [("it doesn't work", 2527)]
}

test "a look-alike apostrophe is one in the protected list and the content too" {
  mark = each(look_alikes)
  expect offers(polyglot(), "it dosn{mark}t work", protecting("dosn't")) == []
  expect offers(polyglot(), "it dosn't work", protecting("dosn{mark}t")) == []
  expect offers(polyglot(extra: "chocolate's"), "chocolte{mark}s", protecting("Chocolte")) == []
  expect offers(polyglot(extra: "o{mark}clock"), "o'clock") == []
  expect texts(polyglot(extra: "o{mark}clock"), "o'clokc") == ["o{mark}clock"]
}

test "apostrophes around a word aren't part of it, and don't quote it" {
  (before, after) = each(("‘", "’"), ("`", "´"), ("′", "＇"))
  expect offers(polyglot(), "{before}chocolte{after} cake")
    == [("{before}chocolate{after} cake", 1962)]
}

test "a word that differs only in accents is one edit away" {
  expect offers(polyglot(), "ete") == [("été", 440), ("eye", 340)]
  expect offers(polyglot(), each("deja vu", "dèjá vu", "de\u{300}ja\u{301} vu"))
    == [("déjà vu", 1061)]
  expect offers(polyglot(), "nuoc mam") == [("nước mắm", 1401), ("nuoc mắm", 340)]
  expect offers(polyglot(), "DEJA VU", matching_case) == [("DÉJÀ VU", 1061)]
}

test "accents are also dropped, and mended in any script" {
  (query, meant) = each(("çäké", "cake"), ("ελενη", "ἑλένη"), ("иод", "йо\u{301}д"), ("ǿǿ", "øø"))
  expect texts(polyglot(extra: meant), query, Options { margin: 0, costs: Costs { edit: 100 } })
    .has(meant)
}

test "a word that may not be respelled keeps its accents" {
  expect offers(polyglot(), `"deja" vu`) == []
    and offers(polyglot(), "deja vu", protecting("deja")) == []
  expect offers(polyglot(extra: "dejavu"), "deja-vu") == []
  expect offers(polyglot(extra: "à la"), "a la", Options { costs: Costs { edit: 1 } }) == []
  expect offers(polyglot(extra: "déjà2 déjà.vu"), each("deja2", "deja.vu")) == []
}

test "accents don't combine with other edits, splits, joins or completions" {
  expect offers(polyglot(), each("dejavu", "de ja", "dejas", "edja")) == []
  expect offers(polyglot(extra: "général"), "gener", while_typing) == []
}

test "an open word gets its accents, unless it's on its way" {
  expect texts(polyglot(), "deja", while_typing) == ["déjà"]
  expect texts(polyglot(extra: "dejar"), "deja", while_typing) == []
}

test "a stroke or the mark of another script isn't an accent" {
  (query, other) =
    each(("dodo", "đođo"), ("oloo", "øløo"), ("かかかか", "ががかか"), ("שלם", "ש\u{5b8}ל\u{5b5}ם"))
  expect not texts(polyglot(extra: other), query, Options { margin: 0, costs: Costs { edit: 1 } })
    .has(other)
}

test "a Hebrew abbreviation doesn't end a quote" {
  expect offers(polyglot(), `"דו"ח שנתית"`) == []
  expect offers(polyglot(), `"דו"ח שנתית" recpie`) == [(`"דו"ח שנתית" recipe`, 1090)]
  expect texts(polyglot(), `"שנתית דו"ח" recpie`) == [`"שנתית דו"ח" recipe`]
}

test "a Hebrew abbreviation doesn't open a quote" {
  expect offers(polyglot(), `דו"ח שנתית`) == [(`דו"ח שנתי`, 840)]
  expect offers(polyglot(), `דו"ח שנתית`, while_typing) == [(`דו"ח שנתי`, 840)]
}

test "both words of a Hebrew abbreviation are kept" {
  expect texts(polyglot(), "שנתית,ח") == ["שנתי,ח"] and texts(polyglot(), `שנתית"ח`) == []
  expect texts(polyglot(), "דו,ש נתי").has("דו,שנתי")
    and not texts(polyglot(), `דו"ש נתי`).has(`דו"שנתי`)
}

test "any other mark beside a Hebrew letter is still a quotation mark" {
  expect offers(polyglot(), `ה"דוח שנתית"`) == []
  start =
    each(`דו"חן`, `דו"ח5`, `דו"ח's`, "דו\"ח\u{5b7}", "דו\u{5b9}\"ח", `דו"a`, `a"ח`, "דו”ח", `דו" ח`)
  expect offers(polyglot(), "{start} שנתית") == []
}

test "a quote that begins with one letter needs a space after a prefix" {
  expect texts(polyglot(), `ה"ב שנתית"`) == [`ה"ב שנתי"`] and texts(polyglot(), `ה "ב שנתית"`) == []
}

test "wherever it stands, an abbreviation is as good as two quoted words" (seed: u32) {
  var rng = random.new(seed), query = "", quoted = ""
  for _ in 0..rng.between(1, 4) {
    (opening, closing) = pick(edit rng, [("", ""), ("", ""), (`"`, `"`), (`ה"`, `"`), ("“", "”")])
    query.add(opening)
    quoted.add(opening)
    for i in 0..rng.between(1, 4) {
      word = (if i > 0 { " " } else { "" }) + pick(edit rng, ["שנתית", "דוח", "דו", "נתי"])
      letter = Char.of(u32(0x5d0 + rng.below(27))) else panic("it's a letter")
      abbreviates = rng.chance(0.4)
      query.add(if abbreviates { "{word}\"{letter}" } else { word })
      quoted.add(if abbreviates { "«{word} {letter}»" } else { word })
    }

    query.add(closing + " ")
    quoted.add(closing + " ")
  }

  options = Options { margin: 0, max_rewrites: 20, costs: Costs { edit: 50, split: 50, join: 50 } }
  expect offers(polyglot(), query, options).map(offer => offer.1)
    == offers(polyglot(), quoted, options).map(offer => offer.1)
}

const invisibles: List<Text> = ["\u{ad}", "\u{2060}"]

test "an invisible character doesn't cut a word in two" {
  mark = each(invisibles)
  expect offers(polyglot(), each("Schokolade", "Schoko{mark}lade", "choco{mark}late cake")) == []
  change = Change { start: 0, end: 8 + mark.size, words: ["chocolate"] }
  expect polyglot().correct("choco{mark}lte cake").rewrites()
    == [Rewrite { text: "chocolate cake", changes: [change], gain: 1962 }]
}

test "nor does it beside an apostrophe, an accent or another of its kind" {
  mark = each(invisibles)
  query = each("it doesn{mark}'t", "it doesn'{mark}t", "e{mark}\u{301}té", "ca{mark}{mark}ke")
  expect offers(polyglot(), query) == []
  expect offers(polyglot(), each("it doesn{mark}'", "it doesn'{mark}", "it do{mark}"), while_typing)
    == []
}

test "an invisible character at either end of a word isn't part of it" {
  mark = each(invisibles)
  expect offers(polyglot(), "{mark}chocolte{mark} cake") == [("{mark}chocolate{mark} cake", 1962)]
  expect Counts().add_word(each("{mark}cake", "cake{mark}", mark), 1) fails :not_one_word(_)
}

test "an invisible character makes no difference to what's protected or linked" {
  mark = each(invisibles)
  expect offers(polyglot(), "choco{mark}lte cake", protecting("chocolte")) == []
  expect offers(polyglot(), "chocolte cake", protecting("choco{mark}lte")) == []
  expect offers(polyglot(), "re-writ{mark}ten") == []
}

test "a new word has the invisible characters that it was most often supplied with" {
  expect offers(polyglot(), "Schokolad") == [("Schoko\u{ad}lade", 1840)]
  expect texts(polyglot(extra: "Schokolade Schokolade"), "Schokolad") == ["Schokolade"]
  expect texts(polyglot(), "SCHOKOLAD", matching_case) == ["SCHOKO\u{ad}LADE"]

  mark = each(invisibles)
  var counts = Counts()
  counts.add_word("Schoko{mark}lade", 30)
  expect best(Corrector(counts), "Schokolad") == "Schoko{mark}lade"
}
