// What a user sees whose words have hyphens, apostrophes, accents or other marks in them.

import random
import wholequery { Change, Corrector, Costs, Counts, Options, Protected, Rewrite }
import ./writing { pick }

const content: List<Text> = [
  "piece of cake",
  "chocolate cake recipe",
  "it doesn't work",
  "tshirt",
  "email list",
  "rewritten",
  "be kind",
  "été",
  "été indien",
  "eye drops",
  "déjà vu",
  "nước mắm",
  "דוח שנתי",
  "Schoko\u{ad}lade",
]

const while_typing = Options { is_typing: true }

// The content also has the `extra` text.
fn corrector(extra: Str = "") -> Corrector {
  var counts = Counts()
  for text in content + ["{extra}"] {
    for _ in 0..30 { counts.add_text(text) }
  }

  Corrector(counts)
}

// Returns the text and the gain of each rewrite.
fn offers(query: Str, options: Options = Options {}, extra: Str = "") -> List<(Text, Int)> {
  corrector(extra).correct(query, options).rewrites().map(each => (each.text, each.gain))
}

fn texts(query: Str, options: Options = Options {}, extra: Str = "") -> List<Text> {
  offers(query, options, extra).map(offer => offer.0)
}

fn protecting(name: Str) -> Options { Options { protected: Protected([name]) } }

test "two words that spell a known one are kept if a hyphen links them" {
  query = each("t-shirt", "e-mail list", "re-written", "E\u{2011}MAIL list", "t\u{2010}shirt")
  expect offers(query) == [] and offers(query, while_typing) == []
  expect offers("t-shirt recpie") == [("t-shirt recipe", 1090)]
}

test "other words beside a hyphen are corrected" {
  expect offers("chocolte-cake") == [("chocolate-cake", 1962)]
  expect offers("cake-recp", while_typing) == [("cake-recipe", 1067)]
  expect texts("t-shirt-recpie") == ["t-shirt-recipe"]
  expect texts("t-shrit") == []
  expect texts("cakes-po-p", extra: "cakespop") == ["cake-po-p"]
  expect texts("cakes-pop", protecting("cakespop")) == ["cake-pop"]
}

test "only a hyphen links two words, with nothing beside it" {
  gap = each("--", " -", "- ", "–", "/")
  expect texts("t{gap}shirt") == ["t{gap}tshirt"]
}

test "an open word is kept if it begins a known one with the word before its hyphen" {
  expect offers("t-shir", while_typing) == []
  expect offers("cakes-p", while_typing, extra: "cakespop") == []
  expect texts("cakes-p", extra: "cakespop") == ["cake-p"]
  expect texts("cakes-p ", while_typing, extra: "cakespop") == ["cake-p "]
}

test "the apostrophe that ends an open word has to begin the known one too" {
  expect offers("cakes-doesn'", while_typing, extra: "cakesdoesn't") == []
  expect texts("cakes-doesn'", while_typing, extra: "cakesdoesnt") == ["cake-doesn'"]
}

test "linked words cost what they would if quoted, and still give context" {
  (linked, quoted) = each(("e-mail lst", `"e-mail" lst`), ("peace o-f", `peace "o-f"`))
  gains = offers(linked, extra: "mail list, piece o").map(offer => offer.1)
  expect gains != [] and gains == offers(quoted, extra: "mail list, piece o").map(offer => offer.1)
}

const look_alikes: List<Text> = ["´", "‘", "`", "′", "＇"]

test "a look-alike apostrophe is an apostrophe" {
  mark = each(look_alikes)
  expect offers("it doesn{mark}t work") == []
  expect offers("it doesn{mark}", while_typing) == []
  expect offers("it doesn{mark}t wrok") == [("it doesn{mark}t work", 1556)]
  expect offers("it dosn{mark}t work") == [("it doesn't work", 2527)]
}

test "a look-alike apostrophe is one in the protected list and the content too" {
  mark = each(look_alikes)
  expect offers("it dosn{mark}t work", protecting("dosn't")) == []
  expect offers("it dosn't work", protecting("dosn{mark}t")) == []
  expect offers("chocolte{mark}s", protecting("Chocolte"), extra: "chocolate's") == []
  expect offers("o'clock", extra: "o{mark}clock") == []
  expect texts("o'clokc", extra: "o{mark}clock") == ["o{mark}clock"]
}

test "apostrophes around a word aren't part of it, and don't quote it" {
  (before, after) = each(("‘", "’"), ("`", "´"), ("′", "＇"))
  expect offers("{before}chocolte{after} cake") == [("{before}chocolate{after} cake", 1962)]
}

test "a word that differs only in accents is one edit away" {
  expect offers("ete") == [("été", 440), ("eye", 340)]
  expect offers(each("deja vu", "dèjá vu", "de\u{300}ja\u{301} vu")) == [("déjà vu", 1061)]
  expect offers("nuoc mam") == [("nước mắm", 1401), ("nuoc mắm", 340)]
  expect offers("DEJA VU", Options { match_case: true }) == [("DÉJÀ VU", 1061)]
}

test "accents are also dropped, and mended in any script" {
  (query, meant) = each(("çäké", "cake"), ("ελενη", "ἑλένη"), ("иод", "йо\u{301}д"), ("ǿǿ", "øø"))
  expect texts(query, Options { margin: 0, costs: Costs { edit: 100 } }, extra: meant).has(meant)
}

test "a word that may not be respelled keeps its accents" {
  expect offers(`"deja" vu`) == [] and offers("deja vu", protecting("deja")) == []
  expect offers("deja-vu", extra: "dejavu") == []
  expect offers("a la", Options { costs: Costs { edit: 1 } }, extra: "à la") == []
  expect offers(each("deja2", "deja.vu"), extra: "déjà2 déjà.vu") == []
}

test "accents don't combine with other edits, splits, joins or completions" {
  expect offers(each("dejavu", "de ja", "dejas", "edja")) == []
  expect offers("gener", while_typing, extra: "général") == []
}

test "an open word gets its accents, unless it's on its way" {
  expect texts("deja", while_typing) == ["déjà"]
  expect texts("deja", while_typing, extra: "dejar") == []
}

test "a stroke or the mark of another script isn't an accent" {
  (query, other) =
    each(("dodo", "đođo"), ("oloo", "øløo"), ("かかかか", "ががかか"), ("שלם", "ש\u{5b8}ל\u{5b5}ם"))
  expect not texts(query, Options { margin: 0, costs: Costs { edit: 1 } }, extra: other).has(other)
}

test "a Hebrew abbreviation doesn't end a quote" {
  expect offers(`"דו"ח שנתית"`) == []
  expect offers(`"דו"ח שנתית" recpie`) == [(`"דו"ח שנתית" recipe`, 1090)]
  expect texts(`"שנתית דו"ח" recpie`) == [`"שנתית דו"ח" recipe`]
}

test "a Hebrew abbreviation doesn't open a quote" {
  expect offers(`דו"ח שנתית`) == [(`דו"ח שנתי`, 840)]
  expect offers(`דו"ח שנתית`, while_typing) == [(`דו"ח שנתי`, 840)]
}

test "both words of a Hebrew abbreviation are kept" {
  expect texts("שנתית,ח") == ["שנתי,ח"] and texts(`שנתית"ח`) == []
  expect texts("דו,ש נתי").has("דו,שנתי") and not texts(`דו"ש נתי`).has(`דו"שנתי`)
}

test "any other mark beside a Hebrew letter is still a quotation mark" {
  expect offers(`ה"דוח שנתית"`) == []
  start =
    each(`דו"חן`, `דו"ח5`, `דו"ח's`, "דו\"ח\u{5b7}", "דו\u{5b9}\"ח", `דו"a`, `a"ח`, "דו”ח", `דו" ח`)
  expect offers("{start} שנתית") == []
}

test "a quote that begins with one letter needs a space after a prefix" {
  expect texts(`ה"ב שנתית"`) == [`ה"ב שנתי"`] and texts(`ה "ב שנתית"`) == []
}

test "wherever it stands, an abbreviation is as good as two quoted words" (seed: u32) {
  var rng = random.new(seed), query = "", quoted = ""
  for _ in 0..rng.between(1, 4) {
    (opening, closing) = pick(edit rng, [("", ""), ("", ""), (`"`, `"`), (`ה"`, `"`), ("“", "”")])
    query.add(opening)
    quoted.add(opening)
    for i in 0..rng.between(1, 4) {
      word = (if i > 0 { " " } else { "" }) + pick(edit rng, ["שנתית", "דוח", "דו", "נתי"])
      letter = Char.of(u32(0x5d0 + rng.below(27))) else panic("it's a letter")
      abbreviates = rng.chance(0.4)
      query.add(if abbreviates { "{word}\"{letter}" } else { word })
      quoted.add(if abbreviates { "«{word} {letter}»" } else { word })
    }

    query.add(closing + " ")
    quoted.add(closing + " ")
  }

  options = Options { margin: 0, max_rewrites: 20, costs: Costs { edit: 50, split: 50, join: 50 } }
  expect offers(query, options).map(offer => offer.1)
    == offers(quoted, options).map(offer => offer.1)
}

const invisibles: List<Text> = ["\u{ad}", "\u{2060}"]

test "an invisible character doesn't cut a word in two" {
  mark = each(invisibles)
  expect offers(each("Schokolade", "Schoko{mark}lade", "choco{mark}late cake")) == []
  change = Change { start: 0, end: 8 + mark.size, words: ["chocolate"] }
  expect corrector().correct("choco{mark}lte cake").rewrites()
    == [Rewrite { text: "chocolate cake", changes: [change], gain: 1962 }]
}

test "nor does it beside an apostrophe, an accent or another of its kind" {
  mark = each(invisibles)
  query = each("it doesn{mark}'t", "it doesn'{mark}t", "e{mark}\u{301}té", "ca{mark}{mark}ke")
  expect offers(query) == []
  expect offers(each("it doesn{mark}'", "it doesn'{mark}", "it do{mark}"), while_typing) == []
}

test "an invisible character at either end of a word isn't part of it" {
  mark = each(invisibles)
  expect offers("{mark}chocolte{mark} cake") == [("{mark}chocolate{mark} cake", 1962)]
  expect Counts().add_word(each("{mark}cake", "cake{mark}", mark), 1) fails :not_one_word(_)
}

test "an invisible character makes no difference to what's protected or linked" {
  mark = each(invisibles)
  expect offers("choco{mark}lte cake", protecting("chocolte")) == []
  expect offers("chocolte cake", protecting("choco{mark}lte")) == []
  expect offers("re-writ{mark}ten") == []
}

test "a new word has the invisible characters that it was most often supplied with" {
  expect offers("Schokolad") == [("Schoko\u{ad}lade", 1840)]
  expect texts("Schokolad", extra: "Schokolade Schokolade") == ["Schokolade"]
  expect texts("SCHOKOLAD", Options { match_case: true }) == ["SCHOKO\u{ad}LADE"]

  mark = each(invisibles)
  var counts = Counts()
  counts.add_word("Schoko{mark}lade", 30)
  expect Corrector(counts).correct("Schokolad").rewrites().first()?.text == "Schoko{mark}lade"
}
