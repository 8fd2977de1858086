// Two words that a hyphen or a Hebrew abbreviation links are kept as typed.

import ./helpers { offers, protecting, texts, while_typing }
import ./sites { polyglot }

test "two words that spell a known one are kept if a hyphen links them" {
  query = each("t-shirt", "e-mail list", "re-written", "E\u{2011}MAIL list", "t\u{2010}shirt")
  expect offers(polyglot(), query) == [] and offers(polyglot(), query, while_typing) == []
  expect offers(polyglot(), "t-shirt recpie") == [("t-shirt recipe", 1090)]
}

test "other words beside a hyphen are corrected" {
  expect offers(polyglot(), "chocolte-cake") == [("chocolate-cake", 1962)]
  expect offers(polyglot(), "cake-recp", while_typing) == [("cake-recipe", 1067)]
  expect texts(polyglot(), "t-shirt-recpie") == ["t-shirt-recipe"]
  expect texts(polyglot(), "t-shrit") == []
  expect texts(polyglot(extra: "cakespop"), "cakes-po-p") == ["cake-po-p"]
  expect texts(polyglot(), "cakes-pop", protecting("cakespop")) == ["cake-pop"]
}

test "only a hyphen links two words, with nothing beside it" {
  gap = each("--", " -", "- ", "–", "/")
  expect texts(polyglot(), "t{gap}shirt") == ["t{gap}tshirt"]
}

test "an open word is kept if it begins a known one with the word before its hyphen" {
  expect offers(polyglot(), "t-shir", while_typing) == []
  expect offers(polyglot(extra: "cakespop"), "cakes-p", while_typing) == []
  expect texts(polyglot(extra: "cakespop"), "cakes-p") == ["cake-p"]
  expect texts(polyglot(extra: "cakespop"), "cakes-p ", while_typing) == ["cake-p "]
}

test "the apostrophe that ends an open word has to begin the known one too" {
  expect offers(polyglot(extra: "cakesdoesn't"), "cakes-doesn'", while_typing) == []
  expect texts(polyglot(extra: "cakesdoesnt"), "cakes-doesn'", while_typing) == ["cake-doesn'"]
}

test "linked words cost what they would if quoted, and still give context" {
  (linked, quoted) = each(("e-mail lst", `"e-mail" lst`), ("peace o-f", `peace "o-f"`))
  gains = offers(polyglot(extra: "mail list, piece o"), linked).map(offer => offer.1)
  expect gains != []
    and gains == offers(polyglot(extra: "mail list, piece o"), quoted).map(offer => offer.1)
}

test "both words of a Hebrew abbreviation are kept" {
  expect texts(polyglot(), "שנתית,ח") == ["שנתי,ח"] and texts(polyglot(), `שנתית"ח`) == []
  expect texts(polyglot(), "דו,ש נתי").has("דו,שנתי")
    and not texts(polyglot(), `דו"ש נתי`).has(`דו"שנתי`)
}

test "the Hebrew gershayim is ordinary punctuation, which neither links nor quotes" {
  expect texts(polyglot(), "שנתית\u{5f4}ח") == ["שנתי\u{5f4}ח"]
  expect texts(polyglot(), "\u{5f4}שנתית\u{5f4}") == ["\u{5f4}שנתי\u{5f4}"]
}
