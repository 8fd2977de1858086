// All of a word's accents are mended for one edit.

import wholequery { Costs, Options }
import ./helpers { matching_case, offers, protecting, texts, while_typing }
import ./sites { polyglot }

test "a word that differs only in accents is one edit away" {
  expect offers(polyglot(), "ete") == [("été", 440), ("eye", 340)]
  expect offers(polyglot(), each("deja vu", "dèjá vu", "de\u{300}ja\u{301} vu"))
    == [("déjà vu", 1061)]
  expect offers(polyglot(), "nuoc mam") == [("nước mắm", 1401), ("nuoc mắm", 340)]
  expect offers(polyglot(), "DEJA VU", matching_case) == [("DÉJÀ VU", 1061)]
}

test "accents are also dropped, and mended in any script" {
  (query, meant) = each(("çäké", "cake"), ("ελενη", "ἑλένη"), ("иод", "йо\u{301}д"), ("ǿǿ", "øø"))
  expect texts(polyglot(extra: meant), query, Options { margin: 0, costs: Costs { edit: 100 } })
    .has(meant)
}

test "a word that may not be respelled keeps its accents" {
  expect offers(polyglot(), `"deja" vu`) == []
    and offers(polyglot(), "deja vu", protecting("deja")) == []
  expect offers(polyglot(extra: "dejavu"), "deja-vu") == []
  expect offers(polyglot(extra: "à la"), "a la", Options { costs: Costs { edit: 1 } }) == []
  expect offers(polyglot(extra: "déjà2 déjà.vu"), each("deja2", "deja.vu")) == []
}

test "accents don't combine with other edits, splits, joins or completions" {
  expect offers(polyglot(), each("dejavu", "de ja", "dejas", "edja")) == []
  expect offers(polyglot(extra: "général"), "gener", while_typing) == []
}

test "an open word gets its accents, unless it's on its way" {
  expect texts(polyglot(), "deja", while_typing) == ["déjà"]
  expect texts(polyglot(extra: "dejar"), "deja", while_typing) == []
}

test "a stroke or the mark of another script isn't an accent" {
  (query, other) =
    each(("dodo", "đođo"), ("oloo", "øløo"), ("かかかか", "ががかか"), ("שלם", "ש\u{5b8}ל\u{5b5}ם"))
  expect not texts(polyglot(extra: other), query, Options { margin: 0, costs: Costs { edit: 1 } })
    .has(other)
}
