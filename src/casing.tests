import ./fixtures { every_char }

fn written(typed: Str, spellings: Str) -> Text {
  matched(spellings.words().map(word => "{word}"), typed).join(" ")
}

test "two capitals and no small letter put every word in capitals" {
  typed = each("AB", "A B", "15AB", "A'B", "ÉЖ", "E\u{301}中𐐀", "ǅE", "1ºAB", "Α\u{345}Β")
  expect written(typed, "iPhone 15 straße 中é") == "IPHONE 15 STRASSE 中É"
}

test "any other text that begins with a capital only gives one to the first word" {
  typed = each("A", "A1", "Ab", "ABc", "AB c", "E\u{301}", "Жж", "𐐀", "ǅe", "STRAßE", "Nº")
  expect written(typed, "piece of York") == "Piece of York"
}

test "the rest leave the words as the service spelled them" {
  typed = each("ab", "aBC", "a BC", "15A", "15Ab", "中A", "15")
  expect written(typed, "piece of York") == "piece of York"
}

test "a first word is left alone if it has a capital, or its first character has no case" {
  spellings = each("iPhone case", "USB cable", "l'Été", "15 case", "4k", "中a")
  expect written("Ab", spellings) == spellings
}

test capitalized {
  "éclair"        => "Éclair"
  "e\u{301}clair" => "E\u{301}clair"
  "doesn't"       => "Doesn't"
  "𐐨𐐨"            => "𐐀𐐨"
  "ǆep"           => "ǅep"
  "ﬁsh"           => "Fish"
  "ևս"            => "Եւս"
  "ǰa"            => "J\u{30c}a"
  "ŉa"            => "ʼNa"
}

test "a word keeps its spelling if capitals would make it another word" {
  expect written("AB", "kapı kolu") == "kapı KOLU"
  expect written("Ab", "ışık") == "ışık"
  expect written("Ab", "kapı") == "Kapı"

  // The iota would become a letter of its own, and take the accent from the alpha.
  expect written("AB", "ᾳ\u{301}") == "ᾳ\u{301}"
}

test "every letter that has a capital gets it, but for ı, and its word is still one word" {
  set_time_limit(120s)
  var refused = List<Char>()
  for c in every_char() {
    if not chars.starts_word(c) { continue }
    word = "{c}"
    whole = written("AB", word)
    first = written("Ab", word)
    expect words.is_word(whole) and words.is_word(first)
    expect unicode.upper(first) == unicode.upper(word)
    expect first.char_list().count(is_capital) == Int(has_capital(whole))
    if whole != unicode.upper(word) { refused.push(c) }
  }

  expect refused == ['ı']
}
