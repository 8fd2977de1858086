import unicode

fn every_case_of(letter: Char) -> List<Text> {
  text = "{letter}"
  [
    unicode.lower(text),
    unicode.upper(text),
    unicode.nfd(text),
    "{unicode.lower_char(letter)}",
    "{unicode.upper_char(letter)}",
    "{unicode.title_char(letter)}",
  ]
}

test "whichever letter a protected word has, it's protected in every case of that letter" {
  set_time_limit(120s)
  var exposed = List<(Text, Text)>()
  for code in 0..=0x10ffff {
    letter = Char.of(u32(code)) else continue
    if not unicode.is_letter(letter) { continue }
    word = "a{letter}z"
    for other in every_case_of(letter).map(each => "a{each}z") {
      if other == word { continue }
      if not Protected([word]).has_key(words.key(other)) { exposed.push((word, other)) }
      if not Protected([other]).has_key(words.key(word)) { exposed.push((other, word)) }
    }
  }

  expect exposed == []
}
