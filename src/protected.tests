import unicode
import ./fixtures { every_char }

fn every_case_of(letter: Char) -> List<Text> {
  text = "{letter}"
  [
    unicode.lower(text),
    unicode.upper(text),
    unicode.nfd(text),
    "{unicode.lower_char(letter)}",
    "{unicode.upper_char(letter)}",
    "{unicode.title_char(letter)}",
  ]
}

test "whichever letter a protected word has, it's protected in every case of that letter" {
  set_time_limit(120s)
  var exposed = List<(Text, Text)>()
  for letter in every_char().filter(unicode.is_letter) {
    word = "a{letter}z"
    for other in every_case_of(letter).map(each => "a{each}z") {
      if other == word { continue }
      if not Protected([word]).has_key(words.key(other)) { exposed.push((word, other)) }
      if not Protected([other]).has_key(words.key(word)) { exposed.push((other, word)) }
    }
  }

  expect exposed == []
}

test "a protected word is protected as a piece, wherever a stray space fell in it" (text: Text) {
  // A space can part the letters of a Korean syllable. The key of the Lithuanian í isn't its own
  // key.
  entry =
    each(text, "\u{1112}\u{1161}\u{11ab}\u{1100}\u{1173}\u{11af}", "vi\u{307}\u{301}sas", "IŞIK")
  protected = Protected([entry])
  for word in words.scan(entry) {
    expect protected.has_piece(word.key.char_list())
    for at in word.start + 1..word.end {
      if entry.slice(word.start, at) is some(first)
          and words.is_word(first)
          and words.is_word(entry[at..word.end]) {
        expect protected.has_piece((words.key(first) + words.key(entry[at..word.end])).char_list())
      }
    }
  }
}

// Which of some words that have the name in them are protected by it.
fn reach_of(name: Str) -> Text {
  protected = Protected([name])
  shapes = ["*", "*'s", "*’S", "*'t", "*'st", "*'s's", "men'*", "l'*'s", "*s", "men's"]
  shapes.filter(shape => protected.has_key(words.key(shape.replace("*", name)))).join(" ")
}

test "any one letter protects only itself and its possessive" {
  set_time_limit(120s)
  var wrong = List<Char>()
  for letter in every_char().filter(unicode.is_letter) {
    // A few, such as ß, are the same word as two letters.
    if words.key("{letter}").char_list().count(unicode.is_letter) > 1 { continue }
    if reach_of("{letter}") != "* *'s *’S" { wrong.push(letter) }
  }

  expect wrong.first_items(20) == []
}

test "a letter with combining marks is one letter" {
  expect reach_of(each("e\u{301}", "e\u{323}\u{301}")) == "* *'s *’S"
}

test "a longer word or a digit is protected between any apostrophes" {
  name = each("AT", "q5", "ß", "5", "Q's", "中文")
  expect reach_of(name) == "* *'s *’S *'t *'st *'s's men'* l'*'s"
}
