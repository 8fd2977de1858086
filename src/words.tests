fn spellings(text: Str) -> Text { scan(text).map(word => text[word.start..word.end]).join("|") }

test spellings {
  ""                            => ""
  " ,.- "                       => ""
  "  Peace\tofcake? "           => "Peace|ofcake"
  "don't 'tis dogs'"            => "don't|tis|dogs"
  "node.js, a_b ann@x.org."     => "node.js|a_b|ann@x.org"
  "well-known c++ 3.14 a..b"    => "well|known|c|3.14|a|b"
  "cafe\u{301} हिन्दी ❤\u{fe0f}" => "cafe\u{301}|हिन्दी"
}

fn quoted(text: Str) -> Text {
  scan(text).filter(word => word.is_quoted).map(word => word.key).join("|")
}

test quoted {
  `a "b c" d "e" f`                 => "b|c|e"
  `a"b"c`                           => "b"
  `a "b c`                          => "b|c"
  `a "" b`                          => ""
  `a 'b' c`                         => ""
  "a “b” c „d“ e ”f” g"             => "b|d|f"
  "a « b » c »d« e"                 => "b|d"
  "a「b」c『d』e\u{ff02}f\u{ff02}g" => "b|d|f"
  `a “b "c" d” e`                   => "b|c|d"
}

test "only whitespace makes a word follow a space" {
  found = scan(" a  b\u{a0}c, d-e \"f g\" h")
  expect found.filter(word => word.follows_space).map(word => word.key) == ["b", "c", "g"]
}

test key {
  "CaKe"        => "cake"
  "CAFE\u{301}" => "café"
  "Don’t"       => "don't"
}

test is_word {
  "cake"     => true
  "don't"    => true
  ""         => false
  "cake "    => false
  "cake."    => false
  "e-mail"   => false
  "\u{301}a" => false
}

test "whatever is found is one word, and has a key" (text: Text) {
  for word in scan(text) {
    expect is_word(text[word.start..word.end])
    expect not word.key.is_empty()
  }
}
