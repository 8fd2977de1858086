fn spellings(text: Str) -> Text { scan(text).map(word => text[word.start..word.end]).join("|") }

test spellings {
  ""                            => ""
  " ,.- "                       => ""
  "  Peace\tofcake? "           => "Peace|ofcake"
  "don't 'tis dogs'"            => "don't|tis|dogs"
  "node.js, a_b ann@x.org."     => "node.js|a_b|ann@x.org"
  "well-known c++ 3.14 a..b"    => "well|known|c|3.14|a|b"
  "cafe\u{301} हिन्दी ❤\u{fe0f}" => "cafe\u{301}|हिन्दी"
}

fn quoted(text: Str) -> Text {
  scan(text).filter(word => word.is_quoted).map(word => word.key).join("|")
}

test quoted {
  `a "b c" d "e" f`                  => "b|c|e"
  `a"b"c`                            => "b"
  `a "b c`                           => "b|c"
  `a "" b`                           => ""
  `a 'b' c`                          => ""
  "a “b” c „d“ e ”f” g"              => "b|d|f"
  "a « b » c »d« e"                  => "b|d"
  "a「b」c『d』e\u{ff02}f\u{ff02}g"  => "b|d|f"
  `a “b "c" d” e`                    => "b|c|d"
  "a ‹b› c ›d‹ e \u{201f}f” g ⹂h“ i" => "b|d|f|h"
  "a｢b｣c﹁d﹂e﹃f﹄g\u{301d}h\u{301e}i\u{301d}j\u{301f}k" => "b|d|f|h|j"
  "a」b"                             => ""
}

test "a quote may hold another of its own kind" {
  text =
    each(`a "b "c" d" e`, "a “b “c” d” e", "a « b « c » d » e", "a「b「c」d」e", "a “b „c” d” e")
  expect quoted(text) == "b|c|d"
}

test "a mark of another kind closes nothing" {
  expect quoted(each(`a “5" pan” b`, `a "5” pan" b`, `a «5" pan» b`)) == "5|pan"
}

test "a stray mark doesn't turn a later quote inside out" {
  expect quoted(`"a” b "c d"`) == "a|b|c|d"
  expect quoted(`x" a ("b c")`) == "a|b|c"
}

test "an inch mark opens no quote" {
  size = each(`5"`, "5”", `(5.5"),`, `ps5"`, "\u{967}\"", `5" x 7"`)
  expect quoted(size) == ""
  expect quoted("{size} a {each(`("b c")`, `" b c "`, "” b c ”")} d") == "b|c"
}

test "an inch mark isn't attached to a word that has an opening mark of its own" {
  expect quoted(each(`5""a" b " c "`, `5","a" b " c "`, `5"«a» b " c "`)) == "a|c"
}

test "any other mark beside a digit still opens a quote" {
  expect quoted(each(`5"a b`, `5"-a b`, `5 " a b`, `5." a b`, "5“ a b", "5» a b")) == "a|b"
  expect quoted("5\u{ff02} a b") == "a|b"
}

test "a mark that follows punctuation closes its quote, unless it's attached to a later word" {
  expect quoted(each(`"a!", b`, `("a!") b`, "« a », b")) == "a"
  expect quoted(`"c++","a" b`) == "c|a"
  expect quoted(`"a!",b c`) == "a|b|c"
}

test "a mark that follows a word closes its quote, even if another word comes next" {
  expect not quoted("\"{each("a", "é", "e\u{301}", "中", "𐐨")}\"b").has('b')
}

test "only whitespace makes a word follow a space" {
  found = scan(" a  b\u{a0}c, d-e \"f g\" h")
  expect found.filter(word => word.follows_space).map(word => word.key) == ["b", "c", "g"]
}

test key {
  "CaKe"        => "cake"
  "CAFE\u{301}" => "café"
  "Don’t"       => "don't"
  "Don`t"       => "don't"
  "İpek"        => "ipek"
  "ışık"        => "ışık"
}

test is_word {
  "cake"     => true
  "don't"    => true
  ""         => false
  "cake "    => false
  "cake."    => false
  "e-mail"   => false
  "\u{301}a" => false
}

test "whatever is found is one word, and has a key" (text: Text) {
  for word in scan(text) {
    expect is_word(text[word.start..word.end])
    expect not word.key.is_empty()
  }
}
