fn described(words: [Str], text: Str, max_edits: Edits) -> List<Text> {
  found = Trie(words).matches(text.char_list(), max_edits)
  found.map(each => "{words[each.word]} {each.size} {each.edits}").sorted()
}

test "it finds the words that a text begins with" {
  expect described(["cake", "of", "off", "offer"], "offcake", 0) == ["of 2 0", "off 3 0"]
  expect described([], "of", 2).is_empty() and described(["of"], "", 2).is_empty()
}

test "each kind of typo is one edit" {
  expect described(["café"], "cfé", 1) == ["café 3 1"]
  expect described(["café"], "caafé", 1) == ["café 5 1"]
  expect described(["café"], "cafe", 1) == ["café 3 1", "café 4 1"]
  expect described(["café"], "acfé", 1) == ["café 4 1"]
}

// Lists each word once for each of its beginnings that's near the text.
fn begun(words: [Str], text: Str, max_edits: Edits) -> List<Text> {
  var lines = List<Text>()
  for stem in Trie(words).stems(text.char_list(), max_edits) {
    for word in words[stem.first..stem.end] { lines.push("{word} {stem.size} {stem.edits}") }
  }

  lines.sorted()
}

test "it finds the words that begin with a text, or with something near it" {
  words: [Str] = ["co", "cook", "cookies", "cool"]
  expect begun(words, "cook", 0) == ["cook 4 0", "cookies 4 0"]
  expect begun(words, "cooik", 1) == ["cook 4 1", "cookies 4 1", "cookies 5 1"]
  expect begun(words, "cake", 1).is_empty() and begun([], "a", 1).is_empty()
}

// The whole table, as the textbooks give it.
fn distance(a: [Char], b: [Char]) -> Int {
  var rows = List.filled_by(a.size + 1, i => List.filled_by(b.size + 1, j => i + j))
  for i in 1..=a.size {
    for j in 1..=b.size {
      replaced = rows[i - 1][j - 1] + Int(a[i - 1] != b[j - 1])
      rows[i][j] = min(replaced, min(rows[i - 1][j], rows[i][j - 1]) + 1)
      if i > 1 and j > 1 and a[i - 1] == b[j - 2] and a[i - 2] == b[j - 1] {
        rows[i][j] = min(rows[i][j], rows[i - 2][j - 2] + 1)
      }
    }
  }

  rows[a.size][b.size]
}

fn all_texts(max_size: Int) -> List<Text> {
  var texts: List<Text> = [""], at = 0
  while texts[at].char_count() < max_size {
    for letter in ["a", "b", "é"] { texts.push(texts[at] + letter) }
    at += 1
  }

  texts.sorted()
}

test "it agrees with the whole table on every short word and text" {
  set_time_limit(120s)
  all = all_texts(4)

  // With every third word, some nodes end no word and some lack a child.
  step = each(1, 3)
  words = List.filled_by(all.size / step, i => all[i * step][..])
  for text in all_texts(5) {
    letters = text.char_list()
    var near = List<(Int, Text)>()
    for word in words {
      for size in 1..=letters.size {
        edits = distance(word.char_list(), letters[..size])
        if edits <= 2 { near.push((edits, "{word} {size} {edits}")) }
      }
    }

    for max_edits in 0..=2 {
      expected = near.filter(each => each.0 <= max_edits).map(each => each.1)
      expect described(words, text, max_edits) == expected.sorted()
    }
  }
}

test "it agrees with the whole table on the beginnings of every short word" {
  set_time_limit(120s)
  all = all_texts(4)
  step = each(1, 3)
  words = List.filled_by(all.size / step, i => all[i * step][..])
  for text in all_texts(5) {
    var near = List<(Int, Text)>()
    for word in words {
      for size in 0..=word.char_count() {
        edits = distance(word.char_list()[..size], text.char_list())
        if edits <= 1 { near.push((edits, "{word} {size} {edits}")) }
      }
    }

    for max_edits in 0..=1 {
      expected = near.filter(each => each.0 <= max_edits).map(each => each.1)
      expect begun(words, text, max_edits) == expected.sorted()
    }
  }
}
