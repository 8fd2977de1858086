// Keeps a service's list of protected words, and says which typed words and pieces it protects.

import unicode
import ./chars
import ./words

// Words that are never changed, in whatever case they're typed.
pub type Protected { keys: Set<Text>, longest: Size }
  claim every key in @keys { key.size <= @longest }

// An entry such as "wi-fi" or "Le Creuset" protects each of its words, wherever that word appears.
pub fn Protected.new(entries: [Str]) -> Protected {
  claim every entry in entries {
    every word in words.scan(entry) {
      result.has_key(word.key) and result.keys.has(dotted(word.key))
    }
  }

  keys = entries.flat_map(entry => words.scan(entry).map(word => dotted(word.key)))
  Protected { longest: keys.map(key => key.size).max() else 0, keys: Set.of(keys) }
}

// Whether the typed word that has this key is protected.
pub fn Protected.has_key(self, key: Str) -> Bool {
  // The claims on `correct` use this function, so this is what ties them to the rule below.
  claim result == @has_name_in(dotted(key))

  @has_name_in(dotted(key))
}

// Whether these letters, which come from typed words' keys, would be protected as a word of their
// own. They may be a key already. Otherwise they're read as a query is, since a split can leave an
// apostrophe or a join control at one end, and a join can bring together two parts of a character.
pub fn Protected.has_piece(self, letters: [Char]) -> Bool {
  spec typed = Text.from_chars(letters)
  claim result == (@has_key(typed) or any word in words.scan(typed) { @has_key(word.key) })

  if @keys.is_empty() { return false }
  piece = Text.from_chars(letters)
  @has_key(piece) or words.scan(piece).any(word => @has_key(word.key))
}

// Whether a typed word with this key is the beginning, or the whole, of a word in the list.
pub fn Protected.has_beginning(self, key: Str) -> Bool {
  claim result == any name in @keys { name.starts_with(dotted(key)) }

  typed = dotted(key)
  @keys.any(name => name.starts_with(typed))
}

// I is the capital of i, but in Turkish it's that of ı. We don't know the language, so protecting
// either letter protects both.
fn dotted(key: Str) -> Text { key.replace("ı", "i") }

// "Acme's", "l'Acme" and "O'Neil's" are single words, and changing one could change the name inside
// it. But the S of "Galaxy S" isn't the one in "men's".
fn Protected.has_name_in(self, key: Str) -> Bool {
  claim if @keys.has(key) { result }
  claim result == any start in 0..=key.size {
    any end in start..=key.size { @is_name_at(key, start, end) }
  }

  // Single letters never freeze any word but themselves and their possessives.
  claim if result {
    any name in @keys { not is_one_letter(name) or key == name or key == name + "'s" }
  }

  for start in 0..key.size + 1 {
    if start > 0 and key[start - 1] != '\'' { continue }

    // Without this limit, a word with thousands of apostrophes would have millions of stretches.
    for end in start..min(key.size, start + @longest) + 1 {
      if end < key.size and key[end] != '\'' { continue }
      if key.slice(start, end) is some(name) and @keys.has(name) {
        if not is_one_letter(name) or key.strip_prefix(name) is some("" | "'s") { return true }
      }
    }
  }

  false
}

// Whether the word is a single letter, with any combining marks on it.
fn is_one_letter(word: Str) -> Bool {
  var rest = word.chars
  rest.next() is some(first) and unicode.is_letter(first) and rest.all(chars.is_combining_mark)
}

// Whether key[start..end] is a protected word, with an apostrophe or nothing on each side of it.
// One letter only counts if it's the whole key, or all of it but an 's.
spec fn Protected.is_name_at(self, key: Str, start: Int, end: Int) -> Bool {
  (start == 0 or key.get(start - 1) == '\'')
    and (end == key.size or key.get(end) == '\'')
    and key.slice(start, end) is some(name)
    and @keys.has(name)
    and (not is_one_letter(name) or key == name or key == name + "'s")
}
