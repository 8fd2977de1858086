// Writes a change's new words in the case of the typed text that they replace.

import unicode
import ./chars
import ./words

// The spellings are the service's own.
pub fn matched(spellings: [Text], typed: Str) -> List<Text> {
  claim are_same_words(result, spellings)
  claim never panics
  claim terminates

  if is_in_capitals(typed) {
    return spellings.map(each => if_same_word(unicode.upper(each), each))
  }

  var written = copy spellings
  if begins_with_capital(typed) and spellings.first() is some(first) and not has_capital(first) {
    written[0] = if_same_word(capitalized(first), first)
  }

  written
}

pub spec fn are_same_words(these: [Text], those: [Text]) -> Bool {
  these.size == those.size and every i, word in these { words.key(word) == words.key(those[i]) }
}

// Capitals can make another word. That of the Turkish ı is I, which matches i, so "SIR" isn't
// "sır". Such a word keeps its spelling, or it could repeat the query or another rewrite.
fn if_same_word(take recased: Text, spelling: Str) -> Text {
  if words.key(recased) == words.key(spelling) { recased } else { spelling }
}

fn is_in_capitals(text: Str) -> Bool {
  text.char_list().count(is_capital) >= 2 and not text.chars.any(is_small)
}

fn begins_with_capital(text: Str) -> Bool { chars.at(text, 0) is some(c) and is_capital(c) }

fn has_capital(text: Str) -> Bool { text.chars.any(is_capital) }

fn is_capital(c: Char) -> Bool { unicode.category(c) is :uppercase_letter | :titlecase_letter }

// unicode.is_lower would also take in the º of "Nº", which is typed the same among capitals.
fn is_small(c: Char) -> Bool { unicode.category(c) is :lowercase_letter }

fn capitalized(word: Str) -> Text {
  first = chars.at(word, 0) else return word
  initial(first) + word[first.utf8_size()..]
}

// Returns the capital that a character has at the start of a word.
fn initial(c: Char) -> Text {
  title = unicode.title_char(c)
  if title != c { return "{title}" }

  // The ligature ﬁ is FI among capitals, but Fi here.
  var text = ""
  for part in unicode.upper("{c}").chars {
    text.push_char(if has_capital(text) { unicode.lower_char(part) } else { part })
  }

  text
}
