// Finds the words in a query or in a service's content, and says which of them are in quotes.

import unicode
import ./chars
import ./quotes { Quote }

// The word is text[start..end]. `follows_space` says that there's an earlier word, and that only
// whitespace lies between the two.
pub data Word { start: Size, end: Size, key: Text, is_quoted: Bool, follows_space: Bool }

pub fn scan(text: Str) -> List<Word> {
  claim are_in_order(result)

  var found = List<Word>(), at = 0, follows_space = false
  var open_quote: Quote? = none
  while chars.at(text, at) is some(c) {
    invariant are_in_order(found) and every word in found { word.end <= at }

    if chars.starts_word(c) {
      end = word_end(text, at + c.utf8_size())
      is_quoted = open_quote is not none
      found.push(Word { start: at, end, key: key(text[at..end]), is_quoted, follows_space })
      follows_space = true
      at = end
    } else {
      open_quote = quotes.after(open_quote, c, text, at)
      follows_space = follows_space and c.is_space()
      at += c.utf8_size()
    }
  }

  found
}

pub spec fn are_in_order(found: [Word]) -> Bool {
  every i, word in found {
    word.start < word.end and every j in 0..i { found[j].end <= word.start }
  }
}

// Whether the text is a single word, with nothing around it.
pub fn is_word(text: Str) -> Bool {
  chars.at(text, 0) is some(c) and chars.starts_word(c) and word_end(text, 0) == text.size
}

// Two spellings are the same word if they have the same key. It ignores case, how an accent was
// typed, and whether an apostrophe is straight or curly.
pub fn key(word: Str) -> Text {
  if word.bytes.is_ascii() { word.lower_ascii() } else { unicode.name_key(word).replace("’", "'") }
}

// Whether a character is one that people misspell, unlike a digit or the dot in "node.js".
pub fn is_spelled(c: Char) -> Bool { unicode.is_letter(c) or chars.is_accent(c) or c == '\'' }

// Returns the end of the word that has been read up to `from`.
fn word_end(text: Str, from: Size) -> Size {
  claim result >= from

  var end = from
  while chars.at(text, end) is some(c) {
    next = end + c.utf8_size()
    is_link =
      chars.is_connector(c) and chars.at(text, next) is some(after) and chars.starts_word(after)
    if not (chars.starts_word(c) or chars.is_accent(c) or is_link) { break }
    end = next
  }

  end
}
