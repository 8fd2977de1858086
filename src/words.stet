// Finds the words in a query or in a service's content, and says which of them are in quotes.

import unicode
import ./chars
import ./quotes { Quote }

// The word is text[start..end]. `follows_space` says that there's an earlier word, and that only
// whitespace lies between the two.
pub data Word { start: Size, end: Size, key: Text, is_quoted: Bool, follows_space: Bool }

pub fn scan(text: Str) -> List<Word> {
  claim are_found_in(result, text)

  // No letter or digit is passed over.
  claim covers_letters(result, text, text.size)
  claim every word in result { word.key == key(text[word.start..word.end]) }
  claim every word in result { word.is_quoted == quotes.is_quoted(text, word.start) }
  claim never panics
  claim terminates

  var found = List<Word>(), at = 0, follows_space = false
  var open_quote: Quote? = none
  while chars.at(text, at) is some(c) {
    invariant are_in_order(found) and every word in found { word.end <= at }
    invariant text.is_boundary(at)

    invariant if follows_space { found.last() is some(last) and is_blank(text, last.end, at) }
    invariant covers_letters(found, text, at)

    // The scan jumps over words, and still knows which quotes are open.
    invariant quotes.agrees(open_quote, quotes.nesting_at(text, at))

    if chars.starts_word(c) {
      end = word_end(text, at + c.utf8_size())
      proof words_have_no_mark(text, at, end)
      proof quotes.only_marks_count(text, at, end)
      is_quoted = open_quote is not none
      found.push(Word { start: at, end, key: key(text[at..end]), is_quoted, follows_space })
      follows_space = true
      at = end
    } else {
      open_quote = quotes.after(open_quote, c, text, at)
      follows_space = follows_space and c.is_space()
      at += c.utf8_size()
    }
  }

  found
}

// Whether these are words of the text, in order, and each is right to say that it follows a space.
pub spec fn are_found_in(found: [Word], text: Str) -> Bool {
  are_in_order(found)
    and (every word in found { word.is_in(text) and not word.key.is_empty() })
    and every i in 1..found.size {
      if found[i].follows_space { is_blank(text, found[i - 1].end, found[i].start) }
    }
}

pub spec fn are_in_order(found: [Word]) -> Bool {
  every i, word in found {
    word.start < word.end and every j in 0..i { found[j].end <= word.start }
  }
}

// Whether the word starts with a letter or a digit, and runs for as long as a word can.
pub spec fn Word.is_in(self, text: Str) -> Bool {
  @start < @end
    and text.is_boundary(@start)
    and text.is_boundary(@end)
    and chars.at(text, @start) is some(first)
    and chars.starts_word(first)
    and (every at in @start..@end { not text.is_boundary(at) or is_part_of_word(text, at) })
    and not is_part_of_word(text, @end)
}

// Whether a word that has reached this offset takes in the character there. It takes in a
// break hint if it does the next character that isn't one.
pub spec fn is_part_of_word(text: Str, at: Size) -> Bool {
  start = chars.skip_break_hints(text, at)
  c = chars.at(text, start) else return false
  if chars.starts_word(c) or chars.is_combining_mark(c) { return true }
  chars.is_connector(c)
    and chars.at(text, chars.skip_break_hints(text, start + c.utf8_size())) is some(next)
    and chars.starts_word(next)
}

pub spec fn is_blank(text: Str, start: Size, end: Size) -> Bool {
  every at in start..end {
    if chars.at(text, at) is some(c) { c.is_space() }
  }
}

pub spec fn has_only_words_and_spaces(text: Str, start: Size, end: Size) -> Bool {
  every at in start..end {
    if chars.at(text, at) is some(c) { c.is_space() or is_part_of_word(text, at) }
  }
}

// Whether each letter and digit before `end` is in one of the words.
pub spec fn covers_letters(found: [Word], text: Str, end: Size) -> Bool {
  every at in 0..end {
    if chars.at(text, at) is some(c) and chars.starts_word(c) {
      any word in found { word.start <= at < word.end }
    }
  }
}

// Whether the text is a single word, with nothing around it.
pub fn is_word(text: Str) -> Bool {
  chars.at(text, 0) is some(c) and chars.starts_word(c) and word_end(text, 0) == text.size
}

// Two spellings are the same word if they have the same key. It ignores case, how an accent was
// typed, which apostrophe was, and break hints.
pub fn key(word: Str) -> Text {
  claim word.is_empty() or not result.is_empty()
  claim never panics
  claim terminates

  // Most words only need lowering. The backtick is the one ASCII character that needs more, since
  // it's read as an apostrophe.
  if word.bytes.is_ascii() and not word.has('`') { return word.lower_ascii() }

  var plain = ""
  for c in word.chars {
    if chars.is_break_hint(c) { continue }
    plain.push_char(if chars.is_apostrophe(c) { '\'' } else { c })
  }

  // Unicode folds the Turkish İ to an i with a second dot.
  folded = unicode.name_key(plain).replace("i\u{307}", "i")

  // No word folds to nothing today. If one ever did, the search would go round it forever.
  if folded.is_empty() { word } else { folded }
}

// Two words differ only in their accents if this is the same for their keys. It leaves other
// combining marks, such as Hindi's vowels, and letters that don't decompose, such as ø.
pub fn without_accents(key: Str) -> Text {
  claim never panics
  claim terminates

  if key.bytes.is_ascii() { return key }
  parts = unicode.nfd(key).char_list()
  unicode.nfc(Text.from_chars(parts.filter(c => c is not '\u{300}'..='\u{36f}')))
}

// Whether a character is one that people misspell, unlike a digit or the dot in "node.js".
pub fn is_spelled(c: Char) -> Bool {
  unicode.is_letter(c) or chars.is_combining_mark(c) or chars.is_join_control(c) or c == '\''
}

// Returns the end of the word that has been read up to `from`.
pub fn word_end(text: Str, from: Size) -> Size {
  proved require text.is_boundary(from)
  claim result >= from and text.is_boundary(result) and not is_part_of_word(text, result)
  claim every at in from..result { not text.is_boundary(at) or is_part_of_word(text, at) }

  var end = from
  while step_in_word(text, end) is some(next) { end = next }
  end
}

// Returns the end of the next character after any break hints, if a word that has reached `from`
// takes it in.
fn step_in_word(text: Str, from: Size) -> Size? {
  claim (result is not none) == is_part_of_word(text, from)
  claim if result is some(next) {
    next > from
      and text.is_boundary(next)
      and every at in from..next { not text.is_boundary(at) or is_part_of_word(text, at) }
  }

  start = chars.skip_break_hints(text, from)
  c = try chars.at(text, start)
  next = start + c.utf8_size()
  if chars.starts_word(c) or chars.is_combining_mark(c) { return next }
  if not chars.is_connector(c) { return none }
  after = try chars.at(text, chars.skip_break_hints(text, next))
  if chars.starts_word(after) { next } else { none }
}

pub proof fn run_has_only_words_and_spaces(text: Str, found: [Word], first: Int, last: Int) {
  require are_found_in(found, text), 0 <= first <= last < found.size
  require every i in first + 1..=last { found[i].follows_space }
  claim has_only_words_and_spaces(text, found[first].start, found[last].end)
  decreases last - first

  if first < last { run_has_only_words_and_spaces(text, found, first, last - 1) }
}

pub proof fn words_have_no_mark(text: Str, start: Size, end: Size) {
  require has_only_words_and_spaces(text, start, end)
  claim not quotes.has_mark(text, start, end)
}
