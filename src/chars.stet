// Reads a text's characters by their byte offsets, and says which of them make up words.

import unicode

// Returns none unless a character starts at this offset.
pub fn at(text: Str, offset: Int) -> Char? {
  claim (result is not none) == (offset < text.size and text.is_boundary(offset))
  claim if result is some(c) {
    text.is_boundary(offset + c.utf8_size())
      and every inside in offset + 1..offset + c.utf8_size() { not text.is_boundary(inside) }
  }

  proof whole_character(text, offset)
  text.bytes.decode_char(offset)?.0
}

proof fn whole_character(text: Str, offset: Int) {
  claim if offset < text.size and text.is_boundary(offset) {
    utf8_whole(text, offset) and text.is_boundary(offset + utf8_width(text[offset]))
  }

  if offset < text.size and text.is_boundary(offset) {
    utf8_part(text, offset, text.size)
    utf8_rest(text.bytes[offset..])
  }
}

// Returns the character that ends at this offset, which has to be between characters.
pub fn before(text: Str, offset: Size) -> Char? {
  claim offset > 0 or result is none
  claim every start in 0..offset {
    if at(text, start) is some(c) and start + c.utf8_size() == offset { result == c }
  }

  at(text, offset - 1) else at(text, offset - 2) else at(text, offset - 3) else at(text, offset - 4)
}

pub fn starts_word(c: Char) -> Bool { unicode.is_letter(c) or unicode.is_digit(c) }

// This takes in the marks of every script, such as Hindi's vowels, and not just accents.
pub fn is_combining_mark(c: Char) -> Bool {
  unicode.category(c) is :nonspacing_mark | :spacing_mark | :enclosing_mark
}

// These are part of a word when they're inside it, as in "don't", "node.js" or an e-mail address.
pub fn is_connector(c: Char) -> Bool {
  is_apostrophe(c) or c is '.' | '_' | '@' or is_join_control(c)
}

// Many keyboards give an accent, an opening quote or a prime for one.
pub fn is_apostrophe(c: Char) -> Bool { c is '\'' | '’' | '´' | '‘' | '`' | '′' | '＇' }

// The zero-width non-joiner and joiner are part of how Persian and the Indic scripts spell a word.
pub fn is_join_control(c: Char) -> Bool { c is '\u{200c}' | '\u{200d}' }

// A soft hyphen and a word joiner only say where a line may break. Words are read as if they
// weren't there.
pub fn is_break_hint(c: Char) -> Bool { c is '\u{ad}' | '\u{2060}' }

// Returns the offset that follows any break hints at this one.
pub fn skip_break_hints(text: Str, from: Size) -> Size {
  claim result >= from and (result == from or text.is_boundary(from) and text.is_boundary(result))
  claim not (at(text, result) is some(c) and is_break_hint(c))
  claim every offset in from..result {
    if at(text, offset) is some(c) { is_break_hint(c) }
  }

  claim never panics
  claim terminates

  var end = from
  while at(text, end) is some(c) and is_break_hint(c) { end += c.utf8_size() }
  end
}
