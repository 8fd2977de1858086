// Follows the quotation marks in a text. Where they can be read in two ways, it keeps the quote
// open, since a missed correction does less harm than a change to what someone quoted.

import ./chars

// The outermost quote that's open. `depth` counts it, and those of its kind that are open inside
// it.
pub data Quote { mark: Char, depth: Size }

// Returns the quote that's open after c, which is the character at this offset.
pub fn after(open: Quote?, c: Char, text: Str, at: Size) -> Quote? {
  can_open = usual_closing(c) is not none
  quote = open else return if can_open { Quote { mark: c, depth: 1 } } else { none }
  if closes(quote.mark, c) and not (can_open and leads_word(c, text, at)) {
    if quote.depth > 1 { Quote { ..quote, depth: quote.depth - 1 } } else { none }
  } else if usual_closing(c) == usual_closing(quote.mark) {
    Quote { ..quote, depth: quote.depth + 1 }
  } else {
    quote
  }
}

// Whether c has a word right after it, and none right before. If such a mark could close a quote,
// then one stray mark would turn each later quote inside out.
fn leads_word(c: Char, text: Str, at: Size) -> Bool {
  if chars.before(text, at) is some(last) and (chars.starts_word(last) or chars.is_accent(last)) {
    return false
  }

  chars.at(text, at + c.utf8_size()) is some(next) and chars.starts_word(next)
}

// Marks are of one kind if this is the same for them. It's none for all that can't open a quote.
table usual_closing(opening: Char) -> Char? {
  '"'                                    => '"'
  '\u{ff02}'                             => '\u{ff02}'
  '“' or '”' or '„' or '\u{201f}' or '⹂' => '”'
  '«' or '»'                             => '»'
  '‹' or '›'                             => '›'
  '「'                                   => '」'
  '『'                                   => '』'
  '｢'                                    => '｣'
  '﹁'                                   => '﹂'
  '﹃'                                   => '﹄'
  '\u{301d}'                             => '\u{301e}'
  else                                   => none
}

table closes(opening: Char, c: Char) -> Bool {
  '„' or '\u{201f}' or '⹂' | '“'        => true
  '»'                      | '«'        => true
  '›'                      | '‹'        => true
  '\u{301d}'               | '\u{301f}' => true
  _                        | _          => usual_closing(opening) == c
}
