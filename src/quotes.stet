// Follows the quotation marks in a text. Where they can be read in two ways, it keeps the quote
// open, since a missed correction does less harm than a change to what someone quoted.

import unicode
import ./chars
import ./words

// The outermost quote that's open. `depth` counts it, and those of its kind that are open inside
// it.
pub data Quote { mark: Char, depth: Size }

// Returns the quote that's open after c, which is the character at this offset.
pub fn after(open: Quote?, c: Char, text: Str, at: Size) -> Quote? {
  proved require chars.at(text, at) == c
  proved require agrees(open, nesting_at(text, at))
  claim agrees(result, nesting_at(text, at + 1))
  claim never panics

  proof tables_match_pairs(open?.mark else c, c)
  if is_abbreviation_mark(text, at) { return open }
  can_open = usual_closing(c) is not none
  if open is none and is_inch_mark(c, text, at) { return none }
  quote = open else return if can_open { Quote { mark: c, depth: 1 } } else { none }
  if closes(quote.mark, c) and not (can_open and leads_word(text, at)) {
    if quote.depth > 1 { Quote { ..quote, depth: quote.depth - 1 } } else { none }
  } else if usual_closing(c) == usual_closing(quote.mark) {
    Quote { ..quote, depth: quote.depth + 1 }
  } else {
    quote
  }
}

// Whether this offset has the " that Hebrew puts before the last letter of an abbreviation. With a
// longer word after it, it may be a real quote that follows a prefix.
pub fn is_abbreviation_mark(text: Str, at: Size) -> Bool {
  claim result == abbreviates(text, at)
  claim never panics
  claim terminates

  if chars.at(text, at) != '"' { return false }
  before = chars.before(text, at) else return false
  letter = chars.at(text, at + 1) else return false
  end = at + 1 + letter.utf8_size()
  is_hebrew_letter(before) and is_hebrew_letter(letter) and words.word_end(text, end) == end
}

fn is_hebrew_letter(c: Char) -> Bool { c is '\u{5d0}'..='\u{5ea}' }

// Whether the mark at this offset is attached to a word after it, as in "cake or "$5, and has none
// right before. If such a mark could close a quote, then one stray mark would turn each later quote
// inside out.
fn leads_word(text: Str, at: Size) -> Bool {
  proved require chars.at(text, at) is some(mark) and is_opening(mark)
  claim result == plainly_opens(text, at)

  if chars.before(text, at) is some(last)
      and (chars.starts_word(last) or chars.is_combining_mark(last)) {
    return false
  }

  touches_next_word(text, at)
}

// Whether c, which is at this offset and outside any quote, is the mark in a size such as 27".
fn is_inch_mark(c: Char, text: Str, at: Size) -> Bool {
  proved require chars.at(text, at) == c
  claim result == reads_as_inches(text, at)

  c is '"' | '”'
    and chars.before(text, at) is some(last)
    and unicode.is_digit(last)
    and not touches_next_word(text, at)
}

// Whether a word follows the mark at this offset, directly or through punctuation. If there's
// another opening mark on the way, the word is attached to that one instead.
fn touches_next_word(text: Str, at: Size) -> Bool {
  proved require at < text.size
  claim result == any start in at + 1..text.size { is_attached(text, at + 1, start) }

  for next in at + 1..text.size {
    invariant every earlier in at + 1..next {
      if chars.at(text, earlier) is some(c) {
        not chars.starts_word(c) and not c.is_space() and not is_opening(c)
      }
    }

    c = chars.at(text, next) else continue
    if chars.starts_word(c) { return true }
    if c.is_space() or usual_closing(c) is not none { return false }
  }

  false
}

// Marks are of one kind if this is the same for them. It's none for all that can't open a quote.
table usual_closing(opening: Char) -> Char? {
  '"'                                    => '"'
  '\u{ff02}'                             => '\u{ff02}'
  '“' or '”' or '„' or '\u{201f}' or '⹂' => '”'
  '«' or '»'                             => '»'
  '‹' or '›'                             => '›'
  '「'                                   => '」'
  '『'                                   => '』'
  '｢'                                    => '｣'
  '﹁'                                   => '﹂'
  '﹃'                                   => '﹄'
  '\u{301d}'                             => '\u{301e}'
  else                                   => none
}

table closes(opening: Char, c: Char) -> Bool {
  '„' or '\u{201f}' or '⹂' | '“'        => true
  '»'                      | '«'        => true
  '›'                      | '‹'        => true
  '\u{301d}'               | '\u{301f}' => true
  _                        | _          => usual_closing(opening) == c
}

// The rule, as the claims describe it. It has its own list of marks, so that a slip in the tables
// above can't change it too.

// Whether the byte at this offset is inside a quote.
pub spec fn is_quoted(text: Str, at: Size) -> Bool { nesting_at(text, at).depth > 0 }

// `mark` opened the outermost quote, and means nothing if the depth is 0.
pub spec data Nesting { mark: Char, depth: Int }

pub spec fn nesting_at(text: Str, at: Size) -> Nesting {
  claim 0 <= result.depth <= at
  claim result.depth == 0 or is_opening(result.mark)

  if at == 0 { return Nesting { mark: ' ', depth: 0 } }
  outer = nesting_at(text, at - 1)
  c = chars.at(text, at - 1) else return outer
  if abbreviates(text, at - 1) { return outer }
  if outer.depth == 0 {
    opens = is_opening(c) and not reads_as_inches(text, at - 1)
    return if opens { Nesting { mark: c, depth: 1 } } else { outer }
  }

  if is_pair(outer.mark, c) and not plainly_opens(text, at - 1) {
    return Nesting { ..outer, depth: outer.depth - 1 }
  }

  if are_one_kind(outer.mark, c) { Nesting { ..outer, depth: outer.depth + 1 } } else { outer }
}

pub spec fn agrees(open: Quote?, nesting: Nesting) -> Bool {
  quote = open else return nesting.depth == 0
  quote.mark == nesting.mark and quote.depth == nesting.depth > 0
}

// Whether there's an opening mark here that's attached to a word after it, and has none right
// before.
pub spec fn plainly_opens(text: Str, at: Size) -> Bool {
  chars.at(text, at) is some(c)
    and is_opening(c)
    and (any start in at + 1..text.size { is_attached(text, at + 1, start) })
    and not (chars.before(text, at) is some(last)
      and (chars.starts_word(last) or chars.is_combining_mark(last)))
}

// Whether there's an inch mark here, so long as no quote is open.
pub spec fn reads_as_inches(text: Str, at: Size) -> Bool {
  chars.at(text, at) is some('"' | '”')
    and chars.before(text, at) is some(last)
    and unicode.is_digit(last)
    and not (any start in at + 1..text.size { is_attached(text, at + 1, start) })
}

// Whether there's a " here that has a Hebrew letter before it, and a word of just one after it.
// Each of those letters takes two bytes.
pub spec fn abbreviates(text: Str, at: Size) -> Bool {
  chars.at(text, at) == '"'
    and chars.before(text, at) is some('\u{5d0}'..='\u{5ea}')
    and chars.at(text, at + 1) is some('\u{5d0}'..='\u{5ea}')
    and not words.is_part_of_word(text, at + 3)
}

// Whether there's a letter or a digit at `start`, with no space or opening mark on the way to it.
spec fn is_attached(text: Str, from: Int, start: Int) -> Bool {
  chars.at(text, start) is some(first) and chars.starts_word(first) and every at in from..start {
    if chars.at(text, at) is some(c) { not c.is_space() and not is_opening(c) }
  }
}

// Whether there's a mark that opens or closes quotes anywhere from start to end.
pub spec fn has_mark(text: Str, start: Size, end: Size) -> Bool {
  any at in start..end { is_mark_at(text, at) }
}

spec fn is_mark_at(text: Str, at: Size) -> Bool {
  chars.at(text, at) is some(c) and is_mark(c) and not abbreviates(text, at)
}

pub spec fn is_mark(c: Char) -> Bool {
  is_opening(c) or c is '」' | '』' | '｣' | '﹂' | '﹄' | '\u{301e}' | '\u{301f}'
}

spec fn is_opening(c: Char) -> Bool {
  c is '"' | '\u{ff02}' | '“' | '”' | '„' | '\u{201f}' | '⹂' | '«' | '»' | '‹' | '›'
    or c is '「' | '『' | '｢' | '﹁' | '﹃' | '\u{301d}'
}

spec fn are_one_kind(a: Char, b: Char) -> Bool {
  any closing: Char { is_pair(a, closing) and is_pair(b, closing) }
}

spec fn is_pair(opening: Char, closing: Char) -> Bool {
  match opening {
    '"' | '\u{ff02}' => closing == opening
    '“' | '”' => closing == '”'
    '„' | '\u{201f}' | '⹂' => closing is '“' | '”'
    '«' => closing == '»'
    '»' => closing is '«' | '»'
    '‹' => closing == '›'
    '›' => closing is '‹' | '›'
    '「' => closing == '」'
    '『' => closing == '』'
    '｢' => closing == '｣'
    '﹁' => closing == '﹂'
    '﹃' => closing == '﹄'
    '\u{301d}' => closing is '\u{301e}' | '\u{301f}'
    else => false
  }
}

proof fn tables_match_pairs(opening: Char, c: Char) {
  claim (usual_closing(c) is not none) == is_opening(c)
  claim closes(opening, c) == is_pair(opening, c)
  claim if is_opening(opening) {
    (usual_closing(c) == usual_closing(opening)) == are_one_kind(opening, c)
  }

  prove if usual_closing(c) is some(closing) { is_pair(c, closing) }
}

// Only a mark opens or closes a quote.
pub proof fn only_marks_count(text: Str, start: Size, end: Size) {
  require start <= end, not has_mark(text, start, end)
  claim nesting_at(text, end) == nesting_at(text, start)

  if start < end { only_marks_count(text, start, end - 1) }
}

// Whatever stray marks came earlier, one that plainly opens a quote protects all up to the next.
pub proof fn plain_opening_quotes(text: Str, opening: Size, at: Size) {
  require opening < at, plainly_opens(text, opening), not has_mark(text, opening + 1, at)
  claim is_quoted(text, at)
}

// Whether no quote is open at start, and each mark from there to end is an inch mark.
pub spec fn has_only_inch_marks(text: Str, start: Size, end: Size) -> Bool {
  not is_quoted(text, start) and every at in start..end {
    if is_mark_at(text, at) { reads_as_inches(text, at) }
  }
}

// Inch marks never stop the words after them from being corrected.
pub proof fn inch_marks_quote_nothing(text: Str, start: Size, end: Size) {
  require start <= end, has_only_inch_marks(text, start, end)
  claim not is_quoted(text, end)

  if start < end { inch_marks_quote_nothing(text, start, end - 1) }
}

// However many inch marks come first, a quote protects all up to its next mark, even if it has
// spaces inside.
pub proof fn quote_survives_inch_marks(text: Str, start: Size, opening: Size, at: Size) {
  require start <= opening < at, has_only_inch_marks(text, start, opening)
  require chars.at(text, opening) is some(c) and is_opening(c), not reads_as_inches(text, opening)
  require not abbreviates(text, opening), not has_mark(text, opening + 1, at)
  claim is_quoted(text, at)

  inch_marks_quote_nothing(text, start, opening)
}
