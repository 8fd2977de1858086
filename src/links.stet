// Finds the words that a mark links into one, such as the two in "t-shirt" or in a Hebrew
// abbreviation. They're kept as typed, since neither is meant as a word on its own.

import ./chars
import ./model { Model }
import ./quotes
import ./typing { Ending }
import ./words { Word }

// Whether a mark links the word at this index to the next.
pub fn has_link(query: Str, typed: [Word], index: Int, ending: Ending, model: Model) -> Bool {
  proved require words.are_found_in(typed, query)
  claim result == links_to_next(query, typed, index, ending, model)
  claim never panics
  claim terminates

  first = typed.get(index) else return false
  second = typed.get(index + 1) else return false
  mark = chars.at(query, first.end) else return false
  if first.end + mark.utf8_size() != second.start { return false }
  if not is_hyphen(mark) { return quotes.is_abbreviation_mark(query, first.end) }
  if model.id_of(joined_key(query, first, second, second.end)) is not none { return true }

  // An open word runs to the end of the query, as the one in "doesn'" does.
  is_open = index + 2 == typed.size and ending is not :closed
  is_open and model.beginning(joined_key(query, first, second, query.size)) is not none
}

fn is_hyphen(c: Char) -> Bool { c is '-' | '\u{2010}' | '\u{2011}' }

// Returns the key of the first word with all from the second to `end` written right after it.
fn joined_key(query: Str, first: Word, second: Word, end: Size) -> Text {
  words.key(query[first.start..first.end] + query[second.start..end])
}

// The rule, as the claims describe it.

// Whether a mark links the word at this index to the next.
pub spec fn links_to_next(
  query: Str,
  typed: [Word],
  index: Int,
  ending: Ending,
  model: Model,
) -> Bool {
  opaque
  first = typed.get(index) else return false
  second = typed.get(index + 1) else return false
  mark = chars.at(query, first.end) else return false
  if not (first.is_in(query) and second.is_in(query)) { return false }
  is_open = index + 2 == typed.size and ending is not :closed
  if first.end + mark.utf8_size() != second.start { return false }
  quotes.abbreviates(query, first.end)
    or mark is '-' | '\u{2010}' | '\u{2011}' and any entry in model.entries {
      entry.key == joined_key(query, first, second, second.end)
        or is_open and entry.key.starts_with(joined_key(query, first, second, query.size))
    }
}
