// Says whether a query ends with an open word, which is one that its user may still be typing.

import ./chars
import ./model { Beginning, Model }
import ./options { Options }
import ./words { Word }

pub type Ending =
  | closed                  // There's no open word.
  | on_its_way(Beginning?)  // It begins these vocabulary words, or else only protected ones.
  | mistyped                // It begins no word that's known.

pub fn ending_of(query: Str, typed: [Word], model: Model, options: Options) -> Ending {
  proved require words.are_found_in(typed, query)
  claim (result is :on_its_way(_)) == is_on_its_way(query, typed, model, options)
  claim if result is :on_its_way(begun) { model.is_begun_by(open_key(query, typed), begun) }
  claim (result is :mistyped)
    == (options.is_typing
      and typed.last()?.end == query.size
      and not is_on_its_way(query, typed, model, options))
  claim never panics
  claim terminates

  if not options.is_typing { return :closed }
  last = typed.last() else return :closed
  if not may_go_on(query, last.end) { return :closed }

  // This takes in the apostrophe of "doesn'", which isn't part of the word until a letter follows.
  key = words.key(query[last.start..])
  beginning = model.beginning(key)
  if beginning is not none or options.protected.has_beginning(key) { return :on_its_way(beginning) }
  if last.end == query.size { :mistyped } else { :closed }
}

// Returns the vocabulary words that the last word stands for if it's kept.
pub fn Ending.beginning(self) -> Beginning? {
  :on_its_way(beginning) = self else return none
  beginning
}

// Whether a word that ends here is followed by at most one character that can stand inside it, not
// counting break hints.
fn may_go_on(query: Str, end: Size) -> Bool {
  at = chars.skip_break_hints(query, end)
  c = chars.at(query, at) else return true
  chars.is_connector(c) and chars.skip_break_hints(query, at + c.utf8_size()) == query.size
}

// Whether the user is typing a last word that could still become a known one.
pub spec fn is_on_its_way(query: Str, typed: [Word], model: Model, options: Options) -> Bool {
  last = typed.last() else return false
  key = open_key(query, typed)
  next = chars.skip_break_hints(query, last.end)
  options.is_typing
    and (next == query.size
      or chars.at(query, next) is some(c)
        and chars.is_connector(c)
        and chars.skip_break_hints(query, next + c.utf8_size()) == query.size)
    and ((any entry in model.entries { entry.key.starts_with(key) })
      or options.protected.has_beginning(key))
}

// The key of the last word, with whatever follows it.
spec fn open_key(query: Str, typed: [Word]) -> Text {
  words.key(query.slice(typed.last()?.start else 0, query.size) else "")
}
