// Says which letters may be read as other letters, and what that costs.

import ./layout { Layout, WordRange }
import ./options { Costs, Options }
import ./prices
import ./trie { Edits, Stem }
import ./words

// The shortest stretches that may take edits. A short one is near so many words that a correction
// would be a guess, and all the more so when its ends are a guess too.
const min_size_for_one_edit = 2
const min_size_for_two_edits = 5
pub const min_piece_size_for_an_edit = 4
pub const min_size_to_complete = 2

// Whether these letters, which come from this range of typed words, may be read as other letters.
pub fn may_respell(
  layout: Layout,
  letters: [Char],
  range: WordRange,
  is_whole_word: Bool,
  options: Options,
) -> Bool {
  proved require range.last + 1 < layout.starts.size
  claim if result { is_whole_word or not options.protected.has_piece(letters) }
  claim never panics

  // Otherwise a join and an edit could drop the "b" from "plan b".
  for index in range.first..=range.last {
    if layout.word_size(index) == 1 { return false }
  }

  is_whole_word or not options.protected.has_piece(letters)
}

pub fn allowed_edits(size: Int, is_whole_word: Bool) -> Edits {
  if not is_whole_word { return Int(size >= min_piece_size_for_an_edit) }
  Int(size >= min_size_for_one_edit) + Int(size >= min_size_for_two_edits)
}

// Returns none if either has a digit or a symbol, since those have to match exactly.
pub fn respelling_cost(letters: [Char], key: Str, edits: Edits, costs: Costs) -> Int? {
  proved require edits == prices.distance(key.chars.remaining(), letters)
  claim if result is some(cost) {
    cost == prices.respelling(letters, key.chars.remaining(), costs)
  }

  if not letters.all(words.is_spelled) or not key.chars.all(words.is_spelled) { return none }
  by_edits = edits * costs.edit
  if differ_only_in_vowels(letters, key) { min(by_edits, costs.vowels) } else { by_edits }
}

// The same, for the beginning that a stem's words share. The key is that of any one of them.
pub fn stem_cost(letters: [Char], key: Str, stem: Stem, costs: Costs) -> Int? {
  proved require stem.size <= key.chars.remaining().size
    and stem.edits == prices.distance(key.chars.remaining()[..stem.size], letters)
  claim if result is some(cost) {
    cost == prices.respelling(letters, key.chars.remaining()[..stem.size], costs)
      and 0 <= cost <= 2 * costs.edit
  }

  claim never panics

  beginning = Text.from_chars(key.char_list()[..stem.size])
  prove beginning.chars.remaining() == key.chars.remaining()[..stem.size]
  respelling_cost(letters, beginning, stem.edits, costs)
}

// Words such as "peace" and "piece" often sound alike, so they're easily mistaken for each other.
fn differ_only_in_vowels(letters: [Char], key: Str) -> Bool {
  claim result == prices.only_vowels_differ(letters, key.chars.remaining())

  var rest = key.chars
  for i, letter in letters {
    invariant i <= key.chars.remaining().size and rest.remaining() == key.chars.remaining()[i..]
    invariant prices.only_vowels_differ(letters[..i], key.chars.remaining()[..i])

    other = rest.next() else return false
    if letter != other and not (is_vowel(letter) and is_vowel(other)) { return false }
  }

  rest.next() is none
}

fn is_vowel(c: Char) -> Bool { c is 'a' | 'e' | 'i' | 'o' | 'u' }
