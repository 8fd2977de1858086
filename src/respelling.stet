// Says which letters may be read as other letters, and what that costs.

import ./layout { Layout, Piece }
import ./options { Costs }
import ./prices
import ./protected { Protected }
import ./trie { Edits }
import ./words

// The shortest stretches that may take edits. A short one is near so many words that a correction
// would be a guess, and all the more so when its ends are a guess too.
const min_size_for_one_edit = 2
const min_size_for_two_edits = 5
const min_piece_size_for_an_edit = 4

// Whether the piece may be read as other letters, by edits, accents or a completion.
pub fn may_respell(piece: Piece, layout: Layout, protected: Protected) -> Bool {
  proved require layout.has_piece(piece)
  claim if result {
    layout.is_whole_word(piece) or not protected.has_piece(layout.letters[piece.from..piece.to])
  }

  claim never panics

  // Otherwise a join and an edit could drop the "b" from "plan b".
  for index in piece.words.first..=piece.words.last {
    if layout.word_size(index) == 1 { return false }
  }

  // A digit or a symbol has to match exactly. A whole word that's protected gets no new edges.
  letters = layout.letters[piece.from..piece.to]
  letters.all(words.is_spelled)
    and (layout.is_whole_word(piece) or not protected.has_piece(letters))
}

// Whether a respelling may result in this word. It never brings in a digit or a symbol.
pub fn may_result_in(key: Str) -> Bool {
  // One keystroke can ask this of tens of thousands of words, and ASCII letters are quick to test.
  key.bytes.all(byte => byte.is_letter()) or key.chars.all(words.is_spelled)
}

pub fn allowed_edits(size: Int, is_whole_word: Bool) -> Edits {
  if not is_whole_word { return Int(size >= min_piece_size_for_an_edit) }
  Int(size >= min_size_for_one_edit) + Int(size >= min_size_for_two_edits)
}

pub fn respelling_cost(letters: [Char], key: Str, edits: Edits, costs: Costs) -> Int {
  proved require edits == prices.distance(key.chars.remaining(), letters)
  claim result == prices.respelling(letters, key.chars.remaining(), costs)
  claim 0 <= result <= 2 * costs.edit
  claim never panics

  by_edits = edits * costs.edit
  if differ_only_in_vowels(letters, key) { min(by_edits, costs.vowels) } else { by_edits }
}

// Words such as "peace" and "piece" often sound alike, so they're easily mistaken for each other.
fn differ_only_in_vowels(letters: [Char], key: Str) -> Bool {
  claim result == prices.only_vowels_differ(letters, key.chars.remaining())

  var rest = key.chars
  for i, letter in letters {
    invariant i <= key.chars.remaining().size and rest.remaining() == key.chars.remaining()[i..]
    invariant prices.only_vowels_differ(letters[..i], key.chars.remaining()[..i])

    other = rest.next() else return false
    if letter != other and not (is_vowel(letter) and is_vowel(other)) { return false }
  }

  rest.next() is none
}

fn is_vowel(c: Char) -> Bool { c is 'a' | 'e' | 'i' | 'o' | 'u' }
