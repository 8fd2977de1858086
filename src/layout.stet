// Lays a query's words end to end without their spaces, so that a split or a join is only a choice
// of where a word ends.

import unicode
import ./typing { Ending }
import ./words { Word }

// With the highest prices, a letter can cost up to most_per_letter, and so a phrase much longer
// than this could cost more than an Int holds.
pub const most_bytes = 100_000_000
pub const most_per_letter = 1 << 34

// The typed words from first to last, inclusive.
pub data WordRange { first: Size, last: Size }

// The letters between two nodes, and the typed words that they come from.
pub data Piece { from: Size, to: Size, words: WordRange }

// Typed word i is letters[starts[i]..starts[i + 1]].
pub type Layout {
  pub readonly letters: List<Char>,
  pub readonly starts: List<Size>,
  pub readonly ending: Ending,
}
  claim @starts.size > 0 and @starts[0] == 0 and @starts[@starts.size - 1] == @letters.size
  claim @letters.size <= most_bytes
  claim are_spaced(@starts)

pub fn is_too_long(typed: [Word]) -> Bool {
  claim result == (typed.sum(word => word.key.size) > most_bytes)
  claim never panics

  var bytes = 0
  for word in typed {
    bytes += word.key.size
    if bytes > most_bytes { return true }
  }

  false
}

pub fn Layout.new(typed: [Word], ending: Ending) -> Layout {
  proved require not is_too_long(typed) and every word in typed { not word.key.is_empty() }
  claim result.lays_out(typed) and result.ending == ending

  var letters = List<Char>(), starts: List<Size> = [0]
  for index, word in typed {
    invariant starts.size == index + 1 and starts[0] == 0 and starts[index] == letters.size
    invariant are_spaced(starts) and letters.size <= typed[..index].sum(each => each.key.size)
    invariant every i in 0..index {
      starts[i] <= starts[i + 1] <= letters.size
        and letters[starts[i]..starts[i + 1]] == typed[i].key.chars.remaining()
        and starts[i + 1] - starts[i] == utf8_chars(typed[i].key).size
    }

    letters.extend(word.key.char_list())
    starts.push(letters.size)
  }

  Layout { letters, starts, ending }
}

pub fn Layout.word_size(self, index: Size) -> Int { @starts[index + 1] - @starts[index] }

pub fn Layout.is_on_its_way(self, index: Size) -> Bool {
  @ending is :on_its_way(_) and index == @starts.size - 2
}

// A space is never added or removed here, since that would change a number.
pub fn Layout.is_between_digits(self, at: Size) -> Bool {
  unicode.is_digit(@letters[at - 1]) and unicode.is_digit(@letters[at])
}

pub fn Layout.is_whole_word(self, piece: Piece) -> Bool {
  proved require @has_piece(piece)

  piece.from == @starts[piece.words.first] and piece.to == @starts[piece.words.first + 1]
}

pub fn Layout.ends_inside_word(self, piece: Piece) -> Bool {
  proved require @has_piece(piece)

  piece.to < @starts[piece.words.last + 1]
}

// Whether the piece begins in the first of its words, and ends in the last.
pub spec fn Layout.has_piece(self, piece: Piece) -> Bool {
  WordRange { first, last } = piece.words
  first <= last
    and last + 1 < @starts.size
    and piece.from < piece.to <= @letters.size
    and @starts[first] <= piece.from < @starts[first + 1]
    and @starts[last] < piece.to <= @starts[last + 1]
}

// Whether each word has a letter.
spec fn are_spaced(starts: [Size]) -> Bool {
  every j in 0..starts.size {
    every i in 0..j { starts[j] - starts[i] >= j - i }
  }
}

pub spec fn Layout.lays_out(self, typed: [Word]) -> Bool {
  @starts.size == typed.size + 1 and every i, word in typed {
    @starts[i] <= @starts[i + 1] <= @letters.size
      and @letters[@starts[i]..@starts[i + 1]] == word.key.chars.remaining()
      and @starts[i + 1] - @starts[i] == utf8_chars(word.key).size
  }
}
