// Collects a service's counts of words and of adjacent pairs.

import ./words

// `spellings` has each word as it was supplied, and `pairs` has keys. The totals are i128s so that
// adding Ints to them can't overflow in practice.
pub type Counts {
  pub readonly spellings: Map<Text, i128> = Map(),
  pub readonly pairs: Map<(Text, Text), i128> = Map(),
}

pub type CountError = not_one_word(Text) | negative_count(Int)

pub CountError is Shown {
  fn text(self) -> Text {
    match self {
      :not_one_word(text) => "\"{text}\" isn't a single word"
      :negative_count(count) => "the count {count} is negative"
    }
  }
}

pub fn Counts.new() -> Counts {
  claim result.spellings.is_empty() and result.pairs.is_empty()

  Counts {}
}

// Adds to a word's count. A word is in the vocabulary once its count is above 0.
pub fn Counts.add_word(edit self, word: Str, count: Int) fails CountError {
  claim every spelling, _ in @spellings { (old @spellings).has(spelling) or spelling == word }
  claim succeeds == (words.is_word(word) and count >= 0)
  claim (@spellings.get(word) else 0)
    == ((old @spellings).get(word) else 0) + (if succeeds { count } else { 0 })
  claim @spellings.has(word) == ((old @spellings).has(word) or succeeds and count > 0)

  check_word(word)
  check_count(count)
  if count > 0 { @spellings.get_or_insert(word, 0) += count }
}

// Adds to the number of times that `second` came right after `first`. This doesn't count the words
// themselves, and a pair has no effect unless both are in the vocabulary.
pub fn Counts.add_pair(edit self, first: Str, second: Str, count: Int) fails CountError {
  claim identical(@spellings, old @spellings)

  check_word(first)
  check_word(second)
  check_count(count)
  if count > 0 {
    @pairs.get_or_insert((words.key(first), words.key(second)), 0) += count
  }
}

// Counts each word and each adjacent pair in a piece of content, such as a title or a sentence.
pub fn Counts.add_text(edit self, text: Str) {
  claim every spelling, _ in @spellings {
    (old @spellings).has(spelling)
      or any word in words.scan(text) { spelling == text[word.start..word.end] }
  }

  found = words.scan(text)
  for word in found { @spellings.get_or_insert(text[word.start..word.end], 0) += 1 }
  for i in 1..found.size {
    @pairs.get_or_insert((found[i - 1].key, found[i].key), 0) += 1
  }
}

// Anything else could never match a query's word, and suggesting it could add a quote or an
// operator to the query.
fn check_word(text: Str) {
  if not words.is_word(text) { fail CountError.not_one_word(text) }
}

fn check_count(count: Int) {
  if count < 0 { fail CountError.negative_count(count) }
}
