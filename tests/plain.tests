// A slow, plain corrector to test the package against. It follows README.md's rules by trying every
// way to read a query, and calls nothing of the package's. It only knows lower-case ASCII, in
// which q and x stand for an a with one accent and with two.

pub data Content { words: Map<Text, Int>, pairs: Map<(Text, Text), Int> }
pub data Prices { edit: Int, vowels: Int, split: Int, join: Int, unknown_letter: Int }

// `can_join` says that only whitespace separates it from the word before, `follows_hyphen` that
// only a hyphen does, and `is_open` that the user is still typing it.
pub data Typed {
  text: Text,
  is_fixed: Bool,
  can_join: Bool,
  follows_hyphen: Bool,
  is_open: Bool = false,
}

// One letter of the query, which is at `offset` in typed word number `word`.
data Letter { byte: u8, word: Int, offset: Int }

// Returns the words, with both fixed wherever a hyphen links two into a vocabulary word.
pub fn with_links_fixed(typed: [Typed], content: Content) -> List<Typed> {
  var fixed = copy typed
  for i in 1..typed.size {
    both = typed[i - 1].text + typed[i].text
    is_begun = typed[i].is_open and content.words.any((known, _) => known.starts_with(both))
    if typed[i].follows_hyphen and (content.words.has(both) or is_begun) {
      fixed[i - 1].is_fixed = true
      fixed[i].is_fixed = true
    }
  }

  fixed
}

// Returns how much each phrase gains over the query, by its cheapest reading.
pub fn gains(
  content: Content,
  prices: Prices,
  typed: [Typed],
  protected: Str,
) -> Map<List<Text>, Int> {
  var letters = List<Letter>()
  for word, each in typed {
    for offset, byte in each.text.bytes { letters.push(Letter { byte, word, offset }) }
  }

  // Item n has the ways to read the first n letters, each with the least that its edits cost.
  var readings = List.filled(letters.size + 1, Map<List<Text>, Int>())
  readings[0][List<Text>()] = 0
  for to in 1..=letters.size {
    var here = Map<List<Text>, Int>()
    for from in 0..to {
      next = letters.get(to)?.byte
      for (word, price) in words_for(content, prices, typed, protected, letters[from..to], next) {
        for phrase, so_far in readings[from] {
          edit least = here.get_or_insert(phrase + [word], so_far + price)
          least = min(least, so_far + price)
        }
      }
    }

    readings[to] = here
  }

  last = typed[typed.size - 1]
  original = phrase_cost(content, prices, typed.map(each => each.text), last)
  Map.of_pairs(readings[letters.size].map((phrase, edits) => {
    (phrase, original - phrase_cost(content, prices, phrase, last) - edits)
  }))
}

// Returns each word that a stretch of letters may be read as, with its price.
fn words_for(
  content: Content,
  prices: Prices,
  typed: [Typed],
  protected: Str,
  stretch: [Letter],
  next: u8?,
) -> List<(Text, Int)> {
  first = stretch[0]
  last = stretch[stretch.size - 1]
  bytes = stretch.map(letter => letter.byte)
  touched = typed[first.word..last.word + 1]
  is_split = last.offset + 1 < typed[last.word].text.size
  is_whole = first.offset == 0 and touched.size == 1 and not is_split
  var found = List<(Text, Int)>()
  if is_whole { found.push((touched[0].text, 0)) }

  if touched.any(each => each.is_fixed) or touched[1..].any(each => not each.can_join) {
    return found
  }

  if is_split and last.byte.is_digit() and next is some(byte) and byte.is_digit() { return found }
  for i in 1..stretch.size {
    if stretch[i].offset == 0 and bytes[i - 1].is_digit() and bytes[i].is_digit() { return found }
  }

  on_its_way = is_on_its_way(typed[last.word], content, protected)
  if on_its_way and (touched.size == 1 or is_split) { return found }

  spaces = (touched.size - 1) * prices.join + (if is_split { prices.split } else { 0 })
  may_edit = touched.all(each => each.text.size > 1)
    and bytes.all(byte => byte.is_letter())
    and bytes != protected.bytes
    and not on_its_way
  for word, _ in content.words {
    allowed = if may_edit and word.bytes.all(byte => byte.is_letter()) {
      edit_limit(is_whole, bytes.size)
    } else {
      0
    }

    if may_edit and is_whole and without_accents(bytes) == without_accents(word.bytes) {
      found.push((word, prices.edit))
    }

    for edits in 0..=allowed {
      if not is_within(bytes, word.bytes, edits) { continue }
      found.push((word, spaces + edits * prices.edit))
      if without_vowels(bytes) == without_vowels(word.bytes) {
        found.push((word, spaces + prices.vowels))
      }
    }

    if may_edit
        and typed[last.word].is_open
        and not is_split
        and word.bytes.all(byte => byte.is_letter()) {
      for price in completion_prices(bytes, word, prices) { found.push((word, spaces + price)) }
    }
  }

  found
}

// Returns the price of each way that a last piece may stand for a word that it doesn't finish.
fn completion_prices(piece: [u8], word: Str, prices: Prices) -> List<Int> {
  var found = List<Int>()
  for size in 0..=word.size {
    beginning = word.bytes[..size]
    if piece.size >= 2 and piece == beginning { found.push(0) }
    if piece.size >= 4 and is_within(piece, beginning, 1) {
      found.push(prices.edit)
      if without_vowels(piece) == without_vowels(beginning) { found.push(prices.vowels) }
    }
  }

  found
}

pub fn is_on_its_way(word: Typed, content: Content, protected: Str) -> Bool {
  word.is_open
    and (protected.starts_with(word.text)
      or content.words.any((known, _) => known.starts_with(word.text)))
}

table edit_limit(is_whole: Bool, size: Int) -> Int {
  true  | 0..=1 => 0
  true  | 2..=4 => 1
  true  | _     => 2
  false | 0..=3 => 0
  false | _     => 1
}

fn without_vowels(word: [u8]) -> List<u8> {
  word.map(byte => if "aeiou".has(byte) { '*' } else { byte })
}

fn without_accents(word: [u8]) -> List<u8> {
  word.map(byte => if byte is 'q' | 'x' { 'a' } else { byte })
}

fn is_within(a: [u8], b: [u8], edits: Int) -> Bool {
  if a.is_empty() or b.is_empty() { return a.size + b.size <= edits }
  if a[0] == b[0] and is_within(a[1..], b[1..], edits) { return true }
  if edits == 0 { return false }
  is_swap = a.size > 1 and b.size > 1 and a[0] == b[1] and a[1] == b[0]
  (is_swap and is_within(a[2..], b[2..], edits - 1))
    or is_within(a[1..], b[1..], edits - 1)
    or is_within(a[1..], b, edits - 1)
    or is_within(a, b[1..], edits - 1)
}

fn phrase_cost(content: Content, prices: Prices, phrase: [Text], last: Typed) -> Int {
  var cost = 0
  for i, word in phrase {
    previous = if i == 0 { "" } else { phrase[i - 1] }
    if last.is_open and i == phrase.size - 1 and word == last.text {
      begun = content.words.keys().filter(known => known.starts_with(word))
      if begun.map(known => word_cost(content, previous, known)).min() is some(least) {
        return cost + least
      }
    }

    cost += word_cost(content, previous, word)
    if content.words.has(word) { continue }
    for place in 1..=word.size {
      cost += prices.unknown_letter * (if place > 12 { 2 } else { 1 })
    }
  }

  cost
}

fn word_cost(content: Content, previous: Str, word: Str) -> Int {
  total = F64(content.words.values().sum() + 1)
  count = F64(content.words.get(word) else 1)
  previous_count = content.words.get(previous) else return points(count / total)
  var followers = Map<Text, Int>()
  for (first, second), times in content.pairs {
    if first == previous and content.words.has(second) { followers[second] = times }
  }

  paired = followers.values().sum()
  spare = F64(followers.size + max(previous_count - paired, 0))
  unseen = points(spare / (F64(paired) + spare)) + points(count / total)
  times = followers.get(word) else return unseen
  min(unseen, points((F64(times) + spare * count / total) / (F64(paired) + spare)))
}

fn points(chance: F64) -> Int {
  (-100.0 * chance.log2()).round().to_int() else panic("not finite")
}
