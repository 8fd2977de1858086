// What words and edits cost by README.md, for the claims to hold the code to. None of it is built.

import ./model { Model }
import ./options { Costs }
import ./typing { Ending }
import ./words { Word }

// What a phrase costs before any edits. Each word pays for how unlikely it is after the one before,
// and one that isn't in the vocabulary also pays for its letters.
pub spec fn phrase(keys: [Text], model: Model, costs: Costs) -> Int {
  key = keys.last() else return 0
  earlier = keys[..keys.size - 1]
  previous = if earlier.last() is some(before) { model.find(before) } else { none }
  letters = if model.find(key) is none { unknown_word(utf8_chars(key).size, costs) } else { 0 }

  phrase(earlier, model, costs) + model.cost_after(previous, model.find(key)) + letters
}

// The same, for a reading of the typed words. If it keeps a last word that's on its way, that costs
// what the cheapest word that it begins would in its place.
pub spec fn reading(
  keys: [Text],
  typed: [Word],
  ending: Ending,
  model: Model,
  costs: Costs,
) -> Int {
  beginning = ending.beginning() else return phrase(keys, model, costs)
  if keys.is_empty() or keys.last() != typed.last()?.key { return phrase(keys, model, costs) }
  earlier = keys[..keys.size - 1]
  previous = if earlier.last() is some(before) { model.find(before) } else { none }

  phrase(earlier, model, costs) + model.least_cost_after(previous, beginning.first, beginning.end)
}

pub spec fn unknown_word(letter_count: Int, costs: Costs) -> Int {
  (if letter_count <= 12 { letter_count } else { 2 * letter_count - 12 }) * costs.unknown_letter
}

pub spec fn respelling(typed: [Char], meant: [Char], costs: Costs) -> Int {
  by_edits = distance(meant, typed) * costs.edit
  if only_vowels_differ(typed, meant) and costs.vowels < by_edits { costs.vowels } else { by_edits }
}

// The fewest edits that turn a into b. An edit adds, drops or replaces a letter, or swaps two
// neighbors, and no letter is edited twice.
pub spec fn distance(a: [Char], b: [Char]) -> Int {
  decreases a.size + b.size
  claim result >= a.size - b.size and result >= b.size - a.size

  if a.is_empty() or b.is_empty() { return a.size + b.size }
  m = a.size
  n = b.size
  by_adding_or_dropping = min(distance(a[..m - 1], b), distance(a, b[..n - 1])) + 1
  plain = min(by_adding_or_dropping, distance(a[..m - 1], b[..n - 1]) + Int(a[m - 1] != b[n - 1]))
  is_swap = m >= 2 and n >= 2 and a[m - 1] == b[n - 2] and a[m - 2] == b[n - 1]
  if is_swap { min(plain, distance(a[..m - 2], b[..n - 2]) + 1) } else { plain }
}

pub proof fn no_edits_means_equal(a: [Char], b: [Char]) {
  claim if distance(a, b) == 0 { a == b }

  if not a.is_empty() and not b.is_empty() {
    no_edits_means_equal(a[..a.size - 1], b[..b.size - 1])
  }
}

pub spec fn only_vowels_differ(a: [Char], b: [Char]) -> Bool {
  a.size == b.size and every i in 0..a.size { a[i] == b[i] or is_vowel(a[i]) and is_vowel(b[i]) }
}

spec fn is_vowel(c: Char) -> Bool { c is 'a' | 'e' | 'i' | 'o' | 'u' }
