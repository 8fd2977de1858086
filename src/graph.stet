// Builds the graph of the ways to read a query.
//
// The query's words are laid end to end without their spaces, and each position between two letters
// is a node. An edge reads a stretch of those letters as one word. So an edge that ends inside a
// typed word splits it, one that passes the end of a typed word joins it to the next, and one whose
// word has other letters respells them. A path from the first node to the last is a whole phrase.

import unicode
import ./model { Model, WordId }
import ./options { Costs, Options }
import ./trie { Edits, Match, Trie }
import ./words { Word }

// The shortest stretches that may take edits. A short one is near so many words that a correction
// would be a guess, and all the more so when its ends are a guess too.
const min_size_for_one_edit = 2
const min_size_for_two_edits = 5
const min_piece_size_for_an_edit = 4

// Few real words are longer than this, so each further letter of an unknown one costs double.
// Otherwise a long phrase with no spaces would pass for one new word.
const long_word_size = 12

// The typed words from first to last, inclusive.
pub data WordRange { first: Size, last: Size }

pub type Reading =
  | kept(Size)                   // The typed word at this index, as it is.
  | replaced(WordId, WordRange)  // A vocabulary word, in place of letters from these typed words.

// The cost is that of the edge's edits, or of spelling out its word if that's unknown.
pub data Edge { to: Size, word: WordId?, cost: Int, reading: Reading }

// `edges` has those that leave each node, and `as_typed` is the path that changes nothing.
// `fixed` says of each typed word whether it's quoted or protected.
pub type Graph {
  pub readonly edges: List<List<Edge>>,
  pub readonly as_typed: List<Edge>,
  pub readonly fixed: List<Bool>,
}
  claim every leaving in @edges {
    every edge in leaving { edge.spares(@fixed) }
  }

// Whether the edge leaves every fixed word as it was typed.
pub spec fn Edge.spares(self, fixed: [Bool]) -> Bool {
  :replaced(_, range) = @reading else return true
  range.first <= range.last < fixed.size and every i in range.first..=range.last { not fixed[i] }
}

// Typed word i is letters[starts[i]..starts[i + 1]].
type Layout { letters: List<Char>, starts: List<Size> }

// The trie has to hold the model's keys.
pub fn Graph.new(typed: [Word], model: Model, trie: Trie, options: Options) -> Graph {
  claim result.fixed.size == typed.size
  claim every i, word in typed {
    result.fixed[i] == (word.is_quoted or options.protected.has_key(word.key))
  }

  fixed = typed.map(word => word.is_quoted or options.protected.has_key(word.key))
  layout = Layout(typed)
  var edges = List.filled(layout.letters.size + 1, List<Edge>()), as_typed = List<Edge>()
  var is_reached = List.filled(edges.size, false), run_end = 0
  for index, word in typed {
    invariant every leaving in edges {
      every edge in leaving { edge.spares(fixed) }
    }

    invariant run_end <= fixed.size and every i in index..run_end { not fixed[i] }

    start = layout.starts[index]
    kept = kept_edge(layout, index, model.id_of(word.key), options.costs)
    as_typed.push(kept)
    edges[start].push(kept)
    if fixed[index] { continue }

    if index >= run_end { run_end = end_of_run(typed, fixed, layout, index) }

    is_reached[start] = true
    for from in start..kept.to {
      if not is_reached[from] { continue }
      for found in candidates(layout, trie, from, index, run_end) {
        edge = new_edge(layout, model, options.costs, from, index, run_end, found) else continue
        is_reached[edge.to] = true
        edges[from].push(edge)
      }
    }
  }

  Graph { edges, as_typed, fixed }
}

fn Layout.new(typed: [Word]) -> Layout {
  var letters = List<Char>(), starts: List<Size> = [0]
  for word in typed {
    for c in word.key.chars { letters.push(c) }
    starts.push(letters.size)
  }

  Layout { letters, starts }
}

fn Layout.word_size(self, index: Size) -> Int { @starts[index + 1] - @starts[index] }

// A space is never added or removed here, since that would change a number.
fn Layout.is_between_digits(self, at: Size) -> Bool {
  unicode.is_digit(@letters[at - 1]) and unicode.is_digit(@letters[at])
}

fn kept_edge(layout: Layout, index: Size, word: WordId?, costs: Costs) -> Edge {
  size = layout.word_size(index)
  cost = if word is none {
    (size + max(size - long_word_size, 0)) * costs.unknown_letter
  } else {
    0
  }

  Edge { to: layout.starts[index + 1], word, cost, reading: :kept(index) }
}

// Returns the index after the last word that the one at `first` could be joined with.
fn end_of_run(typed: [Word], fixed: [Bool], layout: Layout, first: Size) -> Size {
  require first < typed.size, fixed.size == typed.size
  claim first < result <= typed.size and every i in first + 1..result { not fixed[i] }

  for index in first + 1..typed.size {
    if fixed[index] or not typed[index].follows_space { return index }
    if layout.is_between_digits(layout.starts[index]) { return index }
  }

  typed.size
}

// Returns the vocabulary words that are near some letters that begin at `from`, in typed word
// `first`. Only a whole typed word may take two edits, so that slower search is made just once.
fn candidates(layout: Layout, trie: Trie, from: Size, first: Size, run_end: Size) -> List<Match> {
  var found = trie.matches(layout.letters[from..layout.starts[run_end]], 1)
  size = layout.word_size(first)
  if from == layout.starts[first] and allowed_edits(size, true) == 2 {
    for each in trie.matches(layout.letters[from..from + size], 2) {
      if each.size == size and each.edits == 2 { found.push(each) }
    }
  }

  found
}

// Returns the edge for a candidate, or none if it isn't allowed or would change nothing.
fn new_edge(
  layout: Layout,
  model: Model,
  costs: Costs,
  from: Size,
  first: Size,
  run_end: Size,
  found: Match,
) -> Edge? {
  claim if result is some(edge) {
    edge.reading is :replaced(_, range) and first == range.first <= range.last < run_end
  }

  to = from + found.size
  ends = layout.starts[first + 1..run_end + 1]
  joins = ends.find_where(end => end >= to) else panic("a candidate ends inside its run")
  last = first + joins
  is_split = to < ends[joins]
  if is_split and layout.is_between_digits(to) { return none }

  is_whole_word = from == layout.starts[first] and joins == 0 and not is_split
  if found.edits == 0 and is_whole_word { return none }
  if found.edits > allowed_edits(found.size, is_whole_word) { return none }
  var cost = joins * costs.join + Int(is_split) * costs.split
  if found.edits > 0 {
    // Otherwise a join and an edit could drop the "b" from "plan b".
    for index in first..=last {
      if layout.word_size(index) == 1 { return none }
    }

    key = model.entries[found.word].key
    cost += try respelling_cost(layout.letters[from..to], key, found.edits, costs)
  }

  Edge { to, word: found.word, cost, reading: :replaced(found.word, WordRange { first, last }) }
}

fn allowed_edits(size: Int, is_whole_word: Bool) -> Edits {
  if not is_whole_word { return Int(size >= min_piece_size_for_an_edit) }
  Int(size >= min_size_for_one_edit) + Int(size >= min_size_for_two_edits)
}

// Returns none if either has a digit or a symbol, since those have to match exactly.
fn respelling_cost(letters: [Char], key: Str, edits: Edits, costs: Costs) -> Int? {
  if not letters.all(words.is_spelled) or not key.chars.all(words.is_spelled) { return none }
  by_edits = edits * costs.edit
  if differ_only_in_vowels(letters, key) { min(by_edits, costs.vowels) } else { by_edits }
}

// Words such as "peace" and "piece" often sound alike, so they're easily mistaken for each other.
fn differ_only_in_vowels(letters: [Char], key: Str) -> Bool {
  var rest = key
  for letter in letters {
    other = rest.next_char() else return false
    if letter != other and not (is_vowel(letter) and is_vowel(other)) { return false }
  }

  rest.is_empty()
}

fn is_vowel(c: Char) -> Bool { c is 'a' | 'e' | 'i' | 'o' | 'u' }
