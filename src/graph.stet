// Builds the graph of the ways to read a query.
//
// The query's words are laid end to end without their spaces, and each position between two letters
// is a node. An edge reads a stretch of those letters as one word. So an edge that ends inside a
// typed word splits it, one that passes the end of a typed word joins it to the next, and one whose
// word has other letters respells them. A path from the first node to the last is a whole phrase.
// If the last word is open and mistyped, an edge to the last node may also complete its letters.

import unicode
import ./model { Beginning, Model, WordId, most_points, only_accents_differ }
import ./options { Costs, Options }
import ./prices
import ./trie { Edits, Match, Stem, Trie }
import ./typed_query { TypedQuery }
import ./typing { Ending }
import ./words { Word }

// The shortest stretches that may take edits. A short one is near so many words that a correction
// would be a guess, and all the more so when its ends are a guess too.
const min_size_for_one_edit = 2
const min_size_for_two_edits = 5
const min_piece_size_for_an_edit = 4
const min_size_to_complete = 2

// Few real words are longer than this, so each further letter of an unknown one costs double.
// Otherwise a long phrase with no spaces would pass for one new word.
const long_word_size = 12

// With the highest prices, a letter can cost up to most_per_letter, and so a phrase much longer
// than this could cost more than an Int holds.
pub const most_bytes = 100_000_000
pub const most_per_letter = 1 << 34

// The typed words from first to last, inclusive.
pub data WordRange { first: Size, last: Size }

pub type Reading =
  | kept(Size)                   // The typed word at this index, as it is.
  | replaced(WordId, WordRange)  // A vocabulary word, in place of letters from these typed words.

// The cost is that of the edge's edits, or of spelling out its word if that's unknown. An edge that
// keeps a word that's on its way stands for the cheapest of the words that it `begins`.
pub data Edge { to: Size, word: WordId?, cost: Int, reading: Reading, begins: Beginning? = none }

// Returns what it costs to take the edge after this word.
pub fn Edge.total_cost(self, previous: WordId?, model: Model) -> Int {
  proved require model.knows(previous) and model.knows(@word) and model.knows_beginning(@begins)
  proved require 0 <= @cost <= Int.max_value() - 2 * most_points
  claim result == @cost_after(previous, model)
  claim never panics

  beginning = @begins else return model.cost(previous, @word) + @cost
  model.least_cost(previous, beginning) + @cost
}

// `edges` has those that leave each node, and `as_typed` is the path that changes nothing.
pub type Graph {
  pub readonly edges: List<List<Edge>>,
  pub readonly as_typed: List<Edge>,
  pub readonly layout: Layout,
}

// Typed word i is letters[starts[i]..starts[i + 1]].
pub type Layout {
  pub readonly letters: List<Char>,
  pub readonly starts: List<Size>,
  pub readonly ending: Ending,
}
  claim @starts.size > 0 and @starts[0] == 0 and @starts[@starts.size - 1] == @letters.size
  claim @letters.size <= most_bytes
  claim are_spaced(@starts)

pub fn is_too_long(typed: [Word]) -> Bool {
  claim result == (typed.sum(word => word.key.size) > most_bytes)
  claim never panics

  var bytes = 0
  for word in typed {
    bytes += word.key.size
    if bytes > most_bytes { return true }
  }

  false
}

// The trie has to hold the model's keys.
pub fn Graph.new(typed: TypedQuery, model: Model, trie: Trie, options: Options) -> Graph {
  proved require holds_keys(trie, model)
  proved require not is_too_long(typed.words)
    and every word in typed.words { not word.key.is_empty() }
  claim result.is_of(typed, model, options) and result.layout.ending == typed.ending
  claim result.as_typed.size == typed.words.size and every i, edge in result.as_typed {
    edge.reading == :kept(i)
      and edge.is_sound(result.layout.starts[i], result.layout, typed, model, options)
  }

  claim never panics
  claim terminates

  layout = Layout(typed.words, typed.ending)
  var edges = List.filled(layout.letters.size + 1, List<Edge>()), as_typed = List<Edge>()
  var is_reached = List.filled(edges.size, false), run_end = 0
  for index, word in typed.words {
    invariant run_end <= typed.words.size and every i in index..run_end { not typed.is_fixed[i] }
    invariant every i in index + 1..run_end { typed.words[i].follows_space }
    invariant edges.size == layout.letters.size + 1 and is_reached.size == edges.size
    invariant every node, leaving in edges {
      every edge in leaving { edge.is_sound(node, layout, typed, model, options) }
    }

    invariant as_typed.size == index and every i, edge in as_typed {
      edge.reading == :kept(i) and edge.is_sound(layout.starts[i], layout, typed, model, options)
    }

    start = layout.starts[index]
    kept = kept_edge(layout, index, model.id_of(word.key), options.costs)
    prove kept.is_sound(start, layout, typed, model, options)
    as_typed.push(kept)
    edges[start].push(kept)
    if typed.is_fixed[index] or layout.is_on_its_way(index) { continue }

    if index >= run_end { run_end = end_of_run(typed, layout, index) }

    is_reached[start] = true
    for from in start..kept.to {
      if not is_reached[from] { continue }
      for found in candidates(layout, trie, from, index, run_end) {
        edge = new_edge(layout, model, options, from, index, run_end, found) else continue
        prove edge.is_sound(from, layout, typed, model, options)
        is_reached[edge.to] = true
        edges[from].push(edge)
      }

      if typed.ending is :mistyped and run_end == typed.words.size {
        edges[from].append(completions(layout, model, trie, options, from, index))
      }
    }

    accented = accent_edges(layout, model, options, index)
    prove every edge in accented { edge.is_sound(start, layout, typed, model, options) }
    edges[start].append(accented)
  }

  Graph { edges, as_typed, layout }
}

fn Layout.new(typed: [Word], ending: Ending) -> Layout {
  proved require not is_too_long(typed) and every word in typed { not word.key.is_empty() }
  claim result.lays_out(typed) and result.ending == ending

  var letters = List<Char>(), starts: List<Size> = [0]
  for index, word in typed {
    invariant starts.size == index + 1 and starts[0] == 0 and starts[index] == letters.size
    invariant are_spaced(starts) and letters.size <= typed[..index].sum(each => each.key.size)
    invariant every i in 0..index {
      starts[i] <= starts[i + 1] <= letters.size
        and letters[starts[i]..starts[i + 1]] == typed[i].key.chars.remaining()
        and starts[i + 1] - starts[i] == utf8_chars(typed[i].key).size
    }

    letters.extend(word.key.char_list())
    starts.push(letters.size)
  }

  Layout { letters, starts, ending }
}

fn Layout.word_size(self, index: Size) -> Int { @starts[index + 1] - @starts[index] }

fn Layout.is_on_its_way(self, index: Size) -> Bool {
  @ending is :on_its_way(_) and index == @starts.size - 2
}

// A space is never added or removed here, since that would change a number.
fn Layout.is_between_digits(self, at: Size) -> Bool {
  unicode.is_digit(@letters[at - 1]) and unicode.is_digit(@letters[at])
}

fn kept_edge(layout: Layout, index: Size, word: WordId?, costs: Costs) -> Edge {
  proved require index + 1 < layout.starts.size
  claim result.reading == :kept(index)
    and result.word == word
    and result.to == layout.starts[index + 1]
  claim result.begins
    == if result.to == layout.letters.size { layout.ending.beginning() } else { none }
  claim result.cost == result.letters_cost(result.to - layout.starts[index], costs)
  claim 0 <= result.cost <= (result.to - layout.starts[index]) * most_per_letter

  size = layout.word_size(index)
  begins = if layout.is_on_its_way(index) { layout.ending.beginning() } else { none }
  cost = if word is none and begins is none {
    (size + max(size - long_word_size, 0)) * costs.unknown_letter
  } else {
    0
  }

  Edge { to: layout.starts[index + 1], word, cost, reading: :kept(index), begins }
}

// Returns the index after the last word that the one at `first` could be joined with.
fn end_of_run(typed: TypedQuery, layout: Layout, first: Size) -> Size {
  require first < typed.words.size
  proved require layout.starts.size == typed.words.size + 1
  claim first < result <= typed.words.size
    and every i in first + 1..result { not typed.is_fixed[i] }
  claim every i in first + 1..result { typed.words[i].follows_space }
  claim never panics

  for index in first + 1..typed.words.size {
    if typed.is_fixed[index] or not typed.words[index].follows_space { return index }
    if layout.is_between_digits(layout.starts[index]) { return index }
  }

  typed.words.size
}

// Returns the vocabulary words that are near some letters that begin at `from`, in typed word
// `first`. Only a whole typed word may take two edits, so that slower search is made just once.
fn candidates(layout: Layout, trie: Trie, from: Size, first: Size, run_end: Size) -> List<Match> {
  proved require first < run_end < layout.starts.size
    and layout.starts[first] <= from < layout.starts[first + 1]
  claim every each in result {
    each.is_right(trie.words, layout.letters[from..layout.starts[run_end]])
  }

  claim never panics
  claim terminates

  var found = trie.matches(layout.letters[from..layout.starts[run_end]], 1)
  size = layout.word_size(first)
  if from == layout.starts[first] and allowed_edits(size, true) == 2 {
    for each in trie.matches(layout.letters[from..from + size], 2) {
      if each.size == size and each.edits == 2 { found.push(each) }
    }
  }

  found
}

// Returns the edge for a candidate, or none if it isn't allowed or would change nothing.
fn new_edge(
  layout: Layout,
  model: Model,
  options: Options,
  from: Size,
  first: Size,
  run_end: Size,
  found: Match,
) -> Edge? {
  proved require first < run_end < layout.starts.size
    and layout.starts[first] <= from < layout.starts[first + 1]
  proved require not layout.is_on_its_way(first)
  proved require found.word < model.entries.size and 0 < found.size <= layout.starts[run_end] - from
  proved require found.edits == prices.distance(
    model.entries[found.word].key.chars.remaining(),
    layout.letters[from..from + found.size],
  )
  claim if result is some(edge) {
    edge.reading is :replaced(id, range)
      and first == range.first <= range.last < run_end
      and id == found.word
      and edge.word == id
  }

  claim if result is some(edge) { edge.lies_at(from, layout.starts) }
  claim if result is some(edge) { edge.spares_names(from, layout, model, options) }
  claim if result is some(edge) { edge.spares_open_word(from, layout, model) }
  claim if result is some(edge) { edge.is_priced(from, layout, model, options.costs) }
  claim if result is some(edge) { 0 <= edge.cost <= (edge.to - from) * most_per_letter }
  claim never panics
  claim terminates

  to = from + found.size
  ends = layout.starts[first + 1..run_end + 1]
  joins = ends.find_where(end => end >= to) else panic("a candidate ends inside its run")
  last = first + joins
  is_split = to < ends[joins]
  if is_split and layout.is_between_digits(to) { return none }
  if layout.is_on_its_way(last) and (is_split or found.edits > 0) { return none }

  is_whole_word = from == layout.starts[first] and joins == 0 and not is_split
  if found.edits == 0 and is_whole_word { return none }
  if found.edits > allowed_edits(found.size, is_whole_word) { return none }
  costs = options.costs
  var cost = joins * costs.join + Int(is_split) * costs.split
  if found.edits > 0 {
    letters = layout.letters[from..to]
    if not may_respell(layout, letters, WordRange { first, last }, is_whole_word, options) {
      return none
    }

    cost += try respelling_cost(letters, model.entries[found.word].key, found.edits, costs)
  }

  proof prices.no_edits_means_equal(
    model.entries[found.word].key.chars.remaining(),
    layout.letters[from..to],
  )
  Edge { to, word: found.word, cost, reading: :replaced(found.word, WordRange { first, last }) }
}

// Returns an edge for each way that the letters from here to the end can begin a word. A word that
// has several near beginnings gets an edge for each, and the search takes the cheapest.
fn completions(
  layout: Layout,
  model: Model,
  trie: Trie,
  options: Options,
  from: Size,
  first: Size,
) -> List<Edge> {
  proved require holds_keys(trie, model) and layout.ending is :mistyped
  proved require first + 1 < layout.starts.size
    and layout.starts[first] <= from < layout.starts[first + 1]
  claim every edge in result {
    edge.replaces(from, WordRange { first, last: layout.starts.size - 2 }, layout, model, options)
  }

  claim never panics
  claim terminates

  letters = layout.letters[from..]
  if letters.size < min_size_to_complete { return [] }
  stems = trie.stems(letters, Int(letters.size >= min_piece_size_for_an_edit))
  range = WordRange { first, last: layout.starts.size - 2 }
  is_whole_word = from == layout.starts[range.last]
  if stems.is_empty() or not may_respell(layout, letters, range, is_whole_word, options) {
    return []
  }

  var edges = List<Edge>()
  for stem in stems {
    price = stem_cost(letters, model.entries[stem.first].key, stem, options.costs) else continue
    cost = (range.last - first) * options.costs.join + price
    for id in stem.first..stem.end {
      if not model.entries[id].key.chars.all(words.is_spelled) { continue }
      edge = Edge { to: layout.letters.size, word: id, cost, reading: :replaced(id, range) }
      prove edge.is_priced(from, layout, model, options.costs)
      prove edge.replaces(from, range, layout, model, options)
      edges.push(edge)
    }
  }

  edges
}

// Returns an edge for each word that differs from this typed one only in its accents. It costs one
// edit, so the search takes it over any edge that pays for those accents one by one.
fn accent_edges(layout: Layout, model: Model, options: Options, index: Size) -> List<Edge> {
  proved require index + 1 < layout.starts.size and not layout.is_on_its_way(index)
  claim every edge in result {
    edge.replaces(
      layout.starts[index],
      WordRange { first: index, last: index },
      layout,
      model,
      options,
    )
  }

  claim never panics
  claim terminates

  to = layout.starts[index + 1]
  letters = layout.letters[layout.starts[index]..to]
  range = WordRange { first: index, last: index }
  if not may_respell(layout, letters, range, true, options) or not letters.all(words.is_spelled) {
    return []
  }

  model.with_other_accents(Text.from_chars(letters)).map(id => {
    Edge { to, word: id, cost: options.costs.edit, reading: :replaced(id, range) }
  })
}

// Whether these letters, which come from this range of typed words, may be read as other letters.
fn may_respell(
  layout: Layout,
  letters: [Char],
  range: WordRange,
  is_whole_word: Bool,
  options: Options,
) -> Bool {
  proved require range.last + 1 < layout.starts.size
  claim if result { is_whole_word or not options.protected.has_piece(letters) }
  claim never panics

  // Otherwise a join and an edit could drop the "b" from "plan b".
  for index in range.first..=range.last {
    if layout.word_size(index) == 1 { return false }
  }

  is_whole_word or not options.protected.has_piece(letters)
}

fn allowed_edits(size: Int, is_whole_word: Bool) -> Edits {
  if not is_whole_word { return Int(size >= min_piece_size_for_an_edit) }
  Int(size >= min_size_for_one_edit) + Int(size >= min_size_for_two_edits)
}

// Returns none if either has a digit or a symbol, since those have to match exactly.
fn respelling_cost(letters: [Char], key: Str, edits: Edits, costs: Costs) -> Int? {
  proved require edits == prices.distance(key.chars.remaining(), letters)
  claim if result is some(cost) {
    cost == prices.respelling(letters, key.chars.remaining(), costs)
  }

  if not letters.all(words.is_spelled) or not key.chars.all(words.is_spelled) { return none }
  by_edits = edits * costs.edit
  if differ_only_in_vowels(letters, key) { min(by_edits, costs.vowels) } else { by_edits }
}

// The same, for the beginning that a stem's words share. The key is that of any one of them.
fn stem_cost(letters: [Char], key: Str, stem: Stem, costs: Costs) -> Int? {
  proved require stem.size <= key.chars.remaining().size
    and stem.edits == prices.distance(key.chars.remaining()[..stem.size], letters)
  claim if result is some(cost) {
    cost == prices.respelling(letters, key.chars.remaining()[..stem.size], costs)
      and 0 <= cost <= 2 * costs.edit
  }

  claim never panics

  beginning = Text.from_chars(key.char_list()[..stem.size])
  prove beginning.chars.remaining() == key.chars.remaining()[..stem.size]
  respelling_cost(letters, beginning, stem.edits, costs)
}

// Words such as "peace" and "piece" often sound alike, so they're easily mistaken for each other.
fn differ_only_in_vowels(letters: [Char], key: Str) -> Bool {
  claim result == prices.only_vowels_differ(letters, key.chars.remaining())

  var rest = key.chars
  for i, letter in letters {
    invariant i <= key.chars.remaining().size and rest.remaining() == key.chars.remaining()[i..]
    invariant prices.only_vowels_differ(letters[..i], key.chars.remaining()[..i])

    other = rest.next() else return false
    if letter != other and not (is_vowel(letter) and is_vowel(other)) { return false }
  }

  rest.next() is none
}

fn is_vowel(c: Char) -> Bool { c is 'a' | 'e' | 'i' | 'o' | 'u' }

// What the claims say of a graph.

pub spec fn holds_keys(trie: Trie, model: Model) -> Bool {
  trie.words.size == model.entries.size
    and every id, entry in model.entries { trie.words[id] == entry.key.chars.remaining() }
}

// Whether each word has a letter.
spec fn are_spaced(starts: [Size]) -> Bool {
  every j in 0..starts.size {
    every i in 0..j { starts[j] - starts[i] >= j - i }
  }
}

pub spec fn Layout.lays_out(self, typed: [Word]) -> Bool {
  @starts.size == typed.size + 1 and every i, word in typed {
    @starts[i] <= @starts[i + 1] <= @letters.size
      and @letters[@starts[i]..@starts[i + 1]] == word.key.chars.remaining()
      and @starts[i + 1] - @starts[i] == utf8_chars(word.key).size
  }
}

// Whether an edge that leaves this node reads the letters of the typed words that it names.
pub spec fn Edge.lies_at(self, from: Size, starts: [Size]) -> Bool {
  match @reading {
    :kept(i) => i + 1 < starts.size and from == starts[i] and @to == starts[i + 1] and from < @to
    :replaced(_, range) => range.first <= range.last
      and range.last + 1 < starts.size
      and from < @to
      and starts[range.first] <= from < starts[range.first + 1]
      and starts[range.last] < @to <= starts[range.last + 1]
  }
}

// Whether the edge's word is the one that it reads, and the typed words that it replaces are free
// to change and have only whitespace between them.
pub spec fn Edge.is_allowed(self, typed: TypedQuery, model: Model) -> Bool {
  match @reading {
    :kept(i) => i < typed.words.size and @word == model.find(typed.words[i].key)
    :replaced(id, range) => @word == id
      and id < model.entries.size
      and range.first <= range.last < typed.words.size
      and (every i in range.first..=range.last { not typed.is_fixed[i] })
      and every i in range.first + 1..=range.last { typed.words[i].follows_space }
  }
}

// Whether the edge's word has exactly the letters that it reads, if those are a piece that would be
// protected on its own. `is_allowed` covers a whole typed word.
pub spec fn Edge.spares_names(
  self,
  from: Size,
  layout: Layout,
  model: Model,
  options: Options,
) -> Bool {
  :replaced(id, range) = @reading else return true
  if layout.starts.get(range.first) == from and layout.starts.get(range.first + 1) == @to {
    return true
  }

  entry = model.entries.get(id) else return false
  if not from <= @to <= layout.letters.size { return false }
  piece = layout.letters[from..@to]
  if options.protected.has_piece(piece) { entry.key.chars.remaining() == piece }
}

// Whether the edge either leaves a word that's on its way as it is, or joins all of it to earlier
// letters with no edit.
pub spec fn Edge.spares_open_word(self, from: Size, layout: Layout, model: Model) -> Bool {
  :replaced(id, _) = @reading else return true
  start = layout.starts.get(layout.starts.size - 2) else return false
  if layout.ending is not :on_its_way(_) or @to <= start { return true }
  entry = model.entries.get(id) else return false
  from < start
    and @to == layout.letters.size
    and from < @to
    and entry.key.chars.remaining() == layout.letters[from..]
}

// Whether the edge costs what README.md says.
pub spec fn Edge.is_priced(self, from: Size, layout: Layout, model: Model, costs: Costs) -> Bool {
  opaque
  :replaced(id, range) = @reading else {
    return @cost == @letters_cost(@to - from, costs)
      and @begins == if @to == layout.letters.size { layout.ending.beginning() } else { none }
  }

  entry = model.entries.get(id) else return false
  if not from <= @to <= layout.letters.size { return false }
  spaces = (range.last - range.first) * costs.join
    + (if layout.starts.get(range.last + 1) == @to { 0 } else { costs.split })
  piece = layout.letters[from..@to]
  meant = entry.key.chars.remaining()
  may_complete = layout.ending is :mistyped and @to == layout.letters.size
  is_whole_word =
    layout.starts.get(range.first) == from and layout.starts.get(range.first + 1) == @to
  @begins is none
    and (@cost == spaces + prices.respelling(piece, meant, costs)
      or is_whole_word
        and @cost == costs.edit
        and only_accents_differ(Text.from_chars(piece), entry.key)
      or may_complete and any size in 0..=meant.size {
        @cost == spaces + prices.respelling(piece, meant[..size], costs)
      })
}

// What a kept word pays for its letters.
pub spec fn Edge.letters_cost(self, letter_count: Int, costs: Costs) -> Int {
  if @word is none and @begins is none { prices.unknown_word(letter_count, costs) } else { 0 }
}

pub spec fn Edge.cost_after(self, previous: WordId?, model: Model) -> Int {
  claim @cost <= result <= @cost + 2 * most_points

  beginning = @begins else return model.cost_after(previous, @word) + @cost
  model.least_cost_after(previous, beginning.first, beginning.end) + @cost
}

// Whether the graph is of these words, and each of its edges keeps the rules.
pub spec fn Graph.is_of(self, typed: TypedQuery, model: Model, options: Options) -> Bool {
  @layout.lays_out(typed.words)
    and @edges.size == @layout.letters.size + 1
    and every from, leaving in @edges {
      every edge in leaving { edge.is_sound(from, @layout, typed, model, options) }
    }
}

pub spec fn Edge.is_sound(
  self,
  from: Size,
  layout: Layout,
  typed: TypedQuery,
  model: Model,
  options: Options,
) -> Bool {
  @is_allowed(typed, model) and @keeps_rules(from, layout, model, options)
}

// The rules that only depend on the letters.
pub spec fn Edge.keeps_rules(
  self,
  from: Size,
  layout: Layout,
  model: Model,
  options: Options,
) -> Bool {
  @lies_at(from, layout.starts)
    and @spares_names(from, layout, model, options)
    and @spares_open_word(from, layout, model)
    and @is_priced(from, layout, model, options.costs)
    and 0 <= @cost <= (@to - from) * most_per_letter
}

// Whether the edge puts a vocabulary word for these typed ones, and keeps the rules.
spec fn Edge.replaces(
  self,
  from: Size,
  typed_words: WordRange,
  layout: Layout,
  model: Model,
  options: Options,
) -> Bool {
  @reading is :replaced(id, range)
    and @word == id
    and id < model.entries.size
    and range == typed_words
    and @keeps_rules(from, layout, model, options)
}

// Whether the edges lead on from each other, from the first node to the last.
pub spec fn Graph.has_path(self, path: [Edge]) -> Bool {
  not path.is_empty() and @has_walk(path) and node_after(path) == @edges.size - 1
}

// The same, for edges that may stop short.
pub spec fn Graph.has_walk(self, path: [Edge]) -> Bool {
  every i, edge in path {
    @has_edge(if i == 0 { 0 } else { path[i - 1].to }, edge)
  }
}

pub spec fn Graph.has_edge(self, from: Size, edge: Edge) -> Bool {
  from < @edges.size and @edges[from].has(edge)
}

pub spec fn node_after(path: [Edge]) -> Size { path.last()?.to else 0 }

// What the edges cost, with each one's word after the one before.
pub spec fn cost_of(path: [Edge], model: Model) -> Int {
  last = path.last() else return 0
  earlier = path[..path.size - 1]
  cost_of(earlier, model) + last.cost_after(earlier.last()?.word, model)
}

// The typed words that the edge reads some of.
pub spec fn Edge.typed_words(self) -> WordRange {
  match @reading {
    :kept(i) => WordRange { first: i, last: i }
    :replaced(_, range) => range
  }
}

// Whether the edges read all the typed words in order. Only new words can share a typed one.
pub spec fn reads_in_order(path: [Edge], word_count: Size) -> Bool {
  path.first()?.typed_words().first == 0
    and path.last()?.typed_words().last == word_count - 1
    and every i in 1..path.size { reads_on(path[i - 1], path[i]) }
}

pub spec fn reads_on(before: Edge, edge: Edge) -> Bool {
  edge.typed_words().first == before.typed_words().last + 1
    or edge.typed_words().first == before.typed_words().last
      and before.reading is :replaced(_, _)
      and edge.reading is :replaced(_, _)
}

pub proof fn paths_read_in_order(
  graph: Graph,
  path: [Edge],
  typed: TypedQuery,
  model: Model,
  options: Options,
) {
  require graph.is_of(typed, model, options), graph.has_path(path)
  claim reads_in_order(path, typed.words.size)
  claim every edge in path { edge.is_allowed(typed, model) and edge.cost >= 0 }

  prove every i, edge in path {
    edge.lies_at(if i == 0 { 0 } else { path[i - 1].to }, graph.layout.starts)
  }
}

// The key of each word that the path reads.
pub spec fn keys_of(path: [Edge], typed: [Word], model: Model) -> [Text] {
  path.map(edge => edge.key(typed, model))
}

pub spec fn Edge.key(self, typed: [Word], model: Model) -> Text {
  match @reading {
    :kept(i) => typed.get(i)?.key else ""
    :replaced(id, _) => model.entries.get(id)?.key else ""
  }
}

// What the path pays for its edits, splits and joins.
pub spec fn edits_cost(path: [Edge]) -> Int {
  path.sum(edge => if edge.reading is :kept(_) { 0 } else { edge.cost })
}

// Whether the edges keep the rules, and lead on from each other through all the letters.
pub spec fn Layout.is_read_by(
  self,
  path: [Edge],
  typed: TypedQuery,
  model: Model,
  options: Options,
) -> Bool {
  @lays_out(typed.words) and node_after(path) == @letters.size and every i, edge in path {
    edge.is_sound(if i == 0 { 0 } else { path[i - 1].to }, self, typed, model, options)
  }
}

// A graph's paths keep the rules, since each of its edges does.
pub proof fn paths_read_layout(
  graph: Graph,
  path: [Edge],
  typed: TypedQuery,
  model: Model,
  options: Options,
) {
  require graph.is_of(typed, model, options), graph.has_path(path)
  claim graph.layout.is_read_by(path, typed, model, options)

  prove every i, edge in path {
    edge.is_sound(if i == 0 { 0 } else { path[i - 1].to }, graph.layout, typed, model, options)
  } by {
    cases i == 0
  }
}

// A path costs what its phrase does, and its edits.
pub proof fn cost_splits(
  path: [Edge],
  layout: Layout,
  typed: TypedQuery,
  model: Model,
  options: Options,
) {
  require layout.is_read_by(path, typed, model, options)
  claim cost_of(path, model)
    == prices.reading(
      keys_of(path, typed.words, model),
      typed.words,
      layout.ending,
      model,
      options.costs,
    ) + edits_cost(path)

  if path.last() is some(last) {
    earlier = path[..path.size - 1]
    edges_pay_for_their_keys(layout, typed, model, options)
    prove every i, edge in earlier { edge.to < layout.letters.size and edge.begins is none }
    finished_cost_splits(earlier, typed.words, model, options)
    if last.begins is none { finished_cost_splits(path, typed.words, model, options) }
    open_word_survives(path, layout, typed, model, options)
  }
}

proof fn finished_cost_splits(path: [Edge], typed: [Word], model: Model, options: Options) {
  require every edge in path {
    edge.begins is none and edge.pays_for_its_key(typed, model, options)
  }

  claim cost_of(path, model)
    == prices.phrase(keys_of(path, typed, model), model, options.costs) + edits_cost(path)

  if path.size > 0 {
    earlier = path[..path.size - 1]
    finished_cost_splits(earlier, typed, model, options)
  }
}

// A path ends with the letters of a word that's on its way, and has more before them unless it
// keeps that word.
pub proof fn open_word_survives(
  path: [Edge],
  layout: Layout,
  typed: TypedQuery,
  model: Model,
  options: Options,
) {
  require layout.is_read_by(path, typed, model, options), path.size > 0
  claim if layout.ending is :on_its_way(_) {
    ends_with_last_word(keys_of(path, typed.words, model), typed.words)
      and (path[path.size - 1].reading is :kept(_))
        == (keys_of(path, typed.words, model).last() == typed.words.last()?.key)
  }
}

pub spec fn ends_with_last_word(keys: [Text], typed: [Word]) -> Bool {
  key = keys.last() else return false
  last = typed.last() else return false
  extra = key.chars.remaining().size - last.key.chars.remaining().size
  extra >= 0 and key.chars.remaining()[extra..] == last.key.chars.remaining()
}

pub spec fn Edge.pays_for_its_key(self, typed: [Word], model: Model, options: Options) -> Bool {
  key = @key(typed, model)
  if @word != model.find(key) { return false }
  if @reading is :replaced(_, _) { return @word is not none }
  @cost == @letters_cost(utf8_chars(key).size, options.costs)
}

pub proof fn edges_pay_for_their_keys(
  layout: Layout,
  typed: TypedQuery,
  model: Model,
  options: Options,
) {
  require layout.lays_out(typed.words)
  claim every from: Size {
    every edge: Edge {
      if edge.is_sound(from, layout, typed, model, options) {
        edge.pays_for_its_key(typed.words, model, options)
      }
    }
  }
}
