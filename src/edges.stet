// Makes each kind of edge, at its price. Apart from kept_edge, each kind is asked for the edges
// that leave one Place, and returns an empty list where it doesn't apply.

part of graph

// Few real words are longer than this, so each further letter of an unknown one costs double.
// Otherwise a long phrase with no spaces would pass for one new word.
const long_word_size = 12

// One letter begins too many words for a completion to be more than a guess.
const min_size_to_complete = 2

// A node in typed word number `word`, which may be joined with those before number `run_end`.
data Place { node: Size, word: Size, run_end: Size }

fn kept_edge(layout: Layout, index: Size, word: WordId?, costs: Costs) -> Edge {
  proved require index + 1 < layout.starts.size
  claim result.reading == :kept(index)
    and result.word == word
    and result.to == layout.starts[index + 1]
  claim result.begins
    == if result.to == layout.letters.size { layout.ending.beginning() } else { none }
  claim result.cost == result.letters_cost(result.to - layout.starts[index], costs)
  claim 0 <= result.cost <= (result.to - layout.starts[index]) * most_per_letter

  size = layout.word_size(index)
  begins = if layout.is_on_its_way(index) { layout.ending.beginning() } else { none }
  cost = if word is none and begins is none {
    (size + max(size - long_word_size, 0)) * costs.unknown_letter
  } else {
    0
  }

  Edge { to: layout.starts[index + 1], word, cost, reading: :kept(index), begins }
}

// Returns an edge for each word that some letters from here spell, exactly or with a few edits.
fn near_word_edges(
  place: Place,
  layout: Layout,
  model: Model,
  trie: Trie,
  options: Options,
) -> List<Edge> {
  proved require holds_keys(trie, model) and place.may_change(layout)
  claim every edge in result { edge.replaces(place, layout, model, options) }
  claim never panics
  claim terminates

  near_words(place, layout, trie)
    .filter_map(found => near_word_edge(found, place, layout, model, options))
}

// Only a whole typed word may take two edits, so that slower search is made just once.
fn near_words(place: Place, layout: Layout, trie: Trie) -> List<Match> {
  proved require place.may_change(layout)
  claim every each in result {
    each.is_right(trie.words, layout.letters[place.node..layout.starts[place.run_end]])
  }

  claim never panics
  claim terminates

  var found = trie.matches(layout.letters[place.node..layout.starts[place.run_end]], 1)
  size = layout.word_size(place.word)
  if place.node == layout.starts[place.word] and allowed_edits(size, true) == 2 {
    for each in trie.matches(layout.letters[place.node..place.node + size], 2) {
      if each.size == size and each.edits == 2 { found.push(each) }
    }
  }

  found
}

// Returns none if the edge isn't allowed, or would change nothing.
fn near_word_edge(
  found: Match,
  place: Place,
  layout: Layout,
  model: Model,
  options: Options,
) -> Edge? {
  proved require place.may_change(layout) and found.word < model.entries.size
  proved require 0 < found.size <= layout.starts[place.run_end] - place.node
  proved require found.edits == prices.distance(
    model.entries[found.word].key.chars.remaining(),
    layout.letters[place.node..place.node + found.size],
  )
  claim if result is some(edge) { edge.replaces(place, layout, model, options) }
  claim if result is some(edge) { edge.word == found.word }
  claim never panics
  claim terminates

  piece = place.piece_to(place.node + found.size, layout)
  is_split = layout.ends_inside_word(piece)
  if is_split and layout.is_between_digits(piece.to) { return none }
  if layout.is_on_its_way(piece.words.last) and (is_split or found.edits > 0) { return none }

  letters = layout.letters[piece.from..piece.to]
  key = model.entries[found.word].key
  is_whole_word = layout.is_whole_word(piece)
  if found.edits == 0 {
    proof prices.no_edits_means_equal(key.chars.remaining(), letters)
    if is_whole_word { return none }
    return replacing_edge(piece, found.word, 0, layout, options.costs)
  }

  if found.edits > allowed_edits(found.size, is_whole_word) { return none }
  if not may_respell(piece, layout, options.protected) { return none }
  price = respelling_cost(letters, key, found.edits, options.costs)
  respelling_edge(piece, found.word, price, layout, model, options.costs)
}

// Returns an edge for each way that the letters from here to the end can begin a word. A word that
// has several near beginnings gets an edge for each, and the search takes the cheapest.
fn completion_edges(
  place: Place,
  layout: Layout,
  model: Model,
  trie: Trie,
  options: Options,
) -> List<Edge> {
  proved require holds_keys(trie, model) and place.may_change(layout)
  claim every edge in result { edge.replaces(place, layout, model, options) }
  claim every edge in result { edge.typed_words().last == layout.starts.size - 2 }
  claim never panics
  claim terminates

  if layout.ending is not :mistyped or place.run_end + 1 < layout.starts.size { return [] }
  letters = layout.letters[place.node..]
  if letters.size < min_size_to_complete { return [] }
  stems = trie.stems(letters, allowed_edits(letters.size, false))
  if stems.is_empty() { return [] }
  piece = place.piece_to(layout.letters.size, layout)
  if not may_respell(piece, layout, options.protected) { return [] }

  var edges = List<Edge>()
  for stem in stems {
    beginning = first_letters(model.entries[stem.first].key, stem.size)

    // This only saves time, since each word that has this beginning would be refused below.
    if not may_result_in(beginning) { continue }
    price = respelling_cost(letters, beginning, stem.edits, options.costs)
    for id in stem.first..stem.end {
      edge = respelling_edge(piece, id, price, layout, model, options.costs) else continue
      prove edge.is_priced(place.node, layout, model, options.costs)
      prove edge.replaces(place, layout, model, options)
      edges.push(edge)
    }
  }

  edges
}

fn first_letters(key: Str, count: Size) -> Text {
  proved require count <= key.chars.remaining().size
  claim result.chars.remaining() == key.chars.remaining()[..count]
  claim never panics

  Text.from_chars(key.char_list()[..count])
}

// Returns an edge for each word that differs only in its accents from a typed word that starts
// here. It costs one edit, so the search takes it over any edge that pays for those accents one by
// one.
fn accent_edges(place: Place, layout: Layout, model: Model, options: Options) -> List<Edge> {
  proved require place.may_change(layout)
  claim every edge in result { edge.replaces(place, layout, model, options) }
  claim every edge in result { edge.typed_words().last == place.word }
  claim never panics
  claim terminates

  piece = place.piece_to(layout.starts[place.word + 1], layout)
  if not layout.is_whole_word(piece) or not may_respell(piece, layout, options.protected) {
    return []
  }

  model.with_other_accents(Text.from_chars(layout.letters[piece.from..piece.to]))
    .filter_map(id => respelling_edge(piece, id, options.costs.edit, layout, model, options.costs))
}

// Returns the edge that puts a word for a piece that may be respelled, or none if a respelling may
// not result in that word.
fn respelling_edge(
  piece: Piece,
  word: WordId,
  price: Int,
  layout: Layout,
  model: Model,
  costs: Costs,
) -> Edge? {
  proved require layout.has_piece(piece) and word < model.entries.size
  proved require 0 <= price <= 2 * costs.edit

  if not may_result_in(model.entries[word].key) { return none }
  replacing_edge(piece, word, price, layout, costs)
}

// The edge pays this price for the word's letters, and also pays for the piece's joins and split.
fn replacing_edge(piece: Piece, word: WordId, price: Int, layout: Layout, costs: Costs) -> Edge {
  proved require layout.has_piece(piece) and 0 <= price <= 2 * costs.edit
  claim 0 <= result.cost <= (piece.to - piece.from) * most_per_letter

  joins = piece.words.last - piece.words.first
  cost = price + joins * costs.join + Int(layout.ends_inside_word(piece)) * costs.split
  Edge { to: piece.to, word, cost, reading: :replaced(word, piece.words) }
}

fn Place.piece_to(self, to: Size, layout: Layout) -> Piece {
  proved require @may_change(layout) and @node < to <= layout.starts[@run_end]
  claim layout.has_piece(result) and result.from == @node and result.to == to
  claim result.words.first == @word and result.words.last < @run_end
  claim never panics

  ends = layout.starts[@word + 1..@run_end + 1]
  joins = ends.find_where(end => end >= to) else panic("a piece ends inside its run")
  Piece { from: @node, to, words: WordRange { first: @word, last: @word + joins } }
}

// Whether the node is in its word, and that word isn't on its way.
spec fn Place.may_change(self, layout: Layout) -> Bool {
  @word < @run_end < layout.starts.size
    and layout.starts[@word] <= @node < layout.starts[@word + 1]
    and not layout.is_on_its_way(@word)
}
