// Makes each kind of edge, at its price.

part of graph

// Few real words are longer than this, so each further letter of an unknown one costs double.
// Otherwise a long phrase with no spaces would pass for one new word.
const long_word_size = 12

fn kept_edge(layout: Layout, index: Size, word: WordId?, costs: Costs) -> Edge {
  proved require index + 1 < layout.starts.size
  claim result.reading == :kept(index)
    and result.word == word
    and result.to == layout.starts[index + 1]
  claim result.begins
    == if result.to == layout.letters.size { layout.ending.beginning() } else { none }
  claim result.cost == result.letters_cost(result.to - layout.starts[index], costs)
  claim 0 <= result.cost <= (result.to - layout.starts[index]) * most_per_letter

  size = layout.word_size(index)
  begins = if layout.is_on_its_way(index) { layout.ending.beginning() } else { none }
  cost = if word is none and begins is none {
    (size + max(size - long_word_size, 0)) * costs.unknown_letter
  } else {
    0
  }

  Edge { to: layout.starts[index + 1], word, cost, reading: :kept(index), begins }
}

// Returns the vocabulary words that are near some letters that begin at `from`, in typed word
// `first`. Only a whole typed word may take two edits, so that slower search is made just once.
fn candidates(layout: Layout, trie: Trie, from: Size, first: Size, run_end: Size) -> List<Match> {
  proved require first < run_end < layout.starts.size
    and layout.starts[first] <= from < layout.starts[first + 1]
  claim every each in result {
    each.is_right(trie.words, layout.letters[from..layout.starts[run_end]])
  }

  claim never panics
  claim terminates

  var found = trie.matches(layout.letters[from..layout.starts[run_end]], 1)
  size = layout.word_size(first)
  if from == layout.starts[first] and allowed_edits(size, true) == 2 {
    for each in trie.matches(layout.letters[from..from + size], 2) {
      if each.size == size and each.edits == 2 { found.push(each) }
    }
  }

  found
}

// Returns the edge for a candidate, or none if it isn't allowed or would change nothing.
fn new_edge(
  layout: Layout,
  model: Model,
  options: Options,
  from: Size,
  first: Size,
  run_end: Size,
  found: Match,
) -> Edge? {
  proved require first < run_end < layout.starts.size
    and layout.starts[first] <= from < layout.starts[first + 1]
  proved require not layout.is_on_its_way(first)
  proved require found.word < model.entries.size and 0 < found.size <= layout.starts[run_end] - from
  proved require found.edits == prices.distance(
    model.entries[found.word].key.chars.remaining(),
    layout.letters[from..from + found.size],
  )
  claim if result is some(edge) {
    edge.reading is :replaced(id, range)
      and first == range.first <= range.last < run_end
      and id == found.word
      and edge.word == id
  }

  claim if result is some(edge) { edge.lies_at(from, layout.starts) }
  claim if result is some(edge) { edge.spares_names(from, layout, model, options) }
  claim if result is some(edge) { edge.spares_open_word(from, layout, model) }
  claim if result is some(edge) { edge.is_priced(from, layout, model, options.costs) }
  claim if result is some(edge) { 0 <= edge.cost <= (edge.to - from) * most_per_letter }
  claim never panics
  claim terminates

  to = from + found.size
  ends = layout.starts[first + 1..run_end + 1]
  joins = ends.find_where(end => end >= to) else panic("a candidate ends inside its run")
  last = first + joins
  is_split = to < ends[joins]
  if is_split and layout.is_between_digits(to) { return none }
  if layout.is_on_its_way(last) and (is_split or found.edits > 0) { return none }

  is_whole_word = from == layout.starts[first] and joins == 0 and not is_split
  if found.edits == 0 and is_whole_word { return none }
  if found.edits > allowed_edits(found.size, is_whole_word) { return none }
  costs = options.costs
  var cost = joins * costs.join + Int(is_split) * costs.split
  if found.edits > 0 {
    letters = layout.letters[from..to]
    if not may_respell(layout, letters, WordRange { first, last }, is_whole_word, options) {
      return none
    }

    cost += try respelling_cost(letters, model.entries[found.word].key, found.edits, costs)
  }

  proof prices.no_edits_means_equal(
    model.entries[found.word].key.chars.remaining(),
    layout.letters[from..to],
  )
  Edge { to, word: found.word, cost, reading: :replaced(found.word, WordRange { first, last }) }
}

// Returns an edge for each way that the letters from here to the end can begin a word. A word that
// has several near beginnings gets an edge for each, and the search takes the cheapest.
fn completions(
  layout: Layout,
  model: Model,
  trie: Trie,
  options: Options,
  from: Size,
  first: Size,
) -> List<Edge> {
  proved require holds_keys(trie, model) and layout.ending is :mistyped
  proved require first + 1 < layout.starts.size
    and layout.starts[first] <= from < layout.starts[first + 1]
  claim every edge in result {
    edge.replaces(from, WordRange { first, last: layout.starts.size - 2 }, layout, model, options)
  }

  claim never panics
  claim terminates

  letters = layout.letters[from..]
  if letters.size < min_size_to_complete { return [] }
  stems = trie.stems(letters, Int(letters.size >= min_piece_size_for_an_edit))
  range = WordRange { first, last: layout.starts.size - 2 }
  is_whole_word = from == layout.starts[range.last]
  if stems.is_empty() or not may_respell(layout, letters, range, is_whole_word, options) {
    return []
  }

  var edges = List<Edge>()
  for stem in stems {
    price = stem_cost(letters, model.entries[stem.first].key, stem, options.costs) else continue
    cost = (range.last - first) * options.costs.join + price
    for id in stem.first..stem.end {
      if not model.entries[id].key.chars.all(words.is_spelled) { continue }
      edge = Edge { to: layout.letters.size, word: id, cost, reading: :replaced(id, range) }
      prove edge.is_priced(from, layout, model, options.costs)
      prove edge.replaces(from, range, layout, model, options)
      edges.push(edge)
    }
  }

  edges
}

// Returns an edge for each word that differs from this typed one only in its accents. It costs one
// edit, so the search takes it over any edge that pays for those accents one by one.
fn accent_edges(layout: Layout, model: Model, options: Options, index: Size) -> List<Edge> {
  proved require index + 1 < layout.starts.size and not layout.is_on_its_way(index)
  claim every edge in result {
    edge.replaces(
      layout.starts[index],
      WordRange { first: index, last: index },
      layout,
      model,
      options,
    )
  }

  claim never panics
  claim terminates

  to = layout.starts[index + 1]
  letters = layout.letters[layout.starts[index]..to]
  range = WordRange { first: index, last: index }
  if not may_respell(layout, letters, range, true, options) or not letters.all(words.is_spelled) {
    return []
  }

  model.with_other_accents(Text.from_chars(letters)).map(id => {
    Edge { to, word: id, cost: options.costs.edit, reading: :replaced(id, range) }
  })
}
