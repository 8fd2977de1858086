// What the claims say of a path through the graph: the words that it reads, and what it costs.

part of graph

// Whether the edges lead on from each other, from the first node to the last.
pub spec fn Graph.has_path(self, path: [Edge]) -> Bool {
  not path.is_empty() and @has_walk(path) and node_after(path) == @edges.size - 1
}

// The same, for edges that may stop short.
pub spec fn Graph.has_walk(self, path: [Edge]) -> Bool {
  every i, edge in path {
    @has_edge(if i == 0 { 0 } else { path[i - 1].to }, edge)
  }
}

pub spec fn Graph.has_edge(self, from: Size, edge: Edge) -> Bool {
  from < @edges.size and @edges[from].has(edge)
}

pub spec fn node_after(path: [Edge]) -> Size { path.last()?.to else 0 }

// What the edges cost, with each one's word after the one before.
pub spec fn cost_of(path: [Edge], model: Model) -> Int {
  last = path.last() else return 0
  earlier = path[..path.size - 1]
  cost_of(earlier, model) + last.cost_after(earlier.last()?.word, model)
}

// The typed words that the edge reads some of.
pub spec fn Edge.typed_words(self) -> WordRange {
  match @reading {
    :kept(i) => WordRange { first: i, last: i }
    :replaced(_, range) => range
  }
}

// Whether the edges read the whole query, change only what they may, and cost what their words and
// their edits do.
pub spec fn is_reading(path: [Edge], typed: TypedQuery, model: Model, costs: Costs) -> Bool {
  keys = keys_of(path, typed.words, model)
  reads_in_order(path, typed.words.size)
    and (every edge in path { edge.is_allowed(typed, model) })
    and edits_cost(path) >= 0
    and cost_of(path, model) == words_cost(keys, typed, model, costs) + edits_cost(path)
    and if typed.ending is :on_its_way(_) { ends_with_last_word(keys, typed.words) }
}

// What a reading's words cost, before any edits.
pub spec fn words_cost(keys: [Text], typed: TypedQuery, model: Model, costs: Costs) -> Int {
  prices.reading(keys, typed.words, typed.ending, model, costs)
}

// Whether the edges read all the typed words in order. Only new words can share a typed one.
pub spec fn reads_in_order(path: [Edge], word_count: Size) -> Bool {
  path.first()?.typed_words().first == 0
    and path.last()?.typed_words().last == word_count - 1
    and every i in 1..path.size { reads_on(path[i - 1], path[i]) }
}

pub spec fn reads_on(before: Edge, edge: Edge) -> Bool {
  edge.typed_words().first == before.typed_words().last + 1
    or edge.typed_words().first == before.typed_words().last
      and before.reading is :replaced(_, _)
      and edge.reading is :replaced(_, _)
}

// The key of each word that the path reads.
pub spec fn keys_of(path: [Edge], typed: [Word], model: Model) -> [Text] {
  path.map(edge => edge.key(typed, model))
}

pub spec fn Edge.key(self, typed: [Word], model: Model) -> Text {
  match @reading {
    :kept(i) => typed.get(i)?.key else ""
    :replaced(id, _) => model.entries.get(id)?.key else ""
  }
}

// What the path pays for its edits, splits and joins.
pub spec fn edits_cost(path: [Edge]) -> Int {
  path.sum(edge => if edge.reading is :kept(_) { 0 } else { edge.cost })
}

pub spec fn ends_with_last_word(keys: [Text], typed: [Word]) -> Bool {
  key = keys.last() else return false
  last = typed.last() else return false
  extra = key.chars.remaining().size - last.key.chars.remaining().size
  extra >= 0 and key.chars.remaining()[extra..] == last.key.chars.remaining()
}
