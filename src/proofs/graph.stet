// Why a path reads the whole query in order, and costs what its words and its edits do.

part of graph

proof fn paths_are_readings(graph: Graph, typed: TypedQuery, model: Model, options: Options) {
  require graph.is_of(typed, model, options), graph.layout.ending == typed.ending
  claim every path: List<Edge> {
    if graph.has_path(path) { is_reading(path, typed, model, options.costs) }
  } by {
    paths_read_in_order(graph, path, typed, model, options)
    paths_read_layout(graph, path, typed, model, options)
    cost_splits(path, graph.layout, typed, model, options)
  }
}

proof fn sound_graphs_are_searchable(
  graph: Graph,
  typed: TypedQuery,
  model: Model,
  options: Options,
) {
  require graph.is_of(typed, model, options), model.knows_beginning(graph.layout.ending.beginning())
  claim is_searchable(graph, model) and keeps_only(graph, typed.words.size)
  claim words_match_keys(graph, typed.words, model)
}

// The path that keeps each word has no edits to pay for.
proof fn keeping_costs_its_words(
  path: [Edge],
  layout: Layout,
  typed: TypedQuery,
  model: Model,
  options: Options,
) {
  require layout.lays_out(typed.words), layout.ending == typed.ending
  require path.size == typed.words.size,
    every i, edge in path {
      edge.reading == :kept(i) and edge.is_sound(layout.starts[i], layout, typed, model, options)
    }

  claim cost_of(path, model) == words_cost(typed.keys(), typed, model, options.costs)

  cost_splits(path, layout, typed, model, options)
  prove keys_of(path, typed.words, model) == typed.keys()
}

proof fn paths_read_in_order(
  graph: Graph,
  path: [Edge],
  typed: TypedQuery,
  model: Model,
  options: Options,
) {
  require graph.is_of(typed, model, options), graph.has_path(path)
  claim reads_in_order(path, typed.words.size)
  claim every edge in path { edge.is_allowed(typed, model) and edge.cost >= 0 }

  prove every i, edge in path {
    edge.lies_at(if i == 0 { 0 } else { path[i - 1].to }, graph.layout.starts)
  }
}

// Whether the edges keep the rules, and lead on from each other through all the letters.
spec fn reads_layout(
  path: [Edge],
  layout: Layout,
  typed: TypedQuery,
  model: Model,
  options: Options,
) -> Bool {
  layout.lays_out(typed.words)
    and node_after(path) == layout.letters.size
    and every i, edge in path {
      edge.is_sound(if i == 0 { 0 } else { path[i - 1].to }, layout, typed, model, options)
    }
}

// A graph's paths keep the rules, since each of its edges does.
proof fn paths_read_layout(
  graph: Graph,
  path: [Edge],
  typed: TypedQuery,
  model: Model,
  options: Options,
) {
  require graph.is_of(typed, model, options), graph.has_path(path)
  claim reads_layout(path, graph.layout, typed, model, options)

  prove every i, edge in path {
    edge.is_sound(if i == 0 { 0 } else { path[i - 1].to }, graph.layout, typed, model, options)
  } by {
    cases i == 0
  }
}

// A path costs what its phrase does, and its edits.
proof fn cost_splits(
  path: [Edge],
  layout: Layout,
  typed: TypedQuery,
  model: Model,
  options: Options,
) {
  require reads_layout(path, layout, typed, model, options)
  claim cost_of(path, model)
    == prices.reading(
      keys_of(path, typed.words, model),
      typed.words,
      layout.ending,
      model,
      options.costs,
    ) + edits_cost(path)

  if path.last() is some(last) {
    earlier = path[..path.size - 1]
    edges_pay_for_their_keys(layout, typed, model, options)
    prove every i, edge in earlier { edge.to < layout.letters.size and edge.begins is none }
    finished_cost_splits(earlier, typed.words, model, options)
    if last.begins is none { finished_cost_splits(path, typed.words, model, options) }
    open_word_survives(path, layout, typed, model, options)
  }
}

proof fn finished_cost_splits(path: [Edge], typed: [Word], model: Model, options: Options) {
  require every edge in path {
    edge.begins is none and edge.pays_for_its_key(typed, model, options)
  }

  claim cost_of(path, model)
    == prices.phrase(keys_of(path, typed, model), model, options.costs) + edits_cost(path)

  if path.size > 0 {
    earlier = path[..path.size - 1]
    finished_cost_splits(earlier, typed, model, options)
  }
}

// A path ends with the letters of a word that's on its way, and has more before them unless it
// keeps that word.
proof fn open_word_survives(
  path: [Edge],
  layout: Layout,
  typed: TypedQuery,
  model: Model,
  options: Options,
) {
  require reads_layout(path, layout, typed, model, options), path.size > 0
  claim if layout.ending is :on_its_way(_) {
    ends_with_last_word(keys_of(path, typed.words, model), typed.words)
      and (path[path.size - 1].reading is :kept(_))
        == (keys_of(path, typed.words, model).last() == typed.words.last()?.key)
  }
}

spec fn Edge.pays_for_its_key(self, typed: [Word], model: Model, options: Options) -> Bool {
  key = @key(typed, model)
  if @word != model.find(key) { return false }
  if @reading is :replaced(_, _) { return @word is not none }
  @cost == @letters_cost(utf8_chars(key).size, options.costs)
}

proof fn edges_pay_for_their_keys(
  layout: Layout,
  typed: TypedQuery,
  model: Model,
  options: Options,
) {
  require layout.lays_out(typed.words)
  claim every from: Size {
    every edge: Edge {
      if edge.is_sound(from, layout, typed, model, options) {
        edge.pays_for_its_key(typed.words, model, options)
      }
    }
  }
}
