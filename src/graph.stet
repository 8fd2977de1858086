// Builds the graph of the ways to read a query.
//
// The query's words are laid end to end without their spaces, and each position between two letters
// is a node. An edge reads a stretch of those letters as one word. So an edge that ends inside a
// typed word splits it, one that passes the end of a typed word joins it to the next, and one whose
// word has other letters respells them. A path from the first node to the last is a whole phrase.
// If the last word is open and mistyped, an edge to the last node may also complete its letters.

part edges, edge_rules, paths, proofs/graph

import ./layout { Layout, Piece, WordRange, most_bytes, most_per_letter }
import ./model { Beginning, Model, WordId, most_points, only_accents_differ }
import ./options { Costs, Options }
import ./prices
import ./respelling { allowed_edits, may_respell, may_result_in, respelling_cost }
import ./trie { Match, Trie }
import ./typed_query { TypedQuery }
import ./words { Word }

pub type Reading =
  | kept(Size)                   // The typed word at this index, as it is.
  | replaced(WordId, WordRange)  // A vocabulary word, in place of letters from these typed words.

// The cost is that of the edge's edits, or of spelling out its word if that's unknown. An edge that
// keeps a word that's on its way stands for the cheapest of the words that it `begins`.
pub data Edge { to: Size, word: WordId?, cost: Int, reading: Reading, begins: Beginning? = none }

// Returns what it costs to take the edge after this word.
pub fn Edge.total_cost(self, previous: WordId?, model: Model) -> Int {
  proved require model.knows(previous) and model.knows(@word) and model.knows_beginning(@begins)
  proved require 0 <= @cost <= Int.max_value() - 2 * most_points
  claim result == @cost_after(previous, model)
  claim never panics

  beginning = @begins else return model.cost(previous, @word) + @cost
  model.least_cost(previous, beginning) + @cost
}

// `edges` has those that leave each node, and `as_typed` is the path that changes nothing.
pub type Graph {
  pub readonly edges: List<List<Edge>>,
  pub readonly as_typed: List<Edge>,
  pub readonly layout: Layout,
}

// The trie has to hold the model's keys.
pub fn Graph.new(typed: TypedQuery, model: Model, trie: Trie, options: Options) -> Graph {
  proved require holds_keys(trie, model)
  proved require not typed.is_too_long and every word in typed.words { not word.key.is_empty() }
  proved require model.knows_beginning(typed.ending.beginning())
  claim result.is_of(typed, model, options) and result.layout.ending == typed.ending
  claim result.as_typed.size == typed.words.size and every i, edge in result.as_typed {
    edge.reading == :kept(i)
      and edge.is_sound(result.layout.starts[i], result.layout, typed, model, options)
  }

  claim cost_of(result.as_typed, model) == words_cost(typed.keys(), typed, model, options.costs)
  claim every path: List<Edge> {
    if result.has_path(path) { is_reading(path, typed, model, options.costs) }
  }

  claim is_searchable(result, model) and keeps_only(result, typed.words.size)
  claim words_match_keys(result, typed.words, model)
  claim never panics
  claim terminates

  layout = Layout(typed.words, typed.ending)
  var edges = List.filled(layout.letters.size + 1, List<Edge>()), as_typed = List<Edge>()
  var is_reached = List.filled(edges.size, false), run_end = 0
  for index, word in typed.words {
    invariant run_end <= typed.words.size and every i in index..run_end { not typed.is_fixed[i] }
    invariant every i in index + 1..run_end { typed.words[i].follows_space }
    invariant edges.size == layout.letters.size + 1 and is_reached.size == edges.size
    invariant every node, leaving in edges {
      every edge in leaving { edge.is_sound(node, layout, typed, model, options) }
    }

    invariant as_typed.size == index and every i, edge in as_typed {
      edge.reading == :kept(i) and edge.is_sound(layout.starts[i], layout, typed, model, options)
    }

    start = layout.starts[index]
    kept = kept_edge(layout, index, model.id_of(word.key), options.costs)
    prove kept.is_sound(start, layout, typed, model, options)
    as_typed.push(kept)
    edges[start].push(kept)
    if typed.is_fixed[index] or layout.is_on_its_way(index) { continue }

    if index >= run_end { run_end = end_of_run(typed, layout, index) }

    // A node inside a word only gets edges if some edge leads to it.
    is_reached[start] = true
    for node in start..kept.to {
      if not is_reached[node] { continue }
      place = Place { node, word: index, run_end }
      edges[node].append(near_word_edges(place, layout, model, trie, options))
      edges[node].append(completion_edges(place, layout, model, trie, options))
      edges[node].append(accent_edges(place, layout, model, options))
      for edge in edges[node] { is_reached[edge.to] = true }
    }
  }

  graph = Graph { edges, as_typed, layout }
  proof sound_graphs_are_searchable(graph, typed, model, options)
  proof keeping_costs_its_words(graph.as_typed, graph.layout, typed, model, options)
  proof paths_are_readings(graph, typed, model, options)
  graph
}

// Returns the index after the last word that the one at `first` could be joined with.
fn end_of_run(typed: TypedQuery, layout: Layout, first: Size) -> Size {
  require first < typed.words.size
  proved require layout.starts.size == typed.words.size + 1
  claim first < result <= typed.words.size
    and every i in first + 1..result { not typed.is_fixed[i] }
  claim every i in first + 1..result { typed.words[i].follows_space }
  claim never panics

  for index in first + 1..typed.words.size {
    if typed.is_fixed[index] or not typed.words[index].follows_space { return index }
    if layout.is_between_digits(layout.starts[index]) { return index }
  }

  typed.words.size
}

// What the claims say of a graph.

pub spec fn holds_keys(trie: Trie, model: Model) -> Bool {
  trie.words.size == model.entries.size
    and every id, entry in model.entries { trie.words[id] == entry.key.chars.remaining() }
}

// Whether the graph is of these words, and each of its edges keeps the rules.
pub spec fn Graph.is_of(self, typed: TypedQuery, model: Model, options: Options) -> Bool {
  @layout.lays_out(typed.words)
    and @edges.size == @layout.letters.size + 1
    and every from, leaving in @edges {
      every edge in leaving { edge.is_sound(from, @layout, typed, model, options) }
    }
}

pub spec fn Edge.cost_after(self, previous: WordId?, model: Model) -> Int {
  claim @cost <= result <= @cost + 2 * most_points

  beginning = @begins else return model.cost_after(previous, @word) + @cost
  model.least_cost_after(previous, beginning.first, beginning.end) + @cost
}

pub spec fn is_searchable(graph: Graph, model: Model) -> Bool {
  0 < graph.edges.size <= most_bytes + 1 and every from, leaving in graph.edges {
    every edge in leaving { leads_on(edge, from, model) and edge.to < graph.edges.size }
  }
}

// Whether an edge leads forward, names only words that the model has, and has a cost within bounds.
pub spec fn leads_on(edge: Edge, from: Size, model: Model) -> Bool {
  from < edge.to <= most_bytes
    and 0 <= edge.cost <= (edge.to - from) * most_per_letter
    and model.knows(edge.word)
    and model.knows_beginning(edge.begins)
    and if edge.reading is :replaced(id, _) { model.knows(id) }
}

pub spec fn keeps_only(graph: Graph, word_count: Int) -> Bool {
  every leaving in graph.edges {
    every edge in leaving {
      if edge.reading is :kept(i) { i < word_count }
    }
  }
}

pub spec fn words_match_keys(graph: Graph, typed: [Word], model: Model) -> Bool {
  every leaving in graph.edges {
    every edge in leaving { edge.word == model.find(edge.key(typed, model)) }
  }
}
