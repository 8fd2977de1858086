// Spells out what Corrector.correct promises, in the order of its claims. None of this is built.

part of wholequery

// The keys of the rewrite's words.
spec fn Rewrite.keys(self, typed: TypedQuery) -> [Text] {
  changes.keys_after(typed.words, @changes)
}

// How much less these words cost than the query's, before any edits are paid for.
spec fn saving(keys: [Text], typed: TypedQuery, model: Model, costs: Costs) -> Int {
  words_cost(typed.keys(), typed, model, costs) - words_cost(keys, typed, model, costs)
}

// The query's cost, less that of the path's words and of the edits that make them.
spec fn gain_of(path: [Edge], typed: TypedQuery, model: Model, costs: Costs) -> Int {
  saving(keys_of(path, typed.words, model), typed, model, costs) - edits_cost(path)
}

// Whether some reading of the query has the rewrite's words, and gains just what it says.
spec fn Rewrite.has_true_gain(
  self,
  graph: Graph,
  typed: TypedQuery,
  model: Model,
  options: Options,
) -> Bool {
  any path: List<Edge> {
    graph.has_path(path)
      and keys_of(path, typed.words, model) == @keys(typed)
      and @gain == gain_of(path, typed, model, options.costs)
  }
}

// Whether its own words beat the query's by the margin, however its edits are counted.
spec fn Rewrite.has_better_words(self, typed: TypedQuery, model: Model, options: Options) -> Bool {
  saving(@keys(typed), typed, model, options.costs) >= max(options.margin, 1)
}

spec fn Rewrite.spares_quoted_and_protected(self, query: Str, options: Options) -> Bool {
  every change in @changes {
    every word in words.scan(query) {
      if quotes.is_quoted(query, word.start) or options.protected.has_key(word.key) {
        change.avoids(word.start, word.end)
      }
    }
  }
}

// Whether it changes neither of two linked words, nor the mark between them.
spec fn Rewrite.spares_links(self, query: Str, typed: TypedQuery, model: Model) -> Bool {
  every change in @changes {
    every i in 0..typed.words.size - 1 {
      if links.links_to_next(query, typed.words, i, typed.ending, model) {
        change.avoids(typed.words[i].start, typed.words[i + 1].end)
      }
    }
  }
}

// Whether no reading respells a protected word that it has split off or joined up.
spec fn respells_no_protected_piece(graph: Graph, model: Model, options: Options) -> Bool {
  every from: Size {
    every edge: Edge {
      if graph.has_edge(from, edge) { edge.spares_names(from, graph.layout, model, options) }
    }
  }
}

// Whether no reading respells, splits or completes a last word that's on its way.
spec fn respells_no_word_on_its_way(graph: Graph, model: Model) -> Bool {
  every from: Size {
    every edge: Edge {
      if graph.has_edge(from, edge) { edge.spares_open_word(from, graph.layout, model) }
    }
  }
}

// Matching the case may change a new word's capitals, but never makes it another word.
spec fn Rewrite.has_only_supplied_words(self, model: Model, options: Options) -> Bool {
  every change in @changes {
    every word in change.words {
      model.has_word(word) and (options.match_case or model.has_spelling(word))
    }
  }
}

// Whether each change puts some words for whole typed words, and takes no punctuation or quotation
// mark.
spec fn Rewrite.changes_only_whole_words(self, query: Str, typed: TypedQuery) -> Bool {
  every change in @changes {
    not change.words.is_empty()
      and changes.is_whole(change, typed.words)
      and changes.covers_free_words(change, typed)
      and words.has_only_words_and_spaces(query, change.start, change.end)
      and not quotes.has_mark(query, change.start, change.end)
  }
}

// Whether its changes are in order, don't overlap and cut no character in two.
spec fn Rewrite.has_changes_that_fit(self, query: Str) -> Bool {
  every index in 0..@changes.size { changes.fits(query, @changes, index) }
}

spec fn Rewrite.is_query_with_changes(self, query: Str) -> Bool {
  @text.bytes == changes.applied(query, @changes)
}

spec fn are_best_first(rewrites: [Rewrite]) -> Bool {
  every j, later in rewrites {
    every i in 0..j { rewrites[i].gain >= later.gain }
  }
}

spec fn have_different_words(rewrites: [Rewrite], typed: TypedQuery) -> Bool {
  every j, later in rewrites {
    every i in 0..j { rewrites[i].keys(typed) != later.keys(typed) }
  }
}

spec fn leave_out_none_better(
  rewrites: [Rewrite],
  graph: Graph,
  typed: TypedQuery,
  model: Model,
  options: Options,
) -> Bool {
  every path: List<Edge> {
    if graph.has_path(path) { is_given_its_due(path, rewrites, typed, model, options) }
  }
}

// A reading that meets the margin is listed, unless the list is full of ones that are as good.
spec fn is_given_its_due(
  path: [Edge],
  rewrites: [Rewrite],
  typed: TypedQuery,
  model: Model,
  options: Options,
) -> Bool {
  keys = keys_of(path, typed.words, model)
  gain = gain_of(path, typed, model, options.costs)
  gain < max(options.margin, 1)
    or (any rewrite in rewrites { rewrite.keys(typed) == keys and rewrite.gain >= gain })
    or rewrites.size == options.max_rewrites and every rewrite in rewrites { rewrite.gain >= gain }
}
