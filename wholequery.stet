// Offers a did-you-mean for a whole search query. It uses neighboring words to fix misspellings,
// wrong real words, missing spaces and stray spaces together.
//
// Fill a Counts from your own content, build a Corrector from it once, and call `correct` on each
// query.

pub module

import ./src/changes
import ./src/counts
import ./src/graph {
  Edge, Graph, cost_splits, edges_pay_for_their_keys, edits_cost, ends_with_last_word, holds_keys,
  keys_of, open_word_survives, paths_read_in_order, paths_read_layout,
}
import ./src/layout { is_too_long }
import ./src/links
import ./src/model { Model }
import ./src/options
import ./src/prices
import ./src/protected
import ./src/quotes
import ./src/search
import ./src/trie { Trie }
import ./src/typed_query { TypedQuery }
import ./src/typing { Ending }
import ./src/words { Word }

pub type Counts = counts.Counts
pub type CountError = counts.CountError
pub type Options = options.Options
pub type Margin = options.Margin
pub type RewriteCount = options.RewriteCount
pub type Costs = options.Costs
pub type Cost = options.Cost
pub type Protected = protected.Protected
pub type Change = changes.Change
pub type MisplacedChange = changes.MisplacedChange

// There's at least one rewrite in the list, and the best is first.
pub type Advice = leave_alone | did_you_mean(List<Rewrite>)

// The changes are in the order of the query. The gain is how many points better than the query
// this is, once its changes are paid for.
pub data Rewrite { text: Text, changes: List<Change>, gain: Int }

// It never changes once it's built, and doesn't need its Counts any more.
pub type Corrector { model: Model, trie: Trie }
  claim holds_keys(@trie, @model)

pub fn Corrector.new(counts: Counts) -> Corrector {
  claim every entry in result.model.entries { counts.spellings.has(entry.spelling) }

  model = Model(counts)
  trie = Trie(model.entries.map(entry => entry.key[..]))
  Corrector { model, trie }
}

pub fn Corrector.correct(self, query: Str, options: Options = Options {}) -> Advice {
  spec asked = TypedQuery(query, words.scan(query), @model, options)

  claim every rewrite in result.rewrites() { rewrite.gain >= options.margin and rewrite.gain > 0 }

  // The gain is the query's cost, less that of the rewrite's words and of the edits that make them.
  claim every rewrite in result.rewrites() {
    any path: List<Edge> {
      Graph(asked, @model, @trie, options).has_path(path)
        and keys_of(path, asked.words, @model) == changes.keys_after(asked.words, rewrite.changes)
        and rewrite.gain
          == saving(asked.words, asked.ending, rewrite.changes, @model, options) - edits_cost(path)
    }
  }

  // No reading respells a protected word that it has split off or joined up.
  claim is_too_long(words.scan(query)) or every from: Size {
    every edge: Edge {
      if Graph(asked, @model, @trie, options).has_edge(from, edge) {
        edge.spares_names(from, Graph(asked, @model, @trie, options).layout, @model, options)
      }
    }
  }

  // No reading respells, splits or completes a last word that could still become a known one.
  claim is_too_long(words.scan(query)) or every from: Size {
    every edge: Edge {
      if Graph(asked, @model, @trie, options).has_edge(from, edge) {
        edge.spares_open_word(from, Graph(asked, @model, @trie, options).layout, @model)
      }
    }
  }

  // Whoever is typing such a word finds all its letters at the end of each rewrite's last word.
  claim if typing.is_on_its_way(query, words.scan(query), @model, options) {
    every rewrite in result.rewrites() {
      ends_with_last_word(changes.keys_after(asked.words, rewrite.changes), asked.words)
    }
  }

  // However its edits are counted, a rewrite's own words beat the query's by the margin.
  claim every rewrite in result.rewrites() {
    saving(asked.words, asked.ending, rewrite.changes, @model, options) >= max(options.margin, 1)
  }

  claim every rewrite in result.rewrites() {
    rewrite.text.bytes == changes.applied(query, rewrite.changes)
  }

  claim every rewrite in result.rewrites() {
    every change in rewrite.changes {
      every word in words.scan(query) {
        if quotes.is_quoted(query, word.start) or options.protected.has_key(word.key) {
          change.avoids(word.start, word.end)
        }
      }
    }
  }

  // Neither of two linked words is ever changed, and nor is the mark between them.
  claim every rewrite in result.rewrites() {
    every change in rewrite.changes {
      every i in 0..words.scan(query).size - 1 {
        if links.links_to_next(query, words.scan(query), i, asked.ending, @model) {
          change.avoids(words.scan(query)[i].start, words.scan(query)[i + 1].end)
        }
      }
    }
  }

  // Matching the case never turns a new word into one that the service didn't supply.
  claim every rewrite in result.rewrites() {
    every change in rewrite.changes {
      every word in change.words {
        @model.has_word(word) and (options.match_case or @model.has_spelling(word))
      }
    }
  }

  // A change puts some words for whole typed words, and takes no punctuation or quotation mark.
  claim every rewrite in result.rewrites() {
    every change in rewrite.changes {
      not change.words.is_empty()
        and changes.is_whole(change, asked.words)
        and changes.covers_free_words(change, asked)
        and words.has_only_words_and_spaces(query, change.start, change.end)
        and not quotes.has_mark(query, change.start, change.end)
    }
  }

  claim every rewrite in result.rewrites() {
    every index in 0..rewrite.changes.size { changes.fits(query, rewrite.changes, index) }
  }

  // The best comes first.
  claim every j, later in result.rewrites() {
    every i in 0..j { result.rewrites()[i].gain >= later.gain }
  }

  // No two rewrites have the same words.
  claim every j, later in result.rewrites() {
    every i in 0..j {
      changes.keys_after(asked.words, result.rewrites()[i].changes)
        != changes.keys_after(asked.words, later.changes)
    }
  }

  // No reading that meets the margin is left out, unless the list is full of ones that are as good.
  claim is_too_long(words.scan(query)) or every path: List<Edge> {
    if Graph(asked, @model, @trie, options).has_path(path) {
      is_given_its_due(path, result.rewrites(), asked.words, asked.ending, @model, options)
    }
  }

  claim result.rewrites().size <= options.max_rewrites
  claim (result is :leave_alone) == result.rewrites().is_empty()
  claim never panics
  claim terminates

  found = words.scan(query)
  if is_too_long(found) { return :leave_alone }
  typed = TypedQuery(query, found, @model, options)
  graph = Graph(typed, @model, @trie, options)
  typed_cost = search.path_cost(graph.as_typed, @model)
  proof edges_pay_for_their_keys(graph.layout, typed, @model, options)
  proof cost_splits(graph.as_typed, graph.layout, typed, @model, options)
  prove keys_of(graph.as_typed, typed.words, @model) == typed.words.map(word => word.key)
  prove edits_cost(graph.as_typed) == 0

  // A tie doesn't beat the query, even with no margin.
  max_cost = typed_cost - max(options.margin, 1)
  var rewrites = List<Rewrite>()
  phrases = search.best_phrases(graph, typed.words, @model, max_cost, options.max_rewrites)
  for index, phrase in phrases {
    invariant rewrites.size == index
      and every i, rewrite in rewrites { rewrite.gain == typed_cost - phrases[i].cost }

    invariant every i, rewrite in rewrites {
      keys_of(phrases[i].edges, typed.words, @model)
          == changes.keys_after(typed.words, rewrite.changes)
        and rewrite.gain
          == saving(typed.words, typed.ending, rewrite.changes, @model, options)
            - edits_cost(phrases[i].edges)
        and edits_cost(phrases[i].edges) >= 0
    }

    invariant if typed.ending is :on_its_way(_) {
      every rewrite in rewrites {
        ends_with_last_word(changes.keys_after(typed.words, rewrite.changes), typed.words)
      }
    }

    proof paths_read_layout(graph, phrase.edges, typed, @model, options)
    proof cost_splits(phrase.edges, graph.layout, typed, @model, options)
    proof open_word_survives(phrase.edges, graph.layout, typed, @model, options)
    proof paths_read_in_order(graph, phrase.edges, typed, @model, options)
    var made = changes.of_path(phrase.edges, typed, @model)
    spec spelled = made
    if options.match_case { made = changes.in_typed_case(made, query) }
    proof changes.case_leaves_keys(typed.words, made, spelled)

    // The last word is a typed one or the model's, so it's no longer than a real text can be.
    prove keys_of(phrase.edges, typed.words, @model).last() is some(key)
      and key.size <= Size.max_items()
    prove changes.keys_after(typed.words, made) == keys_of(phrase.edges, typed.words, @model)
    prove every change in made {
      not change.words.is_empty()
        and changes.covers_free_words(change, typed)
        and every word in change.words { @model.has_word(word) }
    }

    prove every change in made {
      changes.is_whole(change, typed.words)
        and query.is_boundary(change.start)
        and query.is_boundary(change.end)
        and (every i, word in typed.words {
          if typed.is_fixed[i] { change.avoids(word.start, word.end) }
        })
        and words.has_only_words_and_spaces(query, change.start, change.end)
        and not quotes.has_mark(query, change.start, change.end)
    } by {
      changes.is_harmless(change, query, typed)
      words.words_have_no_mark(query, change.start, change.end)
    }

    text = apply(query, made) catch _ { panic("a path's changes are in order") }
    rewrites.push(Rewrite { text, changes: made, gain: typed_cost - phrase.cost })
  }

  prove every path: List<Edge> {
    if graph.has_path(path) {
      is_given_its_due(path, rewrites, typed.words, typed.ending, @model, options)
    }
  } by {
    paths_read_layout(graph, path, typed, @model, options)
    cost_splits(path, graph.layout, typed, @model, options)
  }

  prove every rewrite in rewrites {
    every change in rewrite.changes {
      every i in 0..typed.words.size - 1 {
        if links.links_to_next(query, typed.words, i, typed.ending, @model) {
          change.avoids(typed.words[i].start, typed.words[i + 1].end)
        }
      }
    }
  } by {
    changes.spares_neighbors(change, typed, i)
  }

  if rewrites.is_empty() { :leave_alone } else { :did_you_mean(rewrites) }
}

// How much less the query's words cost once the changes are made, before those are paid for.
spec fn saving(
  typed: [Word],
  ending: Ending,
  made: [Change],
  model: Model,
  options: Options,
) -> Int {
  prices.reading(typed.map(word => word.key), typed, ending, model, options.costs)
    - prices.reading(changes.keys_after(typed, made), typed, ending, model, options.costs)
}

spec fn is_given_its_due(
  path: [Edge],
  rewrites: [Rewrite],
  typed: [Word],
  ending: Ending,
  model: Model,
  options: Options,
) -> Bool {
  keys = keys_of(path, typed, model)
  gain = prices.reading(typed.map(word => word.key), typed, ending, model, options.costs)
    - prices.reading(keys, typed, ending, model, options.costs)
    - edits_cost(path)
  gain < max(options.margin, 1)
    or (any rewrite in rewrites {
      changes.keys_after(typed, rewrite.changes) == keys and rewrite.gain >= gain
    })
    or rewrites.size == options.max_rewrites and every rewrite in rewrites { rewrite.gain >= gain }
}

// Returns the rewrites, best first, or an empty list if the advice is to leave the query alone.
pub fn Advice.rewrites(self) -> [Rewrite] {
  match self {
    :leave_alone => []
    :did_you_mean(rewrites) => rewrites
  }
}

// Returns the query with these changes made. They can be all of a rewrite's, or just some of them.
pub fn apply(query: Str, chosen: [Change]) -> Text fails MisplacedChange {
  changes.apply(query, chosen)
}
