// Offers a did-you-mean for a whole search query. It uses neighboring words to fix misspellings,
// wrong real words, missing spaces and stray spaces together.
//
// Fill a Counts from your own content, build a Corrector from it once, and call `correct` on each
// query.

pub module

part src/promises, src/rewriting, src/proofs/rewriting

import ./src/changes
import ./src/counts
import ./src/graph {
  Edge, Graph, edits_cost, ends_with_last_word, holds_keys, is_reading, keys_of, words_cost,
}
import ./src/links
import ./src/model { Model }
import ./src/options
import ./src/protected
import ./src/quotes
import ./src/search
import ./src/trie { Trie }
import ./src/typed_query { TypedQuery }
import ./src/typing
import ./src/words

pub type Counts = counts.Counts
pub type CountError = counts.CountError
pub type Options = options.Options
pub type Margin = options.Margin
pub type RewriteCount = options.RewriteCount
pub type Costs = options.Costs
pub type Cost = options.Cost
pub type Protected = protected.Protected
pub type Change = changes.Change
pub type MisplacedChange = changes.MisplacedChange

// There's at least one rewrite in the list, and the best is first.
pub type Advice = leave_alone | did_you_mean(List<Rewrite>)

// The changes are in the order of the query. The gain is how many points better than the query
// this is, once its changes are paid for.
pub data Rewrite { text: Text, changes: List<Change>, gain: Int }

// It never changes once it's built, and doesn't need its Counts any more.
pub type Corrector { model: Model, trie: Trie }
  claim holds_keys(@trie, @model)

pub fn Corrector.new(counts: Counts) -> Corrector {
  claim every entry in result.model.entries { counts.spellings.has(entry.spelling) }

  model = Model(counts)
  trie = Trie(model.entries.map(entry => entry.key[..]))
  Corrector { model, trie }
}

// Returns the likeliest phrases that the user meant, or advises leaving the query alone.
pub fn Corrector.correct(self, query: Str, options: Options = Options {}) -> Advice {
  // These are the same values as in the body. src/promises.stet spells out each promise.
  spec typed = TypedQuery(query, @model, options)
  spec graph = Graph(typed, @model, @trie, options)
  spec rewrites = result.rewrites()

  // A rewrite beats the query by the margin.
  claim every rewrite in rewrites { rewrite.gain >= options.margin and rewrite.gain > 0 }
  claim every rewrite in rewrites { rewrite.has_true_gain(graph, typed, @model, options) }
  claim every rewrite in rewrites { rewrite.has_better_words(typed, @model, options) }

  // Quoted, protected and linked words never change.
  claim every rewrite in rewrites { rewrite.spares_quoted_and_protected(query, options) }
  claim every rewrite in rewrites { rewrite.spares_links(query, typed, @model) }
  claim typed.is_too_long or respells_no_protected_piece(graph, @model, options)

  // Nor is a last word respelled, split or completed while it could still become a known one.
  claim typed.is_too_long or respells_no_word_on_its_way(graph, @model)
  claim if typing.is_on_its_way(query, typed.words, @model, options) {
    every rewrite in rewrites { ends_with_last_word(rewrite.keys(typed), typed.words) }
  }

  // The changes put the service's words for whole typed ones, and give exactly the text.
  claim every rewrite in rewrites { rewrite.has_only_supplied_words(@model, options) }
  claim every rewrite in rewrites { rewrite.changes_only_whole_words(query, typed) }
  claim every rewrite in rewrites { rewrite.has_changes_that_fit(query) }
  claim every rewrite in rewrites { rewrite.is_query_with_changes(query) }

  // The best comes first, none is listed twice, and no better one is left out.
  claim are_best_first(rewrites)
  claim have_different_words(rewrites, typed)
  claim typed.is_too_long or leave_out_none_better(rewrites, graph, typed, @model, options)
  claim rewrites.size <= options.max_rewrites
  claim (result is :leave_alone) == rewrites.is_empty()
  claim never panics
  claim terminates

  typed = TypedQuery(query, @model, options)
  if typed.is_too_long { return :leave_alone }
  graph = Graph(typed, @model, @trie, options)

  // A tie doesn't beat the query, even with no margin.
  typed_cost = search.path_cost(graph.as_typed, @model)
  max_cost = typed_cost - max(options.margin, 1)
  phrases = search.best_phrases(graph, typed.words, @model, max_cost, options.max_rewrites)
  rewrites = phrases.map(phrase => {
    rewrite_of(phrase.edges, typed_cost - phrase.cost, query, typed, @model, options)
  })

  if rewrites.is_empty() { :leave_alone } else { :did_you_mean(rewrites) }
}

// Returns the rewrites, best first, or an empty list if the advice is to leave the query alone.
pub fn Advice.rewrites(self) -> [Rewrite] {
  match self {
    :leave_alone => []
    :did_you_mean(rewrites) => rewrites
  }
}

// Returns the query with these changes made. They can be all of a rewrite's, or just some of them.
pub fn apply(query: Str, chosen: [Change]) -> Text fails MisplacedChange {
  changes.apply(query, chosen)
}
