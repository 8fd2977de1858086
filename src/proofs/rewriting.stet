// Why changes that only cover free words leave all else in the query alone.

part of wholequery

// Whether each word that's quoted, protected or linked is fixed.
spec fn fixes_words(typed: TypedQuery, query: Str, model: Model, options: Options) -> Bool {
  (every i, word in typed.words {
    if quotes.is_quoted(query, word.start) or options.protected.has_key(word.key) {
      typed.is_fixed[i]
    }
  })
    and every i in 0..typed.words.size - 1 {
      if links.links_to_next(query, typed.words, i, typed.ending, model) {
        typed.is_fixed[i] and typed.is_fixed[i + 1]
      }
    }
}

proof fn free_words_are_safe_to_change(
  made: [Change],
  query: Str,
  typed: TypedQuery,
  model: Model,
  options: Options,
) {
  require words.are_found_in(typed.words, query), fixes_words(typed, query, model, options)
  require every change in made { changes.covers_free_words(change, typed) }
  claim every change in made {
    changes.is_whole(change, typed.words)
      and query.is_boundary(change.start)
      and query.is_boundary(change.end)
      and (every i, word in typed.words {
        if typed.is_fixed[i] { change.avoids(word.start, word.end) }
      })
      and words.has_only_words_and_spaces(query, change.start, change.end)
      and not quotes.has_mark(query, change.start, change.end)
  } by {
    changes.is_harmless(change, query, typed)
    words.words_have_no_mark(query, change.start, change.end)
  }

  claim every change in made {
    every i in 0..typed.words.size - 1 {
      if links.links_to_next(query, typed.words, i, typed.ending, model) {
        change.avoids(typed.words[i].start, typed.words[i + 1].end)
      }
    }
  } by {
    // Both words are fixed, so a change can't reach the mark between them either.
    changes.spares_neighbors(change, typed, i)
  }
}
