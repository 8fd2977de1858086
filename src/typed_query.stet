// Reads a query: what its words are, which of them have to stay, and how it ends.

import ./layout
import ./links
import ./model { Model }
import ./options { Options }
import ./typing { Ending }
import ./words { Word }

// `is_fixed` has an item for each word, which says that it's quoted, protected or linked. In a
// query that's too long to correct, they're all fixed.
pub type TypedQuery {
  pub readonly words: List<Word>,
  pub readonly is_fixed: List<Bool>,
  pub readonly ending: Ending,
  pub readonly is_too_long: Bool,
}
  claim @is_fixed.size == @words.size and @is_too_long == layout.is_too_long(@words)

pub fn TypedQuery.new(query: Str, model: Model, options: Options) -> TypedQuery {
  spec found = words.scan(query)

  claim result.words == found and result.ending == typing.ending_of(query, found, model, options)
  claim every i, word in found {
    result.is_fixed[i]
      == (result.is_too_long
        or word.is_quoted
        or options.protected.has_key(word.key)
        or links.links_to_next(query, found, i - 1, result.ending, model)
        or links.links_to_next(query, found, i, result.ending, model))
  }

  claim never panics
  claim terminates

  found = words.scan(query)
  is_too_long = layout.is_too_long(found)
  ending = typing.ending_of(query, found, model, options)
  is_fixed = List.filled_by(found.size, i => {
    is_too_long
      or found[i].is_quoted
      or links.has_link(query, found, i - 1, ending, model)
      or links.has_link(query, found, i, ending, model)
      or options.protected.has_key(found[i].key)
  })

  TypedQuery { words: found, is_fixed, ending, is_too_long }
}

pub spec fn TypedQuery.keys(self) -> [Text] { @words.map(word => word.key) }
