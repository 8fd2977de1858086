// Works out what a query's own words can't say: how it ends, and which of them have to stay.

import ./links
import ./model { Model }
import ./options { Options }
import ./typing { Ending }
import ./words { Word }

// `is_fixed` has an item for each word, which says that it's quoted, protected or linked.
pub type TypedQuery {
  pub readonly words: List<Word>,
  pub readonly is_fixed: List<Bool>,
  pub readonly ending: Ending,
}
  claim @is_fixed.size == @words.size

// `found` has the words that a scan finds in the query.
pub fn TypedQuery.new(
  query: Str,
  take found: List<Word>,
  model: Model,
  options: Options,
) -> TypedQuery {
  proved require words.are_found_in(found, query)
  claim result.words == found and result.ending == typing.ending_of(query, found, model, options)
  claim every i, word in found {
    result.is_fixed[i]
      == (word.is_quoted
        or options.protected.has_key(word.key)
        or links.links_to_next(query, found, i - 1, result.ending, model)
        or links.links_to_next(query, found, i, result.ending, model))
  }

  claim never panics
  claim terminates

  ending = typing.ending_of(query, found, model, options)
  is_fixed = List.filled_by(found.size, i => {
    found[i].is_quoted
      or links.has_link(query, found, i - 1, ending, model)
      or links.has_link(query, found, i, ending, model)
      or options.protected.has_key(found[i].key)
  })

  TypedQuery { words: found, is_fixed, ending }
}

pub spec fn TypedQuery.keys(self) -> [Text] { @words.map(word => word.key) }
