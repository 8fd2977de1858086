// What the tests of several modules share. tests/helpers.tests is for those that act as a caller.

import ./counts { Counts }
import ./graph { Graph }
import ./model { Model }
import ./options { Options }
import ./trie { Trie }
import ./typed_query { TypedQuery }

pub fn every_char() -> List<Char> {
  List.filled_by(0x110000, code => Char.of(u32(code))).filter_map(c => c)
}

// Each line of the content is counted once.
pub fn model_of(content: Str) -> Model {
  var counts = Counts()
  for line in content.lines() { counts.add_text(line) }
  Model(counts)
}

pub fn graph_of(query: Str, model: Model, options: Options = Options {}) -> Graph {
  typed = TypedQuery(query, model, options)
  Graph(typed, model, Trie(model.entries.map(entry => entry.key[..])), options)
}
