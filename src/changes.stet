// Turns a path through the graph into changes to the query, and applies them.

import ./graph { Edge }
import ./model { Model }
import ./words { Word }

// Replaces the bytes query[start..end] with these words.
pub data Change { start: Size, end: Size, words: List<Text> }

// The change at this index doesn't lie between characters of the query, or starts before the end
// of the change before it.
pub data MisplacedChange { index: Size }

pub MisplacedChange is Shown {
  fn text(self) -> Text { "change {@index} doesn't fit the query, or is out of order" }
}

pub fn Change.replacement(self) -> Text { @words.join(" ") }

// Returns the query with each change made, and all else as it was.
pub fn apply(query: Str, changes: [Change]) -> Text fails MisplacedChange {
  var text = "", copied = 0
  for index, change in changes {
    if query.slice(change.start, change.end) is none { fail MisplacedChange { index } }
    text.add(query.slice(copied, change.start) else fail MisplacedChange { index })
    text.add(change.replacement())
    copied = change.end
  }

  text.add(query[copied..])
  text
}

// A change covers whole typed words, so edges that share a typed word go into the same one.
pub fn of_path(edges: [Edge], typed: [Word], model: Model) -> List<Change> {
  var changes = List<Change>()
  for edge in edges {
    :replaced(id, range) = edge.reading else continue
    var start = typed[range.first].start, words = List<Text>()
    if changes.last()?.end == typed[range.first].end {
      shared = changes.remove(changes.size - 1)
      start = shared.start
      words = shared.words
    }

    words.push(model.entries[id].spelling)
    changes.push(Change { start, end: typed[range.last].end, words })
  }

  changes
}
