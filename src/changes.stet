// Turns a path through the graph into changes to the query, and applies them.

import ./graph { Edge }
import ./model { Model }
import ./words { Word }

// Replaces the bytes query[start..end] with these words.
pub data Change { start: Size, end: Size, words: List<Text> }

// The change at this index doesn't lie between characters of the query, or starts before the end
// of the change before it.
pub data MisplacedChange { index: Size }

pub MisplacedChange is Shown {
  fn text(self) -> Text { "change {@index} doesn't fit the query, or is out of order" }
}

pub fn Change.replacement(self) -> Text { @words.join(" ") }

// Returns the query with each change made, and all else as it was.
pub fn apply(query: Str, changes: [Change]) -> Text fails MisplacedChange {
  claim succeeds == every index in 0..changes.size { fits(query, changes, index) }
  claim if succeeds { result.bytes == applied(query, changes) }

  var text = "", copied = 0
  for index, change in changes {
    invariant copied == end_of(changes[..index]) and query.is_boundary(copied)
    invariant every earlier in 0..index { fits(query, changes, earlier) }

    if query.slice(change.start, change.end) is none { fail MisplacedChange { index } }
    text.add(query.slice(copied, change.start) else fail MisplacedChange { index })
    text.add(change.replacement())
    copied = change.end
  }

  text.add(query[copied..])
  text
}

// A change covers whole typed words, so edges that share a typed word go into the same one.
pub fn of_path(
  edges: [Edge],
  typed: [Word],
  model: Model,
  fixed: ProofOnly<List<Bool>>,
) -> List<Change> {
  proved require fixed.size == typed.size and words.are_in_order(typed)
  proved require every edge in edges { edge.spares(fixed) }
  claim every change in result {
    every i, word in typed {
      if fixed[i] { change.avoids(word.start, word.end) }
    }
  }

  claim every change in result {
    every word in change.words { model.has_spelling(word) }
  }

  var changes = List<Change>()
  for edge in edges {
    :replaced(id, range) = edge.reading else continue
    var start = typed[range.first].start, spellings = List<Text>()
    if changes.last()?.end == typed[range.first].end {
      shared = changes.remove(changes.size - 1)
      start = shared.start
      spellings = shared.words
    }

    spellings.push(model.entries[id].spelling)
    changes.push(Change { start, end: typed[range.last].end, words: spellings })
  }

  changes
}

// Whether the change leaves the bytes from start to end alone.
pub spec fn Change.avoids(self, start: Int, end: Int) -> Bool { @end <= start or end <= @start }

// The query once the changes are made, as the claims describe it.
pub spec fn applied(query: Str, changes: [Change]) -> [u8] {
  applied_up_to_last(query, changes) + between(query, end_of(changes), query.size)
}

spec fn applied_up_to_last(query: Str, changes: [Change]) -> [u8] {
  last = changes.last() else return []
  earlier = changes[..changes.size - 1]
  applied_up_to_last(query, earlier)
    + between(query, end_of(earlier), last.start)
    + last.replacement().bytes
}

// Whether a change lies between characters of the query, and after the change before it.
pub spec fn fits(query: Str, changes: [Change], index: Int) -> Bool {
  0 <= index < changes.size
    and end_of(changes[..index]) <= changes[index].start <= changes[index].end <= query.size
    and query.is_boundary(changes[index].start)
    and query.is_boundary(changes[index].end)
}

spec fn end_of(changes: [Change]) -> Size { changes.last()?.end else 0 }

spec fn between(query: Str, start: Int, end: Int) -> [u8] {
  if 0 <= start <= end <= query.size { query.bytes[start..end] } else { [] }
}
