// Turns a path through the graph into changes to the query, and applies them.

import ./casing
import ./graph { Edge, keys_of, reads_in_order }
import ./model { Model }
import ./typed_query { TypedQuery }
import ./words { Word }

// Replaces the bytes query[start..end] with these words.
pub data Change { start: Size, end: Size, words: List<Text> }

// The change at this index doesn't lie between characters of the query, or starts before the end
// of the change before it.
pub data MisplacedChange { index: Size }

pub MisplacedChange is Shown {
  fn text(self) -> Text { "change {@index} doesn't fit the query, or is out of order" }
}

pub fn Change.replacement(self) -> Text { @words.join(" ") }

// Returns the query with each change made, and all else as it was.
pub fn apply(query: Str, changes: [Change]) -> Text fails MisplacedChange {
  claim succeeds == every index in 0..changes.size { fits(query, changes, index) }
  claim if succeeds { result.bytes == applied(query, changes) }
  claim never panics

  var text = "", copied = 0
  for index, change in changes {
    invariant copied == end_of(changes[..index]) and query.is_boundary(copied)

    if query.slice(change.start, change.end) is none { fail MisplacedChange { index } }
    text.add(query.slice(copied, change.start) else fail MisplacedChange { index })
    text.add(change.replacement())
    copied = change.end
  }

  text.add(query[copied..])
  text
}

// A change covers whole typed words, so edges that share a typed word go into the same one.
pub fn of_path(edges: [Edge], typed: TypedQuery, model: Model) -> List<Change> {
  proved require words.are_in_order(typed.words) and reads_in_order(edges, typed.words.size)
  proved require every edge in edges { edge.is_allowed(typed, model) }
  claim every change in result {
    not change.words.is_empty() and covers_free_words(change, typed)
  }

  claim every i in 1..result.size { result[i - 1].end <= result[i].start }
  claim keys_after(typed.words, result) == keys_of(edges, typed.words, model)
  claim never panics
  claim every change in result {
    every word in change.words { model.has_spelling(word) }
  }

  var changes = List<Change>()
  for k, edge in edges {
    invariant every change in changes {
      not change.words.is_empty() and covers_free_words(change, typed)
    }

    invariant every i in 1..changes.size { changes[i - 1].end <= changes[i].start }
    invariant if k == 0 {
      changes.is_empty()
    } else {
      ends_with(changes, edges[k - 1], typed.words)
    }

    invariant keys_after(typed.words[..words_read(edges[..k])], changes)
      == keys_of(edges[..k], typed.words, model)

    spec done = words_read(edges[..k])
    spec earlier = changes
    prove keys_of(edges[..k + 1], typed.words, model)
      == keys_of(edges[..k], typed.words, model) + [edge.key(typed.words, model)]
    :replaced(id, range) = edge.reading else continue
    var start = typed.words[range.first].start, spellings = List<Text>()
    if changes.last()?.end == typed.words[range.first].end {
      shared = changes.remove(changes.size - 1)
      start = shared.start
      spellings = shared.words
    }

    spec spellings_so_far = spellings
    spellings.push(model.entries[id].spelling)
    changes.push(Change { start, end: typed.words[range.last].end, words: spellings })
    spec first = typed.words.find_where(word => word.start == start) else 0
    prove first <= range.first and typed.words[first].start == start
    prove if range.first < done {
      keys_after(typed.words[..done], earlier)
        == keys_after(typed.words[..first], changes[..changes.size - 1])
          + spellings_so_far.map(each => words.key(each))
    } by {
      keys_of_last(typed.words, first, done, earlier)
    }

    proof keys_of_last(typed.words, first, range.last + 1, changes)
  }

  changes
}

// Returns the changes, each with its words in the case of the text that it replaces.
pub fn in_typed_case(changes: [Change], query: Str) -> List<Change> {
  proved require every change in changes { query.slice(change.start, change.end) is not none }
  claim differ_only_in_case(result, changes)
  claim never panics
  claim terminates

  changes.map(change => {
    Change { ..change, words: casing.matched(change.words, query[change.start..change.end]) }
  })
}

// Whether they change the same spans to the same words, however those are written.
pub spec fn differ_only_in_case(these: [Change], those: [Change]) -> Bool {
  these.size == those.size and every i, change in these {
    change.start == those[i].start
      and change.end == those[i].end
      and casing.are_same_words(change.words, those[i].words)
  }
}

pub proof fn case_leaves_keys(typed: [Word], these: [Change], those: [Change]) {
  require differ_only_in_case(these, those)
  claim keys_after(typed, these) == keys_after(typed, those)
  decreases typed.size

  if typed.size > 0 {
    earlier = typed[..typed.size - 1]
    case_leaves_keys(earlier, these, those)
    if these.size > 0 {
      case_leaves_keys(earlier, these[..these.size - 1], those[..those.size - 1])
    }
  }
}

// Whether the last change reaches just as far as this edge does, or stops short of it if it's kept.
spec fn ends_with(changes: [Change], edge: Edge, typed: [Word]) -> Bool {
  word = typed.get(edge.typed_words().last) else return false
  if edge.reading is :kept(_) { end_of(changes) <= word.start } else { end_of(changes) == word.end }
}

pub spec fn covers_free_words(change: Change, typed: TypedQuery) -> Bool {
  any first in 0..typed.words.size {
    any last in 0..typed.words.size { covers(change, first, last, typed) }
  }
}

// Whether the change replaces exactly these typed words, which are free to change and have only
// whitespace between them.
spec fn covers(change: Change, first: Int, last: Int, typed: TypedQuery) -> Bool {
  0 <= first <= last < typed.words.size
    and change.start == typed.words[first].start
    and change.end == typed.words[last].end
    and (every i in first..=last { not typed.is_fixed[i] })
    and every i in first + 1..=last { typed.words[i].follows_space }
}

// Whether the change begins where a word does, and ends where that word or a later one does.
pub spec fn is_whole(change: Change, typed: [Word]) -> Bool {
  change.start < change.end
    and (any word in typed { word.start == change.start })
    and any word in typed { word.end == change.end }
}

// What a change that covers free words does to the query itself.
pub proof fn is_harmless(change: Change, query: Str, typed: TypedQuery) {
  require words.are_found_in(typed.words, query), covers_free_words(change, typed)
  claim is_whole(change, typed.words)
    and query.is_boundary(change.start)
    and query.is_boundary(change.end)
  claim every i, word in typed.words {
    if typed.is_fixed[i] { change.avoids(word.start, word.end) }
  }

  claim words.has_only_words_and_spaces(query, change.start, change.end)

  prove every first in 0..typed.words.size {
    every last in 0..typed.words.size {
      if covers(change, first, last, typed) {
        words.has_only_words_and_spaces(query, change.start, change.end)
      }
    }
  } by {
    words.run_has_only_words_and_spaces(query, typed.words, first, last)
  }
}

// A change that spares two fixed neighbors also spares what's between them.
pub proof fn spares_neighbors(change: Change, typed: TypedQuery, index: Int) {
  require words.are_in_order(typed.words), covers_free_words(change, typed)
  require 0 <= index < typed.words.size - 1, typed.is_fixed[index], typed.is_fixed[index + 1]
  claim change.avoids(typed.words[index].start, typed.words[index + 1].end)
}

// Whether the change leaves the bytes from start to end alone.
pub spec fn Change.avoids(self, start: Int, end: Int) -> Bool { @end <= start or end <= @start }

// The keys of the query's words, once the changes are made.
pub spec fn keys_after(typed: [Word], changes: [Change]) -> [Text] {
  word = typed.last() else return []
  earlier = typed[..typed.size - 1]
  if word.start >= end_of(changes) { return keys_after(earlier, changes) + [word.key] }
  change = changes[changes.size - 1]
  if word.start > change.start { return keys_after(earlier, changes) }
  keys_after(earlier, changes[..changes.size - 1]) + change.words.map(each => words.key(each))
}

spec fn words_read(path: [Edge]) -> Int {
  if path.last() is some(edge) { edge.typed_words().last + 1 } else { 0 }
}

// The last change puts its own words for all those that it covers.
proof fn keys_of_last(typed: [Word], first: Int, end: Int, changes: [Change]) {
  require words.are_in_order(typed), 0 <= first < end <= typed.size, changes.size > 0
  require changes[changes.size - 1].start == typed[first].start,
    typed[end - 1].start < end_of(changes)
  claim keys_after(typed[..end], changes)
    == keys_after(typed[..first], changes[..changes.size - 1])
      + changes[changes.size - 1].words.map(each => words.key(each))
  decreases end - first

  if first + 1 < end { keys_of_last(typed, first, end - 1, changes) }
}

// The query once the changes are made, as the claims describe it.
pub spec fn applied(query: Str, changes: [Change]) -> [u8] {
  applied_up_to_last(query, changes) + between(query, end_of(changes), query.size)
}

spec fn applied_up_to_last(query: Str, changes: [Change]) -> [u8] {
  last = changes.last() else return []
  earlier = changes[..changes.size - 1]
  applied_up_to_last(query, earlier)
    + between(query, end_of(earlier), last.start)
    + last.replacement().bytes
}

// Whether a change lies between characters of the query, and after the change before it.
pub spec fn fits(query: Str, changes: [Change], index: Int) -> Bool {
  0 <= index < changes.size
    and end_of(changes[..index]) <= changes[index].start <= changes[index].end <= query.size
    and query.is_boundary(changes[index].start)
    and query.is_boundary(changes[index].end)
}

spec fn end_of(changes: [Change]) -> Size { changes.last()?.end else 0 }

spec fn between(query: Str, start: Int, end: Int) -> [u8] {
  if 0 <= start <= end <= query.size { query.bytes[start..end] } else { [] }
}
