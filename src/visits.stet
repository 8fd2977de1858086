// Remembers which nodes a search has reached, and by which words, so that it only follows the first
// of the paths that spell the same words.

// Paths that have spelled the same words have the same history, which is a number. `numbers` gives
// the one that follows from a history and a word, and 0 is the empty one.
type Histories {
  numbers: Map<(Size, Str), Size> = Map(),
  spelled: ProofOnly<List<List<Text>>> = proof_only([[]]),
}
  claim @spelled.size == @numbers.size + 1 and @spelled[0].is_empty()
  claim every (before, key), number in @numbers {
    before < number < @spelled.size and @spelled[number] == @spelled[before] + [key]
  }
  claim every number in 1..@spelled.size { @numbers.entry_list()[number - 1].value == number }
  claim every j in 0..@spelled.size {
    every i in 0..j { @spelled[i] != @spelled[j] }
  }

fn Histories.after(edit self, before: Size, key: Str) -> Size {
  from key
  proved require before < @spelled.size
  claim (old @spelled).is_prefix_of(@spelled)
  claim result < @spelled.size and @spelled[result] == @spelled[before] + [key]
  claim never panics

  fresh = @numbers.size + 1
  number = @numbers.get_or_insert((before, key), fresh)
  if number == fresh { @spelled = proof_only(@spelled + [@spelled[before] + [key]]) }
  number
}

pub spec data Visit { node: Int, keys: List<Text> }

// Visits are numbered in the order that they were added.
pub type Visits {
  histories: Histories = Histories {},
  history_of: List<Size> = [],
  seen: Set<(Size, Size)> = Set(),
  pub readonly all: ProofOnly<List<Visit>> = proof_only([]),
}
  claim @history_of.size == @all.size and every i, history in @history_of {
    history < @histories.spelled.size
      and @histories.spelled[history] == @all[i].keys
      and any pair in @seen { pair.0 == @all[i].node and pair.1 == history }
  }
  claim every pair in @seen {
    any i in 0..@all.size { pair.0 == @all[i].node and pair.1 == @history_of[i] }
  }

pub fn Visits.new() -> Visits {
  claim result.all.is_empty()

  Visits {}
}

// Adds a visit to the node, by the words of visit number `parent` and then one more. Returns false,
// and adds nothing, if there has been one by the same words.
pub fn Visits.add(edit self, node: Size, parent: Size?, key: Str) -> Bool {
  from key
  proved require (parent else -1) < @all.size
  spec visit = Visit { node, keys: ((old @all).get(parent else -1)?.keys else []) + [key] }

  claim result == not (old @all).has(visit)
  claim @all == if result { old @all + [visit] } else { old @all }
  claim never panics

  history = @histories.after(if parent is some(index) { @history_of[index] } else { 0 }, key)
  if not @seen.add((node, history)) { return false }
  @history_of.push(history)
  @all = proof_only(@all + [visit])
  true
}
