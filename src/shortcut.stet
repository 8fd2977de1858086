// Finds the cheapest way on from a node that has many exits. A mistyped open word can have tens of
// thousands of completions, and trying each after every reading of the word before would be slow.
//
// All words that aren't a word's counted followers pay the same backoff after it. So the cheapest
// exit is either the one that's cheapest on its own, or a follower's.

part of search

// Below this, it's quicker to try them all.
const min_exits_for_shortcut = 64

// These are positions among a node's exits: of the one that's cheapest with no word before it, and
// of the cheapest for each word.
data Shortcut { cheapest_alone: Size, by_word: Map<WordId, Size> }

fn shortcut_for(exits: [Exit], model: Model) -> Shortcut? {
  if exits.size < min_exits_for_shortcut or exits.any(exit => exit.edge.begins is not none) {
    return none
  }

  var by_word = Map<WordId, Size>()
  for at, exit in exits {
    word = exit.edge.word else continue
    edit best = by_word.get_or_insert(word, at)
    if exit.edge.cost + exit.rest < exits[best].edge.cost + exits[best].rest { best = at }
  }

  Shortcut { cheapest_alone: try exits.find_min_by(exit => exit.total_cost(none, model)), by_word }
}

fn Shortcut.cheapest(self, exits: [Exit], previous: WordId, model: Model) -> Int {
  var least = exits[@cheapest_alone].total_cost(previous, model)
  for follower in model.entries[previous].followers {
    if @by_word.get(follower.word) is some(at) {
      least = min(least, exits[at].total_cost(previous, model))
    }
  }

  least
}
