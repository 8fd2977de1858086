// Finds the cheapest way on from a node that has many exits. A mistyped open word can have tens of
// thousands of completions, and trying each after every reading of the word before would be slow.
//
// All words that aren't a word's counted followers pay the same backoff after it. So the cheapest
// exit is either the one that's cheapest on its own, or a follower's.

part of search

// Below this, it's quicker to try them all.
const min_exits_for_shortcut = 64

// These are positions among a node's exits: of the one that's cheapest with no word before it, and
// of the cheapest for each word.
data Shortcut { cheapest_alone: Size, by_word: Map<WordId, Size> }

fn shortcut_for(exits: [Exit], model: Model) -> Shortcut? {
  proved require every exit in exits { exit.is_small(model) }
  claim if result is some(shortcut) { shortcut.is_for(exits, model) }
  claim never panics

  if exits.size < min_exits_for_shortcut or exits.any(exit => exit.edge.begins is not none) {
    return none
  }

  var by_word = Map<WordId, Size>()
  for at, exit in exits {
    invariant has_cheapest_by_word(by_word, exits[..at])

    word = exit.edge.word else continue
    edit best = by_word.get_or_insert(word, at)
    if exit.edge.cost + exit.rest < exits[best].edge.cost + exits[best].rest { best = at }
  }

  Shortcut { cheapest_alone: try exits.find_min_by(exit => exit.total_cost(none, model)), by_word }
}

fn Shortcut.cheapest(self, exits: [Exit], previous: WordId, model: Model) -> Int {
  proved require @is_for(exits, model) and previous < model.entries.size
  proved require every exit in exits { exit.is_small(model) }
  claim is_cheapest(result, exits, previous, model)
  claim never panics

  var least = exits[@cheapest_alone].total_cost(previous, model)
  followers = model.entries[previous].followers
  for done, follower in followers {
    invariant any exit in exits { least == exit.cost_after(previous, model) }
    invariant least <= exits[@cheapest_alone].cost_after(previous, model)
    invariant every exit in exits {
      every i in 0..done {
        if exit.edge.word == followers[i].word { least <= exit.cost_after(previous, model) }
      }
    }

    if @by_word.get(follower.word) is some(at) {
      least = min(least, exits[at].total_cost(previous, model))
    }
  }

  // An exit that was passed over pays the full backoff, and the cheapest alone pays no more.
  prove every exit in exits { least <= exit.cost_after(previous, model) }

  least
}

spec fn Shortcut.is_for(self, exits: [Exit], model: Model) -> Bool {
  opaque
  @cheapest_alone < exits.size and has_cheapest_by_word(@by_word, exits) and every exit in exits {
    exit.edge.begins is none
      and exits[@cheapest_alone].cost_after(none, model) <= exit.cost_after(none, model)
  }
}

spec fn has_cheapest_by_word(by_word: Map<WordId, Size>, exits: [Exit]) -> Bool {
  (every word, at in by_word { at < exits.size and exits[at].edge.word == word })
    and every exit in exits {
      if exit.edge.word is some(word) {
        by_word.get(word) is some(at)
          and at < exits.size
          and exits[at].edge.cost + exits[at].rest <= exit.edge.cost + exit.rest
      }
    }
}
