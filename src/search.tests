import random
import ./counts { Counts }
import ./fixtures { graph_of, model_of }

fn phrases_of(content: Str, query: Str, max_cost: Int, count: Int) -> List<(Text, Int)> {
  model = model_of(content)
  typed = words.scan(query)
  best_phrases(graph_of(query, model), typed, model, max_cost, count).map(phrase => {
    expect phrase.cost == path_cost(phrase.edges, model)
    (phrase.edges.map(edge => key_of(edge, typed, model)).join(" "), phrase.cost)
  })
}

fn best(content: Str, query: Str, count: Int) -> List<Text> {
  phrases_of(content, query, Int.max_value(), count).map(phrase => phrase.0)
}

test "the next word decides between two respellings" {
  content = "red car\nbed time\n".repeat(100)
  expect best(content, "zed car", 1) == ["red car"]
  expect best(content, "zed time", 1) == ["bed time"]
}

test "a phrase that several paths spell is listed once" {
  // The x can be dropped from either piece.
  expect best("fish\ncake", "fishxcake", 9).sorted() == ["fish cake", "fishxcake"]
}

test "phrases that keep different unknown words are both listed" {
  found = best("abcd", "abcz xy abcw", 99)
  expect found.sorted() == ["abcd xy abcd", "abcd xy abcw", "abcz xy abcd", "abcz xy abcw"]
}

test "a phrase may cost exactly the limit" {
  // "cake" is 1 in 2, and takes an edit.
  expect phrases_of("cake", "caek", 1000, 9) == [("cake", 1000)]
  expect phrases_of("cake", "caek", 999, 9).is_empty()
}

test "a query with no words has no phrases" { expect best("cake", " ? ", 9).is_empty() }

test "a long run of ties doesn't make it try every combination" {
  expect Set.of(best("cart\ncast", "caxt, ".repeat(200), 5)).size == 5
}

test "a shortcut finds the cheapest exit, after any word" (seed: u32) {
  var rng = random.new(seed), counts = Counts()
  for word in 0..40 { counts.add_word("w{word}", 1 + rng.below(500)) }
  for _ in 0..rng.below(300) {
    counts.add_pair("w{rng.below(40)}", "w{rng.below(40)}", 1 + rng.below(500))
  }

  // Some words have several exits and some have none, and an exit may keep an unknown word.
  model = Model(counts)
  exits = List.filled_by(min_exits_for_shortcut, _ => {
    word: WordId? = if rng.chance(0.05) { none } else { rng.below(40) }
    Exit {
      edge: Edge { to: 1, word, cost: rng.below(600), reading: :kept(0) },
      rest: rng.below(600),
    }
  })

  shortcut = shortcut_for(exits, model) else panic("there are enough exits")
  for previous in 0..40 {
    expect shortcut.cheapest(exits, previous, model) == cheapest(exits, none, previous, model)
  }
}
