import ./counts { Counts }
import ./options { Options }
import ./trie { Trie }

fn phrases_of(content: Str, query: Str, max_cost: Int, count: Int) -> List<(Text, Int)> {
  var counts = Counts()
  for line in content.lines() { counts.add_text(line) }
  model = Model(counts)
  typed = words.scan(query)
  graph = Graph(typed, :closed, model, Trie(model.entries.map(entry => entry.key[..])), Options {})
  best_phrases(graph, typed, model, max_cost, count).map(phrase => {
    expect phrase.cost == path_cost(phrase.edges, model)
    (phrase.edges.map(edge => key_of(edge, typed, model)).join(" "), phrase.cost)
  })
}

fn best(content: Str, query: Str, count: Int) -> List<Text> {
  phrases_of(content, query, Int.max_value(), count).map(phrase => phrase.0)
}

test "the next word decides between two respellings" {
  content = "red car\nbed time\n".repeat(100)
  expect best(content, "zed car", 1) == ["red car"]
  expect best(content, "zed time", 1) == ["bed time"]
}

test "a phrase that several paths spell is listed once" {
  // The x can be dropped from either piece.
  expect best("fish\ncake", "fishxcake", 9).sorted() == ["fish cake", "fishxcake"]
}

test "phrases that keep different unknown words are both listed" {
  found = best("abcd", "abcz xy abcw", 99)
  expect found.sorted() == ["abcd xy abcd", "abcd xy abcw", "abcz xy abcd", "abcz xy abcw"]
}

test "a phrase may cost exactly the limit" {
  // "cake" is 1 in 2, and takes an edit.
  expect phrases_of("cake", "caek", 1000, 9) == [("cake", 1000)]
  expect phrases_of("cake", "caek", 999, 9).is_empty()
}

test "a query with no words has no phrases" { expect best("cake", " ? ", 9).is_empty() }

test "a long run of ties doesn't make it try every combination" {
  expect Set.of(best("cart\ncast", "caxt, ".repeat(200), 5)).size == 5
}
