fn counted(word_counts: [(Str, Int)], pair_counts: [(Str, Str, Int)]) -> Model {
  var counts = Counts()
  for (word, count) in word_counts { counts.add_word(word, count) }
  for (first, second, count) in pair_counts { counts.add_pair(first, second, count) }
  Model(counts)
}

fn Model.cost_of(self, first: Str, second: Str) -> Int { @cost(@id_of(first), @id_of(second)) }

test "costs match those worked out by hand" {
  model = counted([("of", 8), ("piece", 4), ("cake", 2), ("tea", 1)], [("piece", "of", 3)])
  expect model.cost_of("", "of") == 100  // 8 in 16.
  expect model.cost_of("", "tea") == 400
  expect model.cost_of("", "xyz") == 400
  expect model.cost_of("cake", "of") == 100  // Nothing is known about what follows "cake".

  // "piece" sets aside 2 in 5, for its one follower and its one use that has no pair.
  expect model.cost_of("piece", "of") == 32  // (3 + 2 * 8 / 16) in 5.
  expect model.cost_of("piece", "cake") == 132 + 300
  expect model.cost_of("piece", "xyz") == 132 + 400
}

test "spellings of one word are merged, and the most common is kept" {
  model = counted([("york", 1), ("York", 3), ("YORK", 2), ("new", 2), ("New", 2), ("a", 1)], [])
  expect model.entries.map(entry => entry.spelling) == ["a", "new", "York"]
  expect model.cost_of("", "york") == 100
}

test "a pair that names a word outside the vocabulary has no effect" {
  with_pairs = counted([("of", 8)], [("of", "caek", 9), ("caek", "of", 9)])
  expect with_pairs == counted([("of", 8)], [])
}

test "the largest counts don't overflow" {
  most = Int.max_value()
  model = counted([("a", most), ("a", most), ("b", 1)], [("b", "a", most), ("b", "a", most)])
  expect model.cost_of("b", "a") == 0 and model.cost_of("b", "b") == 12_800
}

type Name = a | b | c

test "the chances of what comes next add up to 1, even if the counts disagree" (
  word_counts: List<(Name, u16)>,
  pair_counts: List<(Name, Name, u16)>,
  previous: Name,
) {
  model = counted(
    word_counts.map(((word, count)) => (word.name, Int(count))),
    pair_counts.map(((first, second, count)) => (first.name, second.name, Int(count))),
  )

  var total = chance(model.cost_of(previous.name, "unknown"))
  for entry in model.entries { total += chance(model.cost_of(previous.name, entry.key)) }

  // A cost is rounded by at most one point, which is 0.7%.
  expect 0.993 <= total <= 1.007
}

fn chance(cost: Int) -> F64 { F64(0.5).pow(F64(cost) / 100.0) }

test "a beginning has just the words that begin with it" {
  model = counted([("ca", 1), ("cafe", 2), ("Café", 9), ("cake", 3), ("cb", 50), ("c", 50)], [])
  expect model.beginning("ca") == Beginning { first: 1, end: 5, commonest: 3 }
  expect model.beginning("cafe") == Beginning { first: 2, end: 3, commonest: 2 }
  expect model.beginning(each("b", "cab", "cakes", "d")) is none
  expect counted([], []).beginning("c") is none
}

type Nested = a | aa | ab | abb | b | ba

test "a beginning costs what the cheapest of its words does, after any word" (
  word_counts: List<(Nested, u16)>,
  pair_counts: List<(Nested, Nested, u16)>,
  previous: Nested,
  typed: Nested,
) {
  model = counted(
    word_counts.map(((word, count)) => (word.name, Int(count))),
    pair_counts.map(((first, second, count)) => (first.name, second.name, Int(count))),
  )

  begun = model.entries.filter(entry => entry.key.starts_with(typed.name))
  expect model.beginning(typed.name)
      .map(found => model.least_cost(model.id_of(previous.name), found))
    == begun.map(entry => model.cost_of(previous.name, entry.key)).min()
}
