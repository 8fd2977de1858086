import ./layout { WordRange }
import ./fixtures { model_of }
import ./options { Options }

fn change(start: Size, end: Size, replacement: Str) -> Change {
  Change { start, end, words: replacement.words().map(word => "{word}") }
}

test "changes are applied, and the rest is left as it was" {
  changes = [change(1, 6, "piece"), change(9, 15, "of cake")]
  expect apply(" peace,  ofcake! ", changes) == " piece,  of cake! "
  expect apply(" peace,  ofcake! ", changes[1..]) == " peace,  of cake! "
  expect apply("é", []) == "é"
}

test "a change that doesn't fit is refused" {
  misfit = each(change(2, 9, "x"), change(4, 2, "x"), change(2, 3, "x"), change(0, 2, "x"))
  expect apply("a é", [change(0, 1, "b"), misfit]) fails MisplacedChange { index: 1 }
  expect "{MisplacedChange { index: 1 }}" == "change 1 doesn't fit the query, or is out of order"
}

test "edges that share a typed word make one change" {
  model = model_of("Cake of piece")
  edges = [(2, 1, 2), (1, 2, 2), (0, 3, 3)].map(((id, first, last)) => {
    Edge { to: 0, word: id, cost: 0, reading: :replaced(id, WordRange { first, last }) }
  })

  path = [Edge { to: 0, word: none, cost: 0, reading: :kept(0) }] + edges
  typed = TypedQuery("a piec eof caek", model, Options {})
  expect of_path(path, typed, model) == [change(2, 10, "piece of"), change(11, 15, "Cake")]
}
