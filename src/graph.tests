import ./fixtures { graph_of, model_of }
import ./protected { Protected }

// With these, each digit of a cost counts one kind of change.
const countable_costs = Costs { edit: 1, split: 10, join: 100, unknown_letter: 1000 }
const countable = Options { protected: Protected(["Acme", "wi-fi"]), costs: countable_costs }

// Lists each edge that changes something, with its nodes and its cost.
fn new_edges(vocabulary: Str, query: Str) -> Text {
  model = model_of(vocabulary)
  graph = graph_of(query, model, countable)
  var lines = List<Text>()
  for from, edges in graph.edges {
    for edge in edges {
      if edge.reading is :replaced(id, _) {
        lines.push("{from}-{edge.to} {model.entries[id].key} {edge.cost}")
      }
    }
  }

  lines.sorted().join(", ")
}

test "the path as typed pays for the letters of unknown words" {
  graph = graph_of("Of caek", model_of("of"), countable)
  expect graph.as_typed.map(edge => (edge.to, edge.word, edge.cost))
    == [(2, some(0), 0), (6, none, 4000)]
}

test "an unknown word's letters cost double after the twelfth" {
  graph = graph_of("abcdefghijkl abcdefghijklmn", model_of("of"), countable)
  expect graph.as_typed.map(edge => edge.cost) == [12_000, 16_000]
}

test "a word is respelled by as many edits as its size allows" {
  expect new_edges("a", "b") == ""
  expect new_edges("of", "fo") == "0-2 of 1"
  expect new_edges("cake", "kace") == ""
  expect new_edges("peace piece", "peace") == "0-4 peace 11, 0-5 piece 2"
}

test "a word is split, and a piece of four letters may have a typo" {
  expect new_edges("of cake", "ofcake") == "0-2 of 10, 0-6 cake 2, 2-6 cake 0"
  expect new_edges("the cake", "thecaek") == "0-3 the 10, 0-4 the 11, 3-7 cake 1"
  expect new_edges("of tea", "oftae") == "0-2 of 10"
}

test "words are joined across whitespace, and nothing else" {
  expect new_edges("tea", "t e  a") == "0-3 tea 200"
  expect new_edges("cake", "ca ek") == "0-4 cake 101"
  expect new_edges("tea", "t, ea") == "1-3 tea 1"
  expect new_edges("cake", "ca-ek") == ""
}

test "a misplaced space is a join and a split" {
  expect new_edges("to tea", "t otea") == "0-2 to 110, 1-5 tea 1, 2-5 tea 0"
}

test "no edge touches a quoted, a linked or a protected word" {
  expect new_edges("tea", "t-ea") == ""
  expect new_edges("cake of", `"ofcake" "ca ke"`) == ""
  expect new_edges("acne me ac acmes sacme wife if", "s ACME s wi fi") == ""
}

test "a piece that's protected is only read as itself" {
  expect new_edges("to acne acme", "toacme") == "0-2 to 10, 0-6 acme 2, 2-6 acme 0"
  expect new_edges("acne acme", "ac me") == "0-4 acme 100"
  expect new_edges("to acne's", "toacme's") == "0-2 to 10"
}

test "a piece is protected even if a split leaves a join control at its end" {
  expect new_edges("acmes", "acme\u{200c}shop") == "0-6 acmes 11"
}

test "numbers and names with symbols are only ever matched exactly" {
  expect new_edges("2019 20 19 2018", "2019") == ""
  expect new_edges("12", "1 2") == ""
  expect new_edges("mp3", "mpe") == "" and new_edges("mpe", "mp3") == ""
  expect new_edges("mp3", "mp 3") == "0-3 mp3 100"
  expect new_edges("ps 5", "ps5") == "0-2 ps 10, 2-3 5 0"
  expect new_edges("ann org", "ann.org") == "0-3 ann 10"
  expect new_edges("don't", "dont") == "0-4 don't 1"
}

test "a word of one letter isn't edited away" {
  expect new_edges("plan plant", "plan b") == "0-4 plant 1"
}
