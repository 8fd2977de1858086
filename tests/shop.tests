// What a shop's customers type: sizes in inches, and the names of brands.

import wholequery { Corrector, Counts, Options, Protected }

const content: List<Text> = [
  "chocolate cake recipe",
  "27 monitor stand",
  "men's shoes",
  "it doesn't work",
  "straight A's",
  "flicker photos",
]

// Returns the text and the gain of each rewrite, when the content also has the `extra` text.
fn offers(query: Str, protected: Str = "", extra: Str = "") -> List<(Text, Int)> {
  var counts = Counts()
  for text in content + ["{extra}"] {
    for _ in 0..30 { counts.add_text(text) }
  }

  options = Options { protected: Protected([protected]) }
  Corrector(counts).correct(query, options).rewrites().map(each => (each.text, each.gain))
}

test "a quote with spaces inside it is safe after an inch mark" {
  expect offers(`27" monitor " chocolte caek "`) == []
}

test "the words after an inch mark are corrected" {
  size = each(`27"`, "27”", `(27")`)
  expect offers("{size} monitr stand") == [("{size} monitor stand", 2360)]
}

test "the words on both sides of a quote are corrected after an inch mark" {
  found = offers(`27" monitr "chocolte" caek recipe`)
  expect found.first() == (`27" monitor "chocolte" cake recipe`, 2456)
  expect found.all(((text, _)) => text.contains(`"chocolte"`))
}

test "a mark after a digit still closes a quote that's open" {
  expect offers(`"monitr 27" chocolte`).map(offer => offer.0) == [`"monitr 27" chocolate`]
}

test "a quote with two sizes in it ends at the first" {
  expect offers(`"monitr 5" b 6" chocolte"`).map(offer => offer.0) == [`"monitr 5" b 6" chocolate"`]
}

test "a mark still opens a quote if it's attached to a word, or doesn't follow a digit" {
  expect offers(each(`27"chocolte caek"`, `27"#chocolte caek"`, `monitor" chocolte`)) == []
}

test "a protected name isn't respelled when a space is missing or stray" {
  query = each("flickrphotos", "fli ckr photos", "fli ckrphotos", "photosFLICKR")
  expect offers(query).any(((text, _)) => text.contains("flicker"))
  expect offers(query, protected: "Flickr") == []
}

test "a protected name is still split off or joined up, if the vocabulary has it" {
  (query, gain) = each(("flickrphotos", 2691), ("fli ckr photos", 2382))
  expect offers(query, protected: "Flickr", extra: "Flickr") == [("Flickr photos", gain)]
}

test "a word that's only near a protected name, or only contains it, is still corrected" {
  query = each("flikerphotos", "flickre photos", "flickrephotos")
  expect offers(query, protected: "Flickr").first()?.0 == "flicker photos"
}

test "one letter of a protected name doesn't freeze the words that end with it" {
  expect offers("mne's shoes", protected: "Galaxy S").map(offer => offer.0) == ["men's shoes"]
  expect offers("it dosen't work", protected: "AT&T").map(offer => offer.0) == ["it doesn't work"]
}

test "a protected letter is still safe with 's after it" {
  (query, name) = each(("straight Q's", "Q"), ("straight q’S", "Q"), ("straight S's", "Galaxy S"))
  expect offers(query).first()?.0 == "straight A's"
  expect offers(query, protected: name) == []
}
