// What a shop's customers type: sizes in inches, and the names of brands.

import ./helpers { best, offers, protecting, texts }
import ./sites { shop }

test "a quote with spaces inside it is safe after an inch mark" {
  expect offers(shop(), `27" monitor " chocolte caek "`) == []
}

test "the words after an inch mark are corrected" {
  size = each(`27"`, "27”", `(27")`)
  expect offers(shop(), "{size} monitr stand") == [("{size} monitor stand", 2360)]
}

test "the words on both sides of a quote are corrected after an inch mark" {
  found = offers(shop(), `27" monitr "chocolte" caek recipe`)
  expect found.first() == (`27" monitor "chocolte" cake recipe`, 2456)
  expect found.all(((text, _)) => text.contains(`"chocolte"`))
}

test "a mark after a digit still closes a quote that's open" {
  expect texts(shop(), `"monitr 27" chocolte`) == [`"monitr 27" chocolate`]
}

test "a quote with two sizes in it ends at the first" {
  expect texts(shop(), `"monitr 5" b 6" chocolte"`) == [`"monitr 5" b 6" chocolate"`]
}

test "a mark still opens a quote if it's attached to a word, or doesn't follow a digit" {
  expect offers(shop(), each(`27"chocolte caek"`, `27"#chocolte caek"`, `monitor" chocolte`)) == []
}

test "a protected name isn't respelled when a space is missing or stray" {
  query = each("flickrphotos", "fli ckr photos", "fli ckrphotos", "photosFLICKR")
  expect offers(shop(), query).any(((text, _)) => text.contains("flicker"))
  expect offers(shop(), query, protecting("Flickr")) == []
}

test "a protected name is still split off or joined up, if the vocabulary has it" {
  (query, gain) = each(("flickrphotos", 2691), ("fli ckr photos", 2382))
  expect offers(shop(extra: "Flickr"), query, protecting("Flickr")) == [("Flickr photos", gain)]
}

test "a word that's only near a protected name, or only contains it, is still corrected" {
  query = each("flikerphotos", "flickre photos", "flickrephotos")
  expect best(shop(), query, protecting("Flickr")) == "flicker photos"
}

test "one letter of a protected name doesn't freeze the words that end with it" {
  expect texts(shop(), "mne's shoes", protecting("Galaxy S")) == ["men's shoes"]
  expect texts(shop(), "it dosen't work", protecting("AT&T")) == ["it doesn't work"]
}

test "a protected letter is still safe with 's after it" {
  (query, name) = each(("straight Q's", "Q"), ("straight q’S", "Q"), ("straight S's", "Galaxy S"))
  expect best(shop(), query) == "straight A's"
  expect offers(shop(), query, protecting(name)) == []
}
