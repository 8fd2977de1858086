// What the list of protected words keeps from being changed.

import wholequery { Options, Protected }
import ./helpers { best, corrector_of, matching_case, offers, protecting, texts, while_typing }
import ./sites { market, polyglot, portal, shop }
import ./writing

test "a protected word isn't respelled, split or joined" {
  options = Options { protected: Protected(["Chocolte", "ofcake", "board"]) }
  expect best(portal(), "CHOCOLTE recpie", options) == "CHOCOLTE recipe"
  expect best(portal(), "piece ofcake", options) is none
    and best(portal(), "key board", options) is none
}

test "a protected word is still protected beside an apostrophe" {
  query = each("chocolat's", "l’chocolate")
  expect best(portal(), query) is not none
  expect best(portal(), query, Options { protected: Protected(["chocolat", "chocolate"]) }) is none
}

test "a protected name with an apostrophe of its own is still protected in a possessive" {
  corrector = corrector_of(["O'Neill's pub"], 1)
  query = each("O'Neil's pub", "o’neil’s pub")
  expect corrector.correct(query) is not :leave_alone
  expect corrector.correct(query, protecting("O'Neil")) == :leave_alone
}

test "a protected Turkish word is safe in either case" {
  corrector = corrector_of(["inek, aşık"], 100)
  query = each("ipek", "Işık")
  expect corrector.correct(query) is not :leave_alone
  expect corrector.correct(query, Options { protected: Protected(["İpek", "ışık"]) })
    == :leave_alone
}

test "a protected name isn't respelled when a space is missing or stray" {
  query = each("flickrphotos", "fli ckr photos", "fli ckrphotos", "photosFLICKR")
  expect offers(shop(), query).any(((text, _)) => text.contains("flicker"))
  expect offers(shop(), query, protecting("Flickr")) == []
}

test "a protected name is still split off or joined up, if the vocabulary has it" {
  (query, gain) = each(("flickrphotos", 2691), ("fli ckr photos", 2382))
  expect offers(shop(extra: "Flickr"), query, protecting("Flickr")) == [("Flickr photos", gain)]
}

test "a word that's only near a protected name, or only contains it, is still corrected" {
  query = each("flikerphotos", "flickre photos", "flickrephotos")
  expect best(shop(), query, protecting("Flickr")) == "flicker photos"
}

test "a protected name is lost if its letters are cut somewhere else" {
  expect offers(market(), "fiverrgigs", protecting("Fiverr")) == [("fiver gigs", 1687)]
}

test "a piece that only begins a protected name is still completed" {
  options = protecting("Flickr", while_typing)
  expect offers(market(), "photosflick", options) == [("photos flicker", 2837)]
  expect offers(market(), "photosflickr", options) == []
}

test "a Korean name with a particle is only protected if it's listed with that particle" {
  expect offers(market(), "삼성의 제품", protecting("삼성")) == [("삼선의 제품", 762)]
  expect offers(market(), "삼성의 제품", protecting("삼성의")) == []
}

test "a word in a search operator is corrected, unless it's protected" {
  expect offers(market(), "site:recpie") == [("site:recipe", 1091)]
  expect offers(market(), "site:recpie", protecting("recpie")) == []
  expect offers(market(), "cake -recpie") == [("cake -recipe", 1514)]
}

test "the letters of a product code are corrected, unless it's protected" {
  expect offers(market(), "CAKR100") == [("cake 100", 945)]
  expect offers(market(), "CAKR100", matching_case) == [("CAKE 100", 945)]
  expect offers(market(), "CAKR100", protecting("cakr100")) == []
}

test "one letter of a protected name doesn't freeze the words that end with it" {
  expect texts(shop(), "mne's shoes", protecting("Galaxy S")) == ["men's shoes"]
  expect texts(shop(), "it dosen't work", protecting("AT&T")) == ["it doesn't work"]
}

test "a protected letter is still safe with 's after it" {
  (query, name) = each(("straight Q's", "Q"), ("straight q’S", "Q"), ("straight S's", "Galaxy S"))
  expect best(shop(), query) == "straight A's"
  expect offers(shop(), query, protecting(name)) == []
}

test "a look-alike apostrophe is one in the protected list and the content too" {
  mark = each(writing.look_alike_apostrophes)
  expect offers(polyglot(), "it dosn{mark}t work", protecting("dosn't")) == []
  expect offers(polyglot(), "it dosn't work", protecting("dosn{mark}t")) == []
  expect offers(polyglot(extra: "chocolate's"), "chocolte{mark}s", protecting("Chocolte")) == []
  expect offers(polyglot(extra: "o{mark}clock"), "o'clock") == []
  expect texts(polyglot(extra: "o{mark}clock"), "o'clokc") == ["o{mark}clock"]
}

test "a break hint makes no difference to what's protected or linked" {
  mark = each(writing.break_hints)
  expect offers(polyglot(), "choco{mark}lte cake", protecting("chocolte")) == []
  expect offers(polyglot(), "chocolte cake", protecting("choco{mark}lte")) == []
  expect offers(polyglot(), "re-writ{mark}ten") == []
}
