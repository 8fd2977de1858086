test "counts add up, whether they're supplied or found in a text" {
  var counts = Counts()
  counts.add_word("cake", 2)
  counts.add_pair("Of", "CAKE", 4)
  counts.add_text("Cake, of cake!")
  counts.add_text("")
  expect counts.spellings == Map.of_pairs([("cake", i128(3)), ("Cake", 1), ("of", 1)])
  expect counts.pairs.size == 2
  expect counts.pairs.get(("of", "cake")) == 5 and counts.pairs.get(("cake", "of")) == 1
}

test "a count of 0 adds nothing" {
  var counts = Counts()
  counts.add_word("cake", 0)
  counts.add_pair("of", "cake", 0)
  expect counts == Counts()
}

test "anything but one word is refused, and changes nothing" {
  var counts = Counts()
  text = each("", "new york", "e-mail", "\"cake\"", " cake")
  expect counts.add_word(text, 1) fails :not_one_word(_)
  expect counts.add_pair(text, "of", 1) fails :not_one_word(_)
  expect counts.add_pair("of", text, 1) fails :not_one_word(_)
  expect counts == Counts()
}

test "a negative count is refused, and changes nothing" {
  var counts = Counts()
  expect counts.add_word("cake", -1) fails :negative_count(-1)
  expect counts.add_pair("of", "cake", -2) fails :negative_count(-2)
  expect counts == Counts()
}

test "an error says what was refused" {
  expect "{CountError.not_one_word("a b")}" == `"a b" isn't a single word`
  expect "{CountError.negative_count(-1)}" == "the count -1 is negative"
}
