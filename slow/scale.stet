// Runs the package at a large service's size, checks its answers, and prints how long it took. The
// made-up words are packed more closely than a real language's, so each query has many readings.

import random { Rng }
import wholequery { Corrector, Counts, Options, Protected }

const word_count = 500_000
const phrase_count = 1_000_000
const query_count = 300

data CheckFailed { what: Text }

fn main() {
  var rng = random.new(1)
  vocabulary = made_up_words(edit rng)
  phrases = List.filled_by(phrase_count, _ => made_up_phrase(edit rng, vocabulary))
  corrector = build(vocabulary, phrases)

  right = phrases[..query_count]
  damaged = right.map(phrase => damage(edit rng, phrase))
  check_queries(corrector, "right queries", right, right, 97)
  check_queries(corrector, "damaged queries", damaged, right, 90)

  check_keystrokes(corrector, "right keystrokes", right, 97)
  check_keystrokes(corrector, "damaged keystrokes", damaged, 0)

  check_is_rewritten(corrector, "1,000 damaged words", damaged[..250].join(" "))
  check_is_rewritten(
    corrector,
    "1,000 words with no spaces",
    right[..250].join("").replace(" ", ""),
  )
  check_is_rewritten(corrector, "2,000 stray spaces", "b a k e ".repeat(500))
  check_is_rewritten(corrector, "100,000 apostrophes", "{damaged[0]}, {"1'".repeat(100_000)}")
  check_is_rewritten(corrector, "20,000 inch marks", "{`27"... `.repeat(20_000)}{damaged[0]}")

  linked = vocabulary.last_items(20_000).map(word => "{word[..4]}-{word[4..]} ").join("")
  check_is_rewritten(corrector, "20,000 hyphens", "{linked}{damaged[0]}")
  check_is_rewritten(corrector, "20,000 abbreviations", "{`דו"ח `.repeat(20_000)}{damaged[0]}")
  soft = "\u{ad}".repeat(100_000)
  check_is_rewritten(corrector, "300,000 soft hyphens", "{damaged[0]}, a{soft}b{soft}'{soft}")

  check_capitals(corrector, "damaged queries", damaged)
  check_capitals(corrector, "1,000 damaged words", [damaged[..250].join(" ")])

  check_many_completions(vocabulary, phrases[..query_count])

  check_accents(vocabulary, phrases)

  // Its cost could overflow, at the highest prices.
  too_long = "{damaged[0]} {"z".repeat(100_000_000)}"
  if corrector.correct(too_long) is not :leave_alone {
    fail CheckFailed { what: "100 MB of words" }
  }
}

fn build(vocabulary: [Text], phrases: [Text]) -> Corrector {
  start = Clock.monotonic()
  var counts = Counts()
  for word in vocabulary { counts.add_word(word, 1) }
  for phrase in phrases { counts.add_text(phrase) }
  counted = Clock.monotonic()
  corrector = Corrector(counts)
  Console.print("{counts.spellings.size} words and {counts.pairs.size} pairs")
  Console.print("counted in {counted - start}, and built in {Clock.monotonic() - counted}")
  corrector
}

fn check_queries(
  corrector: Corrector,
  what: Str,
  queries: [Text],
  meant: [Text],
  min_percent: Int,
) {
  start = Clock.monotonic()
  var hits = 0
  for i, query in queries {
    advice = corrector.correct(query)
    hits += Int((advice.rewrites().first()?.text else query) == meant[i])
  }

  each_took = (Clock.monotonic() - start) / queries.size
  Console.print("{what}: {hits} of {queries.size} came out as meant, in {each_took} each")
  if hits * 100 < min_percent * queries.size { fail CheckFailed { what } }
}

// The same queries in capitals should get the same rewrites in capitals.
fn check_capitals(corrector: Corrector, what: Str, queries: [Text]) {
  start = Clock.monotonic()
  plain = queries.flat_map(query => copy corrector.correct(query).rewrites())
  between = Clock.monotonic()
  matched = queries.flat_map(query => {
    copy corrector.correct(query.upper_ascii(), Options { match_case: true }).rewrites()
  })

  Console.print("{what}: {between - start}, and {Clock.monotonic() - between} in capitals")
  expected = plain.map(each => (each.text.upper_ascii(), each.gain))
  if matched.is_empty() or matched.map(each => (each.text, each.gain)) != expected {
    fail CheckFailed { what: "{what} in capitals" }
  }
}

// Types each query letter by letter.
fn check_keystrokes(corrector: Corrector, what: Str, queries: [Text], min_percent: Int) {
  var times = List<Duration>(), short_times = List<Duration>(), undisturbed = 0
  for query in queries {
    var offers = 0
    for size in 1..=query.size {
      start = Clock.monotonic()
      offers += corrector.correct(query[..size], Options { is_typing: true }).rewrites().size
      took = Clock.monotonic() - start
      times.push(took)
      if query[..size].split(' ').last()?.size is some(1 | 2) { short_times.push(took) }
    }

    undisturbed += Int(offers == 0)
  }

  Console.print("{what}: {undisturbed} of {queries.size} were never offered anything")
  print_times("  all", times)
  print_times("  with a last word of one or two letters", short_times)
  if undisturbed * 100 < min_percent * queries.size { fail CheckFailed { what } }
}

// One word in twelve is made to begin with "con", which is more than do in English. Of all those,
// "bakel" is only ever followed by one.
fn check_many_completions(vocabulary: [Text], phrases: [Text]) {
  var counts = Counts()
  for i, word in vocabulary {
    counts.add_word(if i % 12 == 0 { "con{word}" } else { word }, 1)
  }

  for phrase in phrases { counts.add_text(phrase) }
  for _ in 0..100 { counts.add_text("bakel conure") }
  corrector = Corrector(counts)

  what = "keystrokes with {vocabulary.size / 12} completions"
  var times = List<Duration>()
  for query in ["bakelco", "bakel conq", "bakel xcon", "bakel co nq"] {
    start = Clock.monotonic()
    advice = corrector.correct(query, Options { is_typing: true })
    times.push(Clock.monotonic() - start)
    if advice.rewrites().first()?.text != "bakel conure" { fail CheckFailed { what } }
  }

  print_times(what, times)
}

// Every vowel in the content has an accent, and the queries have none.
fn check_accents(vocabulary: [Text], phrases: [Text]) {
  corrector = build(vocabulary.map(word => accented(word)), phrases.map(phrase => accented(phrase)))
  bare = phrases[..query_count]
  check_queries(corrector, "queries with no accents", bare, bare.map(each => accented(each)), 90)
}

fn accented(text: Str) -> Text {
  text.replace("a", "ậ").replace("e", "é").replace("i", "î").replace("o", "ö").replace("u", "ư")
}

fn print_times(what: Str, times: [Duration]) {
  var total = 0s, slowest = 0s
  for time in times {
    total += time
    slowest = max(slowest, time)
  }

  Console.print("{what}: {total / times.size} each, and {slowest} at most")
}

fn check_is_rewritten(corrector: Corrector, what: Str, query: Str) {
  for is_typing in [false, true] {
    start = Clock.monotonic()
    advice = corrector.correct(query, Options { protected: Protected(["O'Neil"]), is_typing })
    mode = if is_typing { "while typing" } else { "finished" }
    Console.print("{what}, {mode}: {query.size} bytes in {Clock.monotonic() - start}")
    if advice is :leave_alone { fail CheckFailed { what } }
  }
}

// The words come out in order of size, so that the short ones can be the common ones.
fn made_up_words(edit rng: Rng) -> List<Text> {
  var words = Set<Text>()
  while words.size < word_count {
    var word = ""
    for i in 0..rng.between(2, 12) {
      letters = if (i % 2 == 0) == rng.chance(0.85) { "bcdfghjklmnprstvwz" } else { "aeiou" }
      word.push_char(Char(letters[rng.below(letters.size)]))
    }

    words.add(word)
  }

  words.keys().sorted_by(word => word.size)
}

// A word's chance falls with its rank, roughly by Zipf's law.
fn made_up_phrase(edit rng: Rng, vocabulary: [Text]) -> Text {
  List
    .filled_by(4, _ => {
      rank = F64(vocabulary.size).pow(rng.float().sqrt()).to_int() else panic("a rank is finite")
      vocabulary[rank - 1]
    })
    .join(" ")
}

// Swaps the last two letters of the longest word, and drops one of the spaces.
fn damage(edit rng: Rng, phrase: Str) -> Text {
  var words = phrase.words().map(word => word.char_list())
  edit longest = words[words.find_max_by(word => word.size) else panic("a phrase has words")]
  longest.swap(longest.size - 2, longest.size - 1)
  unspaced = rng.below(words.size - 1)
  for i in 0..words.size - 1 {
    if i != unspaced { words[i].push(' ') }
  }

  words.map(word => Text.from_chars(word)).join("")
}
