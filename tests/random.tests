// Compares the package with the plain corrector, on small random worlds whose words are so alike
// that most queries can be read in many ways.

import random { Rng }
import wholequery { Change, Corrector, Costs, Counts, Options, Protected, Rewrite }
import ./plain { Content, Prices, Typed }
import ./writing { Gaps, Script, pick }

// `content`, `protected` and `typed` are in the plain corrector's ASCII. `spans` has each word's
// bytes in the query.
data World {
  script: Script,
  content: Content,
  protected: Text,
  query: Text,
  typed: List<Typed>,
  spans: List<(Size, Size)>,
  options: Options,
}

fn random_word(edit rng: Rng) -> Text {
  var word = ""
  for _ in 0..rng.between(1, 6) {
    word.push_char(pick(edit rng, "aaaaaaeeebbbbbbbb1".char_list()))
  }

  word
}

// Chooses each a's accents afresh.
fn accented(edit rng: Rng, word: Str) -> Text {
  var text = ""
  for c in word.chars {
    text.push_char(if c is 'a' | 'q' | 'x' { pick(edit rng, ['a', 'q', 'x']) } else { c })
  }

  text
}

// Some pairs name a word that isn't in the vocabulary, and their counts needn't fit the words'.
fn random_content(edit rng: Rng, has_accents: Bool) -> Content {
  var content = Content { words: Map(), pairs: Map() }
  for _ in 0..10 {
    word = random_word(edit rng)
    content.words[word] = pick(edit rng, [1, 1, 7, 500])
    if has_accents {
      content.words[accented(edit rng, word)] = pick(edit rng, [1, 7, 500])
    }
  }

  names = content.words.keys() + [random_word(edit rng)]
  for _ in 0..rng.below(30) {
    pair = (pick(edit rng, names), pick(edit rng, names))
    content.pairs[pair] = pick(edit rng, [1, 1, 7, 500])
  }

  content
}

// Returns a known word or two run together, perhaps with a wrong letter or with its end cut off.
fn mistyped(edit rng: Rng, known: [Text]) -> Text {
  var text = pick(edit rng, known)
  if rng.chance(0.3) { text.add(pick(edit rng, known)) }
  at = rng.below(text.size)
  match rng.below(4) {
    0 | 1 => text.replace_range(at, at + 1, pick(edit rng, ["a", "e", "b", "ab"]))
    2 => text.truncate(at + 1)
    else => {}
  }

  text
}

fn random_world(edit rng: Rng, has_accents: Bool = false) -> World {
  content = random_content(edit rng, has_accents)
  var known = content.words.keys()

  // A name that isn't in the vocabulary, but is near a word that is, has the most to lose.
  protected = if rng.chance(0.5) { pick(edit rng, known) } else { mistyped(edit rng, known) }
  known.push_unique(protected)
  script = pick(edit rng, writing.scripts)
  var query = "", typed = List<Typed>(), spans = List<(Size, Size)>(), gaps = Gaps {}
  var rest = ""
  while typed.sum(each => each.text.size + 1) < 13 {
    follows_digit = typed.last() is some(last) and last.text.ends_with("1")
    (gap, can_join) = gaps.next(edit rng, follows_digit, cuts_word: not rest.is_empty())
    var whole = if rest.is_empty() { mistyped(edit rng, known) } else { rest }
    if has_accents and rng.chance(0.6) { whole = accented(edit rng, whole) }
    size = if rng.chance(0.3) { 1 + rng.below(whole.size) } else { whole.size }
    text: Text = whole[..size]
    rest = whole[size..]
    start = query.size + gap.size
    query.add(gap + script.typed(edit rng, text))
    spans.push((start, query.size))
    is_fixed = gaps.open_quotes > 0 or text == protected
    typed.push(Typed { text, is_fixed, can_join, follows_hyphen: writing.hyphens.has(gap) })
  }

  prices: [u32] = [1, 100, 100, 400, 900]
  costs = Costs {
    edit: pick(edit rng, prices),
    vowels: pick(edit rng, prices),
    split: pick(edit rng, prices),
    join: pick(edit rng, prices),
    unknown_letter: pick(edit rng, [0, 250]),
  }

  options = Options {
    margin: pick(edit rng, [0, 0, 200, 700]),
    max_rewrites: pick(edit rng, [1, 3, 8, 10_000]),
    protected: Protected([script.typed(edit rng, protected)]),
    costs,
  }

  World { script, content, protected, query, typed, spans, options }
}

// The same world, with a user who's still typing. Most often the last word is open.
fn World.while_typing(take self, edit rng: Rng) -> World {
  @options.is_typing = true
  if rng.chance(0.15) {
    @query.add(pick(edit rng, [" ", "!", "'", "’", ".", "\u{a0}"]))
  } else {
    @typed[@typed.size - 1].is_open = true
  }

  self
}

fn corrector_in_script(content: Content, script: Script) -> Corrector {
  var counts = Counts()
  for word, count in content.words { counts.add_word(script.spelled(word), count) }
  for (first, second), count in content.pairs {
    counts.add_pair(script.spelled(first), script.spelled(second), count)
  }

  Corrector(counts)
}

fn World.words_of(self, text: Str) -> List<Text> {
  ascii = @script.plain(text).bytes.map(b => if b.is_letter() or b.is_digit() { b } else { ' ' })
  ascii.utf8_lossy().words().map(word => "{word}")
}

fn World.check_change(self, change: Change) {
  expect not change.words.is_empty()
  expect change.words.all(word => @content.words.any((known, _) => @script.spelled(known) == word))
  expect @words_of(@query[change.start..change.end]) != @words_of(change.replacement())

  first = @spans.find_where(span => span.0 == change.start) else panic("it starts with a word")
  last = @spans.find_where(span => span.1 == change.end) else panic("it ends with a word")
  expect @typed[first..last + 1].all(each => not each.is_fixed)
  expect @typed[first + 1..last + 1].all(each => each.can_join)
}

// Returns what `match_case` should make of a rewrite.
fn World.in_typed_case(self, take rewrite: Rewrite) -> Rewrite {
  var text = copy @query
  for edit change in reverse rewrite.changes {
    replacement = writing.in_case_of(@query[change.start..change.end], change.replacement())
    change.words = replacement.words().map(word => "{word}")
    text.replace_range(change.start, change.end, replacement)
  }

  Rewrite { ..rewrite, text }
}

// Returns how many rewrites were offered.
fn compare(take world: World) -> Int {
  world.typed = plain.with_links_fixed(world.typed, world.content)
  Costs { edit: by_edit, vowels, split, join, unknown_letter } = world.options.costs
  prices = Prices { edit: by_edit, vowels, split, join, unknown_letter }
  gains = plain.gains(world.content, prices, world.typed, world.protected)
  winning = gains.values().filter(gain => gain > 0 and gain >= world.options.margin)
  expected = winning.sorted().reversed()

  corrector = corrector_in_script(world.content, world.script)
  advice = corrector.correct(world.query, world.options)
  rewrites = advice.rewrites()
  expect rewrites.map(rewrite => rewrite.gain) == expected.first_items(world.options.max_rewrites)
  expect (advice is :leave_alone) == expected.is_empty()
  expect Set.of(rewrites.map(rewrite => world.words_of(rewrite.text))).size == rewrites.size
  for rewrite in rewrites {
    expect gains.get(world.words_of(rewrite.text)) == rewrite.gain
    var text = copy world.query
    for change in reverse rewrite.changes {
      world.check_change(change)
      text.replace_range(change.start, change.end, change.replacement())
    }

    expect text == rewrite.text
  }

  matched = corrector.correct(world.query, Options { ..world.options, match_case: true })
  expect matched.rewrites() == rewrites.map(rewrite => world.in_typed_case(rewrite))
  rewrites.size
}

test "it offers the same rewrites as the plain corrector" (seed: u32) {
  set_time_limit(120s)
  var rng = random.new(seed)
  _ = compare(random_world(edit rng))
}

test "it agrees on 500 fixed worlds, and many of those have several rewrites" {
  set_time_limit(120s)
  var rng = random.new(1), with_several = 0
  for _ in 0..500 { with_several += Int(compare(random_world(edit rng)) > 1) }
  expect with_several > 150
}

test "it offers the same rewrites as the plain corrector while the user is typing" (seed: u32) {
  set_time_limit(120s)
  var rng = random.new(seed)
  _ = compare(random_world(edit rng).while_typing(edit rng))
}

test "it agrees on 500 fixed worlds while the user is typing, with both kinds of open word" {
  set_time_limit(120s)
  var rng = random.new(2), on_its_way = 0, mistyped_last = 0
  for _ in 0..500 {
    world = random_world(edit rng).while_typing(edit rng)
    last = world.typed[world.typed.size - 1]
    if compare(world) == 0 or not last.is_open { continue }
    if plain.is_on_its_way(last, world.content, world.protected) {
      on_its_way += 1
    } else {
      mistyped_last += 1
    }
  }

  expect on_its_way > 75 and mistyped_last > 75
}

test "it offers the same rewrites as the plain corrector when words have accents" (
  seed: u32,
  is_typing: Bool,
) {
  set_time_limit(120s)
  var rng = random.new(seed)
  world = random_world(edit rng, has_accents: true)
  _ = compare(if is_typing { world.while_typing(edit rng) } else { world })
}

test "it agrees on 500 fixed worlds with accents, and many of those have several rewrites" {
  set_time_limit(120s)
  var rng = random.new(3), with_several = 0
  for i in 0..500 {
    world = random_world(edit rng, has_accents: true)
    with_several += Int(compare(if i % 2 == 0 { world.while_typing(edit rng) } else { world }) > 1)
  }

  expect with_several > 150
}

test "the order of the counts makes no difference" (seed: u32, has_accents: Bool) {
  var rng = random.new(seed)
  world = random_world(edit rng, has_accents)
  backward = Content {
    words: Map.of_pairs(world.content.words.map((word, count) => (word, count)).reversed()),
    pairs: Map.of_pairs(world.content.pairs.map((pair, count) => (pair, count)).reversed()),
  }

  expect corrector_in_script(backward, world.script).correct(world.query, world.options)
    == corrector_in_script(world.content, world.script).correct(world.query, world.options)
}
