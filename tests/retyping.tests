// Types the same content, protected list and query in two ways that should mean the same, and
// compares the answers.

import random { Rng }
import wholequery { Costs, Options, Protected }
import ./helpers { corrector_of, offers }
import ./writing { break_hints, look_alike_apostrophes, pick }

const apostrophes: List<Char> = ['\'', '’'] + look_alike_apostrophes

data Session { content: List<Text>, protected: Text, query: Text }

// Some words are all ASCII, and some have an accent or a digit.
fn random_word(edit rng: Rng) -> Text {
  var word = ""
  for i in 0..rng.between(1, 5) {
    if i > 0 and rng.chance(0.3) { word.add(pick(edit rng, ["'", "'", "'", "."])) }
    word.add(pick(edit rng, ["a", "a", "a", "s", "s", "s", "e\u{301}", "ח", "1"]))
  }

  word
}

fn random_text(edit rng: Rng, words: [Text]) -> Text {
  var text = pick(edit rng, words)
  for _ in 0..rng.below(3) {
    text.add(pick(edit rng, [" ", " ", " ", "", "", "'", "-", " '", "' ", "\""]))
    text.add(pick(edit rng, words))
  }

  text
}

fn random_session(edit rng: Rng) -> Session {
  known = List.filled_by(6, _ => random_word(edit rng))
  words = known + known.flat_map(word => ["a{word}", "{word}s", "{word}'s"])
  Session {
    content: List.filled_by(12, _ => random_text(edit rng, known)),
    protected: pick(edit rng, words),
    query: random_text(edit rng, words) + pick(edit rng, ["", "", "'"]),
  }
}

// Types any apostrophe for each, and puts break hints anywhere inside a word.
fn retyped(edit rng: Rng, text: Str) -> Text {
  var typed = ""
  all = text.char_list()
  for i, c in all {
    while is_in_word(all, i - 1) and is_in_word(all, i) and rng.chance(0.2) {
      typed.push_char(pick(edit rng, break_hints))
    }

    typed.push_char(if c == '\'' { pick(edit rng, apostrophes) } else { c })
  }

  typed
}

fn is_in_word(text: [Char], at: Int) -> Bool {
  is_letter(text.get(at))
    or text.get(at) is some('\'' | '.')
      and is_letter(text.get(at - 1))
      and is_letter(text.get(at + 1))
}

fn is_letter(c: Char?) -> Bool {
  c is not none and c is not some(' ' | '\'' | '.' | '-' | '"')
}

fn plain(text: Str) -> Text {
  kept = text.char_list().filter(c => not break_hints.has(c))
  Text.from_chars(kept.map(c => if apostrophes.has(c) { '\'' } else { c }))
}

// With changes this cheap, nearly anything that can be changed is.
fn Session.plain_offers(self, is_typing: Bool) -> List<(Text, Int)> {
  costs = Costs { edit: 20, vowels: 10, split: 30, join: 40 }
  options = Options { margin: 0, protected: Protected([@protected]), costs, is_typing }
  offers(corrector_of(@content, 1), @query, options).map(((text, gain)) => (plain(text), gain))
}

// Returns whether anything was offered.
fn compare(edit rng: Rng) -> Bool {
  session = random_session(edit rng)
  other = Session {
    content: session.content.map(text => retyped(edit rng, text)),
    protected: retyped(edit rng, session.protected),
    query: retyped(edit rng, session.query),
  }

  is_typing = rng.chance(0.5)
  expected = session.plain_offers(is_typing)
  expect other.plain_offers(is_typing) == expected
  not expected.is_empty()
}

test "apostrophes and break hints make no difference" (seed: u32) {
  var rng = random.new(seed)
  _ = compare(edit rng)
}

test "retyping makes no difference in 2,000 fixed sessions, and many of those have rewrites" {
  set_time_limit(120s)
  var rng = random.new(1), with_rewrites = 0
  for _ in 0..2000 { with_rewrites += Int(compare(edit rng)) }
  expect with_rewrites > 800
}
