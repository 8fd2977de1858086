// Writes the plain corrector's ASCII words as people would: in other scripts, in either case, with
// accents typed in either way, and among all kinds of quotes. It calls nothing of the package's.

import random { Rng }

pub fn pick<T: Copy>(edit rng: Rng, items: [T]) -> T { items[rng.below(items.size)] }

// The ways to type what stands for "b", and what stands for "1". The content uses the first way.
pub data Script { consonants: List<Text>, digit: Text }

pub const scripts: List<Script> = [
  Script { consonants: ["b", "B"], digit: "1" },
  Script { consonants: ["ç", "Ç", "c\u{327}", "C\u{327}"], digit: "1" },
  Script { consonants: ["ж", "Ж"], digit: "\u{967}" },
  Script { consonants: ["中"], digit: "1" },
  Script { consonants: ["\u{10428}", "\u{10400}"], digit: "\u{ff11}" },
]

// The ways to type what stands for "q" and for "x", in any script.
const one_accent: List<Text> = ["à", "À", "a\u{300}", "A\u{300}"]
const two_accents: List<Text> = ["ậ", "Ậ", "â\u{323}", "a\u{323}\u{302}", "A\u{302}\u{323}"]

pub fn Script.spelled(self, word: Str) -> Text {
  accented = word.replace("q", one_accent[0]).replace("x", two_accents[0])
  accented.replace("b", @consonants[0]).replace("1", @digit)
}

pub fn Script.typed(self, edit rng: Rng, word: Str) -> Text {
  var text = ""
  for c in word.chars {
    match c {
      'b' => text.add(pick(edit rng, @consonants))
      '1' => text.add(@digit)
      'q' => text.add(pick(edit rng, one_accent))
      'x' => text.add(pick(edit rng, two_accents))
      else => text.add(if rng.chance(0.2) { "{c}".upper_ascii() } else { "{c}" })
    }
  }

  text
}

// Returns a text with its words as the plain corrector knows them.
pub fn Script.plain(self, text: Str) -> Text {
  var ascii = text.replace(@digit, "1")
  for consonant in @consonants { ascii = ascii.replace(consonant, "b") }
  for letter in one_accent { ascii = ascii.replace(letter, "q") }
  for letter in two_accents { ascii = ascii.replace(letter, "x") }
  ascii.lower_ascii()
}

// Each letter of the scripts that has a case, and its capital.
const cased_letters: List<(Text, Text)> = [
  ("a", "A"),
  ("à", "À"),
  ("â", "Â"),
  ("ậ", "Ậ"),
  ("e", "E"),
  ("b", "B"),
  ("c", "C"),
  ("ç", "Ç"),
  ("ж", "Ж"),
  ("\u{10428}", "\u{10400}"),
]

// Returns a change's new words, which have no capitals, as `match_case` should write them.
pub fn in_case_of(typed: Str, replacement: Str) -> Text {
  capitals = cased_letters.sum(((_, capital)) => typed.count(capital))
  has_small = cased_letters.any(((small, _)) => typed.contains(small))
  begins_with_capital = cased_letters.any(((_, capital)) => typed.starts_with(capital))
  var text: Text = replacement
  for (small, capital) in cased_letters {
    if capitals >= 2 and not has_small {
      text = text.replace(small, capital)
    } else if begins_with_capital and replacement.strip_prefix(small) is some(rest) {
      text = capital + rest
    }
  }

  text
}

// Each list has the marks of one kind of quote, and each pair's first mark opens it.
const quote_kinds: List<List<(Text, Text)>> = [
  [("\"", "\"")],
  [("\u{ff02}", "\u{ff02}")],
  [("“", "”"), ("”", "”"), ("„", "“"), ("„", "”"), ("\u{201f}", "”"), ("⹂", "“")],
  [("«", "»"), ("»", "«"), ("»", "»")],
  [("‹", "›"), ("›", "‹"), ("›", "›")],
  [("「", "」")],
  [("『", "』")],
  [("｢", "｣")],
  [("﹁", "﹂")],
  [("﹃", "﹄")],
  [("\u{301d}", "\u{301e}"), ("\u{301d}", "\u{301f}")],
]

pub const hyphens: List<Text> = ["-", "\u{2010}", "\u{2011}"]
pub const look_alike_apostrophes: List<Char> = ['´', '‘', '`', '′', '＇']
pub const break_hints: List<Char> = ['\u{ad}', '\u{2060}']
const inch_marks: List<Text> = ["\"", "”"]

// Chooses what goes between words, and knows which quotes it has left open.
pub data Gaps { kind: Size = 0, marks: (Text, Text) = ("", ""), open_quotes: Int = 0 }

// Returns the gap, and whether it's only whitespace. `cuts_word` says that it falls inside what was
// meant as one word.
pub fn Gaps.next(edit self, edit rng: Rng, follows_digit: Bool, cuts_word: Bool) -> (Text, Bool) {
  if cuts_word and rng.chance(0.4) { return (pick(edit rng, hyphens), false) }
  if @open_quotes > 0 and rng.chance(0.6) { return (@inside_quote(edit rng), false) }
  if @open_quotes == 0 and follows_digit and rng.chance(0.6) {
    inches = pick(edit rng, inch_marks) + pick(edit rng, [" ", " ", ") ", ", ", " #"])
    return (if rng.chance(0.6) { inches } else { inches + @open_quote(edit rng, false) }, false)
  }

  if rng.chance(0.75) {
    return (pick(edit rng, [" ", " ", "\t ", "\u{a0}", "\u{3000}"]), true)
  }

  if @open_quotes > 0 or rng.chance(0.6) {
    return (pick(edit rng, [", ", "-", " '", "’ ", ". ", "…", " 🍰 "]), false)
  }

  (@open_quote(edit rng, follows_digit), false)
}

fn Gaps.open_quote(edit self, edit rng: Rng, follows_digit: Bool) -> Text {
  @kind = rng.below(quote_kinds.size)
  @marks = pick(edit rng, quote_kinds[@kind])
  before = pick(edit rng, ["", " "])
  after = pick(edit rng, ["", " ", "#"])
  is_inch_mark = follows_digit and before == "" and inch_marks.has(@marks.0) and after == " "
  @open_quotes = Int(not is_inch_mark)
  before + @marks.0 + after
}

// Closes a quote, opens another inside it, or strays into a mark of some other kind.
fn Gaps.inside_quote(edit self, edit rng: Rng) -> Text {
  match rng.below(4) {
    0 => {
      @open_quotes += 1
      pick(edit rng, [" ", " ("]) + @marks.0 + pick(edit rng, ["", "", "#", "¿", "(...", "🍰"])
    }
    1 => {
      other = (@kind + 1 + rng.below(quote_kinds.size - 1)) % quote_kinds.size
      (opening, closing) = pick(edit rng, quote_kinds[other])
      pick(edit rng, [" {opening}", "{closing} "])
    }
    else => {
      @open_quotes -= 1
      pick(edit rng, ["{@marks.1}", "{@marks.1} ", "!{@marks.1} "])
    }
  }
}
