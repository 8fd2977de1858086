# wholequery
A Stet package that offers a did-you-mean for a whole search query. It uses neighboring words to fix
misspellings, wrong real words, missing spaces and stray spaces together, so that `peace ofcake`
becomes `piece of cake`. It learns from your own content's counts of words and adjacent pairs.

Add it to your project with `stet add PATH/TO/THIS/FOLDER search/wholequery`, and then:

```stet
import search/wholequery { Corrector, Counts, Options, Protected }

fn main() {
  var counts = Counts()
  for (word, count) in [("the", 8000), ("of", 900), ("piece", 400), ("peace", 300)] {
    counts.add_word(word, count)
  }

  counts.add_word("talks", 250)
  counts.add_word("cake", 200)
  counts.add_pair("piece", "of", 380)
  counts.add_pair("of", "cake", 90)
  counts.add_pair("peace", "talks", 240)

  // Build this once, and use it for every query.
  corrector = Corrector(counts)
  options = Options { margin: 300, max_rewrites: 1, protected: Protected(["Acme"]) }

  query = "peace ofcake"
  match corrector.correct(query, options) {
    :leave_alone => Console.print("No suggestions")
    :did_you_mean(rewrites) => for rewrite in rewrites {
      Console.print("Did you mean: {rewrite.text}")
      for change in rewrite.changes {
        Console.print("  {query[change.start..change.end]} -> {change.replacement()}")
      }
    }
  }
}
```
```text
Did you mean: piece of cake
  peace -> piece
  ofcake -> of cake
```
To try queries on a small recipe site, run `stet run demo/main.stet -- "choco late caek"`.

## Calls
| Call | What it does |
|-|-|
| `counts.add_word(word, count)` | Adds to a word's count, which puts it in the vocabulary. |
| `counts.add_pair(first, second, count)` | Adds to a pair's count. It's only used if both words are in the vocabulary. |
| `counts.add_text(text)` | Counts the words and pairs in one title or sentence. |
| `corrector.correct(query, options)` | Returns `:leave_alone`, or `:did_you_mean` with rewrites, best first. Each has its `text`, `changes` and `gain`. |
| `wholequery.apply(query, changes)` | Makes some or all of a rewrite's changes. A change's `start` and `end` are byte offsets in the query. |

`add_word` and `add_pair` fail on a negative count, and on anything but a single word, such as
`e-mail`, which is two. Pass those to `add_text`, or catch the failure and skip them.

## Scores and options
A phrase costs points for each word, by how unlikely it is after the word before, and for each edit.
100 points mean twice as likely. A rewrite's `gain` is how much less it costs than the query.

| Option | Default | Meaning |
|-|-|-|
| `margin` | 200 | The least gain that's offered. Raise it for fewer, surer suggestions. |
| `max_rewrites` | 5 | The most that are listed. |
| `protected` | none | Words that never change. Nor do those in quotes. |
| `is_typing` | false | Says that the user is still typing, so the last word may be unfinished. See below. |
| `match_case` | false | Writes new words in the case that the user typed. See below. |
| `costs.edit` | 900 | Adding, dropping or replacing a letter, swapping two neighbors, or mending all of a word's accents. |
| `costs.vowels` | 400 | The most that a word's edits cost if they only exchange a, e, i, o and u. |
| `costs.split`, `costs.join` | 400, 500 | Adding a space, and removing one. |
| `costs.unknown_letter` | 250 | Each letter of a kept word that isn't in the vocabulary, doubled after the twelfth. Lower it if people often search for words that your content lacks. |

- A word of 2 to 4 letters may take one edit, and a longer one two. A piece that comes from a split
  or a join may take one if it has 4 letters or more, and includes no typed word of one letter.
- Words are only joined across whitespace, and no space is added or removed between two digits.
- A word or a piece with a digit, a dot, `_` or `@` in it is never the source or the result of a
  respelling. The letters beside a number can be split off and respelled, as in `iphnoe5`.

With 500,000 words and 2.9 million pairs, counting and building took 5 seconds and 800 MB, and a
query of four words took 4 ms. With 7,500 words, a short query took 0.3 ms. Time grows in step with
a query's length, and faster than that with how many words are near the typed ones. With the large
vocabulary, 5 KB took 1 to 3 seconds. It took up to 17 with as many short words in Chinese or Korean
script, and 7 for a run of "a" when 300 such runs were words. Limiting a query's length is the
caller's job. A query with over 100 MB of words is left alone.

## While the user is typing
If your search box asks at every keystroke, pass `Options { is_typing: true }`, so that a half-typed
word isn't taken for a mistake. Leave it off once the query is submitted. One Corrector serves both.

With it on, the last word is *open* if nothing at all follows it. It's *on its way* if it's the
beginning, or the whole, of a vocabulary word or a word in the protected list, in any case. A last
word followed by just one character that can stand inside a word, as in `doesn'`, is open only if
it's on its way with that character. The same goes for one followed by soft hyphens or word joiners,
with or without such a character. A query with no open word gets the same answer as without the
option.

A letter that's still being composed isn't a beginning, so `cafe` isn't on its way to "café", nor
Korean `하` to "한". Your search box should wait until the keyboard has finished a letter or a
syllable before it asks.

**A word that's on its way** is never respelled, split or completed, so `chocolate cak` is left
alone.
- It can only be joined to what comes before it, with no edit, as in `choco late`.
- Where it's kept, it stays as typed and is context for the other words. It costs what the cheapest
  vocabulary word that it begins would in its place, and pays nothing for unknown letters. That word
  is chosen afresh for the query and for each rewrite, so `piece ta` can get "peace ta".
- If it only begins protected words outside the vocabulary, it costs what a finished word does.

**An open word that isn't on its way** already has a mistake. It has all its usual readings, and can
also be completed to a whole vocabulary word. Each completion is a rewrite of its own.
- A reading's last piece, which may come from a split or a join, can stand for any word that it
  begins if it has 2 letters or more. The untyped letters are free. So `peace ofca` can get "piece
  of cake".
- With 4 letters or more, it may instead be one edit from a beginning of the word, at that edit's
  usual price. So `chocl` can get "chocolate". The cheapest way to a word counts.
- What can't be respelled isn't completed: a quoted, protected or linked word, a protected piece, a
  piece that includes a typed word of one letter, and one with a digit or a symbol. Nor is a word
  with a digit or a symbol ever the result.

With the 500,000 words above, a keystroke in a query of up to four words took 1 to 2 ms on average
and 15 ms at most. That was also so when the last word had one or two letters. Time grows with the
number of completions, and a mistyped word that had 40,000 took up to 50 ms. A very long query can
take twice as long as it does without the option.

## Matching the typed case
A new word is normally spelled as your content most often spells it, so `CHOCOLTE CAKE` gets
"chocolate CAKE". With `Options { match_case: true }` it gets "CHOCOLATE CAKE". You get the same
rewrites, in the same order, with the same gains and changed spans. Only their capitals differ, and
case alone is still never corrected. It works with `is_typing` too, including for completions.

Each change goes by the whole of the typed text that it replaces, and by nothing else in the query.
The first row that fits applies, both to the change's `words` and to the rewrite's `text`.

| The typed text | The new words | Examples |
|-|-|-|
| Has two or more capitals and no small letter | All are in capitals. | `OFCAKE` gets "OF CAKE", and `IPHNOE` "IPHONE". |
| Begins with a capital | The first has its first character made a capital, unless your spelling of it has one anywhere. | `ChocolateCake` gets "Chocolate cake", and `Iphnoe` "iPhone". |
| Anything else | They're spelled as without the option. | `choco LATE` gets "chocolate", and `newyork` "New York". |

Capitals are Unicode's, in any script, so é becomes É, and ß in a word of capitals becomes SS.
Characters that have no case stay as they are. But a word keeps your spelling if its capitals would
make it another word. In practice that means the Turkish ı, since I matches i. So `KAPO` gets
"kapı" and not "KAPI", though `Kapo` gets "Kapı".

## Quoted and protected words
NOTES.md says which marks are quotes, and which words are the same. The next section has the rule
for Hebrew abbreviations.
- A `"` or a `”` is an inch mark if it comes straight after a digit, no quote is open, and it isn't
  attached to a next word, directly or through punctuation. It's like any other punctuation, so
  `27" monitr` is corrected. The marks in `24"x36"` are read as a quote, and the quote in
  `"27" monitr"` ends at the 27. A quote with two sizes in it, as in `"a 5" b 6" c"`, ends at the
  first.
- Any other stray mark that can open a quote does so, since it can't be told from one. So nothing is
  corrected in `monitor" chocolte`. A later mark with a space after it closes that quote, so
  "chocolte" is corrected in `monitor" " chocolte "`.
- A protected word is also safe when apostrophes set it off, as in "l'Acme's". But a word of one
  letter protects only that letter, alone or followed by just 's. So "Galaxy S" protects "S's", and
  not "men's".
- A piece that comes from a split or a join isn't respelled if it would be protected as a typed word
  of its own. So with "Flickr" protected, `flickrphotos` and `fli ckr photos` never have that piece
  turned into "flicker". They can become "Flickr photos" if the vocabulary has "Flickr", but
  protecting a name doesn't put it there.
- A typed word that only contains a protected name is otherwise free to change. It can be respelled
  as a whole, or split somewhere else, so `flickre` and `flickrephotos` can still get "flicker".

## Marks inside words
Two words that a mark *links* are both kept as typed. They cost what they would if quoted, and are
still their neighbors' context.

**A hyphen** (`-`, U+2010 or U+2011) links two words if nothing else is between them, and together
they spell a vocabulary word. So with "tshirt" in your content, `t-shirt` is left alone. If the
second is the open word, it's enough that together they begin one, as in `t-shir`.
- Other words beside a hyphen are corrected one by one, and the hyphen is never added, changed or
  removed. So "tshirt" doesn't help to correct `t-shrit`.
- Only two words are put together at a time, so "motherinlaw" doesn't keep `mother-in-law`. A word
  that's only in the protected list links nothing, and nor does a dash.
- Your content's hyphens aren't remembered. If it only has "t-shirt", `tshirt` can get "t shirt".

**A Hebrew abbreviation's `"`** links its two words, and isn't a quotation mark, inside a quote or
outside one. That's a `"` with a Hebrew letter (U+05D0 to U+05EA) right before it, and a word of
just one Hebrew letter right after it, as in `דו"ח`.
- Every other mark is read as usual, since a prefix can stand right before a real quote. So an
  abbreviation still opens or ends a quote if it has two letters or more after its mark, a vowel
  point before the mark or on the last letter, or a curly mark.
- A quote that comes right after a prefix and begins with a word of one letter can't be told from an
  abbreviation. So its other words aren't protected, unless there's a space before its mark.

**An apostrophe** is any of `'`, ’, ´, ‘, the backtick, ′ and ＇, in queries, content and the
protected list. Inside a word they're all the same letter, so `doesn´t` is left alone.

**A soft hyphen** (U+00AD) **or a word joiner** (U+2060) inside a word is part of it, in queries,
content and the protected list, so `add_word` takes such a word. It counts for nothing when words
are matched or protected, or when letters and edits are counted. A new word is spelled as you most
often supplied it, with any such character. One at either end of a word isn't part of it.

**Accents** cost one edit for a whole typed word, however many are missing, wrong or extra. So `ete`
can get "été", and `dèjá vu` "déjà vu".
- Accents here are U+0300 to U+036F, once letters are decomposed. So ø and đ are letters of their
  own, and Hebrew, Arabic and Indic marks take an edit each. Greek's iota subscript counts as the
  letter ι, as it does in capitals.
- That doesn't combine with other edits, splits, joins or completions, where each accented letter
  takes an edit. So `dejavu` and `dejas` don't get "déjà".
- It's only for a word that may be respelled. That leaves out one that's quoted, protected, linked
  or on its way, one with a digit or a symbol, and a single letter, so `a` doesn't get "à".

## What's proved
A *reading* is one way to keep, respell, split, join or complete a query's words. `correct` finds a
query's readings, and offers the best as rewrites.

These hold for every query, vocabulary and choice of options. They rest on a few jobs that are only
tested, which are listed after them.
- **`correct` ends, and doesn't panic,** unless memory runs out. That doesn't say how soon it ends.
- **A rewrite beats the query by the margin.** Its gain is above 0 and at least the margin. The gain
  is the cost of the query's words, less the cost of the rewrite's words and of the edits, splits
  and joins that make them, all at the prices above.
- **While the user is typing, a last word that's on its way is never respelled, split or
  completed.** It's either kept, or joined whole to what comes before it, with no edit.
- **No change touches a quoted word.** An opening mark that's attached to the next word and not to
  the one before, as in `pan "cake` or `pan "$5`, protects everything up to the next mark, whatever
  stray marks came earlier. So does any other opening mark, if only inch marks came earlier. Inch
  marks themselves quote nothing, and a Hebrew abbreviation's mark neither opens a quote nor ends
  one. The two sections above say when a quote ends sooner than was meant.
- **No change touches two linked words,** or the mark between them. That covers a hyphen between
  words that together spell a vocabulary word, or begin one if the second is open, and a Hebrew
  abbreviation.
- **No change touches a protected word** that's typed alone or set off by apostrophes. That covers
  each word of each entry in the list. A word of one letter is only protected alone or before 's.
- **A protected word that's split off or joined up isn't respelled.** But a reading may cut the same
  letters somewhere else, and lose the name. So with "Fiverr" protected, `fiverrgigs` can still get
  "fiver gigs", by way of `fiver` and `rgigs`.
- **A change puts one or more words in place of whole typed words.** It takes in nothing else but
  the whitespace between them, so it never swallows a quotation mark or the punctuation between
  words.
- **Every new word is one that you supplied,** to `add_word` with a count above 0, or in a text
  passed to `add_text`. Without `match_case`, it has one of your spellings exactly. With it, each
  recased word is checked on every call to be the same word, and keeps your spelling if it isn't.
- **The changes give exactly the text.** They're in order, don't overlap and never cut a character
  in two, and a rewrite's text is the query with them made and nothing else touched.
- **The best rewrite comes first,** the rest follow in order of gain, and no two have the same
  words. Of the readings that were found, none that meets the margin is left out, unless the list is
  full of rewrites that gain as much or more. A query with over 100 MB of words gets none.
- No more rewrites are listed than were asked for, and a `:did_you_mean` always has at least one.

These are only tested:
- **Finding the readings.** They should have every respelling, split, join and completion that the
  limits above allow, each at its lowest price, and no others. If one were missing, a better rewrite
  could be too.
- **Turning your counts into a vocabulary and its costs.** No word or pair should be lost, and each
  word should get its most common spelling. The proofs take the words and costs that the Corrector
  has stored.
- **Which characters make up words, and which spellings are the same word,** whatever their case,
  accents, apostrophes or invisible characters. That also decides whether a typed word or a piece
  matches a protected one, which words it begins, what two words spell together, and which protected
  words are of one letter. Which words differ only in accents is only tested too.
- **That the apostrophes and invisible characters in a word make no difference to what's offered.**
- **Which capitals `match_case` gives, and that the list of rewrites is the same without it.** It's
  only proved that giving a change its capitals keeps its span and its words.
- **That a rewrite's text, if it's typed as a query, has the words that were scored.**
- **That counting, building a Corrector and building a protected list end without a panic.**

Most of those tests compare the package with a plain corrector that tries every reading, in several
scripts, in both cases, with accents, hyphens, inch marks and each kind of quote, and with
`is_typing` and `match_case` on and off. Some type random content and queries twice, with different
apostrophes and invisible characters, and compare the answers. Others try every character in
Unicode, for which words may be respelled, which differ only in accents, which cases are protected,
what one letter protects, which spelling wins a tie and which capital a letter gets. The gains of
splits, joins and beginnings that involve an apostrophe or a dot have only example tests.
slow/scale.stet runs the package at full size, and types queries into it letter by letter. It takes
about a minute, so `stet test` leaves it out. Run it with
`stet build slow/scale.stet -o tmp/scale && tmp/scale`.
