# wholequery
This Stet package gives a search service a did-you-mean for a whole query. It uses neighboring words
to fix misspellings, wrong real words, missing spaces and stray spaces together, so that
`peace ofcake` becomes `piece of cake`. It has no dictionary of its own, and learns from how often
words and pairs of adjacent words appear in your content.

## Correcting a query
Add the package to your project with `stet add PATH/TO/THIS/FOLDER search/wholequery`. Then count
your content's words, build a Corrector from the counts, and ask it about each query.

```stet
import search/wholequery { Corrector, Counts, Options, Protected }

fn main() {
  var counts = Counts()
  for (word, count) in [("the", 8000), ("of", 900), ("piece", 400), ("peace", 300)] {
    counts.add_word(word, count)
  }

  counts.add_word("talks", 250)
  counts.add_word("cake", 200)
  counts.add_pair("piece", "of", 380)
  counts.add_pair("of", "cake", 90)
  counts.add_pair("peace", "talks", 240)

  // Build this once, and use it for every query.
  corrector = Corrector(counts)
  options = Options { margin: 300, max_rewrites: 1, protected: Protected(["Acme"]) }

  query = "peace ofcake"
  match corrector.correct(query, options) {
    :leave_alone => Console.print("No suggestions")
    :did_you_mean(rewrites) => for rewrite in rewrites {
      Console.print("Did you mean: {rewrite.text}")
      for change in rewrite.changes {
        Console.print("  {query[change.start..change.end]} -> {change.replacement()}")
      }
    }
  }
}
```
```text
Did you mean: piece of cake
  peace -> piece
  ofcake -> of cake
```
To try queries on a small recipe site, run `stet run demo/main.stet -- "choco late caek"` in this
folder.

| Call | What it does |
|-|-|
| `counts.add_text(text)` | Counts the words and pairs in one title or sentence. |
| `counts.add_word(word, count)` | Adds to a word's count. The words that have a count are the *vocabulary*. |
| `counts.add_pair(first, second, count)` | Adds to a pair's count. It's only used if both words are in the vocabulary. |
| `corrector.correct(query, options)` | Returns `:leave_alone`, or `:did_you_mean` with a list of *rewrites*. Each has its `text`, `changes` and `gain`. |
| `wholequery.apply(query, changes)` | Makes some or all of a rewrite's changes. A change's `start` and `end` are byte offsets in the query. |

`add_word` and `add_pair` fail on a negative count, and on anything but a single word, such as
`e-mail`, which is two. Pass those to `add_text`, or catch the failure and skip them.

A phrase costs points for each word, by how unlikely it is after the word before, and for each edit.
A phrase that costs 100 points less is twice as likely. A rewrite's `gain` is how much less it costs
than the query.

| Option | Default | Meaning |
|-|-|-|
| `margin` | 200 | This is the least gain that's offered. Raise it for fewer, surer suggestions. |
| `max_rewrites` | 5 | This is the most rewrites that are listed. |
| `protected` | none | These words are never changed, just as those in quotes aren't. |
| `is_typing` | false | Turn this on if you ask at each keystroke, so that a half-typed word isn't taken for a mistake. Leave it off once the query is submitted. One Corrector serves both. |
| `match_case` | false | This writes new words in the case that the user typed, so `CHOCOLTE CAKE` gets "CHOCOLATE CAKE" and not "chocolate CAKE". |
| `costs` | see [Edits](#edits-and-their-costs) | These are the prices of edits and of unknown words. |

## What's proved
A *reading* is one way to keep, respell, split, join or complete a query's words. `correct` finds a
query's readings, and offers the best as rewrites. The promises below are proved for every query,
vocabulary and choice of options. They rest on the jobs in the next section, which are only tested.

- **`correct` ends, and doesn't panic,** unless memory runs out. That doesn't say how soon it ends.
- **A rewrite beats the query by the margin.** Its gain is above 0 and at least the margin. The gain
  is the cost of the query's words, less the cost of the rewrite's words and of the edits, splits
  and joins that make them.
- **No change touches a quoted word.** An opening mark that's attached to the next word and not to
  the one before, as in `pan "cake` or `pan "$5`, protects everything up to the next mark, whatever
  stray marks came earlier. So does any other opening mark, if only inch marks came earlier. An inch
  mark quotes nothing, and a Hebrew abbreviation's mark neither opens a quote nor ends one. So a
  quote [can end sooner than was meant](#quotes).
- **No change touches a protected word** that's typed alone or set off by apostrophes, as in
  "l'Acme's". That covers each word of each entry in the list. A word of one letter is only
  protected alone or before 's, so "Galaxy S" protects "S's", and not "men's".
- **A piece that's split off or joined up isn't respelled if it's a protected word.** A name can
  [still be lost](#protected-words) if its letters are cut somewhere else.
- **No change touches two [linked words](#hyphens-and-hebrew-abbreviations),** such as those in
  `t-shirt`, or the mark between them.
- **While the user is typing, a last word that could still become a known one is never respelled,
  split or completed.** It's either kept, or joined whole to what comes before it, with no edit.
- **Every new word is one that you supplied,** to `add_word` with a count above 0, or in a text
  passed to `add_text`. Without `match_case`, it has one of your spellings exactly. With it, each
  recased word is checked on every call to be the same word.
- **A change puts one or more words in place of whole typed words.** It takes in nothing else but
  the whitespace between them, so it never swallows a quotation mark or the punctuation between
  words.
- **The changes give exactly the text.** They're in order, don't overlap and never cut a character
  in two, and a rewrite's text is the query with them made and nothing else touched.
- **The best rewrite comes first,** the rest follow in order of gain, and no two have the same
  words. Of the readings that were found, none that meets the margin is left out, unless the list is
  full of rewrites that gain as much or more. The exception is a query with over 100 MB of words,
  which is left alone.
- **No more rewrites are listed than were asked for,** and a `:did_you_mean` has at least one.

## What's only tested
- **Finding the readings.** They should have every respelling, split, join and completion that the
  fine points allow, each at its lowest price, and no others. If one were missing, a better rewrite
  could be too.
- **Turning your counts into a vocabulary and its costs.** No word or pair should be lost, and each
  word should get its most common spelling. The proofs take the words and costs that the Corrector
  has stored.
- **Which characters make up words, and which spellings are the same word.** That also decides
  whether a typed word or a piece matches a protected one, which words it begins, what two words
  spell together, which protected words are of one letter, and which words differ only in accents.
- **That it makes no difference which apostrophe is typed in a word,** or whether the word has soft
  hyphens or word joiners.
- **Which capitals `match_case` gives, and that nothing else differs with it.** You should get the
  same rewrites, in the same order, with the same gains. It's only proved that giving a change its
  capitals keeps its span and its words.
- **That a rewrite's text, if it's typed as a query, has the words that were scored.**
- **That counting, building a Corrector and building a protected list end without a panic.**

Most of those tests compare the package with a plain corrector that tries every reading. They use
several scripts, both cases, accents, hyphens, inch marks and each kind of quote, with `is_typing`
and `match_case` on and off. Some type random content and queries in two ways that should mean the
same, and compare the answers. Others try a rule on every character in Unicode. The gains of splits,
joins and beginnings that involve an apostrophe or a dot have only example tests.

slow/scale.stet runs the package at full size, and types queries into it letter by letter. It takes
about a minute, so `stet test` leaves it out. Run it with
`stet build slow/scale.stet -o tmp/scale && tmp/scale`.

## Fine points
NOTES.md has a few more, such as which marks are quotes and which spellings are the same word.

### Your content
- Text that's written without spaces, such as Japanese, has to be cut into words first, both in
  content and in queries. Otherwise a whole clause is taken for one word, and a correct query for a
  word inside it can be rewritten.
- Multiplying all the counts, as the demo's weights do, gets more correct queries rewritten, and can
  drop a word. In one test, `chocolate no cake` is left alone when each text is added 30 times, but
  gets "chocolate cake" when each is added 3,000 times.
- A new word is spelled as you most often supplied it. A word's case alone is never corrected.

### Time and memory
With 500,000 words and 2.9 million pairs, counting and building took 5 seconds and 800 MB, and a
query of four words took 4 ms. With 7,500 words, a short query took 0.3 ms.

Time and memory both grow with a query's length and with `max_rewrites`, and it's your job to limit
both.
- Time usually grows in step with a query's length, and faster than that with how many words are
  near the typed ones. With the large vocabulary, 5 KB took 1 to 3 seconds. It took up to 17 with as
  many short words in Chinese or Korean script, and 7 for a run of "a" when 300 such runs were words.
- With 1 MB of English as content, a query of 800 KB took 12 seconds and 1.3 GB. If your content has
  a very long word, as base64 does, time can grow with the square of a query's length.
- A huge `max_rewrites` isn't a safe way to ask for them all. With that English and a limit of 3
  million, a query of 14 words filled the list, in 17 seconds and 8 GB.

With `is_typing` and the large vocabulary, a keystroke in a query of up to four words took 1 to 2 ms
on average and 15 ms at most, even when the last word had only one or two letters. Time grows with
the number of completions, and a mistyped word that had 40,000 took up to 50 ms. A very long query
can take twice as long as it does without the option.

### Edits and their costs
| Cost | Default | What it pays for |
|-|-|-|
| `costs.edit` | 900 | Adding, dropping or replacing a letter, or swapping two neighbors. |
| `costs.vowels` | 400 | All of a word's edits, if they only exchange a, e, i, o and u and would otherwise cost more. |
| `costs.split`, `costs.join` | 400, 500 | Adding a space, and removing one. |
| `costs.unknown_letter` | 250 | Each letter of a word that's kept and isn't in the vocabulary, doubled after the twelfth. Lower it if people often search for words that your content lacks. |

- A word of 2 to 4 letters may take one edit, and a longer one two. A *piece*, which comes from a
  split or a join, may take one if it has 4 letters or more.
- Words are only joined across whitespace, and no space is added or removed between two digits.
- Some things are never respelled, whether by edits, by mending accents or by a completion. They are
  a typed word of one letter, a piece that includes one, and a word or a piece with a digit, a dot,
  `_` or `@` in it. Nor is a word with one of those characters ever the result.
- The letters beside a number can still be split off and respelled. That fixes `iphnoe5`, but it also
  turns the product code `CAKR100` into "cake 100", unless that code is protected.

### Accents
Mending all the accents of a whole typed word costs one edit, however many are missing, wrong or
extra. So `ete` can get "été", and `dèjá vu` can get "déjà vu". But `a` doesn't get "à", since it
has only one letter.
- Accents here are U+0300 to U+036F, once letters are decomposed. So ø and đ are letters of their
  own, and Hebrew, Arabic and Indic marks take an edit each. Greek's iota subscript counts as the
  letter ι, as it does in capitals.
- That price doesn't combine with other edits, splits, joins or completions, where each accented
  letter takes an edit. So `dejavu` and `dejas` don't get "déjà".

### Apostrophes, soft hyphens and word joiners
These rules are the same in queries, in content and in the protected list.
- An apostrophe is any of `'`, ’, ´, ‘, the backtick, ′ and ＇. Inside a word they're all the same
  letter, so `doesn´t` is left alone.
- A soft hyphen (U+00AD) or a word joiner (U+2060) inside a word is part of it, so `add_word` takes
  such a word, and it stays in the spelling that's suggested. It counts for nothing when words are
  matched, or when letters and edits are counted. One at either end of a word isn't part of it.

### Quotes
- A `"` or a `”` is an inch mark if it comes straight after a digit, no quote is open, and it isn't
  attached to a next word, directly or through punctuation. It's like any other punctuation, so
  `27" monitr` is corrected.
- The marks in `24"x36"` are read as a quote, and the quote in `"27" monitr"` ends at the 27. A quote
  with two sizes in it, as in `"a 5" b 6" c"`, ends at the first.
- Any other stray mark that can open a quote does so, since it can't be told from one. So nothing is
  corrected in `monitor" chocolte`, or in `1½" recpie`, since ½ isn't a digit. A later mark with a
  space after it closes that quote, so "chocolte" is corrected in `monitor" " chocolte "`.
- A quote that comes right after a Hebrew prefix and begins with a word of one letter can't be told
  from an abbreviation. So its other words aren't protected, unless there's a space before its mark.

### Protected words
- Protecting a name doesn't put it in the vocabulary. With "Flickr" protected, `flickrphotos` and
  `fli ckr photos` never have that piece turned into "flicker", but they can only become "Flickr
  photos" if your content has "Flickr".
- A typed word that only contains a protected name can be respelled as a whole, or split somewhere
  else. So `flickre` and `flickrephotos` can still get "flicker". With "Fiverr" protected,
  `fiverrgigs` can still get "fiver gigs", by way of `fiver` and `rgigs`.
- A protected Korean name isn't protected once a particle is attached, since that makes another
  word. With "삼성" protected, `삼성의` can be respelled, so protect "삼성의" too.

### Hyphens and Hebrew abbreviations
Two words that a mark *links* cost what they would if quoted, and are still their neighbors' context.

A hyphen (`-`, U+2010 or U+2011) links two words if nothing else is between them, and together they
spell a vocabulary word. So with "tshirt" in your content, `t-shirt` is left alone. If the second is
an [open word](#while-the-user-is-typing), it's enough that together they begin one, as in `t-shir`.
- Other words beside a hyphen are corrected one by one, and the hyphen is never added, changed or
  removed. So "tshirt" doesn't help to correct `t-shrit`.
- Only two words are put together at a time, so "motherinlaw" doesn't keep `mother-in-law`. A word
  that's only in the protected list links nothing, and nor does a dash.
- Your content's hyphens aren't remembered. If it only has "t-shirt", `tshirt` can get "t shirt".

A `"` links the two words of a Hebrew abbreviation, inside a quote or outside one. It has to have a
Hebrew letter (U+05D0 to U+05EA) right before it, and a word of just one Hebrew letter right after
it, as in `דו"ח`.
- Only `"` links an abbreviation. The gershayim, ״ (U+05F4), is ordinary punctuation.
- Every other quotation mark is read as usual, since a prefix can stand right before a real quote.
  So an abbreviation still opens or ends a quote if it has two letters or more after its mark, a
  vowel point before the mark or on the last letter, or a curly mark.

### While the user is typing
With `is_typing` on, the last word is *open* if nothing at all follows it. It's *on its way* if it's
the beginning, or the whole, of a vocabulary word or a word in the protected list, in any case. A
last word followed by just one character that can stand inside a word, as in `doesn'`, is open only
if it's on its way with that character. The same goes for one followed by soft hyphens or word
joiners, with or without such a character. A query with no open word gets the same answer as without
the option.

A letter that's still being composed isn't a beginning, so `cafe` isn't on its way to "café", nor
Korean `하` to "한". Your search box should wait until the keyboard has finished a letter or a
syllable before it asks.

A word that's on its way isn't a mistake, so `chocolate cak` is left alone, though `choco late` can
still be joined.
- Where it's kept, it's context for the other words. It costs what the cheapest vocabulary word that
  it begins would in its place, and pays nothing for unknown letters. That word is chosen afresh for
  the query and for each rewrite, so `piece ta` can get "peace ta".
- If it only begins protected words outside the vocabulary, it costs what a finished word does.

An open word that isn't on its way already has a mistake. It has all its usual readings, and wherever
it may be respelled, it may also be completed to a whole vocabulary word. Each completion is a
rewrite of its own.
- A reading's last word or piece can stand for any word that it begins, if it has 2 letters or more.
  The untyped letters are free. So `peace ofca` can get "piece of cake".
- With 4 letters or more, it may instead be one edit from a beginning of the word, at that edit's
  usual price. So `chocl` can get "chocolate". The cheapest way to a word counts.

### Matching the typed case
With `match_case` on, each change goes by the whole of the typed text that it replaces, and by
nothing else in the query. The first row that fits applies, both to the change's `words` and to the
rewrite's `text`. That includes completions.

| The typed text | The new words | Examples |
|-|-|-|
| Has two or more capitals and no small letter | All are in capitals. | `OFCAKE` gets "OF CAKE", and `IPHNOE` "IPHONE". |
| Begins with a capital | The first has its first character made a capital, unless your spelling of it has one anywhere. | `ChocolateCake` gets "Chocolate cake", and `Iphnoe` "iPhone". |
| Anything else | They're spelled as without the option. | `choco LATE` gets "chocolate", and `newyork` "New York". |

Capitals are Unicode's, in any script, so é becomes É, and ß in a word of capitals becomes SS.
Characters that have no case stay as they are. But a word keeps your spelling if its capitals would
make it another word. In practice that means the Turkish ı, since I matches i. So `KAPO` gets
"kapı" and not "KAPI", though `Kapo` gets "Kapı".
