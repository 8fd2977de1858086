# Notes

## Rules that must always hold
These hold with any options, whether I've finished my query or am still typing it.
1. I'm only offered a rewrite that beats what I typed by the service's margin.
2. A word that I put in quotes is never changed, split or joined, whatever inch marks come before
   the quote, and whatever Hebrew abbreviations are before it or in it. The exception is a quote that
   comes right after a Hebrew prefix and begins with a word of one letter. Its mark is read as an
   abbreviation's, so the last word of this query may change.
   - `ה"ב שנתית"`
3. A word that the service protects is never changed, split or joined. Nor is it respelled when it's
   split off or joined up.
4. If a hyphen links two words that together spell a vocabulary word, neither is ever changed.
5. While I'm typing, a last word that could still become a known word is never respelled or split.
6. Every word that a rewrite brings in is one that the service supplied. If the service asks to match
   my case, only capitals may differ: I get the same rewrites, in the same order, with the same gains
   and the same changed spans.
7. Applying a rewrite's changes to my query gives exactly the text that was suggested, and whatever
   they don't change stays exactly as I typed it.
8. The best rewrite comes first, none is listed twice, and no better one is left out.
9. Which apostrophe I type inside a word, and any soft hyphen or word joiner in it, makes no
   difference to the words and gains that I'm offered.
10. Whatever I type, I get an answer and not a crash.

## Other rules that a user would notice
### Words
- A word is a run of letters, digits and combining marks. One apostrophe, dot, `_`, `@` or zero-width
  joiner or non-joiner (as in Persian) inside it is part of it. Anything else separates words, apart
  from the two characters in the next rule.
- A soft hyphen or a word joiner inside a word is part of it even beside an apostrophe, a dot, a
  combining mark or another of its kind, though a second apostrophe there would end the word.
- Words match whatever their case, and whether an accent was typed with its letter or after it. A
  service can't name its language, so I and İ both match i, and the Turkish ı is another letter.
  That's why `Işık` is offered "ışık". But protecting one of those letters protects them all.
- If two spellings of a word were supplied equally often, the one with fewer capitals is suggested.
- A change puts one space between its new words.
- A capital is one of Unicode's uppercase or titlecase letters, and a small letter is one of its
  lowercase letters. So the ß in `STRAßE` is small, and the º in `Nº` is neither.
- A first character that stands for two letters has only the first made a capital, unless the whole
  word is in capitals. So ǆ becomes ǅ, and ﬁ becomes Fi.

### Counts and context
- A count of 0 adds nothing, and repeated counts add up. Their order makes no difference to the
  advice, even among rewrites that tie.
- A word's context is only the words right beside it. In "peace of cake", the choice between "peace"
  and "piece" rests on "of" alone. Two words are neighbors even if there's punctuation between them,
  in content and in queries, and even if one is quoted or protected.

### Quotes
- Double quotes (straight or curly), guillemets (double or single) and corner brackets are quotes.
  Single quotes can't be told from apostrophes, so they protect nothing. There's no other query
  syntax, so the words in `site:foo` or `-foo` are corrected like any others.
- A quote that's never closed protects the rest of the query, and a curly mark doesn't close a
  straight one. So "pan" is safe in `"5” pan"`, but nothing is corrected in `"cake” recpie`.
- Quotes nest. A mark that can open a quote never closes one if it's attached to the next word,
  directly or through punctuation, and has no word right before it. So `pan" "chocolte"` and
  `pan" "#chocolte"` keep "chocolte", and the quote in `"cake!",recpie` stays open.
- A mark isn't attached to a word through another mark that can open a quote. So
  `27","chocolte" caek` has an inch mark and then a quote, and "chocolte" is corrected in
  `10"«cake» chocolte"`.

### Protected words
- A letter with combining marks is a protected word of one letter. A digit isn't, and nor is ß, which
  is the same word as "ss".
- The beginning of a protected word only counts if it's the whole of the last word that I'm typing.
  With "Flickr" protected, `flick` is on its way, but `l'flick` isn't, and `photosflick` can be
  completed to "photos flicker".
