# Notes

## Open questions about the spec
- **Is a soft hyphen part of a word when it's beside an apostrophe, a dot or another soft hyphen?**
  We chose yes, though a second apostrophe there would end the word. Otherwise one in "doesn't"
  would change what's offered (rule 11). The same goes for a word joiner, and for either before an
  accent.
- **Should a quote be safe if it follows a Hebrew prefix and begins with a word of one letter?** We
  chose no, since the rule for abbreviations says that such a mark isn't a quotation mark, and the
  two can't be told apart. So rule 2 doesn't cover the last word of the query below.
  - `ה"ב שנתית"`

## Rules that must always hold
1. I'm only offered a rewrite that beats what I typed by the service's margin.
2. A word that I put in quotes, or that the service protects, is never changed, split or joined.
   That holds whatever inch marks come before the quote, and whatever Hebrew abbreviations are
   before it or in it. Nor is a protected word respelled when it's split off or joined up.
3. Every word that a rewrite brings in is one that the service supplied. Only its capitals may
   differ, and only if the service asks to match my case.
4. Applying a rewrite's changes to my query gives exactly the text that was suggested.
5. The best rewrite comes first, none is listed twice, and no better one is left out.
6. Whatever I type, I get an answer and not a crash.
7. While I'm typing, a last word that could still become a known word is never respelled or split.
   All the rules above hold while I'm typing too.
8. If my case is matched, I get the same rewrites, in the same order, with the same gains and the
   same changed spans. Only their capitals may differ.
9. Whatever a rewrite doesn't change stays exactly as I typed it.
10. If a hyphen links two words that together spell a vocabulary word, neither is ever changed.
11. Which apostrophe I type inside a word, and any soft hyphen or word joiner in it, makes no
    difference to the words and gains that I'm offered.

## Other rules that a user would notice
- A word is a run of letters, digits and accents. An apostrophe, a dot, `_`, `@` or an invisible
  joiner (as in Persian) inside it is part of it, and so is a soft hyphen or a word joiner. Anything
  else, including a hyphen, separates words and is never changed.
- Words match whatever their case, however an accent was typed, and with any kind of apostrophe.
  So case alone is never corrected, but wrong accents cost an edit. The exception is the Turkish
  ı. I and İ both match i, and ı is another letter, except that protecting one protects them all.
- A service can't name its language. So `Işık` is offered "ışık", though in Turkish they differ only
  in case.
- The letters of a product code may be corrected, if they can be split off. That fixes `iphnoe5`,
  and also turns `CAKR100` into "cake 100" unless that code is protected.
- A new word is spelled the way that the service supplied most often. If two spellings tie, the one
  with fewer capitals wins. With `match_case`, it then takes capitals from the typed text that its
  change replaces, as README.md says.
- A capital is one of Unicode's uppercase or titlecase letters, and a small letter is one of its
  lowercase letters. So the ß in `STRAßE` is small, and the º in `Nº` is neither.
- With `match_case`, a word keeps the service's spelling if its capitals would make it another word.
  So `KAPO` is offered "kapı", since "KAPI" would be the word "kapi".
- A first character that stands for two letters has only the first made a capital, unless the whole
  word is in capitals. So ǆ becomes ǅ, and ﬁ becomes Fi.
- Two words count as neighbors even with punctuation between them, in content and in queries.
- Context is adjacent pairs only. In "peace of cake", the choice between "peace" and "piece" rests
  on "of" alone, and "cake" has no say.
- A rewrite that gains exactly the margin is offered, but a tie with the original never is, even
  with a margin of 0. README.md gives the margin's unit.
- Double quotes (straight or curly), guillemets (double or single) and corner brackets are quotes.
  Single quotes can't be told from apostrophes, so they protect nothing. A quote that's never closed
  protects the rest of the query.
- A curly mark doesn't close a straight one. So "pan" is safe in `"5” pan"`, but nothing is
  corrected in `"cake” recpie`.
- Quotes nest. A mark that can open a quote never closes one if it's attached to the next word,
  directly or through punctuation, and has no word right before it. So `pan" "chocolte"` and
  `pan" "#chocolte"` keep "chocolte", and the quote in `"cake!",recpie` stays open.
- A mark isn't attached to a word through another mark that can open a quote. So
  `27","chocolte" caek` has an inch mark and then a quote, and "chocolte" is corrected in
  `10"«cake» chocolte"`.
- Quoted and protected words still count as their neighbors' context.
- A protected entry of several words protects each of them, wherever it appears. Protecting "Acme"
  protects "Acme's" too.
- A letter with accents is a protected word of one letter. A digit isn't, and nor is ß, which is the
  same word as "ss".
- Quotes are the only query syntax. The words in `site:foo` or `-foo` are corrected like any others,
  unless they're protected.
- A change covers whole typed words, and puts one space between its new words.
- A count of 0 adds nothing, and repeated counts add up. Their order makes no difference to the
  advice, even among rewrites that tie.
- A word that's outside the vocabulary may stay in a rewrite, as it was typed.
- While the user is typing, a last word with nothing after it is open. If it begins a vocabulary
  word or a protected one, it's on its way, and can only be joined to what's before it, with no
  edit. Otherwise it may be completed. README.md gives the costs and the limits.
- A letter that's still being composed isn't a beginning. So `cafe` isn't on its way to "café", nor
  Korean `하` to "한".
- Only the words in the protected list have beginnings. With "Acme" protected, `acm` is on its way,
  and `l'acm` isn't.
- A piece that only begins a protected word isn't protected. So with "Flickr" protected,
  `photosflick` can be completed to "photos flicker".
