# Reviews

## 2027-01-06, at d3f406a
**No bug was found.**

### What was tried
All of it went through a caller that isn't committed.
- README.md's example, from another project, the ticket's cases, and slow/scale.stet. The slowest
  ordinary keystroke at full size took 8 ms.
- About 30,000 random queries, compared with a separate corrector that tries every reading. They had
  apostrophes, dots, joiners, ß, the Turkish i's, Greek, Hindi, Korean, ligatures and protected
  words, with `is_typing` and `match_case` on and off. Gains, order, capitals and the words of each
  rewrite's text all agreed.
- Nested, stray and unclosed quotes, inch marks, an empty query and an empty vocabulary.
- The largest counts, costs, margin and `max_rewrites`, and 500,000 protected words.
- Queries of up to 250 KB that had no spaces, thousands of ties, or long runs of accents, marks or
  apostrophes. With a small vocabulary, time grew in step with length and stayed under 0.3 s.

### For the owner to decide
README.md or NOTES.md allows each of these, but a user could be hurt. The worst is first. The content
is the ticket's (as in tests/capitals.tests), plus any text that's named, each added 30 times.
1. **A protected name can still look respelled, if a space beside it is missing.** With "fiver gigs"
   in the content and "Fiverr" protected, `fiverrgigs` gets "fiver gigs" (1685), just as it does with
   nothing protected. It's read as `fiver` and `rgigs`, and neither is the name. With "Fiverr"
   counted once, that still beats "Fiverr gigs" (1635). Likewise, with "Flickr" protected and "photos
   flicker" in the content, someone who has typed as far as `photosflick` gets "photos flicker".
2. **A quote that has a size in it or before it can lose its protection.** "chocolte" is corrected in
   `"9" chocolte cake"`, in `27"cake " chocolte "` and in `1½" cake " chocolte "`. Since ½ isn't a
   digit, its mark opens a quote, so `1½" chocolte cake` gets no correction at all.
3. **A look-alike apostrophe cuts a word in two, and the rewrite is garbled.** `it doesn´t work` gets
   "it doesn't´t work" (388). So it is with ‘ and with a backtick.
4. **An invisible character in the content can spoil a word.** If "Schokolade" has a soft hyphen
   (U+00AD) after "Schoko", the correct query `Schokolade` gets "Schoko lade" (2586). A Malayalam word
   that ends with a joiner, such as അവന് followed by U+200D, is refused by `add_word`, and is suggested
   without its joiner if it came from `add_text`.
5. **Turkish and Greek get wrong capitals from `match_case`, and correct queries are corrected.** With
   "kapı kolu", the correct `KAPI KOLU` gets "kapı KOLU" (1067), which is NOTES.md's open question.
   With "istanbul" and "İzmir", `İstanbl` gets "Istanbul", losing the dot that was typed, and `İZMR`
   gets "İZMIR". Greek capitals drop their accents, but with "οδός", `ΟΔΟΣ` gets "ΟΔΌΣ" (591).
6. **Search operators and product codes are corrected like words,** unless they're protected.
   With `match_case`, `piece OR cake` gets "piece OF cake" (1382), `site:cakes` gets "site:cake" (940),
   and with "cake 100" in the content, `CAKR100` gets "CAKE 100" (943).
7. **Nothing limits a query's length below 100 MB.** At full size, 5 KB took about a second, so a
   service that doesn't set its own limit can be tied up by one pasted page.
