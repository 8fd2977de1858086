# Reviews

## 2027-01-06, at d3f406a
**No bug was found.**

### What was tried
All of it went through a caller that isn't committed.
- README.md's example, from another project, the ticket's cases, and slow/scale.stet. The slowest
  ordinary keystroke at full size took 8 ms.
- About 30,000 random queries, compared with a separate corrector that tries every reading. They had
  apostrophes, dots, joiners, ß, the Turkish i's, Greek, Hindi, Korean, ligatures and protected
  words, with `is_typing` and `match_case` on and off. Gains, order, capitals and the words of each
  rewrite's text all agreed.
- Nested, stray and unclosed quotes, inch marks, an empty query and an empty vocabulary.
- The largest counts, costs, margin and `max_rewrites`, and 500,000 protected words.
- Queries of up to 250 KB that had no spaces, thousands of ties, or long runs of accents, marks or
  apostrophes. With a small vocabulary, time grew in step with length and stayed under 0.3 s.

### For the owner to decide
README.md or NOTES.md allows each of these, but a user could be hurt. The worst is first. The content
is the ticket's (as in tests/capitals.tests), plus any text that's named, each added 30 times.
1. **A protected name can still look respelled, if a space beside it is missing.** With "fiver gigs"
   in the content and "Fiverr" protected, `fiverrgigs` gets "fiver gigs" (1685), just as it does with
   nothing protected. It's read as `fiver` and `rgigs`, and neither is the name. With "Fiverr"
   counted once, that still beats "Fiverr gigs" (1635). Likewise, with "Flickr" protected and "photos
   flicker" in the content, someone who has typed as far as `photosflick` gets "photos flicker".
2. **A quote that has a size in it or before it can lose its protection.** "chocolte" is corrected in
   `"9" chocolte cake"`, in `27"cake " chocolte "` and in `1½" cake " chocolte "`. Since ½ isn't a
   digit, its mark opens a quote, so `1½" chocolte cake` gets no correction at all.
3. **A look-alike apostrophe cuts a word in two, and the rewrite is garbled.** `it doesn´t work` gets
   "it doesn't´t work" (388). So it is with ‘ and with a backtick.
4. **An invisible character in the content can spoil a word.** If "Schokolade" has a soft hyphen
   (U+00AD) after "Schoko", the correct query `Schokolade` gets "Schoko lade" (2586). A Malayalam word
   that ends with a joiner, such as അവന് followed by U+200D, is refused by `add_word`, and is suggested
   without its joiner if it came from `add_text`.
5. **Turkish and Greek get wrong capitals from `match_case`, and correct queries are corrected.** With
   "kapı kolu", the correct `KAPI KOLU` gets "kapı KOLU" (1067), which is NOTES.md's open question.
   With "istanbul" and "İzmir", `İstanbl` gets "Istanbul", losing the dot that was typed, and `İZMR`
   gets "İZMIR". Greek capitals drop their accents, but with "οδός", `ΟΔΟΣ` gets "ΟΔΌΣ" (591).
6. **Search operators and product codes are corrected like words,** unless they're protected.
   With `match_case`, `piece OR cake` gets "piece OF cake" (1382), `site:cakes` gets "site:cake" (940),
   and with "cake 100" in the content, `CAKR100` gets "CAKE 100" (943).
7. **Nothing limits a query's length below 100 MB.** At full size, 5 KB took about a second, so a
   service that doesn't set its own limit can be tied up by one pasted page.

## 2027-01-06, at 8bf4351
**No bug was found.** This review looked where the one above didn't.

### What was tried
All of it went through a caller that isn't committed.
- Real content in 16 languages, including Arabic, Hebrew, Thai, Vietnamese, Chinese and Japanese,
  with 4,000 to 78,000 texts each. Of 6,400 phrases taken from it, one was offered a rewrite. After
  one random slip, the original came back for 79% in Hindi, and over 90% in each other language.
  Decomposing the accents changed no answer. No such query or keystroke took over 6 ms.
- Changing one argument, on 1,000 damaged queries with `is_typing` on and off. A higher margin or a
  lower `max_rewrites` only cut the list short, the content's order made no difference, and no change
  in 61,000 rewrites put back what was typed.
- One Corrector called from 16 tasks at once, and its Counts changed after it was built.
- `apply` with changes that were reversed, repeated, out of range or inside a character.
- 77,000 spellings of vocabulary words, recased or normalized by Python, with stacked accents. All
  were left alone but 195, which had the Turkish ı or ancient Greek's iota subscript or adscript.
- Hyphens, addresses, control characters, the same content many times, and a word of 100,000 letters.

### For the owner to decide
README.md or NOTES.md allows each of these, but a user could be hurt. The worst is first. The content
is as in the review above, unless it's called prose, which is 1 MB of English.
1. **A correct word with a hyphen is offered nonsense.** With "tshirt" in the content, `t-shirt` gets
   "t-tshirt" (840), and with "email list", `e-mail list` gets "e-email list" (1050). The other way
   round, the content's punctuation is lost. With "t-shirt", `tshirt` gets "t shirt" (1585), and with
   "AT&T store", `att store` gets "AT T store" (1301).
2. **Multiplying all the counts makes more correct queries get rewritten, and can drop a word.** The
   demo weights its titles that way. With each text added 3,000 times, `chocolate no cake` gets
   "chocolate cake" (314), and so does `chocolate case` (607). At 30 times, both are left alone. Of
   1,000 correct phrases that were held out of the prose, 23 were offered a rewrite. With the same
   prose added 10 times it was 42, and with 100 times, 69.
3. **Text that's written without spaces has to be cut into words first, and README.md doesn't say
   so.** `add_text` takes a whole Japanese clause for one word. So with "チョコレートケーキのレシピ"
   and "ケース" (case), the correct `ケーキ` (cake) gets "ケース" (340), though the content has it.
4. **A protected Korean name is respelled if it has a particle,** which is written with no space or
   apostrophe. With "삼성" protected and "삼선의 제품" in the content, `삼성의 제품` (Samsung's
   products) gets "삼선의 제품" (800). In English, protecting "Acme" does protect "Acme's".
5. **A Hebrew abbreviation ends a quote, or opens one,** since it's typed with `"` inside the word.
   With "דוח שנתי", the last word of the first query below is respelled inside its quotes (840), and
   that of the second isn't corrected.
   - `"דו"ח שנתית"`
   - `דו"ח שנתית`
6. **A short word that's typed without two of its accents can't be found.** With "été" and "eye
   drops", `ete` gets only "eye" (341). With "déjà vu", `deja vu` gets nothing, and with "nước mắm",
   `nuoc mam` gets "nuoc mắm" (340).
7. **A huge `max_rewrites` isn't a safe way to ask for them all.** With the prose and a limit of 3
   million, `teh compilr cna provve taht evry functon is safe to run in a test` filled the list, in
   17 s and 8 GB.
8. **A long query costs memory too, and its time can grow with the square of its length.** This adds
   to gap 7 of the review above. With the prose, a query of 800 KB took 12 s and 1.3 GB. With one run
   of 16,000 "A"s added to the content, as in base64, a query of 4,000 "a"s took 0.3 s, and one of
   16,000 took 4.2 s.
