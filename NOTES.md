# Notes

## Open questions about the spec
- **How far does context reach?** The service supplies only adjacent pairs, so in "peace of cake"
  the choice between "peace" and "piece" rests on "of" alone. "cake" has no say. If the content
  often has "peace of" too, the rewrite that keeps "peace" ranks first. Telling "peace of mind" from
  "piece of cake" would take counts of triples.
- **What is the margin measured in?** We chose points, where 100 points mean twice as likely. A
  rewrite that gains exactly the margin is offered, but a tie with the original never is, even with
  a margin of 0.
- **What is a quote?** We chose double quotes (straight or curly), guillemets and corner brackets.
  Single quotes can't be told from apostrophes, so they protect nothing. A quote that's never closed
  protects the rest of the query, even if it was meant as an inch mark.

## Rules that must always hold
1. I'm only offered a rewrite that beats what I typed by the service's margin.
2. A word that I put in quotes, or that the service protects, is never changed, split or joined.
3. Every word that a rewrite brings in is one that the service supplied.
4. Applying a rewrite's changes to my query gives exactly the text that was suggested.
5. The best rewrite comes first, none is listed twice, and no better one is left out.

## Other rules that a user would notice
