# wholequery
A Stet package that offers a did-you-mean for a whole search query. SPEC.md says what it's for, and
NOTES.md lists the rules that it keeps.
