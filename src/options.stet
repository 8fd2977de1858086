// What a caller can choose for each query. Margins and costs are in points, and 100 points mean
// twice as likely.

import ./protected { Protected }

pub type Margin = Int where it >= 0
pub type RewriteCount = Int where it >= 1

// No change is free, so a word is never replaced by itself.
pub type Cost = u32 where it >= 1

pub data Options {
  margin: Margin = 200,  // How much a rewrite has to gain over the query to be offered.
  max_rewrites: RewriteCount = 5,
  protected: Protected = Protected([]),
  costs: Costs = Costs {},
  is_typing: Bool = false,  // Whether the user is still typing, so the last word may be unfinished.
  match_case: Bool = false,  // Whether new words take the case of the text that they replace.
}

pub data Costs {
  edit: Cost = 900,           // Adding, dropping or replacing a letter, or swapping two neighbors.
  vowels: Cost = 400,         // All of a word's edits, if they only put one vowel for another.
  split: Cost = 400,          // Adding a space.
  join: Cost = 500,           // Removing a space.
  unknown_letter: u32 = 250,  // Each letter of a word that's kept, and isn't in the vocabulary.
}
