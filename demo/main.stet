// A recipe site's did-you-mean. It corrects each argument as a query, or else a few of its own.

import wholequery { Corrector, Counts, Options, Protected, Rewrite }

// The titles of the site's pages, each with how often it's used.
const titles: List<(Text, Int)> = [
  ("a piece of cake", 90),
  ("chocolate cake recipe", 400),
  ("world peace cookies", 60),
  ("New York cheesecake", 150),
  ("bread flour substitute", 120),
  ("four cheese pizza", 200),
  ("pizza dough from scratch", 180),
  ("how to form a loaf", 40),
]

const sample_queries: List<Text> = [
  "peace ofcake",
  "newyork cheese cake",
  "bread four substitue",
  "pizzadoguh form scratch",
  `"chocolte" cake recpie`,
  "Cakr recpie",
  "world peace cookies",
]

fn main() {
  var counts = Counts()
  for (title, uses) in titles {
    for _ in 0..uses { counts.add_text(title) }
  }

  corrector = Corrector(counts)
  options = Options { max_rewrites: 2, protected: Protected(["Cakr"]) }
  arguments = Env.args().map(argument => argument.text())
  for query in if arguments.is_empty() { sample_queries } else { arguments } {
    Console.print(query)
    match corrector.correct(query, options) {
      :leave_alone => Console.print("  leave it alone")
      :did_you_mean(rewrites) => for rewrite in rewrites {
        Console.print("  {highlighted(query, rewrite)} (gains {rewrite.gain})")
      }
    }
  }
}

// Returns the rewrite's text, with brackets around what changed.
fn highlighted(query: Str, rewrite: Rewrite) -> Text {
  var text = "", copied = 0
  for change in rewrite.changes {
    text.add("{query[copied..change.start]}[{change.replacement()}]")
    copied = change.end
  }

  text + query[copied..]
}
