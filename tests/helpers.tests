// Short ways to build a Corrector, ask it something and read its answer.

import wholequery { Corrector, Counts, Options, Protected }

pub const while_typing = Options { is_typing: true }
pub const matching_case = Options { match_case: true }

pub fn protecting(name: Str, options: Options = Options {}) -> Options {
  Options { ..options, protected: Protected([name]) }
}

pub fn corrector_of(content: [Text], times: Int) -> Corrector {
  var counts = Counts()
  for text in content {
    for _ in 0..times { counts.add_text(text) }
  }

  Corrector(counts)
}

// Returns the text and the gain of each rewrite.
pub fn offers(
  corrector: Corrector,
  query: Str,
  options: Options = Options {},
) -> List<(Text, Int)> {
  corrector.correct(query, options).rewrites().map(each => (each.text, each.gain))
}

pub fn texts(corrector: Corrector, query: Str, options: Options = Options {}) -> List<Text> {
  offers(corrector, query, options).map(offer => offer.0)
}

pub fn best(corrector: Corrector, query: Str, options: Options = Options {}) -> Text? {
  (try corrector.correct(query, options).rewrites().first()).text
}
