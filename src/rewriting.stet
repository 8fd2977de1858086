// Turns a path through a query's graph into the rewrite that a caller gets.

part of wholequery

fn rewrite_of(
  path: [Edge],
  gain: Int,
  query: Str,
  typed: TypedQuery,
  model: Model,
  options: Options,
) -> Rewrite {
  proved require typed.words == words.scan(query) and fixes_words(typed, query, model, options)
  proved require is_reading(path, typed, model, options.costs)
  claim result.gain == gain and result.keys(typed) == keys_of(path, typed.words, model)
  claim result.spares_quoted_and_protected(query, options)
  claim result.spares_links(query, typed, model)
  claim result.has_only_supplied_words(model, options)
  claim result.changes_only_whole_words(query, typed)
  claim result.has_changes_that_fit(query)
  claim result.is_query_with_changes(query)
  claim never panics
  claim terminates

  var made = changes.of_path(path, typed, model)
  spec spelled = made
  if options.match_case { made = changes.in_typed_case(made, query) }
  proof changes.case_leaves_keys(typed.words, made, spelled)
  proof free_words_are_safe_to_change(made, query, typed, model, options)

  text = apply(query, made) catch _ { panic("a path's changes are in order") }
  Rewrite { text, changes: made, gain }
}
