// The rules that each edge keeps, as the claims describe them. None of this is built, and it calls
// nothing that makes an edge, so that a slip there can't change a rule too.

part of graph

// Whether an edge that leaves this node reads the letters of the typed words that it names.
pub spec fn Edge.lies_at(self, from: Size, starts: [Size]) -> Bool {
  match @reading {
    :kept(i) => i + 1 < starts.size and from == starts[i] and @to == starts[i + 1] and from < @to
    :replaced(_, range) => range.first <= range.last
      and range.last + 1 < starts.size
      and from < @to
      and starts[range.first] <= from < starts[range.first + 1]
      and starts[range.last] < @to <= starts[range.last + 1]
  }
}

// Whether the edge's word is the one that it reads, and the typed words that it replaces are free
// to change and have only whitespace between them.
pub spec fn Edge.is_allowed(self, typed: TypedQuery, model: Model) -> Bool {
  match @reading {
    :kept(i) => i < typed.words.size and @word == model.find(typed.words[i].key)
    :replaced(id, range) => @word == id
      and id < model.entries.size
      and range.first <= range.last < typed.words.size
      and (every i in range.first..=range.last { not typed.is_fixed[i] })
      and every i in range.first + 1..=range.last { typed.words[i].follows_space }
  }
}

// Whether the edge's word has exactly the letters that it reads, if those are a piece that would be
// protected on its own. `is_allowed` covers a whole typed word.
pub spec fn Edge.spares_names(
  self,
  from: Size,
  layout: Layout,
  model: Model,
  options: Options,
) -> Bool {
  :replaced(id, range) = @reading else return true
  if layout.starts.get(range.first) == from and layout.starts.get(range.first + 1) == @to {
    return true
  }

  entry = model.entries.get(id) else return false
  if not from <= @to <= layout.letters.size { return false }
  piece = layout.letters[from..@to]
  if options.protected.has_piece(piece) { entry.key.chars.remaining() == piece }
}

// Whether the edge either leaves a word that's on its way as it is, or joins all of it to earlier
// letters with no edit.
pub spec fn Edge.spares_open_word(self, from: Size, layout: Layout, model: Model) -> Bool {
  :replaced(id, _) = @reading else return true
  start = layout.starts.get(layout.starts.size - 2) else return false
  if layout.ending is not :on_its_way(_) or @to <= start { return true }
  entry = model.entries.get(id) else return false
  from < start
    and @to == layout.letters.size
    and from < @to
    and entry.key.chars.remaining() == layout.letters[from..]
}

// Whether the edge costs what README.md says.
pub spec fn Edge.is_priced(self, from: Size, layout: Layout, model: Model, costs: Costs) -> Bool {
  opaque
  :replaced(id, range) = @reading else {
    return @cost == @letters_cost(@to - from, costs)
      and @begins == if @to == layout.letters.size { layout.ending.beginning() } else { none }
  }

  entry = model.entries.get(id) else return false
  if not from <= @to <= layout.letters.size { return false }
  spaces = (range.last - range.first) * costs.join
    + (if layout.starts.get(range.last + 1) == @to { 0 } else { costs.split })
  piece = layout.letters[from..@to]
  meant = entry.key.chars.remaining()
  may_complete = layout.ending is :mistyped and @to == layout.letters.size
  is_whole_word =
    layout.starts.get(range.first) == from and layout.starts.get(range.first + 1) == @to
  @begins is none
    and (@cost == spaces + prices.respelling(piece, meant, costs)
      or is_whole_word
        and @cost == costs.edit
        and only_accents_differ(Text.from_chars(piece), entry.key)
      or may_complete and any size in 0..=meant.size {
        @cost == spaces + prices.respelling(piece, meant[..size], costs)
      })
}

// What a kept word pays for its letters.
pub spec fn Edge.letters_cost(self, letter_count: Int, costs: Costs) -> Int {
  if @word is none and @begins is none { prices.unknown_word(letter_count, costs) } else { 0 }
}

pub spec fn Edge.is_sound(
  self,
  from: Size,
  layout: Layout,
  typed: TypedQuery,
  model: Model,
  options: Options,
) -> Bool {
  @is_allowed(typed, model) and @keeps_rules(from, layout, model, options)
}

// The rules that only depend on the letters.
pub spec fn Edge.keeps_rules(
  self,
  from: Size,
  layout: Layout,
  model: Model,
  options: Options,
) -> Bool {
  @lies_at(from, layout.starts)
    and @spares_names(from, layout, model, options)
    and @spares_open_word(from, layout, model)
    and @is_priced(from, layout, model, options.costs)
    and 0 <= @cost <= (@to - from) * most_per_letter
}

// Whether the edge puts a vocabulary word for letters from this place's run, and keeps the rules.
spec fn Edge.replaces(self, place: Place, layout: Layout, model: Model, options: Options) -> Bool {
  @reading is :replaced(id, range)
    and @word == id
    and id < model.entries.size
    and place.word == range.first <= range.last < place.run_end
    and @keeps_rules(place.node, layout, model, options)
}
