// Why the search finds the cheapest phrases. Each way on from a step that was taken is still
// waiting, or was taken, or lost to a step with the same words that was no worse. And no step that
// waits is better than one that was taken.

part of search

// Whether a node's exits are its edges that can reach the end, each with the right `rest`.
spec fn are_exits(exits: [List<Exit>], node: Size, graph: Graph, model: Model) -> Bool {
  node < exits.size == graph.edges.size
    and (every exit in exits[node] {
      graph.has_edge(node, exit.edge)
        and node < exit.edge.to
        and is_rest(exit.rest, exit.edge, exits, model)
    })
    and every edge in graph.edges[node] {
      node < edge.to < exits.size
        and if edge.to == exits.size - 1 or not exits[edge.to].is_empty() {
          any exit in exits[node] { exit.edge == edge }
        }
    }
}

spec fn is_rest(rest: Int, edge: Edge, exits: [List<Exit>], model: Model) -> Bool {
  edge.to < exits.size
    and 0 <= rest <= (exits.size - 1 - edge.to) * most_per_node
    and (edge.to == exits.size - 1 or is_cheapest(rest, exits[edge.to], edge.word, model))
}

spec fn is_cheapest(least: Int, exits: [Exit], previous: WordId?, model: Model) -> Bool {
  (every exit in exits { least <= exit.cost_after(previous, model) })
    and any exit in exits { least == exit.cost_after(previous, model) }
}

spec fn Exit.cost_after(self, previous: WordId?, model: Model) -> Int {
  @edge.cost_after(previous, model) + @rest
}

spec fn Exit.is_small(self, model: Model) -> Bool {
  model.knows(@edge.word)
    and model.knows_beginning(@edge.begins)
    and 0 <= @edge.cost <= most_bytes * most_per_node
    and 0 <= @rest <= most_bytes * most_per_node
}

// Whether the step's path is in the graph, and its costs are that path's.
spec fn Step.is_on(self, graph: Graph, exits: [List<Exit>], model: Model) -> Bool {
  @path.last() == @edge
    and graph.has_walk(@path)
    and @cost == cost_of(@path, model)
    and 0 <= @cost <= @edge.to * most_per_node
    and is_rest(@total - @cost, @edge, exits, model)
}

// Whether the step's path is its parent's, and then its edge.
spec fn Step.follows(self, taken: [Step]) -> Bool {
  parent = @parent else return @path == [@edge]
  parent < taken.size and @path == taken[parent].path + [@edge]
}

spec fn work_left(steps: [Step], node_count: Size) -> Int {
  claim result >= 0

  steps.sum(step => work.below(node_count - step.edge.to))
}

// Whether the step gets to the same node as the path does, by the same words.
spec fn Step.reaches(self, path: [Edge], typed: [Word], model: Model) -> Bool {
  @edge.to == node_after(path) and keys_of(@path, typed, model) == keys_of(path, typed, model)
}

// What stays the same throughout a search.
spec data Setting {
  graph: Graph,
  exits: List<List<Exit>>,
  typed: List<Word>,
  model: Model,
  max_cost: Int,
}

spec fn Setting.is_ready(self) -> Bool {
  is_searchable(@graph, @model)
    and keeps_only(@graph, @typed.size)
    and words_match_keys(@graph, @typed, @model)
    and @exits.size == @graph.edges.size
    and every node in 0..@exits.size { are_exits(@exits, node, @graph, @model) }
}

spec fn Setting.keys(self, path: [Edge]) -> [Text] { keys_of(path, @typed, @model) }

spec fn Setting.admits(self, step: Step) -> Bool {
  opaque
  step.is_on(@graph, @exits, @model) and step.total <= @max_cost
}

spec fn are_linked(taken: [Step]) -> Bool {
  every i, step in taken { step.follows(taken) and (step.parent else -1) < i }
}

spec fn Setting.is_sound(self, taken: [Step], waiting: [Step]) -> Bool {
  opaque
  are_linked(taken) and (every step in taken { @admits(step) }) and every step in waiting {
    @admits(step) and step.follows(taken) and every done in taken { done.total <= step.total }
  }
}

spec fn Setting.is_complete(self, taken: [Step], waiting: [Step]) -> Bool {
  opaque
  @is_extended([], taken, waiting)
    and every step in taken { @is_extended(step.path, taken, waiting) }
}

spec fn Setting.is_extended(self, path: [Edge], taken: [Step], waiting: [Step]) -> Bool {
  opaque
  node_after(path) < @exits.size and every exit in @exits[node_after(path)] {
    @is_covered(path + [exit.edge], exit.total_after(path, @model), taken, waiting)
  }
}

spec fn Exit.total_after(self, path: [Edge], model: Model) -> Int {
  cost_of(path, model) + @cost_after(path.last()?.word, model)
}

// Whether the path costs too much, or is waiting, or one as good with the same words was taken.
spec fn Setting.is_covered(self, path: [Edge], total: Int, taken: [Step], waiting: [Step]) -> Bool {
  total > @max_cost
    or (any step in waiting { step.path == path and step.total == total })
    or any step in taken { step.reaches(path, @typed, @model) and step.total <= total }
}

// Whether the phrases are the steps that reached the end.
spec fn Setting.lists(self, phrases: [Phrase], taken: [Step]) -> Bool {
  opaque
  are_cheapest_first(phrases)
    and are_distinct(phrases, @typed, @model)
    and (every phrase in phrases {
      any step in taken { step.edge.to == @exits.size - 1 and step.is_phrase(phrase) }
    })
    and every step in taken {
      if step.edge.to == @exits.size - 1 {
        any phrase in phrases { step.is_phrase(phrase) }
      }
    }
}

spec fn Step.is_phrase(self, phrase: Phrase) -> Bool {
  phrase.edges == @path and phrase.cost == @total
}

spec fn Setting.remembers(self, visited: [Visit], taken: [Step]) -> Bool {
  opaque
  visited.size == taken.size and every i, step in taken { visited[i] == @visit_of(step) }
}

spec fn Setting.visit_of(self, step: Step) -> Visit {
  Visit { node: step.edge.to, keys: @keys(step.path) }
}

spec fn holds(steps: [Step], step: Step) -> Bool {
  any each in steps { identical(each, step) }
}

spec fn is_popped(before: [Step], step: Step, after: [Step]) -> Bool {
  opaque
  holds(before, step)
    and (every each in after { holds(before, each) and step.total <= each.total })
    and every each in before { identical(each, step) or holds(after, each) }
}

// Whether `after` is `before`, and a step for each exit from the path that could be cheap enough.
spec fn is_extension(
  before: [Step],
  after: [Step],
  parent: Size?,
  path: [Edge],
  exits: [Exit],
  max_cost: Int,
  model: Model,
) -> Bool {
  opaque
  (every step in before { holds(after, step) })
    and (every step in after {
      holds(before, step)
        or step.total <= max_cost
          and step.parent == parent
          and any exit in exits { step.leaves(path, exit, model) }
    })
    and every exit in exits {
      exit.total_after(path, model) > max_cost
        or any step in after { step.leaves(path, exit, model) }
    }
}

spec fn Step.leaves(self, path: [Edge], exit: Exit, model: Model) -> Bool {
  @edge == exit.edge
    and @path == path + [exit.edge]
    and @total == exit.total_after(path, model)
    and @cost == @total - exit.rest
}

proof fn may_extend(setting: Setting, path: [Edge]) {
  require setting.is_ready(), node_after(path) < setting.exits.size
  claim every exit in setting.exits[node_after(path)] {
    exit.edge.to > node_after(path) and exit.is_small(setting.model)
  }
}

proof fn leaves_well(setting: Setting, path: [Edge], step: Step) {
  require setting.is_ready(), setting.graph.has_walk(path), node_after(path) < setting.exits.size
  require 0 <= cost_of(path, setting.model) <= node_after(path) * most_per_node
  claim if step.total <= setting.max_cost
      and any exit in setting.exits[node_after(path)] { step.leaves(path, exit, setting.model) } {
    setting.admits(step)
  }
}

proof fn starts_well(setting: Setting, waiting: [Step]) {
  require setting.is_ready(),
    is_extension([], waiting, none, [], setting.exits[0], setting.max_cost, setting.model)
  claim setting.is_sound([], waiting) and setting.is_complete([], waiting)
  claim setting.lists([], []) and setting.remembers([], [])
}

proof fn may_take(setting: Setting, taken: [Step], waiting: [Step], step: Step, rest: [Step]) {
  require setting.is_ready(), setting.is_sound(taken, waiting), is_popped(waiting, step, rest)
  claim setting.admits(step) and step.follows(taken) and (step.parent else -1) < taken.size
  claim are_linked(taken + [step]) and every done in taken { done.total <= step.total }
  claim step.edge.to < setting.exits.size <= most_bytes + 1 and setting.model.knows(step.edge.word)
  claim step.path.last() == step.edge
    and step.cost == cost_of(step.path, setting.model)
    and 0 <= step.cost <= most_bytes * most_per_node
  claim match step.edge.reading {
    :kept(i) => i < setting.typed.size
    :replaced(id, _) => setting.model.knows(id)
  }
}

proof fn is_remembered(setting: Setting, visited: [Visit], taken: [Step], step: Step) {
  require setting.remembers(visited, taken), step.follows(taken), step.path.last() == step.edge
  claim visited.size == taken.size
  claim setting.keys(step.path)
    == (visited.get(step.parent else -1)?.keys else [])
      + [step.edge.key(setting.typed, setting.model)]
  claim visited.has(setting.visit_of(step))
    == any done in taken { done.reaches(step.path, setting.typed, setting.model) }
  claim setting.remembers(visited + [setting.visit_of(step)], taken + [step])
}

// A path stays covered as long as each step that stops waiting is matched by one that was taken.
proof fn stays_extended(
  setting: Setting,
  path: [Edge],
  taken: [Step],
  waiting: [Step],
  now_taken: [Step],
  now_waiting: [Step],
) {
  require setting.is_extended(path, taken, waiting), every step in taken { holds(now_taken, step) }
  require every step in waiting {
    holds(now_waiting, step) or any done in now_taken {
      done.reaches(step.path, setting.typed, setting.model) and done.total <= step.total
    }
  }

  claim setting.is_extended(path, now_taken, now_waiting)
}

proof fn skips_well(setting: Setting, taken: [Step], waiting: [Step], step: Step, rest: [Step]) {
  require setting.is_sound(taken, waiting),
    setting.is_complete(taken, waiting),
    is_popped(waiting, step, rest)
  require any done in taken { done.reaches(step.path, setting.typed, setting.model) }
  claim setting.is_sound(taken, rest) and setting.is_complete(taken, rest)

  stays_extended(setting, [], taken, waiting, taken, rest)
  prove every done in taken { setting.is_extended(done.path, taken, rest) }
}

proof fn takes_well(
  setting: Setting,
  taken: [Step],
  waiting: [Step],
  step: Step,
  rest: [Step],
  after: [Step],
) {
  require setting.is_ready(), setting.is_sound(taken, waiting), setting.is_complete(taken, waiting)
  require is_popped(waiting, step, rest),
    step.edge.to < setting.exits.size,
    taken.size <= Size.max_items()
  require if step.edge.to == setting.exits.size - 1 {
    identical(after, rest)
  } else {
    is_extension(
      rest,
      after,
      taken.size,
      step.path,
      setting.exits[step.edge.to],
      setting.max_cost,
      setting.model,
    )
  }

  claim setting.is_sound(taken + [step], after) and setting.is_complete(taken + [step], after)

  may_take(setting, taken, waiting, step, rest)
  prove is_extension(
    rest,
    after,
    taken.size,
    step.path,
    setting.exits[step.edge.to],
    setting.max_cost,
    setting.model,
  )
  prove every each in after { setting.admits(each) } by { leaves_well(setting, step.path, each) }
  prove every each in after { step.total <= each.total }
  stays_extended(setting, [], taken, waiting, taken + [step], after)
  prove every done in taken { setting.is_extended(done.path, taken + [step], after) } by {
    stays_extended(setting, done.path, taken, waiting, taken + [step], after)
  }
}

proof fn lists_well(setting: Setting, phrases: [Phrase], taken: [Step], step: Step) {
  require setting.lists(phrases, taken), step.path.last() == step.edge
  require every done in taken {
    done.total <= step.total and not done.reaches(step.path, setting.typed, setting.model)
  }

  claim step.edge.to == setting.exits.size - 1 or setting.lists(phrases, taken + [step])
  claim every phrase: Phrase {
    if step.edge.to == setting.exits.size - 1 and step.is_phrase(phrase) {
      setting.lists(phrases + [phrase], taken + [step])
    }
  }
}

proof fn ends_well(
  setting: Setting,
  phrases: [Phrase],
  count: Int,
  taken: [Step],
  waiting: [Step],
) {
  require setting.is_ready(), setting.is_sound(taken, waiting), setting.is_complete(taken, waiting)
  require setting.lists(phrases, taken), waiting.is_empty() or phrases.size >= count
  claim are_cheapest_first(phrases) and are_distinct(phrases, setting.typed, setting.model)
  claim every phrase in phrases {
    setting.graph.has_path(phrase.edges)
      and phrase.cost == cost_of(phrase.edges, setting.model)
      and 0 <= phrase.cost <= setting.max_cost
  }

  claim every path: List<Edge> {
    if setting.graph.has_path(path) and cost_of(path, setting.model) <= setting.max_cost {
      does_justice(phrases, count, path, setting.typed, setting.model)
    }
  } by {
    is_done_justice(setting, path, phrases, count, taken, waiting)
  }
}

proof fn is_done_justice(
  setting: Setting,
  path: [Edge],
  phrases: [Phrase],
  count: Int,
  taken: [Step],
  waiting: [Step],
) {
  require setting.is_ready(), setting.is_sound(taken, waiting), setting.is_complete(taken, waiting)
  require setting.lists(phrases, taken), waiting.is_empty() or phrases.size >= count
  require setting.graph.has_path(path), cost_of(path, setting.model) <= setting.max_cost
  claim does_justice(phrases, count, path, setting.typed, setting.model)

  is_not_missed(setting, path, path.size, taken, waiting)
}

// A step as good as the path's first k edges was taken, unless one as good as the whole still
// waits.
proof fn is_not_missed(setting: Setting, path: [Edge], k: Int, taken: [Step], waiting: [Step]) {
  require setting.is_ready(),
    setting.is_complete(taken, waiting),
    every step in taken { setting.admits(step) }
  require setting.graph.has_path(path),
    0 < k <= path.size,
    cost_of(path, setting.model) <= setting.max_cost
  claim (any step in waiting { step.total <= cost_of(path, setting.model) })
    or any step in taken { setting.matches(step, path[..k]) }
  decreases k

  rest_is_least(path, k - 1, setting.graph, setting.exits, setting.model)
  if k > 1 { is_not_missed(setting, path, k - 1, taken, waiting) }
  if setting.exits[node_after(path[..k - 1])].first_where(
    exit => exit.edge == path[k - 1]
      and cost_of(path[..k], setting.model) + exit.rest <= cost_of(path, setting.model)
  ) is some(exit) {
    if k == 1 {
      follows_on(setting, [], path[..k], exit, taken, waiting)
    } else if taken.first_where(step => setting.matches(step, path[..k - 1])) is some(step) {
      prove setting.admits(step)
      same_last_word(step.path, path[..k - 1], setting.graph, setting.typed, setting.model)
      follows_on(setting, step.path, path[..k], exit, taken, waiting)
    }
  }
}

spec fn Setting.matches(self, step: Step, walk: [Edge]) -> Bool {
  step.reaches(walk, @typed, @model) and step.cost <= cost_of(walk, @model)
}

// If a path as good as all but the walk's last edge has been extended, then the walk is covered.
proof fn follows_on(
  setting: Setting,
  before: [Edge],
  walk: [Edge],
  exit: Exit,
  taken: [Step],
  waiting: [Step],
) {
  require setting.is_ready(), setting.graph.has_walk(walk), walk.last() == exit.edge
  require every step in taken { setting.admits(step) }
  require node_after(before) < setting.exits.size, setting.is_extended(before, taken, waiting)
  require setting.exits[node_after(before)].has(exit)
  require setting.keys(before) == setting.keys(walk[..walk.size - 1])
  require before.last()?.word == walk[..walk.size - 1].last()?.word
  require cost_of(before, setting.model) <= cost_of(walk[..walk.size - 1], setting.model)
  require cost_of(walk, setting.model) + exit.rest <= setting.max_cost
  claim (any step in waiting { step.total <= cost_of(walk, setting.model) + exit.rest })
    or any step in taken { setting.matches(step, walk) }

  prove setting.keys(before + [exit.edge]) == setting.keys(walk)
  prove every step in taken {
    if step.reaches(walk, setting.typed, setting.model) { step.total - step.cost == exit.rest }
  } by {
    same_last_word(step.path, walk, setting.graph, setting.typed, setting.model)
  }
}

// Each edge of a path is an exit, and `rest` never overstates what the path has left to pay.
proof fn rest_is_least(path: [Edge], k: Int, graph: Graph, exits: [List<Exit>], model: Model) {
  require graph.has_path(path), 0 <= k < path.size, exits.size == graph.edges.size
  require every node in 0..exits.size { are_exits(exits, node, graph, model) }
  claim any exit in exits[node_after(path[..k])] {
    exit.edge == path[k] and cost_of(path[..k + 1], model) + exit.rest <= cost_of(path, model)
  }

  decreases path.size - k

  if k + 1 < path.size { rest_is_least(path, k + 1, graph, exits, model) }
}

proof fn same_last_word(a: [Edge], b: [Edge], graph: Graph, typed: [Word], model: Model) {
  require graph.has_walk(a), graph.has_walk(b), words_match_keys(graph, typed, model)
  require keys_of(a, typed, model) == keys_of(b, typed, model)
  claim a.last()?.word == b.last()?.word
}
