// Finds the cheapest phrases in a query's graph.
//
// A backward pass works out exactly what it costs to finish from each edge. A best-first search can
// then go straight to the phrases in order of cost, with no beam that might drop the right one.

part shortcut, proofs/search

import ./graph {
  Edge, Graph, cost_of, is_searchable, keeps_only, keys_of, leads_on, node_after, words_match_keys,
}
import ./layout { most_bytes, most_per_letter }
import ./model { Model, WordId, most_points }
import ./visits { Visit, Visits }
import ./words { Word }
import ./work

pub data Phrase { edges: List<Edge>, cost: Int }

// An edge from which the end can be reached. `rest` is the least that the words after it can cost.
data Exit { edge: Edge, rest: Int }

// A path that ends with this edge, after the step `parent`. `cost` is what it has cost so far, and
// `total` is the least that it can cost once it's finished.
data Step {
  parent: Size?,
  edge: Edge,
  cost: Int,
  total: Int,
  serial: u64,
  path: ProofOnly<List<Edge>>,
}

// Returns the `count` cheapest phrases that cost at most max_cost, cheapest first. Several paths
// may spell the same words, and then only the cheapest of them is a phrase.
pub fn best_phrases(
  graph: Graph,
  typed: [Word],
  model: Model,
  max_cost: Int,
  count: Int,
) -> List<Phrase> {
  proved require is_searchable(graph, model) and keeps_only(graph, typed.size)
  proved require words_match_keys(graph, typed, model)
  claim every phrase in result {
    graph.has_path(phrase.edges) and phrase.cost == cost_of(phrase.edges, model)
  }

  claim every phrase in result { 0 <= phrase.cost <= max_cost }
  claim are_cheapest_first(result) and are_distinct(result, typed, model)
  claim every path: List<Edge> {
    if graph.has_path(path) and cost_of(path, model) <= max_cost {
      does_justice(result, count, path, typed, model)
    }
  }

  claim never panics
  claim terminates
  claim result.size <= max(count, 0)

  exits = exits_by_node(graph, model)
  var frontier = Frontier { max_cost }, taken = List<Step>(), phrases = List<Phrase>()
  var visits = Visits()
  spec setting = Setting { graph, exits, typed, model, max_cost }

  frontier.extend(none, none, 0, exits[0], model, proof_only([]), proof_only(exits.size))
  proof starts_well(setting, frontier.steps.items())
  while phrases.size < count {
    // Each step's costs are its path's, and none that waits is better than one that was taken.
    invariant setting.is_sound(taken, frontier.steps.items())

    // No way on from a step that was taken has been lost.
    invariant setting.is_complete(taken, frontier.steps.items())

    // `phrases` has the steps that reached the end, and `visits` has all that were taken.
    invariant setting.lists(phrases, taken) and setting.remembers(visits.all, taken)
    decreases work_left(frontier.steps.items(), exits.size)

    spec earlier = taken
    spec waiting = frontier.steps.items()
    spec visited = visits.all
    step = frontier.pop(proof_only(exits.size)) else break
    spec rest = frontier.steps.items()
    proof may_take(setting, taken, waiting, step, rest)
    proof is_remembered(setting, visited, taken, step)
    if not visits.add(step.edge.to, step.parent, key_of(step.edge, typed, model)) {
      proof skips_well(setting, taken, waiting, step, rest)
      continue
    }

    proof lists_well(setting, phrases, taken, step)
    taken.push(step)
    if step.edge.to == exits.size - 1 {
      phrases.push(Phrase { edges: path_to(taken, taken.size - 1), cost: step.total })
    } else {
      proof may_extend(setting, step.path)
      proof work.outweighs(exits.size - step.edge.to, exits[step.edge.to].size)
      frontier.extend(
        taken.size - 1,
        step.edge.word,
        step.cost,
        exits[step.edge.to],
        model,
        step.path,
        proof_only(exits.size),
      )
    }

    proof takes_well(setting, earlier, waiting, step, rest, frontier.steps.items())
  }

  proof ends_well(setting, phrases, count, taken, frontier.steps.items())
  phrases
}

pub fn path_cost(edges: [Edge], model: Model) -> Int {
  proved require every i, edge in edges {
    leads_on(edge, if i == 0 { 0 } else { edges[i - 1].to }, model)
  }

  claim result == cost_of(edges, model) and result >= 0
  claim never panics

  var cost = 0
  var previous: WordId? = none
  for i, edge in edges {
    invariant cost == cost_of(edges[..i], model)
      and previous == edges[..i].last()?.word
      and model.knows(previous)
    invariant 0 <= cost <= node_after(edges[..i]) * most_per_node

    cost += edge.total_cost(previous, model)
    previous = edge.word
  }

  cost
}

fn exits_by_node(graph: Graph, model: Model) -> List<List<Exit>> {
  proved require is_searchable(graph, model)
  claim result.size == graph.edges.size
    and every node in 0..result.size { are_exits(result, node, graph, model) }
  claim never panics

  var exits = List.filled(graph.edges.size, List<Exit>()), shortcuts = Map<Size, Shortcut>()
  for node, edges in reverse graph.edges {
    invariant exits.size == graph.edges.size
    invariant every done in node..exits.size { are_exits(exits, done, graph, model) }
    invariant every done, shortcut in shortcuts {
      node <= done < exits.size and shortcut.is_for(exits[done], model)
    }

    leaving = edges.filter_map(edge => {
      if edge.to == exits.size - 1 { return Exit { edge, rest: 0 } }
      Exit { edge, rest: try cheapest(exits[edge.to], shortcuts.get(edge.to), edge.word, model) }
    })

    prove every exit in leaving { graph.has_edge(node, exit.edge) and node < exit.edge.to }
    prove every exit in leaving { is_rest(exit.rest, exit.edge, exits, model) }
    prove every edge in edges {
      if edge.to == exits.size - 1 or not exits[edge.to].is_empty() {
        any exit in leaving { exit.edge == edge }
      }
    }

    if shortcut_for(leaving, model) is some(shortcut) { shortcuts[node] = shortcut }
    exits[node] = leaving
    prove are_exits(exits, node, graph, model)
  }

  exits
}

// Returns the least that it costs to finish by one of these exits, after the previous word.
fn cheapest(exits: [Exit], shortcut: read Shortcut?, previous: WordId?, model: Model) -> Int? {
  proved require model.knows(previous) and every exit in exits { exit.is_small(model) }
  proved require if shortcut is some(known) { known.is_for(exits, model) }
  claim (result is none) == exits.is_empty()
  claim if result is some(least) { is_cheapest(least, exits, previous, model) }
  claim never panics

  if shortcut is some(known)
      and previous is some(id)
      and model.entries[id].followers.size < exits.size {
    return known.cheapest(exits, id, model)
  }

  exits.map(exit => exit.total_cost(previous, model)).min()
}

fn Exit.total_cost(self, previous: WordId?, model: Model) -> Int {
  proved require model.knows(previous) and @is_small(model)
  claim result == @cost_after(previous, model)
  claim never panics

  @edge.total_cost(previous, model) + @rest
}

// The steps that the search may take next.
type Frontier { max_cost: Int, steps: Heap<Step> = Heap(), pushed: u64 = 0 }
  claim is_heap(@steps.items(), goes_first)

fn Frontier.pop(edit self, node_count: ProofOnly<Size>) -> Step? {
  claim @max_cost == old @max_cost
  claim result is not none or (old @steps.items()).is_empty() and @steps.items().is_empty()
  claim if result is some(step) {
    is_popped(old @steps.items(), step, @steps.items())
      and work_left(@steps.items(), node_count) + work.below(node_count - step.edge.to)
        == work_left(old @steps.items(), node_count)
  }

  claim never panics

  @steps.pop(goes_first)
}

fn Frontier.extend(
  edit self,
  parent: Size?,
  previous: WordId?,
  cost_so_far: Int,
  exits: [Exit],
  model: Model,
  path: ProofOnly<List<Edge>>,
  node_count: ProofOnly<Size>,
) {
  proved require every exit in exits { exit.edge.to > node_after(path) }
  proved require model.knows(previous) and every exit in exits { exit.is_small(model) }
  proved require 0 <= cost_so_far <= most_bytes * most_per_node
  claim @max_cost == old @max_cost
  proved require previous == path.last()?.word and cost_so_far == cost_of(path, model)
  claim is_extension(old @steps.items(), @steps.items(), parent, path, exits, @max_cost, model)
  claim work_left(@steps.items(), node_count)
    <= work_left(old @steps.items(), node_count)
      + exits.size * work.below(node_count - node_after(path) - 1)
  claim never panics

  for i, exit in exits {
    invariant work_left(@steps.items(), node_count)
      <= work_left(old @steps.items(), node_count)
        + i * work.below(node_count - node_after(path) - 1)

    proof work.grows(node_count - exit.edge.to, node_count - node_after(path) - 1)
    cost = cost_so_far + exit.edge.total_cost(previous, model)
    total = cost + exit.rest
    if total > @max_cost { continue }
    @steps.push(
      Step {
        parent,
        edge: exit.edge,
        cost,
        total,
        serial: @pushed,
        path: proof_only(path + [exit.edge]),
      },
      goes_first,
    )
    @pushed = @pushed +% 1  // It only breaks ties.
  }
}

// Of steps that tie, the one that's furthest along goes first. Otherwise a query with many ties
// would have all of their combinations started before any was finished.
fn goes_first(a: Step, b: Step) -> Bool {
  (a.total, b.edge.to, a.serial) < (b.total, a.edge.to, b.serial)
}

fn key_of(edge: Edge, typed: [Word], model: Model) -> Str {
  match edge.reading {
    :kept(index) => typed[index].key
    :replaced(id, _) => model.entries[id].key
  }
}

fn path_to(steps: [Step], last: Size) -> List<Edge> {
  proved require last < steps.size
  proved require are_linked(steps)
  claim result == steps[last].path
  claim never panics
  claim terminates

  var edges: List<Edge> = [steps[last].edge], at = last
  while steps[at].parent is some(parent) {
    invariant steps[at].path[..steps[at].path.size - 1] + edges.reversed() == steps[last].path
    decreases at

    edges.push(steps[parent].edge)
    at = parent
  }

  edges.reverse()
  edges
}

// What the claims say of a search.

// The most that a path can cost for each letter that it reads.
const most_per_node = most_per_letter + 2 * most_points

pub spec fn are_cheapest_first(phrases: [Phrase]) -> Bool {
  every j in 0..phrases.size {
    every i in 0..j { phrases[i].cost <= phrases[j].cost }
  }
}

pub spec fn are_distinct(phrases: [Phrase], typed: [Word], model: Model) -> Bool {
  every j in 0..phrases.size {
    every i in 0..j {
      keys_of(phrases[i].edges, typed, model) != keys_of(phrases[j].edges, typed, model)
    }
  }
}

// Whether the path's words are listed at its cost or less, or else the list is full of phrases that
// are at least as good.
pub spec fn does_justice(
  phrases: [Phrase],
  count: Int,
  path: [Edge],
  typed: [Word],
  model: Model,
) -> Bool {
  cost = cost_of(path, model)
  (any phrase in phrases {
    keys_of(phrase.edges, typed, model) == keys_of(path, typed, model) and phrase.cost <= cost
  }) or phrases.size >= count and every phrase in phrases { phrase.cost <= cost }
}
