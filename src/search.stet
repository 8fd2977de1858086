// Finds the cheapest phrases in a query's graph.
//
// A backward pass works out exactly what it costs to finish from each edge. A best-first search can
// then go straight to the phrases in order of cost, with no beam that might drop the right one.

import ./graph { Edge, Graph }
import ./model { Model, WordId }
import ./words { Word }

pub data Phrase { edges: List<Edge>, cost: Int }

// An edge from which the end can be reached. `rest` is the least that the words after it can cost.
data Exit { edge: Edge, rest: Int }

// A path that ends with this edge, after the step `parent`. `cost` is what it has cost so far, and
// `total` is the least that it can cost once it's finished.
data Step { parent: Size?, edge: Edge, cost: Int, total: Int, serial: Size }

// Returns the `count` cheapest phrases that cost at most max_cost, cheapest first. Several paths
// may spell the same words, and then only the cheapest of them is a phrase.
pub fn best_phrases(
  graph: Graph,
  typed: [Word],
  model: Model,
  max_cost: Int,
  count: Int,
) -> List<Phrase> {
  claim every phrase in result { phrase.cost <= max_cost }
  claim every phrase in result {
    every edge in phrase.edges { edge.spares(graph.fixed) }
  }

  claim result.size <= max(count, 0)

  exits = exits_by_node(graph, model)
  var frontier = Frontier { max_cost }, taken = List<Step>(), phrases = List<Phrase>()

  // Paths that have spelled the same words have the same history, which is a number. `histories`
  // gives the one that follows from a history and a word, and 0 is the empty one.
  var histories = Map<(Size, Str), Size>(), history_of = List<Size>(), seen = Set<(Size, Size)>()

  frontier.extend(none, none, 0, exits[0], model)
  while phrases.size < count and frontier.steps.pop(goes_first) is some(step) {
    invariant every each in frontier.steps.items() { each.edge.spares(graph.fixed) }
    invariant every each in taken { each.edge.spares(graph.fixed) }

    before = if step.parent is some(parent) { history_of[parent] } else { 0 }
    history = histories.get_or_insert((before, key_of(step.edge, typed, model)), histories.size + 1)
    if not seen.add((step.edge.to, history)) { continue }

    taken.push(step)
    history_of.push(history)
    if step.edge.to == exits.size - 1 {
      phrases.push(Phrase { edges: path_to(taken, taken.size - 1), cost: step.total })
    } else {
      frontier.extend(taken.size - 1, step.edge.word, step.cost, exits[step.edge.to], model)
    }
  }

  phrases
}

pub fn path_cost(edges: [Edge], model: Model) -> Int {
  var cost = 0
  var previous: WordId? = none
  for edge in edges {
    cost += edge.cost + model.cost(previous, edge.word)
    previous = edge.word
  }

  cost
}

fn exits_by_node(graph: Graph, model: Model) -> List<List<Exit>> {
  claim every leaving in result {
    every exit in leaving { exit.edge.spares(graph.fixed) }
  }

  var exits = List.filled(graph.edges.size, List<Exit>())
  for node, edges in reverse graph.edges {
    exits[node] = edges.filter_map(edge => {
      is_last = edge.to == exits.size - 1
      Exit { edge, rest: if is_last { 0 } else { try cheapest(exits[edge.to], edge.word, model) } }
    })
  }

  exits
}

// Returns the least that it costs to finish by one of these exits, after the previous word.
fn cheapest(exits: [Exit], previous: WordId?, model: Model) -> Int? {
  exits.map(exit => model.cost(previous, exit.edge.word) + exit.edge.cost + exit.rest).min()
}

// The steps that the search may take next.
type Frontier { max_cost: Int, steps: Heap<Step> = Heap(), pushed: Size = 0 }
  claim every step in @steps.items() { step.total <= @max_cost }

fn Frontier.extend(
  edit self,
  parent: Size?,
  previous: WordId?,
  cost_so_far: Int,
  exits: [Exit],
  model: Model,
) {
  claim every step in @steps.items() {
    (old @steps.items()).has(step) or any exit in exits { step.edge == exit.edge }
  }

  for exit in exits {
    cost = cost_so_far + model.cost(previous, exit.edge.word) + exit.edge.cost
    total = cost + exit.rest
    if total > @max_cost { continue }
    @steps.push(Step { parent, edge: exit.edge, cost, total, serial: @pushed }, goes_first)
    @pushed += 1
  }
}

// Of steps that tie, the one that's furthest along goes first. Otherwise a query with many ties
// would have all of their combinations started before any was finished.
fn goes_first(a: Step, b: Step) -> Bool {
  (a.total, b.edge.to, a.serial) < (b.total, a.edge.to, b.serial)
}

fn key_of(edge: Edge, typed: [Word], model: Model) -> Str {
  match edge.reading {
    :kept(index) => typed[index].key
    :replaced(id, _) => model.entries[id].key
  }
}

fn path_to(steps: [Step], last: Size) -> List<Edge> {
  claim every edge in result {
    any step in steps { edge == step.edge }
  }

  var edges: List<Edge> = [steps[last].edge], at = last
  while steps[at].parent is some(parent) {
    edges.push(steps[parent].edge)
    at = parent
  }

  edges.reverse()
  edges
}
