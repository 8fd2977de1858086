// Finds the words that some letters begin with, allowing for typos. An edit adds, drops or replaces
// a letter, or swaps two neighbors, and no letter is edited twice.

import ./prices
import ./work

pub type Edits = Int where 0 <= it <= most_edits

// The word at this position in the trie's list is `edits` away from the first `size` letters.
pub data Match { word: Size, size: Size, edits: Edits }

// The words at first..end in the trie's list begin with the same `size` letters, and those are
// `edits` away from all the letters that were typed.
pub data Stem { first: Size, end: Size, size: Size, edits: Edits }

// The root is the first node, and each node's children lie side by side. `ranges` has the words
// that pass through each node, and `prefixes` has the letters that lead to it.
pub type Trie {
  nodes: List<Node>,
  ranges: List<(Size, Size)>,
  pub readonly words: ProofOnly<List<List<Char>>>,
  prefixes: ProofOnly<List<List<Char>>>,
}
  claim @nodes.size > 0 and are_linked(@nodes, @words.size)
  claim spell(@nodes, @prefixes, @words)
  claim @ranges.size == @nodes.size and pass_through(@ranges, @prefixes, @words)

// Whether the words in each node's range begin with its prefix.
spec fn pass_through(ranges: [(Size, Size)], prefixes: [List<Char>], words: [List<Char>]) -> Bool {
  ranges.size <= prefixes.size and every i, range in ranges {
    range.1 <= words.size and every w in range.0..range.1 { prefixes[i].is_prefix_of(words[w]) }
  }
}

// Whether each node's prefix is its parent's and then its own letter, and is its word if it has
// one.
spec fn spell(nodes: [Node], prefixes: [List<Char>], words: [List<Char>]) -> Bool {
  prefixes.size == nodes.size > 0 and prefixes[0].is_empty() and every i, node in nodes {
    (if node.word is some(word) { word < words.size and words[word] == prefixes[i] })
      and every child in node.first_child..node.end_child {
        child < nodes.size and prefixes[child] == prefixes[i] + [nodes[child].letter]
      }
  }
}

spec fn are_apart(queue: [(Size, Size, Size)]) -> Bool {
  every j in 0..queue.size {
    every i in 0..j { queue[i].2 <= queue[j].1 or queue[j].2 <= queue[i].1 }
  }
}

// Whether each node's word and children exist, and its children come after it.
spec fn are_linked(nodes: [Node], word_count: Int) -> Bool {
  every i, node in nodes {
    (if node.word is some(word) { word < word_count })
      and node.first_child <= node.end_child <= nodes.size
      and (node.first_child > i or node.end_child == 0)
  }
}

data Node { letter: Char, word: Size? = none, first_child: Size = 0, end_child: Size = 0 }

const most_edits = 2
const band_size = 2 * most_edits + 1
const too_far: u8 = 3

// The part of a row of the edit distance table that can be within most_edits. For a node at some
// depth, item i is its distance from the first `depth + i - most_edits` letters, or too_far.
type Band = [u8; band_size]

data Visit { node: Size, depth: Size, band: Band, parent_band: Band }

pub spec fn Match.is_right(self, words: [List<Char>], letters: [Char]) -> Bool {
  @word < words.size
    and 0 < @size <= letters.size
    and @edits == prices.distance(words[@word], letters[..@size])
}

pub spec fn Stem.is_right(self, words: [List<Char>], letters: [Char]) -> Bool {
  @first < @end <= words.size
    and @size <= words[@first].size
    and @edits == prices.distance(words[@first][..@size], letters)
    and every w in @first..@end { words[@first][..@size].is_prefix_of(words[w]) }
}

// Whether the visit's bands are those of this prefix, and of its parent's.
spec fn Visit.is_at(self, prefix: [Char], letters: [Char]) -> Bool {
  @depth == prefix.size
    and is_band(@band, prefix, letters)
    and if @depth == 0 {
      every i in 0..band_size { @parent_band[i] == too_far }
    } else {
      is_band(@parent_band, prefix[..@depth - 1], letters)
    }
}

spec fn is_band(band: Band, prefix: [Char], letters: [Char]) -> Bool {
  every i in 0..band_size {
    band[i] == cell(prefix, letters, prefix.size + i - most_edits)
  }
}

// The distance from the prefix to the first `size` letters, up to too_far.
spec fn cell(prefix: [Char], letters: [Char], size: Int) -> Int {
  claim 0 <= result <= too_far
  claim -most_edits <= prefix.size - size <= most_edits or result == too_far

  if 0 <= size <= letters.size {
    min(prices.distance(prefix, letters[..size]), too_far)
  } else {
    too_far
  }
}

// The words have to be sorted, with none repeated.
pub fn Trie.new(words: [Str]) -> Trie {
  require every i in 1..words.size { words[i - 1] < words[i] }
  claim result.words == words.map(word => word.chars.remaining())

  // For each node that has no children yet, the queue holds the range of words that pass through
  // it. `rests` holds what's left of each word below the deepest node that's been made for it.
  var nodes: List<Node> = [Node { letter: ' ' }], rests = words.map(word => word.chars)
  var queue = Deque<(Size, Size, Size)>(), ranges = List<(Size, Size)>()
  spec whole = words.map(word => word.chars.remaining())
  spec var prefixes: List<List<Char>> = [[]]
  queue.push_back((0, 0, words.size))
  while queue.pop_front() is some((parent, from, to)) {
    invariant nodes.size > 0 and are_linked(nodes, words.size) and spell(nodes, prefixes, whole)
    invariant every each in queue.items() {
      each.0 < nodes.size
        and each.1 <= each.2 <= words.size
        and (each.1 < each.2 or words.is_empty())
    }

    invariant every each in queue.items() {
      every w in each.1..each.2 { whole[w] == prefixes[each.0] + rests[w].remaining() }
    }

    invariant are_apart(queue.items())

    // Nodes leave the queue in the order that they were made.
    invariant ranges.size + queue.size == nodes.size
      and every i, each in queue.items() { each.0 == ranges.size + i }
    invariant pass_through(ranges, prefixes, whole)

    ranges.push((from, to))
    first_child = nodes.size
    for word in from..to {
      invariant every each in queue.items() {
        every w in each.1..each.2 { whole[w] == prefixes[each.0] + rests[w].remaining() }
      }

      invariant ranges.size + queue.size == nodes.size
        and every i, each in queue.items() { each.0 == ranges.size + i }
      invariant are_apart(queue.items())
      invariant every w in word..to { whole[w] == prefixes[parent] + rests[w].remaining() }
      invariant every each in queue.items() { each.2 <= word or to <= each.1 }
      invariant every child in first_child..nodes.size {
        prefixes[child] == prefixes[parent] + [nodes[child].letter]
      }

      letter = rests[word].next() else {
        nodes[parent].word = word
        continue
      }

      if nodes.size > first_child
          and nodes[nodes.size - 1].letter == letter
          and queue[queue.size - 1].2 == word {
        queue[queue.size - 1].2 = word + 1
      } else {
        queue.push_back((nodes.size, word, word + 1))
        nodes.push(Node { letter })
        spec prefixes = prefixes + [prefixes[parent] + [letter]]
      }
    }

    nodes[parent].first_child = first_child
    nodes[parent].end_child = nodes.size
  }

  Trie { nodes, ranges, words: proof_only(whole), prefixes: proof_only(prefixes) }
}

// Returns a match for each word and each nonempty prefix of the letters that are within max_edits
// of each other.
pub fn Trie.matches(self, letters: [Char], max_edits: Edits) -> List<Match> {
  claim every each in result { each.is_right(@words, letters) }
  claim never panics
  claim terminates

  var found = List<Match>()
  var pending: List<Visit> = [root_visit(letters)]
  while pending.pop() is some(visit) {
    invariant every each in pending { @is_visited_by(each, letters) }
    invariant every each in found { each.is_right(@words, letters) }
    decreases work_left(pending, @nodes.size)

    if @nodes[visit.node].word is some(word) {
      for i, edits in visit.band {
        size = visit.depth + i - most_edits
        if edits <= max_edits and size > 0 { found.push(Match { word, size, edits }) }
      }
    }

    @add_children(visit, letters, max_edits, edit pending)
  }

  found
}

// Returns each beginning of a word that's within max_edits of all the letters.
pub fn Trie.stems(self, letters: [Char], max_edits: Edits) -> List<Stem> {
  claim every each in result { each.is_right(@words, letters) }
  claim never panics
  claim terminates

  var found = List<Stem>()
  var pending: List<Visit> = [root_visit(letters)]
  while pending.pop() is some(visit) {
    invariant every each in pending { @is_visited_by(each, letters) }
    invariant every each in found { each.is_right(@words, letters) }
    decreases work_left(pending, @nodes.size)

    if visit.band.get(letters.size - visit.depth + most_edits) is some(edits)
        and edits <= max_edits {
      (first, end) = @ranges[visit.node]
      if first < end { found.push(Stem { first, end, size: visit.depth, edits }) }
    }

    @add_children(visit, letters, max_edits, edit pending)
  }

  found
}

// Adds a visit for each of the node's children that's still within max_edits.
fn Trie.add_children(
  self,
  visit: Visit,
  letters: [Char],
  max_edits: Edits,
  edit pending: List<Visit>,
) {
  proved require @is_visited_by(visit, letters)
    and every each in pending { @is_visited_by(each, letters) }
  claim every each in pending { @is_visited_by(each, letters) }
  claim work_left(pending, @nodes.size)
    < work_left(old pending, @nodes.size) + work.below(@nodes.size - visit.node)
  claim never panics

  node = @nodes[visit.node]

  // Once the edits are used up, only a letter that was typed near here can lead anywhere.
  has_spare_edit = visit.band.any(edits => edits < max_edits)
  from = min(max(visit.depth - max_edits, 0), letters.size)
  nearby = letters[from..min(visit.depth + max_edits + 1, letters.size)]
  spec work_before = work_left(pending, @nodes.size)
  spec most_per_child = work.below(@nodes.size - visit.node - 1)
  proof work.outweighs(@nodes.size - visit.node, node.end_child - node.first_child)
  for child in node.first_child..node.end_child {
    invariant every each in pending { @is_visited_by(each, letters) }
    invariant work_left(pending, @nodes.size)
      <= work_before + (child - node.first_child) * most_per_child

    proof work.grows(@nodes.size - child, @nodes.size - visit.node - 1)
    letter = @nodes[child].letter
    if not has_spare_edit and not nearby.has(letter) { continue }
    band = next_band(visit, node.letter, letter, letters, proof_only(@prefixes[visit.node]))
    if band.any(edits => edits <= max_edits) {
      pending.push(Visit { node: child, depth: visit.depth + 1, band, parent_band: visit.band })
    }
  }
}

spec fn Trie.is_visited_by(self, visit: Visit, letters: [Char]) -> Bool {
  visit.depth <= visit.node < @nodes.size
    and visit.is_at(@prefixes[visit.node], letters)
    and (visit.depth == 0 or @prefixes[visit.node].last() == @nodes[visit.node].letter)
}

spec fn work_left(pending: [Visit], node_count: Size) -> Int {
  claim result >= 0

  pending.sum(visit => work.below(node_count - visit.node))
}

fn root_visit(letters: [Char]) -> Visit {
  claim result.node == 0 and result.is_at([], letters)

  var band: Band = [too_far; band_size]
  for size in 0..=min(most_edits, letters.size) { band[most_edits + size] = u8(size) }
  Visit { node: 0, depth: 0, band, parent_band: [too_far; band_size] }
}

// Returns the band of the visited node's child that has this letter.
fn next_band(
  visit: Visit,
  parent_letter: Char,
  letter: Char,
  letters: [Char],
  prefix: ProofOnly<List<Char>>,
) -> Band {
  proved require visit.is_at(prefix, letters)
    and (prefix.is_empty() or prefix.last() == parent_letter)
  claim is_band(result, prefix + [letter], letters)
  claim never panics

  var band: Band = [too_far; band_size]
  for i in 0..band_size {
    size = visit.depth + 1 + i - most_edits
    if not 0 <= size <= letters.size { continue }
    var edits = too_far
    if i + 1 < band_size { edits = min(edits, visit.band[i + 1] + 1) }
    if i > 0 { edits = min(edits, band[i - 1] + 1) }
    if size >= 1 {
      edits = min(edits, visit.band[i] + u8(letters[size - 1] != letter))
    }

    if size >= 2 and letters[size - 2] == letter and letters[size - 1] == parent_letter {
      edits = min(edits, visit.parent_band[i] + 1)
    }

    band[i] = edits
  }

  band
}
