// Finds the words that some letters begin with, allowing for typos. An edit adds, drops or replaces
// a letter, or swaps two neighbors, and no letter is edited twice.

import ./work

pub type Edits = Int where 0 <= it <= most_edits

// The word at this position in the trie's list is `edits` away from the first `size` letters.
pub data Match { word: Size, size: Size, edits: Edits }

// The root is the first node, and each node's children lie side by side.
pub type Trie { nodes: List<Node>, pub readonly word_count: Size }
  claim @nodes.size > 0 and are_linked(@nodes, @word_count)

// Whether each node's word and children exist, and its children come after it.
spec fn are_linked(nodes: [Node], word_count: Size) -> Bool {
  every i, node in nodes {
    (if node.word is some(word) { word < word_count })
      and node.first_child <= node.end_child <= nodes.size
      and (node.first_child > i or node.end_child == 0)
  }
}

data Node { letter: Char, word: Size? = none, first_child: Size = 0, end_child: Size = 0 }

const most_edits = 2
const band_size = 2 * most_edits + 1
const too_far: u8 = 3

// The part of a row of the edit distance table that can be within most_edits. For a node at some
// depth, item i is its distance from the first `depth + i - most_edits` letters, or too_far.
type Band = [u8; band_size]

data Visit { node: Size, depth: Size, band: Band, parent_band: Band }

// Whether the visit only speaks of letters that there are.
spec fn Visit.fits(self, letter_count: Size) -> Bool {
  every i in 0..band_size {
    @band[i] <= too_far
      and @parent_band[i] <= too_far
      and (@band[i] == too_far or @depth + i - most_edits <= letter_count)
  }
}

// The words have to be sorted, with none repeated.
pub fn Trie.new(words: [Str]) -> Trie {
  require every i in 1..words.size { words[i - 1] < words[i] }
  claim result.word_count == words.size

  // For each node that has no children yet, the queue holds the range of words that pass through
  // it. `rests` holds what's left of each word below the deepest node that's been made for it.
  var nodes: List<Node> = [Node { letter: ' ' }], rests = words.map(word => word)
  var queue = Deque<(Size, Size, Size)>()
  queue.push_back((0, 0, words.size))
  while queue.pop_front() is some((parent, from, to)) {
    invariant nodes.size > 0 and are_linked(nodes, words.size)
    invariant every each in queue.items() { each.0 < nodes.size and each.2 <= words.size }

    first_child = nodes.size
    for word in from..to {
      invariant nodes.size >= first_child and are_linked(nodes, words.size)
      invariant every each in queue.items() { each.0 < nodes.size and each.2 <= words.size }

      letter = rests[word].next_char() else {
        nodes[parent].word = word
        continue
      }

      if nodes.size > first_child and nodes[nodes.size - 1].letter == letter {
        queue[queue.size - 1].2 = word + 1
      } else {
        queue.push_back((nodes.size, word, word + 1))
        nodes.push(Node { letter })
      }
    }

    nodes[parent].first_child = first_child
    nodes[parent].end_child = nodes.size
  }

  Trie { nodes, word_count: words.size }
}

// Returns a match for each word and each nonempty prefix of the letters that are within max_edits
// of each other.
pub fn Trie.matches(self, letters: [Char], max_edits: Edits) -> List<Match> {
  claim every each in result { each.word < @word_count and 0 < each.size <= letters.size }
  claim never panics
  claim terminates

  var found = List<Match>()
  var pending: List<Visit> = [root_visit(letters.size)]
  while pending.pop() is some(visit) {
    invariant every each in pending {
      each.depth <= each.node < @nodes.size and each.fits(letters.size)
    }

    invariant every each in found { each.word < @word_count and 0 < each.size <= letters.size }
    decreases work_left(pending, @nodes.size)

    node = @nodes[visit.node]
    if node.word is some(word) {
      for i, edits in visit.band {
        size = visit.depth + i - most_edits
        if edits <= max_edits and size > 0 { found.push(Match { word, size, edits }) }
      }
    }

    // Once the edits are used up, only a letter that was typed near here can lead anywhere.
    has_spare_edit = visit.band.any(edits => edits < max_edits)
    from = min(max(visit.depth - max_edits, 0), letters.size)
    nearby = letters[from..min(visit.depth + max_edits + 1, letters.size)]
    spec work_before = work_left(pending, @nodes.size)
    spec most_per_child = work.below(@nodes.size - visit.node - 1)
    proof work.outweighs(@nodes.size - visit.node, node.end_child - node.first_child)
    for child in node.first_child..node.end_child {
      invariant every each in pending {
        each.depth <= each.node < @nodes.size and each.fits(letters.size)
      }

      invariant work_left(pending, @nodes.size)
        <= work_before + (child - node.first_child) * most_per_child

      proof work.grows(@nodes.size - child, @nodes.size - visit.node - 1)
      letter = @nodes[child].letter
      if not has_spare_edit and not nearby.has(letter) { continue }
      band = next_band(visit, node.letter, letter, letters)
      if band.any(edits => edits <= max_edits) {
        pending.push(Visit { node: child, depth: visit.depth + 1, band, parent_band: visit.band })
      }
    }
  }

  found
}

spec fn work_left(pending: [Visit], node_count: Size) -> Int {
  claim result >= 0

  pending.sum(visit => work.below(node_count - visit.node))
}

fn root_visit(letter_count: Size) -> Visit {
  claim result.node == 0 and result.depth == 0 and result.fits(letter_count)

  var band: Band = [too_far; band_size]
  for size in 0..=min(most_edits, letter_count) { band[most_edits + size] = u8(size) }
  Visit { node: 0, depth: 0, band, parent_band: [too_far; band_size] }
}

// Returns the band of the visited node's child that has this letter.
fn next_band(visit: Visit, parent_letter: Char, letter: Char, letters: [Char]) -> Band {
  proved require visit.fits(letters.size)
  claim every i in 0..band_size {
    result[i] == too_far or result[i] < too_far and visit.depth + 1 + i - most_edits <= letters.size
  }

  var band: Band = [too_far; band_size]
  for i in 0..band_size {
    size = visit.depth + 1 + i - most_edits
    if not 0 <= size <= letters.size { continue }
    var edits = too_far
    if i + 1 < band_size { edits = min(edits, visit.band[i + 1] + 1) }
    if i > 0 { edits = min(edits, band[i - 1] + 1) }
    if size >= 1 {
      edits = min(edits, visit.band[i] + u8(letters[size - 1] != letter))
    }

    if size >= 2 and letters[size - 2] == letter and letters[size - 1] == parent_letter {
      edits = min(edits, visit.parent_band[i] + 1)
    }

    band[i] = edits
  }

  band
}
