// A measure for proving that a search ends, when each step takes a node off a list and adds some
// later nodes. It's astronomically loose, and says nothing of how long a search takes.

// More than the steps that can follow from a node that has this many nodes after it.
pub spec fn below(later_nodes: Int) -> Int {
  claim result >= 1

  // No list is longer than this, so no node leads to more.
  if later_nodes <= 0 { 1 } else { (1 << 56) * below(later_nodes - 1) + 1 }
}

pub proof fn grows(fewer: Int, more: Int) {
  require fewer <= more
  claim below(fewer) <= below(more)
  decreases more - fewer

  if fewer < more { grows(fewer, more - 1) }
}

// A node outweighs all those that it leads to.
pub proof fn outweighs(later_nodes: Int, count: Size) {
  require later_nodes > 0
  claim count * below(later_nodes - 1) < below(later_nodes)
}
