// Terms and lemmas for the proofs in gaps.stet.

part of gaps

spec fn is_joined(nodes: [Gaps?], node: Int) -> Bool {
  0 <= 2 * node < nodes.size - 1 and nodes[node] == joined(nodes[2 * node], nodes[2 * node + 1])
}

// If any leaf has a gap, so does the root.
proof fn reaches_root(tree: GapTree) {
  claim every leaf in 0..tree.leaf_count { tree.leaf(leaf) is none or tree.nodes[1] is not none }

  prove every leaf in 0..tree.leaf_count {
    tree.leaf(leaf) is none or tree.nodes[1] is not none
  } by {
    reaches_root_from(tree, tree.leaf_count + leaf)
  }
}

proof fn reaches_root_from(tree: GapTree, node: Int) {
  require 1 <= node < tree.nodes.size
  claim tree.nodes[node] is none or tree.nodes[1] is not none
  decreases node

  if node > 1 { reaches_root_from(tree, node / 2) }
}

// Joining never makes up a gap's start.
proof fn starts_in_a_leaf(tree: GapTree, node: Int) {
  require 1 <= node < tree.nodes.size
  claim if tree.nodes[node] is some(gaps) {
    tree.has_gap_at(gaps.first.start)
      and tree.has_gap_at(gaps.last.start)
      and tree.has_gap_at(gaps.longest.start)
  }

  decreases tree.nodes.size - node

  if node < tree.leaf_count {
    starts_in_a_leaf(tree, 2 * node)
    starts_in_a_leaf(tree, 2 * node + 1)
  }
}

spec fn is_power_of_two(number: Int) -> Bool {
  decreases number
  claim if result { number >= 1 }

  if number <= 1 { number == 1 } else { number % 2 == 0 and is_power_of_two(number / 2) }
}

// Whether `start` doesn't come after `end`, and no node from the one up to the other has a gap.
spec fn GapTree.is_full_between(self, start: Int, end: Int) -> Bool {
  0 <= start <= end <= @nodes.size and every node in start..end { @nodes[node] is none }
}

// If a node has no gap, nor has any on a level below it.
proof fn is_full_below(tree: GapTree, node: Int, width: Int) {
  require 1 <= node < tree.nodes.size, is_power_of_two(width), (node + 1) * width <= tree.nodes.size
  claim if tree.nodes[node] is none { tree.is_full_between(node * width, (node + 1) * width) }
  decreases width

  if width > 1 {
    is_full_below(tree, 2 * node, width / 2)
    is_full_below(tree, 2 * node + 1, width / 2)
  }
}
