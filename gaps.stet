// An index of a disk's gaps, which are its stretches of free blocks. It finds a long one without
// looking at the short ones.

must only panic explicitly

part proofs/gaps

import ./disk { Address }

pub data Gap { start: Address, end: Address } where start < end

pub fn Gap.size(self) -> Size { @end - @start }

// The gaps of one part of the disk, cut off at its edges. `longest` is the first of any that tie.
pub data Gaps { first: Gap, last: Gap, longest: Gap }

pub fn Gaps.only(gap: Gap) -> Gaps { Gaps { first: gap, last: gap, longest: gap } }

// Returns the gaps of two neighboring parts together. A part that's full has none.
pub fn joined(before: Gaps?, after: Gaps?) -> Gaps? {
  left = before else return after
  right = after else return before
  var both = Gaps { first: left.first, last: right.last, longest: left.longest }
  if bridge(left, right) is some(gap) {
    if left.first == left.last { both.first = gap }
    if right.first == right.last { both.last = gap }
    if gap.size() > both.longest.size() { both.longest = gap }
  }

  if right.longest.size() > both.longest.size() { both.longest = right.longest }
  both
}

// Returns the gap that runs from one part into the next, if there is one.
fn bridge(left: Gaps, right: Gaps) -> Gap? {
  if left.last.end != right.first.start { return none }
  Gap { start: left.last.start, end: right.first.end }
}

// A binary tree whose leaves are the disk's parts, in order. Node 1 is the root, node n has the
// children 2n and 2n + 1, and the leaves begin at node `leaf_count`.
pub type GapTree { pub readonly leaf_count: Size, nodes: List<Gaps?> }
  where leaf_count >= 1, nodes.size == 2 * leaf_count
  claim is_power_of_two(@leaf_count)
  claim every node in 1..@leaf_count { is_joined(@nodes, node) }

pub spec fn GapTree.leaf(self, leaf: Int) -> Gaps? {
  if 0 <= leaf < @leaf_count { @nodes[@leaf_count + leaf] } else { none }
}

// Makes a tree for at least this many parts, none of which has a gap.
pub fn GapTree.new(part_count: Size) -> GapTree {
  require part_count <= Size.max_items() / 8
  claim result.leaf_count >= part_count
  claim every leaf in 0..result.leaf_count { result.leaf(leaf) is none }

  // The leaves are only in order if their number is a power of two.
  var leaf_count: Size = 1
  while leaf_count < part_count {
    decreases part_count - leaf_count

    leaf_count *= 2
  }

  GapTree { leaf_count, nodes: List.filled(2 * leaf_count, none) }
}

pub fn GapTree.set_leaf(edit self, leaf: Size, gaps: Gaps?) {
  require leaf < @leaf_count
  claim @leaf_count == old @leaf_count
  claim every other in 0..@leaf_count {
    @leaf(other) == if other == leaf { gaps } else { (old self).leaf(other) }
  }

  @nodes[@leaf_count + leaf] = gaps
  var node = (@leaf_count + leaf) / 2
  while node >= 1 {
    invariant every other in 1..@leaf_count { other == node or is_joined(@nodes, other) }
    decreases node

    @nodes[node] = joined(@nodes[2 * node], @nodes[2 * node + 1])
    node /= 2
  }
}

// Returns a gap of at least `size` blocks, from the first part in which one begins. If there's no
// such gap, it returns the longest.
pub fn GapTree.find(self, size: Size) -> Gap {
  proved require any leaf in 0..@leaf_count { @leaf(leaf) is not none }
  claim @has_gap_at(result.start)

  proof reaches_root(self)
  var node = 1, gaps = @nodes[1] else never
  while node < @leaf_count and gaps.longest.size() >= size {
    invariant 1 <= node < @nodes.size and @nodes[node] == gaps
    decreases @nodes.size - node

    (left, right) = (@nodes[2 * node], @nodes[2 * node + 1])
    if left is some(early) and early.longest.size() >= size {
      (node, gaps) = (2 * node, early)
    } else if left is some(early)
        and right is some(late)
        and bridge(early, late) is some(gap)
        and gap.size() >= size {
      proof starts_in_a_leaf(self, 2 * node)
      return gap
    } else {
      (node, gaps) = (2 * node + 1, right else never)
    }
  }

  proof starts_in_a_leaf(self, node)
  gaps.longest
}

// Returns the first leaf from `start` on that has a gap.
pub fn GapTree.next_leaf(self, start: Size) -> Size? {
  claim if result is some(leaf) { start <= leaf < @leaf_count and @leaf(leaf) is not none }
  claim every leaf in start..(result else @leaf_count) { @leaf(leaf) is none }

  if start >= @leaf_count { return none }

  // It goes right past the parts that are full, and up a level whenever a parent begins there.
  var node = @leaf_count + start, level_end = @nodes.size
  spec var width = 1  // How many leaves a node on this level has.
  while @nodes[node] is none {
    // This stands alone so that an importer can see, without the claims, that both loops end.
    invariant 1 <= node < level_end
    invariant level_end * width == @nodes.size
    invariant is_power_of_two(level_end) and is_power_of_two(width)

    // All the leaves from `start` up to this node's first are full.
    invariant @is_full_between(@leaf_count + start, node * width)
    decreases level_end - node

    proof is_full_below(self, node, width)
    node += 1
    if node >= level_end { return none }
    if node % 2 == 0 {
      (node, level_end) = (node / 2, level_end / 2)
      spec width *= 2
    }
  }

  while node < @leaf_count {
    invariant 1 <= node < @nodes.size
    invariant @nodes[node] is not none and is_power_of_two(width)
    invariant (node + 1) * width <= @nodes.size

    // That still holds on the way down, since it only passes over a child that's full.
    invariant @is_full_between(@leaf_count + start, node * width)
    decreases @nodes.size - node

    spec width /= 2
    proof is_full_below(self, 2 * node, width)
    node = if @nodes[2 * node] is none { 2 * node + 1 } else { 2 * node }
  }

  node - @leaf_count
}

// Whether some leaf has a gap that begins at this address.
pub spec fn GapTree.has_gap_at(self, address: Address) -> Bool {
  any leaf in 0..@leaf_count {
    @leaf(leaf) is some(gaps)
      and (gaps.first.start == address
        or gaps.last.start == address
        or gaps.longest.start == address)
  }
}
