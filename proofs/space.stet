// Terms and lemmas for the proofs in space.stet.

part of space

// Whether a leaf's gaps begin at free blocks of its word, and it only has none if the word is full.
spec fn describes(leaf: Gaps?, used: [u64], block_count: Int, word: Int) -> Bool {
  if leaf is some(gaps) { return start_free(gaps, used, block_count, word) }
  every address in 64 * word..min(64 * word + 64, block_count) { is_set(used, address) }
}

spec fn start_free(gaps: Gaps, used: [u64], block_count: Int, word: Int) -> Bool {
  is_free_in(gaps.first.start, used, block_count, word)
    and is_free_in(gaps.last.start, used, block_count, word)
    and is_free_in(gaps.longest.start, used, block_count, word)
}

spec fn is_free_in(address: Int, used: [u64], block_count: Int, word: Int) -> Bool {
  64 * word <= address < min(64 * word + 64, block_count) and not is_set(used, address)
}

spec fn are_described_except(
  tree: GapTree,
  used: [u64],
  block_count: Int,
  changed: [Address],
) -> Bool {
  every word in 0..tree.leaf_count {
    describes(tree.leaf(word), used, block_count, word)
      or any address in changed { address / 64 == word }
  }
}

// A free block is in some leaf's gap.
proof fn finds_free_leaf(space: Space) {
  require space.free_count > 0
  claim any word in 0..space.tree.leaf_count { space.tree.leaf(word) is not none }

  prove every address in 0..space.block_count {
    is_set(space.used, address) or space.tree.leaf(address / 64) is not none
  }
}

// Taking one block leaves one fewer free.
proof fn one_differs(emptier: [u64], fuller: [u64], address: Int, end: Int) {
  require 0 <= address, not is_set(emptier, address), is_set(fuller, address)
  require every other in 0..end {
    other == address or is_set(emptier, other) == is_set(fuller, other)
  }

  claim free_before(emptier, end) == free_before(fuller, end) + Int(address < end)
}

// Shifting a word and counting its trailing zeros finds its first set bit from `start` on.
proof fn finds_first_bit(word: u64, start: Int) {
  require 0 <= start < 64

  spec rest = word >> start
  claim rest == 0
    or (start + rest.trailing_zeros() < 64 and has_bit(word, start + rest.trailing_zeros())) by bits
  claim every bit in 0..64 {
    if start <= bit < start + rest.trailing_zeros() { not has_bit(word, bit) }
  } by bits
}
