// Keeps track of which blocks of a disk are free.

must only panic explicitly

part proofs/space

import ./disk { Address, ascends }
import ./gaps { Gap, GapTree, Gaps, joined }

pub type Space {
  pub readonly block_count: Size,
  // One bit for each block, which is set if the block is in use.
  used: List<u64>,
  pub readonly free_count: Size,
  // Finds the free blocks. It has a leaf for each word of `used`.
  tree: GapTree,
}
  where block_count <= Size.max_items(),
    used.size == (block_count + 63) / 64,
    used.size <= tree.leaf_count
  claim @free_count == free_before(@used, @block_count)
  claim every word in 0..@tree.leaf_count { describes(@tree.leaf(word), @used, @block_count, word) }

pub spec fn Space.is_free(self, address: Int) -> Bool {
  0 <= address < @block_count and not is_set(@used, address)
}

pub spec fn Space.is_used(self, address: Int) -> Bool {
  0 <= address < @block_count and is_set(@used, address)
}

// Whether these blocks were free in `before` and are now in use, and nothing else has changed.
pub spec fn Space.has_taken(self, before: Space, addresses: [Address]) -> Bool {
  @block_count == before.block_count
    and @free_count == before.free_count - addresses.size
    and (every address in addresses { before.is_free(address) })
    and every address in 0..@block_count {
      @is_used(address) == (before.is_used(address) or addresses.has(address))
    }
}

pub fn Space.new(block_count: Size) -> Space {
  require block_count <= Size.max_items()
  claim result.block_count == block_count and result.free_count == block_count
  claim every address in 0..block_count { result.is_free(address) }

  used = List.filled((block_count + 63) / 64, u64(0))
  var tree = GapTree(used.size)
  for word in 0..used.size {
    invariant used.size <= tree.leaf_count and every other in 0..tree.leaf_count {
      word <= other < used.size or describes(tree.leaf(other), used, block_count, other)
    }

    tree.set_leaf(word, gaps_in(used, block_count, word))
  }

  Space { block_count, used, free_count: block_count, tree }
}

// Takes from `least` to `most` blocks, and returns them in ascending order. They're from the first
// gap that holds `most`, or else from the fewest gaps that hold `least`, since a seek costs more
// than a missing spare block.
pub fn Space.allocate(edit self, least: Size, most: Size) -> List<Address> {
  require least <= most, least <= @free_count
  claim least <= result.size <= most and ascends(result)
  claim @has_taken(old self, result)

  if @free_count == 0 { return [] }
  start = @best_start(most)
  if @free_run_size(start, most) == most { return @allocate_at(start, most) }

  var addresses = List<Address>()
  for gap_count in 0..least {
    invariant gap_count <= addresses.size <= most and @has_taken(old self, addresses)
    invariant addresses.all_distinct(address => address)

    if addresses.size >= least { break }
    addresses.append(@allocate_at(@best_start(most), most - addresses.size))
  }

  addresses.sort()
  addresses
}

// Takes the adjacent free blocks that begin at `start`, up to `most` of them.
pub fn Space.allocate_at(edit self, start: Address, most: Size) -> List<Address> {
  require start <= @block_count
  claim result.size <= most and every index, address in result { address == start + index }
  claim result.size == most or not (old self).is_free(start + result.size)
  claim @has_taken(old self, result)

  addresses = List.filled_by(@free_run_size(start, most), index => Address(start + index))
  @occupy(addresses)
  addresses
}

// Takes the nearest free blocks from `start` on, up to `most` of them.
pub fn Space.allocate_from(edit self, start: Address, most: Size) -> List<Address> {
  claim result.size <= most and ascends(result) and every address in result { start <= address }
  claim result.size == most or every address in start..@block_count { not @is_free(address) }
  claim @has_taken(old self, result)

  var addresses = List<Address>(), at = start
  for gap_count in 0..most {
    invariant gap_count <= addresses.size <= most and ascends(addresses)
    invariant @has_taken(old self, addresses)
    invariant start <= at and every address in addresses { start <= address < at }
    invariant every address in start..at { not @is_free(address) }

    if addresses.size == most { break }
    free = @next_free(at) else break
    run = @allocate_at(free, most - addresses.size)
    prove every address in free..free + run.size { not @is_free(address) } by {
      prove run[address - free] == address
    }

    at = free + run.size
    addresses.append(run)
  }

  addresses
}

pub fn Space.release(edit self, addresses: [Address]) {
  proved require ascends(addresses), every address in addresses { @is_used(address) }
  claim (old self).has_taken(self, addresses)

  for done, address in addresses {
    invariant every other in 0..@block_count {
      is_set(@used, other) == (is_set(old @used, other) and not addresses[..done].has(other))
    }

    spec before = @used
    clear_bit(edit @used, address)
    proof one_differs(@used, before, address, @block_count)
  }

  update_leaves(edit @tree, @used, @block_count, addresses)
  @free_count += addresses.size
}

pub fn Space.occupy(edit self, addresses: [Address]) {
  proved require ascends(addresses), every address in addresses { @is_free(address) }
  claim @has_taken(old self, addresses)

  for done, address in addresses {
    invariant every other in 0..@block_count {
      is_set(@used, other) == (is_set(old @used, other) or addresses[..done].has(other))
    }

    spec before = @used
    set_bit(edit @used, address)
    proof one_differs(before, @used, address, @block_count)
  }

  update_leaves(edit @tree, @used, @block_count, addresses)
  @free_count -= addresses.size
}

// Returns the start of the first gap that holds `size` blocks, or else of the longest.
fn Space.best_start(self, size: Size) -> Address {
  proved require @free_count > 0
  claim @is_free(result)

  proof finds_free_leaf(self)
  found = @tree.find(size)

  // The tree only knows a word's longest gap, and an earlier one in that word may be long enough.
  if gaps_in(@used, @block_count, found.start / 64, size) is some(nearby)
      and nearby.longest.size() >= size {
    return nearby.longest.start
  }

  found.start
}

// Returns the first free block from `start` on.
fn Space.next_free(self, start: Address) -> Address? {
  claim if result is some(address) { start <= address and @is_free(address) }
  claim every address in start..(result else @block_count) { not @is_free(address) }

  if @next_free_in_word(start) is some(address) { return address }
  found = @tree.next_leaf(start / 64 + 1)
  prove every address in start..min(64 * (found else @tree.leaf_count), @block_count) {
    not @is_free(address)
  } by {
    prove describes(@tree.leaf(address / 64), @used, @block_count, address / 64)
  }

  word = try found
  @next_free_in_word(64 * word)
}

fn Space.next_free_in_word(self, start: Address) -> Address? {
  spec end = 64 * (start / 64) + 64
  claim if result is some(address) { start <= address < end and @is_free(address) }
  claim every address in start..(result else end) { not @is_free(address) }

  for address in start..min(64 * (start / 64) + 64, @block_count) {
    if (@used[address / 64] >> (address % 64)) & 1 == 0 { return address }
  }

  none
}

// Counts the adjacent free blocks that begin at `start`, up to `most` of them.
fn Space.free_run_size(self, start: Address, most: Size) -> Size {
  require start <= @block_count
  claim result <= most and start + result <= @block_count
  claim result == most or not @is_free(start + result)
  claim every address in start..start + result { @is_free(address) }

  end = min(start + most, @block_count)
  var at = start
  while at < end {
    invariant start <= at and every address in start..min(at, end) { not is_set(@used, address) }
    decreases end - at

    used = @used[at / 64] >> (at % 64)
    proof finds_first_bit(@used[at / 64], at % 64)
    if used != 0 { return min(at + Int(used.trailing_zeros()), end) - start }
    at += 64 - at % 64
  }

  end - start
}

// Tells the tree of the words whose bits have changed.
fn update_leaves(edit tree: GapTree, used: [u64], block_count: Size, changed: [Address]) {
  proved require used.size == (block_count + 63) / 64, used.size <= tree.leaf_count
  proved require every address in changed { address < block_count }
  proved require are_described_except(tree, used, block_count, changed)
  claim tree.leaf_count == old tree.leaf_count
  claim every word in 0..tree.leaf_count { describes(tree.leaf(word), used, block_count, word) }

  for done, address in changed {
    invariant are_described_except(tree, used, block_count, changed[done..])

    word = address / 64
    if changed.get(done + 1) is some(next) and next / 64 == word { continue }
    tree.set_leaf(word, gaps_in(used, block_count, word))
  }
}

// Finds the gaps in one word of the bitmap. It stops once it has one of `enough` blocks.
fn gaps_in(used: [u64], block_count: Size, word: Size, enough: Size = 64) -> Gaps? {
  proved require word < used.size, used.size == (block_count + 63) / 64
  claim describes(result, used, block_count, word)

  (start, end) = (64 * word, min(64 * word + 64, block_count))
  if used[word] == 0 { return Gaps.only(Gap { start, end }) }

  var gaps: Gaps? = none
  for address in start..end {
    invariant if gaps is some(found) {
      start_free(found, used, block_count, word)
    } else {
      every earlier in start..address { is_set(used, earlier) }
    }

    if (used[word] >> (address % 64)) & 1 == 1 { continue }
    gaps = joined(gaps, Gaps.only(Gap { start: address, end: address + 1 }))
    if gaps is some(found) and found.longest.size() >= enough { break }
  }

  gaps
}

fn set_bit(edit bits: [u64], address: Address) {
  require address / 64 < bits.size
  claim every other in 0..64 * bits.size {
    is_set(bits, other) == (is_set(old bits, other) or other == address)
  }

  bits[address / 64] |= u64(1) << (address % 64)
}

fn clear_bit(edit bits: [u64], address: Address) {
  require address / 64 < bits.size
  claim every other in 0..64 * bits.size {
    is_set(bits, other) == (is_set(old bits, other) and other != address)
  }

  bits[address / 64] &= ~(u64(1) << (address % 64))
}

spec fn is_set(bits: [u64], address: Int) -> Bool {
  0 <= address < 64 * bits.size and has_bit(bits[address / 64], address % 64)
}

// Counts the free blocks before `end`.
spec fn free_before(used: [u64], end: Int) -> Int {
  decreases end
  claim 0 <= result <= max(end, 0)
  claim if every address in 0..end { is_set(used, address) } { result == 0 }
  claim if every address in 0..end { not is_set(used, address) } { result == max(end, 0) }

  if end <= 0 { 0 } else { free_before(used, end - 1) + Int(not is_set(used, end - 1)) }
}
