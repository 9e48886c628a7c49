// Keeps track of which blocks of a disk are free.

must only panic explicitly

part proofs/space

import ./disk { Address, ascends }

pub type Space {
  pub readonly block_count: Size,
  // One bit for each block, which is set if the block is in use.
  used: List<u64>,
  pub readonly free_count: Size,
  // Every block before this one is in use, so searches can start here.
  search_start: Address = 0,
} where block_count <= Size.max_items(), used.size == (block_count + 63) / 64
  claim @free_count == free_before(@used, @block_count)
  claim @search_start <= @block_count
  claim every address in 0..@search_start { is_set(@used, address) }

// A stretch of adjacent blocks.
data Run { start: Address, size: Size }

pub spec fn Space.is_free(self, address: Int) -> Bool {
  0 <= address < @block_count and not is_set(@used, address)
}

pub spec fn Space.is_used(self, address: Int) -> Bool {
  0 <= address < @block_count and is_set(@used, address)
}

// Whether these blocks were free in `before` and are now in use, and nothing else has changed.
pub spec fn Space.has_taken(self, before: Space, addresses: [Address]) -> Bool {
  @block_count == before.block_count
    and @free_count == before.free_count - addresses.size
    and (every address in addresses { before.is_free(address) })
    and every address in 0..@block_count {
      @is_used(address) == (before.is_used(address) or addresses.has(address))
    }
}

pub fn Space.new(block_count: Size) -> Space {
  require block_count <= Size.max_items()
  claim result.block_count == block_count and result.free_count == block_count
  claim every address in 0..block_count { result.is_free(address) }

  used = List.filled((block_count + 63) / 64, u64(0))
  Space { block_count, used, free_count: block_count }
}

// Takes from `least` to `most` blocks, and returns them in ascending order. A seek costs more than
// a missing spare block, so it settles for fewer than `most` if that keeps them adjacent.
pub fn Space.allocate(edit self, least: Size, most: Size) -> List<Address> {
  require least <= most, least <= @free_count
  claim least <= result.size <= most and ascends(result)
  claim @has_taken(old self, result)

  var addresses = List<Address>()
  addresses.reserve(min(most, @free_count))
  @search_start = @first_free(@search_start)
  runs = @choose_runs(least, most)
  for run in runs {
    spec before = addresses
    for address in run.start..run.start + run.size {
      invariant addresses.size == before.size + address - run.start and ascends(addresses)
      invariant every taken in addresses { @is_free(taken) and taken < address }

      addresses.push(address)
    }
  }

  @occupy(addresses)
  addresses
}

// Takes the adjacent free blocks that begin at `start`, up to `most` of them.
pub fn Space.allocate_at(edit self, start: Address, most: Size) -> List<Address> {
  require start <= @block_count
  claim result.size <= most and every index, address in result { address == start + index }
  claim @has_taken(old self, result)

  addresses = List.filled_by(@free_run_size(start, most), index => Address(start + index))
  @occupy(addresses)
  addresses
}

pub fn Space.release(edit self, addresses: [Address]) {
  proved require ascends(addresses), every address in addresses { @is_used(address) }
  claim (old self).has_taken(self, addresses)

  for done, address in addresses {
    invariant every other in 0..@block_count {
      is_set(@used, other) == (is_set(old @used, other) and not addresses[..done].has(other))
    }

    spec before = @used
    clear_bit(edit @used, address)
    proof one_differs(@used, before, address, @block_count)
    @search_start = min(@search_start, address)
  }

  @free_count += addresses.size
}

fn Space.occupy(edit self, addresses: [Address]) {
  proved require ascends(addresses), every address in addresses { @is_free(address) }
  claim @has_taken(old self, addresses)

  for done, address in addresses {
    invariant every other in 0..@block_count {
      is_set(@used, other) == (is_set(old @used, other) or addresses[..done].has(other))
    }

    spec before = @used
    set_bit(edit @used, address)
    proof one_differs(before, @used, address, @block_count)
  }

  @free_count -= addresses.size
}

// Returns the first run with room for `most`, or else the fewest runs with room for `least`.
fn Space.choose_runs(self, least: Size, most: Size) -> List<Run> {
  proved require least <= most, least <= @free_count
  proved require @search_start == @block_count or @is_free(@search_start)
  claim least <= total_size(result) <= most and are_in_order(result)
  claim every run in result { @has_free(run) }

  var short_runs = List<Run>(), start = @search_start
  while start < @block_count {
    invariant start == @block_count or @is_free(start)
    invariant total_size(short_runs) == free_before(@used, start) and are_in_order(short_runs)
    invariant every run in short_runs {
      @has_free(run) and run.size > 0 and run.start + run.size <= start
    }

    decreases @block_count - start

    run = Run { start, size: @free_run_size(start, most) }
    if run.size == most { return [run] }
    short_runs.push(run)

    // The block just after a short run isn't free.
    start = @first_free(start + run.size + 1)
    proof counts_run(@used, run.start, run.start + run.size, start)
  }

  @fewest_of(short_runs, least, most)
}

// Picks the longest runs until they have room for `least`, and returns them in order.
fn Space.fewest_of(self, take runs: List<Run>, least: Size, most: Size) -> List<Run> {
  proved require least <= most, least <= total_size(runs), are_in_order(runs)
  proved require every run in runs { @has_free(run) and run.size > 0 }
  claim least <= total_size(result) <= most and are_in_order(result)
  claim every run in result { @has_free(run) }

  prove are_apart(runs)
  runs.sort_by_int(run => -run.size)
  var chosen = List<Run>(), total = 0
  for done, run in runs {
    invariant total == total_size(chosen) and total <= most and chosen.size == done
    invariant total >= least or total == total_size(runs[..done])
    invariant every index, part in chosen {
      part.start == runs[index].start and 0 < part.size <= runs[index].size
    }

    if total >= least { break }
    size = min(run.size, most - total)
    chosen.push(Run { start: run.start, size })
    total += size
  }

  chosen.sort_by_int(run => run.start)
  chosen
}

// Returns the first free block at or after `start`, or the disk's end if there's none.
fn Space.first_free(self, start: Address) -> Address {
  claim min(start, @block_count) <= result <= @block_count
  claim result == @block_count or @is_free(result)
  claim every address in start..result { @is_used(address) }

  var at = start
  while at < @block_count {
    invariant start <= at
      and every address in start..min(at, @block_count) { is_set(@used, address) }
    decreases @block_count - at

    free = ~@used[at / 64] >> (at % 64)
    proof finds_first_bit(~@used[at / 64], at % 64)
    if free != 0 { return min(at + Int(free.trailing_zeros()), @block_count) }
    at += 64 - at % 64
  }

  @block_count
}

// Counts the adjacent free blocks that begin at `start`, up to `most` of them.
fn Space.free_run_size(self, start: Address, most: Size) -> Size {
  require start <= @block_count
  claim result <= most and start + result <= @block_count
  claim result == most or not @is_free(start + result)
  claim every address in start..start + result { @is_free(address) }

  end = min(start + most, @block_count)
  var at = start
  while at < end {
    invariant start <= at and every address in start..min(at, end) { not is_set(@used, address) }
    decreases end - at

    used = @used[at / 64] >> (at % 64)
    proof finds_first_bit(@used[at / 64], at % 64)
    if used != 0 { return min(at + Int(used.trailing_zeros()), end) - start }
    at += 64 - at % 64
  }

  end - start
}

fn set_bit(edit bits: [u64], address: Address) {
  require address / 64 < bits.size
  claim every other in 0..64 * bits.size {
    is_set(bits, other) == (is_set(old bits, other) or other == address)
  }

  bits[address / 64] |= u64(1) << (address % 64)
}

fn clear_bit(edit bits: [u64], address: Address) {
  require address / 64 < bits.size
  claim every other in 0..64 * bits.size {
    is_set(bits, other) == (is_set(old bits, other) and other != address)
  }

  bits[address / 64] &= ~(u64(1) << (address % 64))
}

spec fn is_set(bits: [u64], address: Int) -> Bool {
  0 <= address < 64 * bits.size and has_bit(bits[address / 64], address % 64)
}

// Counts the free blocks before `end`.
spec fn free_before(used: [u64], end: Int) -> Int {
  decreases end
  claim 0 <= result <= max(end, 0)
  claim if every address in 0..end { is_set(used, address) } { result == 0 }
  claim if every address in 0..end { not is_set(used, address) } { result == max(end, 0) }

  if end <= 0 { 0 } else { free_before(used, end - 1) + Int(not is_set(used, end - 1)) }
}
