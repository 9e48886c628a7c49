// Keeps track of which blocks of a disk are free.

import ./disk { Address }

pub type Space {
  block_count: Size,
  // One bit for each block, which is set if the block is in use.
  used: List<u64>,
  pub readonly free_count: Size,
  // Every block before this one is in use, so searches can start here.
  search_start: Address = 0,
}

// A stretch of adjacent blocks.
data Run { start: Address, size: Size }

pub fn Space.new(block_count: Size) -> Space {
  Space {
    block_count,
    used: List.filled(block_count.ceil_div(64), u64(0)),
    free_count: block_count,
  }
}

// Takes from `least` to `most` blocks, and returns them in ascending order. A seek costs more than
// a missing spare block, so it settles for fewer than `most` if that keeps them adjacent.
pub fn Space.allocate(edit self, least: Size, most: Size) -> List<Address> {
  require least <= most, least <= @free_count

  var addresses = List<Address>()
  addresses.reserve(min(most, @free_count))
  @search_start = @first_free(@search_start)
  for run in @choose_runs(least, most) {
    for address in run.start..run.start + run.size { addresses.push(address) }
  }

  @occupy(addresses)
  addresses
}

// Takes the adjacent free blocks that begin at `start`, up to `most` of them.
pub fn Space.allocate_at(edit self, start: Address, most: Size) -> List<Address> {
  addresses = List.filled_by(@free_run_size(start, most), index => Address(start + index))
  @occupy(addresses)
  addresses
}

pub fn Space.release(edit self, addresses: [Address]) {
  for address in addresses {
    if @is_free(address) { panic("a block was released twice") }
    @used[address / 64] &= ~bit(address)
    @search_start = min(@search_start, address)
  }

  @free_count += addresses.size
}

fn Space.occupy(edit self, addresses: [Address]) {
  for address in addresses {
    if not @is_free(address) { panic("a block was allocated twice") }
    @used[address / 64] |= bit(address)
  }

  @free_count -= addresses.size
}

// Returns the first run with room for `most`, or else the fewest runs with room for `least`.
fn Space.choose_runs(self, least: Size, most: Size) -> List<Run> {
  var short_runs = List<Run>(), start = @search_start
  while start < @block_count {
    run = Run { start, size: @free_run_size(start, most) }
    if run.size == most { return [run] }
    short_runs.push(run)
    start = @first_free(start + run.size)
  }

  short_runs.sort_by_int(run => -run.size)
  var chosen = List<Run>(), total = 0
  for run in short_runs {
    if total >= least { break }
    size = min(run.size, most - total)
    chosen.push(Run { start: run.start, size })
    total += size
  }

  chosen.sorted_by(run => run.start)
}

// Returns the first free block at or after `start`, or the disk's end if there's none.
fn Space.first_free(self, start: Address) -> Address {
  var at = start
  while at < @block_count {
    decreases @block_count - at

    free = ~@used[at / 64] >> (at % 64)
    if free != 0 { return min(at + Int(free.trailing_zeros()), @block_count) }
    at += 64 - at % 64
  }

  @block_count
}

// Counts the adjacent free blocks that begin at `start`, up to `most` of them.
fn Space.free_run_size(self, start: Address, most: Size) -> Size {
  end = min(start + most, @block_count)
  var at = start
  while at < end {
    decreases end - at

    used = @used[at / 64] >> (at % 64)
    if used != 0 { return min(at + Int(used.trailing_zeros()), end) - start }
    at += 64 - at % 64
  }

  end - start
}

fn Space.is_free(self, address: Address) -> Bool { (@used[address / 64] & bit(address)) == 0 }

fn bit(address: Address) -> u64 { u64(1) << (address % 64) }
