// A simulated disk: a row of equal blocks, and a head whose work is metered.

must only panic explicitly

part proofs/disk

pub type BlockSize = Size where it >= 1

// The position of a block on the disk.
pub type Address = Size

// Whether each address is greater than all those before it.
pub spec fn ascends(addresses: [Address]) -> Bool {
  every later in 0..addresses.size {
    every earlier in 0..later { addresses[earlier] < addresses[later] }
  }
}

// What the disk has done since the meter was last reset.
pub data Meter {
  blocks_read: Int = 0,
  blocks_written: Int = 0,
  // The times that the head went anywhere but on to the next block.
  seeks: Int = 0,
  // Those of the seeks that went toward the start of the disk.
  backward_seeks: Int = 0,
}

pub data Move { source: Address, target: Address }

pub type Disk {
  pub readonly block_size: BlockSize,
  pub readonly block_count: Size,
  bytes: List<u8>,
  // The block that can be reached without a seek, or none if the head is parked.
  pub readonly head: Address? = none,
  pub readonly meter: Meter = Meter {},
} where block_count <= Size.max_items(), bytes.size == block_count * block_size

// The bytes of one block.
pub spec fn Disk.block(self, address: Int) -> [u8] { block_of(@bytes, @block_size, address) }

// A byte of the string that these blocks make.
pub spec fn Disk.byte_at(self, addresses: [Address], at: Int) -> u8 {
  byte_of(@bytes, @block_size, addresses, at)
}

// The first `size` bytes of that string.
pub spec fn Disk.bytes_in(self, addresses: [Address], size: Size) -> [u8] {
  bytes_of(@bytes, @block_size, addresses, size)
}

// Whether these are just enough blocks of this disk for `size` bytes, and in ascending order.
pub spec fn Disk.fits(self, addresses: [Address], size: Int) -> Bool {
  addresses.size == size.ceil_div(@block_size)
    and ascends(addresses)
    and every address in addresses { address < @block_count }
}

// Whether, as far as `end`, these blocks have the `size` bytes of `before`, and then `bytes`.
pub spec fn Disk.has_added(
  self,
  before: Disk,
  addresses: [Address],
  size: Int,
  bytes: [u8],
  end: Int,
) -> Bool {
  every at in 0..min(end, size + bytes.size) {
    @byte_at(addresses, at)
      == if at < size { before.byte_at(addresses, at) } else { bytes[at - size] }
  }
}

pub spec fn Disk.keeps_other_blocks(self, before: Disk, changed: [Address]) -> Bool {
  every other in 0..@block_count { changed.has(other) or @block(other) == before.block(other) }
}

// Whether the head has gone from where it was in `before` over this block, and no others.
pub spec fn Disk.has_visited(self, before: Disk, address: Address) -> Bool {
  @head == address + 1
    and @meter.backward_seeks == before.meter.backward_seeks + Int(address < (before.head else 0))
}

pub fn Disk.new(block_size: BlockSize, block_count: Size) -> Disk {
  require block_count <= Size.max_items() / block_size
  claim result.block_size == block_size and result.block_count == block_count

  Disk { block_size, block_count, bytes: List.filled(block_count * block_size, u8(0)) }
}

// Reads one block, and fills `out` with its bytes from `offset` on.
pub fn Disk.read_block(edit self, address: Address, edit out: [u8], offset: Size = 0) {
  require address < @block_count, offset + out.size <= @block_size
  claim out == @block(address)[offset..offset + out.size]
  claim @has_visited(old self, address)

  @go_to(address)
  @meter.blocks_read += 1
  start = address * @block_size + offset
  out.copy_from(@bytes[start..start + out.size])
}

// Reads one block, and fills `first` and then `second` with its bytes from `offset` on.
pub fn Disk.read_block_split(
  edit self,
  address: Address,
  edit first: [u8],
  edit second: [u8],
  offset: Size,
) {
  require address < @block_count, offset + first.size + second.size <= @block_size
  claim first == @block(address)[offset..offset + first.size]
  claim second == @block(address)[offset + first.size..offset + first.size + second.size]
  claim @has_visited(old self, address)

  @read_block(address, edit first, offset)
  start = address * @block_size + offset + first.size
  second.copy_from(@bytes[start..start + second.size])
}

// Lets a block go by under the head, which is quicker than seeking past it.
pub fn Disk.pass_block(edit self, address: Address) {
  require address < @block_count
  claim @has_visited(old self, address)

  @go_to(address)
}

// Writes one block, and fills what `bytes` leaves of it with zeros.
pub fn Disk.write_block(edit self, address: Address, bytes: [u8]) {
  require address < @block_count, bytes.size <= @block_size
  claim @block(address)[..bytes.size] == bytes
  claim every other in 0..@block_count {
    other == address or @block(other) == (old self).block(other)
  }

  @go_to(address)
  @meter.blocks_written += 1
  start = address * @block_size
  @bytes[start..start + bytes.size].copy_from(bytes)
  @bytes[start + bytes.size..start + @block_size].fill(0)
}

// Treats these blocks as one string of bytes, and fills `out` from `offset` on.
pub fn Disk.read_blocks(edit self, addresses: [Address], offset: Size, edit out: [u8]) {
  proved require offset + out.size <= addresses.size * @block_size
  proved require every address in addresses { address < @block_count }
  claim every at, byte in out { byte == @byte_at(addresses, offset + at) }

  var index = offset / @block_size, skipped = offset % @block_size, done = 0
  while done < out.size {
    invariant done == out.size or index * @block_size + skipped == offset + done
    invariant every at in 0..done { out[at] == @byte_at(addresses, offset + at) }
    decreases out.size - done

    size = min(@block_size - skipped, out.size - done)
    @read_block(addresses[index], edit out[done..done + size], skipped)
    done += size
    index += 1
    skipped = 0
  }
}

pub fn Disk.write_blocks(edit self, addresses: [Address], bytes: [u8]) {
  proved require @fits(addresses, bytes.size)
  claim @bytes_in(addresses, bytes.size) == bytes
  claim @keeps_other_blocks(old self, addresses)

  for index, address in addresses {
    invariant every at, byte in bytes {
      at / @block_size >= index or @byte_at(addresses, at) == byte
    }

    @write_block(address, bytes[index * @block_size..].first_items(@block_size))
  }
}

// Adds bytes to a string of `size` bytes, but only as many as its last block has space for.
pub fn Disk.fill_last_block(edit self, addresses: [Address], size: Size, bytes: [u8]) {
  require addresses.size == (size + bytes.size).ceil_div(@block_size)
  proved require @fits(addresses, size + bytes.size)
  claim @has_added(old self, addresses, size, bytes, size.ceil_div(@block_size) * @block_size)
  claim @keeps_other_blocks(old self, addresses)

  kept = size % @block_size
  if kept == 0 or bytes.is_empty() { return }
  address = addresses[size / @block_size]
  var block = List.filled(kept, u8(0))
  @read_block(address, edit block)
  block.extend(bytes.first_items(@block_size - kept))
  @write_block(address, block)
}

// Adds the rest of those bytes, which go in new blocks.
pub fn Disk.write_new_blocks(edit self, addresses: [Address], size: Size, bytes: [u8]) {
  require addresses.size == (size + bytes.size).ceil_div(@block_size)
  proved require @fits(addresses, size + bytes.size)
  claim every at in 0..size + bytes.size {
    @byte_at(addresses, at)
      == if at < size.ceil_div(@block_size) * @block_size {
        (old self).byte_at(addresses, at)
      } else {
        bytes[at - size]
      }
  }

  claim @keeps_other_blocks(old self, addresses)

  first = size.ceil_div(@block_size)
  if first == addresses.size { return }
  @write_blocks(addresses[first..], bytes[first * @block_size - size..])
}

// Makes these moves as if all at once. It needs no free blocks: before it overwrites a block that
// has yet to move, it picks that one up, and moves it next.
pub fn Disk.move_blocks(edit self, moves: [Move]) {
  proved require are_separate(moves)
  proved require every move in moves { move.source < @block_count and move.target < @block_count }
  claim every move in moves { @block(move.target) == (old self).block(move.source) }
  claim every address in 0..@block_count {
    @block(address) == (old self).block(address) or any move in moves { move.target == address }
  }

  if moves.is_empty() { return }
  var pending = pending_of(moves)
  var carried = List.filled(@block_size, u8(0)), displaced = List.filled(@block_size, u8(0))
  for done, move in moves {
    invariant is_moved_so_far(moves, pending, old self, self, -1)

    var target = pending.swap_remove(move.source) else continue
    spec var source = move.source
    prove moves[done] == Move { source, target }
    @read_block(move.source, edit carried)
    while pending.swap_remove(target) is some(next_target) {
      invariant is_moved_so_far(moves, pending, old self, self, source)
      invariant every earlier in moves[..done + 1] { not pending.has(earlier.source) }
      invariant moves.has(Move { source, target }) and source != target and not pending.has(source)
      invariant carried == (old self).block(source)
      decreases pending.size

      @read_block(target, edit displaced)
      @write_block(target, carried)
      swap(edit carried, edit displaced)
      spec source = target
      target = next_target
    }

    @write_block(target, carried)
  }
}

// Whether no two moves share a source, or a target.
pub spec fn are_separate(moves: [Move]) -> Bool {
  every later in 0..moves.size {
    every earlier in 0..later {
      moves[earlier].source != moves[later].source and moves[earlier].target != moves[later].target
    }
  }
}

// Zeroes the meter and parks the head, so that a measurement doesn't depend on what came before it.
pub fn Disk.reset_meter(edit self) {
  @meter = Meter {}
  @head = none
}

fn Disk.go_to(edit self, address: Address) {
  require address < @block_count
  claim @has_visited(old self, address)

  if @head is some(head) and head != address {
    @meter.seeks += 1
    if address < head { @meter.backward_seeks += 1 }
  }

  @head = address + 1
}

// The moves that have yet to be made, as a target for each source.
type Pending = Map<Address, Address>

fn pending_of(moves: [Move]) -> Pending {
  proved require are_separate(moves)
  claim every move in moves {
    result.get(move.source) == if move.source == move.target { none } else { some(move.target) }
  }

  claim are_among(result, moves)

  var pending = Pending()
  pending.reserve(moves.size)
  for move in moves {
    if move.source != move.target { pending[move.source] = move.target }
  }

  pending
}
