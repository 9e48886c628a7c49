// A simulated disk: a row of equal blocks, and a head whose work is metered.

pub type BlockSize = Size where it >= 1

// The position of a block on the disk.
pub type Address = Size

// Whether each address is greater than all those before it.
pub spec fn ascends(addresses: [Address]) -> Bool {
  every later in 0..addresses.size {
    every earlier in 0..later { addresses[earlier] < addresses[later] }
  }
}

// What the disk has done since the meter was last reset.
pub data Meter {
  blocks_read: Int = 0,
  blocks_written: Int = 0,
  // The times that the head went anywhere but on to the next block.
  seeks: Int = 0,
  // Those of the seeks that went toward the start of the disk.
  backward_seeks: Int = 0,
}

pub data Move { source: Address, target: Address }

pub type Disk {
  pub readonly block_size: BlockSize,
  pub readonly block_count: Size,
  bytes: List<u8>,
  // The block that can be reached without a seek, or none if the head is parked.
  head: Address? = none,
  pub readonly meter: Meter = Meter {},
}

pub fn Disk.new(block_size: BlockSize, block_count: Size) -> Disk {
  Disk { block_size, block_count, bytes: List.filled(block_size * block_count, u8(0)) }
}

// Reads one block, and fills `out` with its bytes from `offset` on.
pub fn Disk.read_block(edit self, address: Address, edit out: [u8], offset: Size = 0) {
  require offset + out.size <= @block_size

  @go_to(address)
  @meter.blocks_read += 1
  start = address * @block_size + offset
  out.copy_from(@bytes[start..start + out.size])
}

// Reads one block, and fills `first` and then `second` with its bytes.
pub fn Disk.read_block_split(edit self, address: Address, edit first: [u8], edit second: [u8]) {
  require first.size + second.size <= @block_size

  @read_block(address, edit first)
  start = address * @block_size + first.size
  second.copy_from(@bytes[start..start + second.size])
}

// Lets a block go by under the head, which is quicker than seeking past it.
pub fn Disk.pass_block(edit self, address: Address) { @go_to(address) }

// Writes one block, and fills what `bytes` leaves of it with zeros.
pub fn Disk.write_block(edit self, address: Address, bytes: [u8]) {
  require bytes.size <= @block_size

  @go_to(address)
  @meter.blocks_written += 1
  start = address * @block_size
  @bytes[start..start + bytes.size].copy_from(bytes)
  @bytes[start + bytes.size..start + @block_size].fill(0)
}

// Treats these blocks as one string of bytes, and fills `out` from `offset` on.
pub fn Disk.read_blocks(edit self, addresses: [Address], offset: Size, edit out: [u8]) {
  var index = offset / @block_size, skipped = offset % @block_size, done = 0
  while done < out.size {
    decreases out.size - done

    size = min(@block_size - skipped, out.size - done)
    @read_block(addresses[index], edit out[done..done + size], skipped)
    done += size
    index += 1
    skipped = 0
  }
}

pub fn Disk.write_blocks(edit self, addresses: [Address], bytes: [u8]) {
  require addresses.size == bytes.size.ceil_div(@block_size)

  for index, address in addresses {
    @write_block(address, bytes[index * @block_size..].first_items(@block_size))
  }
}

// Makes these moves as if all at once. No two may share a source, or a target. It needs no free
// blocks: before it overwrites a block that has yet to move, it picks that one up, and moves it
// next.
pub fn Disk.move_blocks(edit self, moves: [Move]) {
  var pending = Pending(moves)
  var carried = List.filled(@block_size, u8(0)), displaced = List.filled(@block_size, u8(0))
  for move in moves {
    var target = pending.remove(move.source) else continue
    @read_block(move.source, edit carried)
    while pending.remove(target) is some(next_target) {
      @read_block(target, edit displaced)
      @write_block(target, carried)
      swap(edit carried, edit displaced)
      target = next_target
    }

    @write_block(target, carried)
  }
}

// Zeroes the meter and parks the head, so that a measurement doesn't depend on what came before it.
pub fn Disk.reset_meter(edit self) {
  @meter = Meter {}
  @head = none
}

fn Disk.go_to(edit self, address: Address) {
  if @head is some(head) and head != address {
    @meter.seeks += 1
    if address < head { @meter.backward_seeks += 1 }
  }

  @head = address + 1
}

// The moves that have yet to be made. It has a target for each block from `first` on, which is the
// block itself if it's staying. That's much faster than a hash table, as the sources lie close
// together.
type Pending { first: Address, targets: List<Address> }

fn Pending.new(moves: [Move]) -> Pending {
  first = moves.min_by(move => move.source)?.source else return Pending { first: 0, targets: [] }
  last = moves.max_by(move => move.source)?.source else first
  var targets = List.filled_by(last - first + 1, index => Address(first + index))
  for move in moves { targets[move.source - first] = move.target }
  Pending { first, targets }
}

// Returns where a block has to go, or none if it's staying or has already been picked up.
fn Pending.remove(edit self, source: Address) -> Address? {
  edit target = try @targets.get(source - @first)
  if target == source { none } else { replace(edit target, source) }
}
