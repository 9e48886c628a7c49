// Terms and lemmas for the proofs in disk.stet.

part of disk

spec fn block_of(bytes: [u8], block_size: BlockSize, address: Int) -> [u8] {
  opaque

  claim result.size == block_size

  start = address * block_size
  if 0 <= start <= bytes.size - block_size {
    bytes[start..start + block_size]
  } else {
    repeated_byte(0, block_size)
  }
}

spec fn byte_of(bytes: [u8], block_size: BlockSize, addresses: [Address], at: Int) -> u8 {
  block_of(bytes, block_size, addresses.get(at / block_size) else 0).get(at % block_size) else 0
}

spec fn bytes_of(bytes: [u8], block_size: BlockSize, addresses: [Address], size: Size) -> [u8] {
  opaque

  claim result.size == size
  claim every at, byte in result { byte == byte_of(bytes, block_size, addresses, at) }

  range_list(0, size).map(at => byte_of(bytes, block_size, addresses, at))
}

// Blocks with the same bytes make the same string, wherever they are.
pub proof fn same_blocks_same_bytes(
  before: Disk,
  sources: [Address],
  after: Disk,
  targets: [Address],
  size: Size,
) {
  require before.block_size == after.block_size
  require targets.size >= sources.size == size.ceil_div(before.block_size)
  require every index, source in sources { after.block(targets[index]) == before.block(source) }
  claim after.bytes_in(targets, size) == before.bytes_in(sources, size)
}

pub proof fn joins_bytes(
  before: Disk,
  after: Disk,
  addresses: [Address],
  size: Size,
  bytes: [u8],
  end: Size,
) {
  require end == size + bytes.size, after.has_added(before, addresses, size, bytes, end)
  claim after.bytes_in(addresses, end) == before.bytes_in(addresses, size) + bytes
}

// Says which bytes of a string of blocks are in the block of this index.
pub proof fn finds_bytes(disk: Disk, addresses: [Address], index: Int) {
  require 0 <= index < addresses.size

  spec start = index * disk.block_size
  claim every at in start..start + disk.block_size {
    disk.byte_at(addresses, at) == disk.block(addresses[index])[at - start]
  }
}

spec fn are_among(pending: Pending, moves: [Move]) -> Bool {
  every source: Address {
    if pending.get(source) is some(target) { moves.has(Move { source, target }) }
  }
}

// Each block that's still pending is where it was, and the others have arrived, except for the one
// that's being carried.
spec fn is_moved_so_far(
  moves: [Move],
  pending: Pending,
  before: Disk,
  now: Disk,
  carried: Int,
) -> Bool {
  (every move in moves {
    if pending.has(move.source) {
      pending.get(move.source) == move.target
        and now.block(move.source) == before.block(move.source)
    } else {
      move.source == carried
        or (now.block(move.target) == before.block(move.source) and not pending.has(move.target))
    }
  })
    and are_among(pending, moves)
    and every address in 0..now.block_count {
      now.block(address) == before.block(address) or any move in moves { move.target == address }
    }
}
