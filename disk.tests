import random

test "a short write leaves nothing of the block's old bytes" {
  var disk = Disk.new(4, 2)
  disk.write_block(0, "abcd")
  disk.write_block(1, "efgh")
  disk.write_block(0, "x")

  var out = [u8(9); 4]
  disk.read_block(0, edit out)
  expect out == ['x', 0, 0, 0]
  disk.read_block(1, edit out[..2], offset: 1)
  expect out == ['f', 'g', 0, 0]
}

test "the meter counts each jump of the head, and which way it went" {
  var disk = Disk.new(1, 10), out = [u8(0)]
  for address in [3, 4, 5, 8, 8, 0] { disk.read_block(address, edit out) }
  disk.write_block(1, "a")
  expect disk.meter == Meter { blocks_read: 6, blocks_written: 1, seeks: 3, backward_seeks: 2 }

  disk.reset_meter()
  disk.read_block(7, edit out)
  expect disk.meter == Meter { blocks_read: 1 }
}

test "moves may form chains and cycles, and each costs one read and one write" (seed: u16) {
  count = each(0, 1, 5, 8)
  var sources = List.filled_by(8, at => Size(at)), rng = random.new(seed)
  rng.shuffle(edit sources)
  var targets = copy sources
  rng.shuffle(edit targets)

  var disk = Disk.new(1, 8), expected = List.filled_by(8, at => u8(at))
  for at in 0..8 { disk.write_block(at, [u8(at)]) }
  for index in 0..count { expected[targets[index]] = u8(sources[index]) }

  disk.reset_meter()
  disk.move_blocks(List.filled_by(count, index => Move {
    source: sources[index],
    target: targets[index],
  }))

  expect disk.bytes == expected
  var moved = 0
  for index in 0..count { moved += Int(sources[index] != targets[index]) }
  expect disk.meter.blocks_read == moved and disk.meter.blocks_written == moved
}

test "bytes are added to a string of blocks, with one read at most" {
  text = "the quick fox"
  size = each(0..=text.size)
  end = each(size..=text.size)
  addresses = [1, 2, 4, 7].map(at => Address(at))
  (old_count, count) = (size.ceil_div(4), end.ceil_div(4))
  var disk = Disk.new(4, 8), out = List.filled(end, u8(0))
  disk.write_new_blocks(addresses[..old_count], 0, text[..size])

  disk.reset_meter()
  disk.fill_last_block(addresses[..count], size, text[size..end])
  disk.write_new_blocks(addresses[..count], size, text[size..end])
  rewritten = Int(size % 4 != 0 and size < end)
  expect disk.meter.blocks_read == rewritten
  expect disk.meter.blocks_written == rewritten + count - old_count

  disk.read_blocks(addresses, 0, edit out)
  expect out == text[..end].bytes
}
