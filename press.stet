// Streams a bundle off the disk, band by band.

must only panic explicitly

part proofs/press

import ./buffers { are_enough, are_just_enough, bytes_read, held, is_ready, least_held }
import ./disk { Address, BlockSize, Disk, finds_bytes }
import ./job { Job, PlaneNumber }
import ./layout { Layout, finds_block, finds_slot, order_of, position_of, starts_order }
import ./order { blocks_in, has_every_block }

// One band of the page. It borrows the press's buffers, so copy any bytes that you want to keep.
pub type Band { pub readonly number: Size, buffers: [Buffer] }

// Returns this band's bytes of one plane. Planes are numbered from 0, in their bundle's order.
pub fn Band.plane(self, plane: PlaneNumber) -> [u8] {
  require plane < @plane_count()

  buffer = @buffers[plane]
  buffer.ring[buffer.start..buffer.start + buffer.band_size]
}

pub fn Band.plane_count(self) -> Size { @buffers.size }

// Whether a band has just its own bytes of each plane, as they are on the disk.
pub spec fn is_from(band: Band, disk: Disk, job: Job, layout: Layout) -> Bool {
  band.number < job.band_count
    and band.plane_count() == job.planes.size
    and every plane, demand in job.planes {
      band.plane(plane).size == demand.offsets[band.number + 1] - demand.offsets[band.number]
        and every at, byte in band.plane(plane) {
          byte == disk.byte_at(layout.blocks_of(plane), demand.offsets[band.number] + at)
        }
    }
}

// Whether the block at this address holds a byte of `band`, or of a later one.
pub spec fn is_wanted(job: Job, layout: Layout, band: Int, address: Address) -> Bool {
  opaque

  0 <= band <= job.band_count and any plane, demand in job.planes {
    any at in demand.offsets[band]..demand.file_size() {
      layout.blocks_of(plane).get(at / job.block_size) == address
    }
  }
}

// Whether a band is being printed from buffers of exactly these sizes.
pub spec fn has_buffers(band: Band, sizes: [Size]) -> Bool {
  band.buffers.size == sizes.size
    and every plane, buffer in band.buffers { buffer.ring.size == sizes[plane] }
}

// Whether a layout has all of a job on this disk, and these are the buffer sizes for it.
pub spec fn can_sweep(disk: Disk, job: Job, layout: Layout, sizes: [Size]) -> Bool {
  job.block_size == disk.block_size
    and (every address in layout.addresses { address < disk.block_count })
    and has_every_block(job, order_of(layout.pattern))
    and are_just_enough(job, order_of(layout.pattern), sizes)
}

// Visits the layout's slots in order, and prints each band from `first_band` on as soon as all of
// it has been read. It reads only the blocks that hold a byte of those bands.
pub fn sweep<E>(
  edit disk: Disk,
  job: Job,
  layout: Layout,
  sizes: [Size],
  first_band: Size,
  print: fn(Band) fails E,
) fails E {
  proved require can_sweep(disk, job, layout, sizes), first_band <= job.band_count

  // It prints each band once and in order, with the right bytes.
  claim before deliver(band, _) {
    band.number == first_band + deliver.calls.size
      and is_from(band, old disk, job, layout)
      and has_buffers(band, sizes)
  }

  claim if succeeds { first_band + deliver.calls.size == job.band_count } else { deliver failed _ }

  // It reads only the blocks that those bands need, each once.
  claim before Disk.read_block(address: address) {
    is_wanted(job, layout, first_band, address)
      and every Disk.read_block(address: earlier) returned _ { earlier < address }
  }

  // The head never seeks to a slot that it doesn't read, except to start at the first.
  claim before Disk.pass_block(self: drive, address: address) {
    drive.head == address or address == layout.addresses.first()
  }

  // The head only goes back to reach the first slot.
  claim disk.meter.backward_seeks
    <= old disk.meter.backward_seeks + backward_seeks_to(old disk, layout, 0)

  var buffers = empty_buffers(job, sizes, first_band)
  var slot: Size = skip_to_start(job, layout, first_band, edit buffers)
  spec start = slot
  for number in first_band..job.band_count {
    // The earlier bands are printed, the head has only gone forward, and the buffers have the rest
    // of what it read.
    invariant first_band + deliver.calls.size == number
    invariant has_swept(old disk, disk, layout, start, slot)
    invariant are_filled(old disk, job, layout, sizes, buffers, slot)
    invariant are_before_band(job, buffers, number, 0)
    invariant every Disk.read_block(address: earlier) returned _ {
      is_before(layout, earlier, slot)
    }

    proof stays_wanted(job, layout, first_band, number)
    slot = read_band(edit disk, job, layout, sizes, edit buffers, number, slot)
    deliver(Band { number, buffers }, print)
  }
}

fn empty_buffers(job: Job, sizes: [Size], first_band: Size) -> List<Buffer> {
  proved require sizes.size == job.planes.size, first_band <= job.band_count
  claim result.size == sizes.size and every plane, buffer in result {
    buffer.ring.size == sizes[plane]
      and buffer.held == 0
      and buffer.band_size == 0
      and buffer.unread == job.planes[plane].file_size()
      and buffer.unwanted == job.planes[plane].offsets[first_band]
  }

  List.filled_by(sizes.size, plane => {
    Buffer {
      ring: List.filled(sizes[plane], u8(0)),
      unread: job.planes[plane].file_size(),
      unwanted: job.planes[plane].offsets[first_band],
    }
  })
}

// Drops the last band from the buffers, and reads from slot `start` on until they have all of this
// one. Returns the next slot.
fn read_band(
  edit disk: Disk,
  job: Job,
  layout: Layout,
  sizes: [Size],
  edit buffers: [Buffer],
  number: Size,
  start: Size,
) -> Size {
  proved require can_sweep(disk, job, layout, sizes),
    number < job.band_count,
    start <= layout.pattern.size
  proved require are_filled(disk, job, layout, sizes, buffers, start),
    are_before_band(job, buffers, number, 0)
  claim has_swept(old disk, disk, layout, start, result)
  claim before Disk.read_block(address: address) {
    is_wanted(job, layout, number, address)
      and not is_before(layout, address, start)
      and every Disk.read_block(address: earlier) returned _ { earlier < address }
  }

  claim every Disk.read_block(address: address) returned _ { is_before(layout, address, result) }
  claim before Disk.pass_block(self: drive, address: address) {
    drive.head == address or address == layout.addresses.first()
  }

  claim are_filled(disk, job, layout, sizes, buffers, result)
    and are_ready(job, buffers, number, buffers.size)

  for plane, demand in job.planes {
    invariant are_filled(disk, job, layout, sizes, buffers, start)
    invariant are_before_band(job, buffers, number, plane)

    proof fits_band(job, number, plane)
    buffers[plane].begin_band(demand.offsets[number + 1] - demand.offsets[number])
  }

  var slot: Size = start
  for waiting in 0..buffers.size {
    invariant has_swept(old disk, disk, layout, start, slot)
    invariant are_filled(old disk, job, layout, sizes, buffers, slot)
    invariant are_ready(job, buffers, number, waiting)
    invariant every Disk.read_block(address: earlier) returned _ {
      is_before(layout, earlier, slot)
    }

    while buffers[waiting].held < buffers[waiting].band_size {
      invariant has_swept(old disk, disk, layout, start, slot)
      invariant are_filled(old disk, job, layout, sizes, buffers, slot)
      invariant are_ready(job, buffers, number, waiting)
      invariant every Disk.read_block(address: earlier) returned _ {
        is_before(layout, earlier, slot)
      }

      decreases layout.pattern.size - slot

      proof fits_slot(job, layout, sizes, slot, number, waiting)
      match layout.pattern[slot] {
        some(plane) if buffers[plane].wants_next_block(job.block_size) => {
          proof reads_slot(old disk, job, layout, slot, plane)
          proof finds_wanted(job, layout, slot, plane, number)
          buffers[plane].load(edit disk, layout.addresses[slot])
        }
        some(plane) => {
          buffers[plane].skip_block(job.block_size)
          pass_slot(edit disk, layout, slot)
        }
        none => pass_slot(edit disk, layout, slot)
      }

      slot += 1
    }
  }

  slot
}

// The head goes to each block that's read, and the next two functions decide where else it goes.
//
// A whole stream starts at the bundle's first slot, and seeks there even if it's a spare one. Any
// other starts at the first slot that it reads, so the head never meets those before it. From then
// on, the head glides over a slot that it doesn't read if that's the next under it. Otherwise the
// slot is in another piece of the bundle, and the head waits until it has a block there to read.

// Returns the slot where the stream starts, and tells the buffers of the blocks before it.
fn skip_to_start(job: Job, layout: Layout, first_band: Size, edit buffers: [Buffer]) -> Size {
  proved require has_every_block(job, order_of(layout.pattern))
  proved require have_skipped(job, layout, buffers, buffers, 0)
  claim result <= layout.pattern.size and have_skipped(job, layout, old buffers, buffers, result)

  if first_band == 0 { return 0 }
  for slot, owner in layout.pattern {
    // Skipping a block never changes which byte its buffer is waiting for.
    invariant have_skipped(job, layout, old buffers, buffers, slot)

    proof passes_slot(job, layout, slot)
    plane = owner else continue
    if buffers[plane].wants_next_block(job.block_size) { return slot }
    buffers[plane].skip_block(job.block_size)
  }

  layout.pattern.size
}

// Goes past a slot without reading it.
fn pass_slot(edit disk: Disk, layout: Layout, slot: Size) {
  require slot < layout.addresses.size, layout.addresses[slot] < disk.block_count
  claim disk.has_visited(old disk, layout.addresses[slot]) or identical(disk, old disk)
  claim before Disk.pass_block(self: drive, address: block) {
    block == layout.addresses[slot] and (slot == 0 or drive.head == block)
  }

  address = layout.addresses[slot]
  if slot == 0 or disk.head == address { disk.pass_block(address) }
}

// Every band goes through here, so that a claim can say which bands are printed.
pub fn deliver<E>(band: Band, print: fn(Band) fails E) fails E { print(band) }

pub spec fn backward_seeks_to(disk: Disk, layout: Layout, slot: Int) -> Int {
  Int(layout.addresses.get(slot) is some(address) and address < (disk.head else 0))
}

// A ring buffer that holds `held` bytes from `start` on. The first `band_size` never wrap around.
type Buffer {
  ring: List<u8>,
  start: Size = 0,
  held: Size = 0,
  band_size: Size = 0,
  // How many of the file's bytes are still on the disk.
  unread: Size,
  // How many of those belong to bands before the first that's to be printed.
  unwanted: Size,
} where start + band_size <= ring.size, held <= ring.size

// Drops the last band's bytes, and makes sure that the next band's will be in one piece. It moves
// bytes only when a lap of the ring ends, so the time that takes is in proportion to the file.
fn Buffer.begin_band(edit self, band_size: Size) {
  require @band_size <= @held, band_size <= @ring.size
  claim @band_size == band_size and @held == old @held - old @band_size
  claim every at in 0..@held { @byte(at) == (old self).byte(old @band_size + at) }

  @start += @band_size
  @held -= @band_size
  @band_size = band_size
  if @start + band_size <= @ring.size { return }

  if @start + @held <= @ring.size {
    @ring.copy_items(@start, 0, @held)
  } else {
    @ring.rotate_left(@start)
  }

  @start = 0
}

// How many bytes the file has in its next block.
fn Buffer.next_block_size(self, block_size: BlockSize) -> Size { min(block_size, @unread) }

fn Buffer.wants_next_block(self, block_size: BlockSize) -> Bool {
  @unwanted < @next_block_size(block_size)
}

fn Buffer.skip_block(edit self, block_size: BlockSize) {
  require not @wants_next_block(block_size)

  @unwanted -= @next_block_size(block_size)
  @unread -= @next_block_size(block_size)
}

// Takes the wanted bytes of the file's next block.
fn Buffer.load(edit self, edit disk: Disk, address: Address) {
  require address < disk.block_count
  require @wants_next_block(disk.block_size)
  proved require @held + @next_block_size(disk.block_size) - @unwanted <= @ring.size

  spec passed = min(old disk.block_size, old @unread)
  spec skipped = old @unwanted
  claim @unread == old @unread - passed and @unwanted == 0
  claim @held == old @held + passed - skipped
  claim every at in 0..old @held { @byte(at) == (old self).byte(at) }
  claim every at in old @held..@held { @byte(at) == disk.block(address)[skipped + at - old @held] }
  claim disk.has_visited(old disk, address)
  claim Disk.pass_block never called
  claim Disk.read_block.calls.size <= 1
  claim before Disk.read_block(address: block) { block == address and skipped < passed }
  claim every Disk.read_block(address: block) returned _ { block == address }

  offset = @unwanted
  size = @next_block_size(disk.block_size) - offset
  end = if @start + @held < @ring.size { @start + @held } else { @start + @held - @ring.size }
  before_wrap = min(size, @ring.size - end)
  @ring.edit_split(end, (edit front, edit back) => {
    disk.read_block_split(
      address,
      edit back[..before_wrap],
      edit front[..size - before_wrap],
      offset,
    )
  })

  @held += size
  @unread -= offset + size
  @unwanted = 0
}
