// Terms and lemmas for the proofs in press.stet.

part of press

// One of the bytes that a buffer holds, counting from the oldest.
spec fn Buffer.byte(self, at: Int) -> u8 {
  @ring.get(if @start + at < @ring.size { @start + at } else { @start + at - @ring.size }) else 0
}

// Where in its file the oldest byte is, or the first that's wanted if it holds none.
spec fn Buffer.offset(self, job: Job, plane: Int) -> Int {
  job.planes[plane].file_size() - @unread + @unwanted - @held
}

spec fn Buffer.is_at_band(self, job: Job, plane: Int, band: Int) -> Bool {
  offsets = job.planes[plane].offsets
  @offset(job, plane) == offsets[band] and @band_size == offsets[band + 1] - offsets[band]
}

// How much of a plane's file is in the slots before this one.
spec fn read_before(job: Job, layout: Layout, slot: Int, plane: Int) -> Int {
  opaque

  if 0 <= slot <= layout.pattern.size and 0 <= plane < job.planes.size {
    min(
      blocks_in(order_of(layout.pattern[..slot]), plane) * job.block_size,
      job.planes[plane].file_size(),
    )
  } else {
    0
  }
}

// Each buffer has the last wanted bytes of its plane that were in the slots before `slot`.
spec fn are_filled(
  disk: Disk,
  job: Job,
  layout: Layout,
  sizes: [Size],
  buffers: [Buffer],
  slot: Int,
) -> Bool {
  buffers.size == job.planes.size and every plane, buffer in buffers {
    buffer.ring.size == sizes[plane]
      and job.planes[plane].file_size() - buffer.unread == read_before(job, layout, slot, plane)
      and (buffer.unwanted == 0 or buffer.held == 0)
      and every at in 0..buffer.held {
        buffer.byte(at) == disk.byte_at(layout.blocks_of(plane), buffer.offset(job, plane) + at)
      }
  }
}

// The buffers hold nothing, and have only skipped unwanted blocks since they were as in `before`.
spec fn have_skipped(job: Job, layout: Layout, before: [Buffer], now: [Buffer], slot: Int) -> Bool {
  now.size == before.size == job.planes.size and every plane, buffer in now {
    buffer.ring.size == before[plane].ring.size
      and buffer.held == 0
      and buffer.band_size == 0
      and buffer.offset(job, plane) == before[plane].offset(job, plane)
      and job.planes[plane].file_size() - buffer.unread == read_before(job, layout, slot, plane)
  }
}

// Every buffer starts at this band, and the first `planes_done` have all of it.
spec fn are_ready(job: Job, buffers: [Buffer], band: Int, planes_done: Int) -> Bool {
  every plane, buffer in buffers {
    buffer.is_at_band(job, plane, band)
      and (plane >= planes_done or buffer.band_size <= buffer.held)
  }
}

// The first `planes_done` buffers start at this band, and the others have all of the one before.
spec fn are_before_band(job: Job, buffers: [Buffer], band: Int, planes_done: Int) -> Bool {
  every plane, buffer in buffers {
    if plane < planes_done {
      buffer.is_at_band(job, plane, band)
    } else {
      buffer.offset(job, plane) + buffer.band_size == job.planes[plane].offsets[band]
        and buffer.band_size <= buffer.held
    }
  }
}

// The head hasn't moved, or it has gone to a slot from `start` on, and then forward over some of
// those before `end`.
spec fn has_swept(before: Disk, now: Disk, layout: Layout, start: Int, end: Int) -> Bool {
  0 <= start <= end <= layout.addresses.size
    and ((now.head == before.head and now.meter.backward_seeks == before.meter.backward_seeks)
      or (start < end
        and now.head is some(head)
        and head <= layout.addresses[end - 1] + 1
        and now.meter.backward_seeks
          <= before.meter.backward_seeks + backward_seeks_to(before, layout, start)))
}

proof fn fits_band(job: Job, band: Int, plane: Int) {
  require 0 <= band < job.band_count, 0 <= plane < job.planes.size

  spec offsets = job.planes[plane].offsets
  claim 0 <= offsets[band + 1] - offsets[band] <= least_held(job, band, plane)
}

// Whether a slot adds one block to what's been read of its plane, and nothing to the others.
spec fn is_next_block(job: Job, layout: Layout, slot: Int) -> Bool {
  (if layout.pattern[slot] is some(plane) { plane < job.planes.size })
    and every plane, demand in job.planes {
      read_before(job, layout, slot + 1, plane)
        == if layout.pattern[slot] == plane {
          min(read_before(job, layout, slot, plane) + job.block_size, demand.file_size())
        } else {
          read_before(job, layout, slot, plane)
        }
    }
}

proof fn passes_slot(job: Job, layout: Layout, slot: Int) {
  require has_every_block(job, order_of(layout.pattern)), 0 <= slot < layout.pattern.size
  claim is_next_block(job, layout, slot)

  starts_order(layout.pattern, slot + 1)
}

// While a band is waiting, there's another slot, and its block fits its buffer.
proof fn fits_slot(job: Job, layout: Layout, sizes: [Size], slot: Int, band: Int, waiting: Int) {
  spec order = order_of(layout.pattern)

  require has_every_block(job, order), are_just_enough(job, order, sizes)
  require 0 <= slot <= layout.pattern.size,
    0 <= band < job.band_count,
    0 <= waiting < job.planes.size
  require read_before(job, layout, slot, waiting) < job.planes[waiting].offsets[band + 1]

  claim slot < layout.pattern.size and is_next_block(job, layout, slot)
  claim if layout.pattern[slot] is some(plane) {
    read_before(job, layout, slot + 1, plane) - job.planes[plane].offsets[band] <= sizes[plane]
  }

  passes_slot(job, layout, slot)
  starts_order(layout.pattern, slot + 1)
  spec position = position_of(layout.pattern, slot)
  prove not is_ready(job, order, position, band)
  if layout.pattern[slot] is some(plane) {
    prove held(job, order, position + 1, band, plane) <= sizes[plane]
  }
}

// A slot has the next bytes of its plane.
proof fn reads_slot(disk: Disk, job: Job, layout: Layout, slot: Int, plane: PlaneNumber) {
  require job.block_size == disk.block_size, plane < job.planes.size
  require 0 <= slot < layout.pattern.size, layout.pattern[slot] == plane

  spec start = read_before(job, layout, slot, plane)
  claim every at in start..min(start + job.block_size, job.planes[plane].file_size()) {
    disk.byte_at(layout.blocks_of(plane), at) == disk.block(layout.addresses[slot])[at - start]
  }

  finds_block(layout, slot, plane)
  starts_order(layout.pattern, slot)
  finds_bytes(disk, layout.blocks_of(plane), blocks_in(order_of(layout.pattern[..slot]), plane))
}

// Whether an address is no later than that of the slot before this one.
spec fn is_before(layout: Layout, address: Address, slot: Int) -> Bool {
  0 < slot <= layout.addresses.size and address <= layout.addresses[slot - 1]
}

// A slot is wanted if its bytes go past the start of the band.
proof fn finds_wanted(job: Job, layout: Layout, slot: Int, plane: PlaneNumber, band: Int) {
  require 0 <= slot < layout.pattern.size, layout.pattern[slot] == plane
  require plane < job.planes.size, 0 <= band < job.band_count

  spec start = read_before(job, layout, slot, plane)
  spec at = max(start, job.planes[plane].offsets[band])
  claim if at < min(start + job.block_size, job.planes[plane].file_size()) {
    is_wanted(job, layout, band, layout.addresses[slot])
  }

  finds_block(layout, slot, plane)
  starts_order(layout.pattern, slot)
  if at < min(start + job.block_size, job.planes[plane].file_size()) {
    prove at / job.block_size == blocks_in(order_of(layout.pattern[..slot]), plane)
  }
}

proof fn stays_wanted(job: Job, layout: Layout, first_band: Int, band: Int) {
  require 0 <= first_band <= band <= job.band_count
  claim every address: Address {
    if is_wanted(job, layout, band, address) { is_wanted(job, layout, first_band, address) }
  }
}
