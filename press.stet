// Streams a bundle off the disk, band by band.

import ./disk { Address, Disk }
import ./job { Job, PlaneNumber }
import ./layout { Layout }

// One band of the page. It borrows the press's buffers, so copy any bytes that you want to keep.
pub type Band { pub readonly number: Size, buffers: [Buffer] }

// Returns this band's bytes of one plane. Planes are numbered from 0, in their bundle's order.
pub fn Band.plane(self, plane: PlaneNumber) -> [u8] {
  require plane < @buffers.size

  buffer = @buffers[plane]
  buffer.ring[buffer.start..buffer.start + buffer.band_size]
}

pub fn Band.plane_count(self) -> Size { @buffers.size }

// Visits the layout's slots in order, and prints each band as soon as all of it has been read.
pub fn sweep<E>(edit disk: Disk, job: Job, layout: Layout, sizes: [Size], print: fn(Band) fails E)
    fails E {
  var buffers = List.filled_by(sizes.size, plane => {
    Buffer { ring: List.filled(sizes[plane], u8(0)), unread: job.planes[plane].file_size() }
  })

  var slot = 0
  for number in 0..job.band_count {
    for plane, demand in job.planes {
      buffers[plane].begin_band(demand.offsets[number + 1] - demand.offsets[number])
    }

    for waiting in 0..buffers.size {
      while buffers[waiting].held < buffers[waiting].band_size {
        decreases layout.pattern.size - slot

        match layout.pattern[slot] {
          some(plane) => buffers[plane].load(edit disk, layout.addresses[slot])
          none => disk.pass_block(layout.addresses[slot])
        }

        slot += 1
      }
    }

    print(Band { number, buffers })
  }
}

// A ring buffer that holds `held` bytes from `start` on. The first `band_size` never wrap around.
type Buffer {
  ring: List<u8>,
  start: Size = 0,
  held: Size = 0,
  band_size: Size = 0,
  // How many of the file's bytes are still on the disk.
  unread: Size,
}

// Drops the last band's bytes, and makes sure that the next band's will be in one piece. It moves
// bytes only when a lap of the ring ends, so the time that takes is in proportion to the file.
fn Buffer.begin_band(edit self, band_size: Size) {
  @start += @band_size
  @held -= @band_size
  @band_size = band_size
  if @start + band_size <= @ring.size { return }

  if @start + @held <= @ring.size {
    @ring.copy_items(@start, 0, @held)
  } else {
    @ring.rotate_left(@start)
  }

  @start = 0
}

fn Buffer.load(edit self, edit disk: Disk, address: Address) {
  size = min(disk.block_size, @unread)
  if size > @ring.size - @held { panic("a reported buffer size was too small") }

  end = (@start + @held) % @ring.size
  before_wrap = min(size, @ring.size - end)
  @ring.edit_split(end, (edit front, edit back) => {
    disk.read_block_split(address, edit back[..before_wrap], edit front[..size - before_wrap])
  })

  @held += size
  @unread -= size
}
