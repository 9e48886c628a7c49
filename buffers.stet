// Works out how much of each plane a press has to hold to print a job in one forward pass.
//
// The press reads each block into its plane's buffer, where a file's last block takes only the
// bytes that it has. It prints a band as soon as every buffer holds that band's bytes, which frees
// them. Printing any later could only add to what's held, so these sizes are the smallest for the
// order.

import ./job { Job, PlaneNumber }
import ./order { covered_by }

// Returns the most bytes that each plane's buffer ever holds. The order has to have all the blocks.
pub fn smallest_buffers(job: Job, order: [PlaneNumber]) -> List<Size> {
  claim result.size == job.planes.size

  // The press gets to print every band.
  claim every band in 0..job.band_count { is_ready(job, order, order.size, band) }

  // No block that's read while the press is waiting overflows a buffer.
  claim are_enough(job, order, order.size, result)

  // Each buffer gets completely full while the press is waiting, so it can't be any smaller.
  claim every plane, size in result { size == 0 or is_reached(job, order, plane, size) }

  var loaded = List.filled(job.planes.size, Size(0)), peaks = List.filled(job.planes.size, Size(0))
  var position = 0
  for band in 0..job.band_count {
    invariant is_measured_so_far(job, order, position, band, 0, loaded, peaks)

    for waiting, demand in job.planes {
      invariant is_measured_so_far(job, order, position, band, waiting, loaded, peaks)

      while loaded[waiting] < demand.offsets[band + 1] {
        invariant is_measured_so_far(job, order, position, band, waiting, loaded, peaks)
        decreases order.size - position

        prove not is_ready(job, order, position, band)
        prove every earlier in 0..band { is_ready(job, order, position, earlier) }
        spec peaks_before = peaks
        plane = order[position]
        position += 1
        loaded[plane] = min(loaded[plane] + job.block_size, job.planes[plane].file_size())
        prove loaded[plane] == bytes_read(job, order, position, plane)
        prove loaded[plane] - job.planes[plane].offsets[band]
          == held(job, order, position, band, plane)
        peaks[plane] = max(peaks[plane], loaded[plane] - job.planes[plane].offsets[band])
        prove every other in 0..job.planes.size {
          loaded[other] == bytes_read(job, order, position, other)
        }

        prove every other in 0..job.planes.size {
          held(job, order, position, band, other) <= peaks[other]
        }

        proof one_more_fits(job, order, position - 1, band, peaks_before, peaks)
      }
    }
  }

  prove every count in position..=order.size {
    every band in 0..job.band_count { is_ready(job, order, count, band) }
  } by {
    stays_ready(job, order, position, count)
  }

  peaks
}

// How much of a plane's file is in the first `count` blocks of the order.
spec fn bytes_read(job: Job, order: [PlaneNumber], count: Int, plane: Int) -> Int {
  min(covered_by(job, order[..count], plane), job.planes[plane].file_size())
}

// What a plane's buffer holds after `count` blocks, if `band` is the next to be printed.
spec fn held(job: Job, order: [PlaneNumber], count: Int, band: Int, plane: Int) -> Int {
  bytes_read(job, order, count, plane) - job.planes[plane].offsets[band]
}

// Whether the first `count` blocks have all of a band, and of those before it.
spec fn is_ready(job: Job, order: [PlaneNumber], count: Int, band: Int) -> Bool {
  every plane in 0..job.planes.size {
    bytes_read(job, order, count, plane) >= job.planes[plane].offsets[band + 1]
  }
}

// Whether buffers of these sizes can take each of the first `limit` blocks that a band waits for.
spec fn are_enough(job: Job, order: [PlaneNumber], limit: Int, sizes: [Size]) -> Bool {
  every count in 0..limit {
    every band in 0..job.band_count {
      is_ready(job, order, count, band) or every plane in 0..job.planes.size {
        held(job, order, count + 1, band, plane) <= sizes[plane]
      }
    }
  }
}

// Whether some band can't be printed until a plane's buffer has come to hold `size` bytes.
spec fn is_reached(job: Job, order: [PlaneNumber], plane: Int, size: Int) -> Bool {
  any count in 0..order.size {
    any band in 0..job.band_count {
      not is_ready(job, order, count, band) and held(job, order, count + 1, band, plane) == size
    }
  }
}

// The press has read `position` blocks, which have all that's needed before `band`, and what its
// first `planes_done` planes need for it.
spec fn is_measured_so_far(
  job: Job,
  order: [PlaneNumber],
  position: Int,
  band: Int,
  planes_done: Int,
  loaded: [Size],
  peaks: [Size],
) -> Bool {
  0 <= position <= order.size
    and loaded.size == job.planes.size
    and peaks.size == job.planes.size
    and (every plane, demand in job.planes {
      loaded[plane] == bytes_read(job, order, position, plane)
        and demand.offsets[if plane < planes_done { band + 1 } else { band }] <= loaded[plane]
        and loaded[plane] - demand.offsets[band] <= peaks[plane]
    })
    and are_enough(job, order, position, peaks)
    and every plane, size in peaks { size == 0 or is_reached(job, order, plane, size) }
}

proof fn stays_ready(job: Job, order: [PlaneNumber], count: Int, later: Int) {
  require 0 <= count <= later <= order.size
  claim every plane in 0..job.planes.size {
    bytes_read(job, order, count, plane) <= bytes_read(job, order, later, plane)
  }
}

proof fn one_more_fits(
  job: Job,
  order: [PlaneNumber],
  count: Int,
  band: Int,
  before: [Size],
  after: [Size],
) {
  require 0 <= count < order.size, 0 <= band < job.band_count
  require before.size == job.planes.size, after.size == job.planes.size
  require are_enough(job, order, count, before)
  require every earlier in 0..band { is_ready(job, order, count, earlier) }
  require every plane in 0..job.planes.size {
    before[plane] <= after[plane] and held(job, order, count + 1, band, plane) <= after[plane]
  }

  claim are_enough(job, order, count + 1, after)

  prove every later in band..job.band_count {
    every plane in 0..job.planes.size {
      job.planes[plane].offsets[band] <= job.planes[plane].offsets[later]
    }
  }
}
