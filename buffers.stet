// Works out how much of each plane a press has to hold to print a job in one forward pass.
//
// The press reads each block into its plane's buffer, where a file's last block takes only the
// bytes that it has. It prints a band as soon as every buffer holds that band's bytes, which frees
// them. Printing any later could only add to what's held, so these sizes are the smallest for the
// order.

must only panic explicitly

part proofs/buffers

import ./job { Job, PlaneNumber }
import ./order { blocks_in, covered_by, has_every_block, is_by_first_need, is_needed_by }

// Returns the most bytes that each plane's buffer ever holds.
pub fn smallest_buffers(job: Job, order: [PlaneNumber]) -> List<Size> {
  proved require has_every_block(job, order)
  claim are_just_enough(job, order, result)

  var loaded = List.filled(job.planes.size, Size(0)), peaks = List.filled(job.planes.size, Size(0))
  var position = 0
  for band in 0..job.band_count {
    invariant is_measured_so_far(job, order, position, band, 0, loaded, peaks)
    invariant can_hold_bands(job, band, peaks)

    for waiting, demand in job.planes {
      invariant is_measured_so_far(job, order, position, band, waiting, loaded, peaks)
      invariant can_hold_bands(job, band, peaks)

      while loaded[waiting] < demand.offsets[band + 1] {
        invariant is_measured_so_far(job, order, position, band, waiting, loaded, peaks)
        invariant can_hold_bands(job, band, peaks)
        decreases order.size - position

        prove not is_ready(job, order, position, band)
        prove is_ready(job, order, order.size, band)
        prove position < order.size
        prove every earlier in 0..band { is_ready(job, order, position, earlier) }
        spec peaks_before = peaks
        plane = order[position]
        position += 1
        loaded[plane] = min(loaded[plane] + job.block_size, job.planes[plane].file_size())
        prove loaded[plane] == bytes_read(job, order, position, plane)
        prove loaded[plane] - job.planes[plane].offsets[band]
          == held(job, order, position, band, plane)
        peaks[plane] = max(peaks[plane], loaded[plane] - job.planes[plane].offsets[band])
        prove every other in 0..job.planes.size {
          loaded[other] == bytes_read(job, order, position, other)
        }

        prove every other in 0..job.planes.size {
          held(job, order, position, band, other) <= peaks[other]
        }

        proof one_more_fits(job, order, position - 1, band, peaks_before, peaks)
      }
    }

    prove every plane in 0..job.planes.size { least_held(job, band, plane) <= peaks[plane] } by {
      holds_whole_blocks(job, order, position, band, plane)
    }
  }

  prove every count in position..=order.size {
    every band in 0..job.band_count { is_ready(job, order, count, band) }
  } by {
    stays_ready(job, order, position, count)
  }

  peaks
}

// Whether buffers of these sizes are enough to print an order, and none could be a byte smaller.
pub spec fn are_just_enough(job: Job, order: [PlaneNumber], sizes: [Size]) -> Bool {
  sizes.size == job.planes.size
    and can_hold_bands(job, job.band_count, sizes)
    // The press gets to print every band.
    and (every band in 0..job.band_count { is_ready(job, order, order.size, band) })
    // No block that's read while the press is waiting overflows a buffer.
    and are_enough(job, order, order.size, sizes)
    // Each buffer gets completely full while the press is waiting.
    and every plane, size in sizes { size == 0 or is_reached(job, order, plane, size) }
}

// What a plane's buffer has to hold as a band is printed, whatever the order: the band, and the
// rest of its last block.
pub spec fn least_held(job: Job, band: Int, plane: Int) -> Int {
  demand = job.planes[plane]
  end = demand.offsets[band + 1].ceil_div(job.block_size) * job.block_size
  min(end, demand.file_size()) - demand.offsets[band]
}

// The smallest buffer that a plane could have in any order, for its first `band_count` bands.
pub spec fn least_buffer(job: Job, plane: Int, band_count: Int) -> Int {
  require 0 <= plane < job.planes.size, band_count <= job.band_count
  decreases band_count
  claim result >= 0 and every band in 0..band_count { least_held(job, band, plane) <= result }
  claim result == 0 or any band in 0..band_count { least_held(job, band, plane) == result }

  if band_count <= 0 { return 0 }
  max(least_buffer(job, plane, band_count - 1), least_held(job, band_count - 1, plane))
}

// Whether no buffer for this order is over `headroom` blocks larger than the smallest possible.
pub spec fn is_within_headroom(job: Job, order: [PlaneNumber], headroom: Int) -> Bool {
  every sizes: List<Size> {
    if are_just_enough(job, order, sizes) {
      every plane, size in sizes {
        size <= least_buffer(job, plane, job.band_count) + headroom * job.block_size
      }
    }
  }
}

// No order has a smaller buffer for any plane than the order of first need does.
pub proof fn first_need_is_best(job: Job, order: [PlaneNumber]) {
  require has_every_block(job, order), is_by_first_need(job, order)
  claim is_within_headroom(job, order, 0)

  prove every count in 0..order.size {
    every band in 0..job.band_count {
      every plane in 0..job.planes.size {
        if not is_ready(job, order, count, band) {
          held(job, order, count + 1, band, plane) <= least_held(job, band, plane)
        }
      }
    }
  } by {
    waits_for_a_block(job, order, count, band, order.size)
    reads_only_what_is_needed(job, order, count + 1, band, plane)
  }
}

pub spec fn can_hold_bands(job: Job, band_count: Int, sizes: [Int]) -> Bool {
  every band in 0..band_count {
    every plane in 0..job.planes.size { least_held(job, band, plane) <= sizes[plane] }
  }
}

// How much of a plane's file is in the first `count` blocks of the order.
pub spec fn bytes_read(job: Job, order: [PlaneNumber], count: Int, plane: Int) -> Int {
  min(covered_by(job, order[..count], plane), job.planes[plane].file_size())
}

// What a plane's buffer holds after `count` blocks, if `band` is the next to be printed.
pub spec fn held(job: Job, order: [PlaneNumber], count: Int, band: Int, plane: Int) -> Int {
  bytes_read(job, order, count, plane) - job.planes[plane].offsets[band]
}

// Whether the first `count` blocks have all of a band, and of those before it.
pub spec fn is_ready(job: Job, order: [PlaneNumber], count: Int, band: Int) -> Bool {
  every plane in 0..job.planes.size {
    bytes_read(job, order, count, plane) >= job.planes[plane].offsets[band + 1]
  }
}

// Whether buffers of these sizes can take each of the first `limit` blocks that a band waits for.
pub spec fn are_enough(job: Job, order: [PlaneNumber], limit: Int, sizes: [Int]) -> Bool {
  every count in 0..limit {
    every band in 0..job.band_count {
      is_ready(job, order, count, band) or every plane in 0..job.planes.size {
        held(job, order, count + 1, band, plane) <= sizes[plane]
      }
    }
  }
}

// Whether some band can't be printed until a plane's buffer has come to hold `size` bytes.
spec fn is_reached(job: Job, order: [PlaneNumber], plane: Int, size: Int) -> Bool {
  any count in 0..order.size {
    any band in 0..job.band_count {
      not is_ready(job, order, count, band) and held(job, order, count + 1, band, plane) == size
    }
  }
}
