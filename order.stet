// Decides the order of a job's blocks.
//
// An order is a list of plane numbers. A plane's own blocks always stay in sequence, so the nth
// time that a number appears stands for that plane's nth block.

must only panic explicitly

part proofs/order

import ./job { Job, PlaneNumber }

// Orders a job's blocks by the band that first needs them, and within a band by plane.
pub fn fresh_order(job: Job) -> List<PlaneNumber> {
  claim has_every_block(job, result)
  claim is_by_first_need(job, result)

  var order = List<PlaneNumber>(), covered = List.filled(job.planes.size, 0)
  for band in 0..job.band_count {
    invariant is_woven_so_far(job, order, covered, band, 0)

    for plane, demand in job.planes {
      invariant is_woven_so_far(job, order, covered, band, plane)

      while covered[plane] < demand.offsets[band + 1] {
        invariant is_woven_so_far(job, order, covered, band, plane)
        decreases demand.offsets[band + 1] - covered[plane]

        proof one_more_is_woven(job, order, plane, band)
        order.push(plane)
        covered[plane] += job.block_size
      }
    }
  }

  order
}

// Returns the end of that order: the blocks that only the last band needs.
pub fn last_band_order(job: Job) -> List<PlaneNumber> {
  require job.band_count > 0
  claim has_last_band(job, result, job.planes.size)

  var order = List<PlaneNumber>()
  for plane, demand in job.planes {
    invariant has_last_band(job, order, plane)

    earlier = demand.offsets[job.band_count - 1].ceil_div(job.block_size)
    order.grow_by(demand.file_size().ceil_div(job.block_size) - earlier, plane)
  }

  order
}

// Whether an order has just the blocks that only the last band needs, of the planes before `end`.
pub spec fn has_last_band(job: Job, order: [PlaneNumber], end: Int) -> Bool {
  job.band_count > 0
    and (every plane in order { plane < end })
    and every plane, demand in job.planes {
      plane >= end
        or blocks_in(order, plane)
          == job.block_count_of(plane) - demand.offsets[job.band_count - 1].ceil_div(job.block_size)
    }
}

// Whether an order has each plane's blocks, and no others.
pub spec fn has_every_block(job: Job, order: [PlaneNumber]) -> Bool {
  (every plane in order { plane < job.planes.size }) and every plane, demand in job.planes {
    0 <= covered_by(job, order, plane) - demand.file_size() < job.block_size
  }
}

pub spec fn blocks_in(order: [PlaneNumber], plane: Int) -> Int {
  order.count(each => each == plane)
}

// How many bytes a plane's blocks in `order` can hold.
pub spec fn covered_by(job: Job, order: [PlaneNumber], plane: Int) -> Int {
  blocks_in(order, plane) * job.block_size
}

// Whether the block at `position` has a byte of `band`, or of an earlier one.
pub spec fn is_needed_by(job: Job, order: [PlaneNumber], position: Int, band: Int) -> Bool {
  plane = order[position]
  covered_by(job, order[..position], plane) < job.planes[plane].offsets[band + 1]
}

// Any band that needs a block has also needed all the blocks before it.
pub spec fn is_by_first_need(job: Job, order: [PlaneNumber]) -> Bool {
  every band in 0..job.band_count {
    every later in 0..order.size {
      every earlier in 0..later {
        if is_needed_by(job, order, later, band) { is_needed_by(job, order, earlier, band) }
      }
    }
  }
}
