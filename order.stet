// Decides the order of a job's blocks.
//
// An order is a list of plane numbers. A plane's own blocks always stay in sequence, so the nth
// time that a number appears stands for that plane's nth block.

import ./job { Job, PlaneNumber }

// Orders a job's blocks by the band that first needs them, and within a band by plane.
pub fn fresh_order(job: Job) -> List<PlaneNumber> {
  // It has each plane's blocks, and no others.
  claim every plane in result { plane < job.planes.size }
  claim every plane, demand in job.planes {
    0 <= covered_by(job, result, plane) - demand.file_size() < job.block_size
  }

  claim is_by_first_need(job, result)

  var order = List<PlaneNumber>(), covered = List.filled(job.planes.size, 0)
  for band in 0..job.band_count {
    invariant is_woven_so_far(job, order, covered, band, 0)

    for plane, demand in job.planes {
      invariant is_woven_so_far(job, order, covered, band, plane)

      while covered[plane] < demand.offsets[band + 1] {
        invariant is_woven_so_far(job, order, covered, band, plane)
        decreases demand.offsets[band + 1] - covered[plane]

        order.push(plane)
        covered[plane] += job.block_size
      }
    }
  }

  order
}

// How many bytes a plane's blocks in `order` have room for.
pub spec fn covered_by(job: Job, order: [PlaneNumber], plane: Int) -> Int {
  order.count(each => each == plane) * job.block_size
}

// Whether the block at `position` has a byte of `band`, or of an earlier one.
spec fn is_needed_by(job: Job, order: [PlaneNumber], position: Int, band: Int) -> Bool {
  plane = order[position]
  covered_by(job, order[..position], plane) < job.planes[plane].offsets[band + 1]
}

// Any band that needs a block has also needed all the blocks before it.
spec fn is_by_first_need(job: Job, order: [PlaneNumber]) -> Bool {
  every band in 0..job.band_count {
    every later in 0..order.size {
      every earlier in 0..later {
        if is_needed_by(job, order, later, band) { is_needed_by(job, order, earlier, band) }
      }
    }
  }
}

// The order has what's needed before `band`, and what its first `planes_done` planes need for it.
spec fn is_woven_so_far(
  job: Job,
  order: [PlaneNumber],
  covered: [Int],
  band: Int,
  planes_done: Int,
) -> Bool {
  covered.size == job.planes.size
    and (every plane in order { plane < job.planes.size })
    and (every plane, demand in job.planes {
      covered[plane] == covered_by(job, order, plane)
        and demand.offsets[if plane < planes_done { band + 1 } else { band }] <= covered[plane]
        and covered[plane] < demand.file_size() + job.block_size
    })
    and (every position in 0..order.size {
      every later_band in band..job.band_count { is_needed_by(job, order, position, later_band) }
    })
    and is_by_first_need(job, order)
}
