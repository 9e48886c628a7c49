// Decides the order of a job's blocks.
//
// An order is a list of plane numbers. A plane's own blocks always stay in sequence, so the nth
// time that a number appears stands for that plane's nth block.

import ./job { Job, PlaneNumber }

// Orders a job's blocks by the band that first needs them, and within a band by plane.
pub fn fresh_order(job: Job) -> List<PlaneNumber> {
  var order = List<PlaneNumber>(), covered = List.filled(job.planes.size, 0)
  for band in 0..job.band_count {
    for plane, demand in job.planes {
      while covered[plane] < demand.offsets[band + 1] {
        order.push(plane)
        covered[plane] += job.block_size
      }
    }
  }

  order
}
