// Works out how much of each plane a press has to hold to print a job in one forward pass.
//
// The press reads each block into its plane's buffer, where a file's last block takes only the
// bytes that it has. It prints a band as soon as every buffer holds that band's bytes, which frees
// them. Printing any later could only add to what's held, so these sizes are the smallest for the
// order.

import ./job { Job, PlaneNumber }

// Returns the most bytes that each plane's buffer ever holds. The order has to have all the blocks.
pub fn smallest_buffers(job: Job, order: [PlaneNumber]) -> List<Size> {
  var loaded = List.filled(job.planes.size, Size(0)), peaks = List.filled(job.planes.size, Size(0))
  var position = 0
  for band in 0..job.band_count {
    for waiting, demand in job.planes {
      while loaded[waiting] < demand.offsets[band + 1] {
        plane = order[position]
        position += 1
        loaded[plane] = min(loaded[plane] + job.block_size, job.planes[plane].file_size())
        peaks[plane] = max(peaks[plane], loaded[plane] - job.planes[plane].offsets[band])
      }
    }
  }

  peaks
}
