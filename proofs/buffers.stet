// Terms and lemmas for proofs about buffers.

part of buffers

// The press has read `position` blocks, which have all that's needed before `band`, and what its
// first `planes_done` planes need for it.
spec fn is_measured_so_far(
  job: Job,
  order: [PlaneNumber],
  position: Int,
  band: Int,
  planes_done: Int,
  loaded: [Size],
  peaks: [Size],
) -> Bool {
  0 <= position <= order.size
    and loaded.size == job.planes.size
    and peaks.size == job.planes.size
    and (every plane, demand in job.planes {
      loaded[plane] == bytes_read(job, order, position, plane)
        and demand.offsets[if plane < planes_done { band + 1 } else { band }] <= loaded[plane]
        and loaded[plane] - demand.offsets[band] <= peaks[plane]
    })
    and are_enough(job, order, position, peaks)
    and every plane, size in peaks { size == 0 or is_reached(job, order, plane, size) }
}

proof fn stays_ready(job: Job, order: [PlaneNumber], count: Int, later: Int) {
  require 0 <= count <= later <= order.size
  claim every plane in 0..job.planes.size {
    bytes_read(job, order, count, plane) <= bytes_read(job, order, later, plane)
  }
}

pub proof fn one_more_fits(
  job: Job,
  order: [PlaneNumber],
  count: Int,
  band: Int,
  before: [Int],
  after: [Int],
) {
  require 0 <= count < order.size, 0 <= band < job.band_count
  require before.size == job.planes.size, after.size == job.planes.size
  require are_enough(job, order, count, before)
  require every earlier in 0..band { is_ready(job, order, count, earlier) }
  require every plane in 0..job.planes.size {
    before[plane] <= after[plane] and held(job, order, count + 1, band, plane) <= after[plane]
  }

  claim are_enough(job, order, count + 1, after)

  prove every later in band..job.band_count {
    every plane in 0..job.planes.size {
      job.planes[plane].offsets[band] <= job.planes[plane].offsets[later]
    }
  }
}

proof fn holds_whole_blocks(job: Job, order: [PlaneNumber], count: Int, band: Int, plane: Int) {
  require 0 <= count <= order.size, 0 <= band < job.band_count, 0 <= plane < job.planes.size
  require bytes_read(job, order, count, plane) >= job.planes[plane].offsets[band + 1]
  claim least_held(job, band, plane) <= held(job, order, count, band, plane)
}

// If a band is ready after `end` blocks but not after `count`, it needs one of those in between.
proof fn waits_for_a_block(job: Job, order: [PlaneNumber], count: Int, band: Int, end: Int) {
  require 0 <= count <= end <= order.size, 0 <= band < job.band_count
  require every plane in order { plane < job.planes.size }
  require not is_ready(job, order, count, band), is_ready(job, order, end, band)
  claim any position in count..end { is_needed_by(job, order, position, band) }
  decreases end

  if is_ready(job, order, end - 1, band) { waits_for_a_block(job, order, count, band, end - 1) }
}

proof fn reads_only_what_is_needed(
  job: Job,
  order: [PlaneNumber],
  count: Int,
  band: Int,
  plane: Int,
) {
  require 0 <= count <= order.size, 0 <= band < job.band_count, 0 <= plane < job.planes.size
  require every each in order { each < job.planes.size }
  require every position in 0..count { is_needed_by(job, order, position, band) }
  claim blocks_in(order[..count], plane)
    <= job.planes[plane].offsets[band + 1].ceil_div(job.block_size)
  claim held(job, order, count, band, plane) <= least_held(job, band, plane)
  decreases count

  if count > 0 {
    reads_only_what_is_needed(job, order, count - 1, band, plane)
  }
}
