// Terms and lemmas for proofs about orders.

part of order

// The order has what's needed before `band`, and what its first `planes_done` planes need for it.
spec fn is_woven_so_far(
  job: Job,
  order: [PlaneNumber],
  covered: [Int],
  band: Int,
  planes_done: Int,
) -> Bool {
  covered.size == job.planes.size
    and (every plane in order { plane < job.planes.size })
    and (every plane, demand in job.planes {
      covered[plane] == covered_by(job, order, plane)
        and demand.offsets[if plane < planes_done { band + 1 } else { band }] <= covered[plane]
        and covered[plane] < demand.file_size() + job.block_size
    })
    and is_needed_from(job, order, band)
    and is_by_first_need(job, order)
}

// Whether `band` and those after it need every block of the order.
spec fn is_needed_from(job: Job, order: [PlaneNumber], band: Int) -> Bool {
  every position in 0..order.size {
    every later_band in band..job.band_count { is_needed_by(job, order, position, later_band) }
  }
}

// Adding a block that `band` is the first to need keeps an order by first need.
proof fn one_more_is_woven(job: Job, order: [PlaneNumber], plane: PlaneNumber, band: Int) {
  require 0 <= band < job.band_count,
    plane < job.planes.size,
    every each in order { each < job.planes.size }
  require is_needed_from(job, order, band), is_by_first_need(job, order)
  require job.planes[plane].offsets[band]
    <= covered_by(job, order, plane)
    < job.planes[plane].offsets[band + 1]

  spec longer = order + [plane]
  claim is_needed_from(job, longer, band) and is_by_first_need(job, longer)

  prove every each in 0..job.band_count {
    is_needed_by(job, longer, order.size, each) == (each >= band)
  }
}

// An order that has every block is as long as its job.
pub proof fn counts_every_block(job: Job, order: [PlaneNumber]) {
  require has_every_block(job, order)
  claim every plane in 0..job.planes.size { blocks_in(order, plane) == job.block_count_of(plane) }
  claim order.size == job.total_blocks()

  is_no_longer_than_job(job, order)
}

// An order that has no plane's block twice is as long as its job only if it has them all.
pub proof fn is_no_longer_than_job(job: Job, order: [PlaneNumber]) {
  require every plane in order { plane < job.planes.size }
  require every plane in 0..job.planes.size { blocks_in(order, plane) <= job.block_count_of(plane) }
  claim order.size <= job.total_blocks()
  claim (order.size == job.total_blocks())
    == every plane in 0..job.planes.size { blocks_in(order, plane) == job.block_count_of(plane) }

  counts_first_planes(job, order, job.planes.size)
}

proof fn counts_first_planes(job: Job, order: [PlaneNumber], end: Int) {
  require 0 <= end <= job.planes.size
  require every plane in 0..end { blocks_in(order, plane) <= job.block_count_of(plane) }
  decreases end

  spec placed = order.count(plane => plane < end)
  spec total = job.planes[..end].sum(demand => demand.file_size().ceil_div(job.block_size))
  claim placed <= total
  claim (placed == total)
    == every plane in 0..end { blocks_in(order, plane) == job.block_count_of(plane) }

  if end > 0 { counts_first_planes(job, order, end - 1) }
}

// A band's new blocks make an order whole again, and keep it by first need if it was.
pub proof fn one_more_band(
  before: Job,
  job: Job,
  needs: [Size],
  order: [PlaneNumber],
  added: [PlaneNumber],
) {
  require job.has_added(before, needs), has_every_block(before, order)
  require has_last_band(job, added, job.planes.size)

  spec longer = order + added
  claim has_every_block(job, longer)
  claim order.size == before.total_blocks() and longer.size == job.total_blocks()
  claim if is_by_first_need(before, order) { is_by_first_need(job, longer) }

  counts_every_block(before, order)
  prove every plane in 0..job.planes.size { blocks_in(longer, plane) == job.block_count_of(plane) }
  prove has_every_block(job, longer)
  counts_every_block(job, longer)
  prove every position in 0..longer.size {
    is_needed_by(job, longer, position, before.band_count)
  } by {
    prove blocks_in(longer[..position], longer[position]) < blocks_in(longer, longer[position])
  }

  prove every position in 0..order.size {
    every band in 0..before.band_count {
      is_needed_by(job, longer, position, band) == is_needed_by(before, order, position, band)
    }
  } by {
    prove longer[..position] == order[..position]
  }

  prove every position in order.size..longer.size {
    every band in 0..before.band_count { not is_needed_by(job, longer, position, band) }
  } by {
    spec plane = longer[position]
    prove longer[..position] == order + added[..position - order.size]
    prove covered_by(job, longer[..position], plane) >= covered_by(before, order, plane)
    prove job.planes[plane].offsets[band + 1] <= before.planes[plane].file_size()
  }
}
