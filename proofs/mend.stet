// Terms and lemmas for the proofs in mend.stet.

part of mend

// Whether there's a slot for each block of each plane.
spec fn has_slots(job: Job, slots: [List<Size>]) -> Bool {
  slots.size == job.planes.size
    and every plane, each in slots { each.size == job.block_count_of(plane) }
}

spec fn are_before(slots: [Size], end: Int) -> Bool {
  every slot in slots { slot < end }
}

// An order has `count` blocks of the changed plane, and as many of each other as `before` does.
spec fn is_kept_so_far(
  job: Job,
  before: [PlaneNumber],
  order: [PlaneNumber],
  changed: PlaneNumber,
  count: Int,
) -> Bool {
  (every plane in order { plane < job.planes.size }) and every plane in 0..job.planes.size {
    blocks_in(order, plane) == if plane == changed { count } else { blocks_in(before, plane) }
  }
}

// Each plane has a lane, with a home for each of its blocks.
spec fn Pass.is_valid(self) -> Bool {
  @lanes.size == @job.planes.size
    and every plane, lane in @lanes { lane.placed <= lane.homes.size == @job.block_count_of(plane) }
}

// Whether a plane has a block whose home has been reached, and which fits its buffer.
spec fn Pass.can_take(self, plane: Int, slot: Size, band: Size) -> Bool {
  0 <= plane < @lanes.size
    and @lanes[plane].homes.get(@lanes[plane].placed) is some(home)
    and home <= slot
    and @held_after_next(plane, band) <= @lanes[plane].limit
}

spec fn Pass.held_after_next(self, plane: Int, band: Int) -> Int {
  demand = @job.planes[plane]
  min((@lanes[plane].placed + 1) * @job.block_size, demand.file_size()) - demand.offsets[band]
}

// The band that first needs a plane's next block.
spec fn Pass.due_band(self, plane: Int) -> Int {
  @job.planes[plane].band_at(@lanes[plane].placed * @job.block_size)
}

// The pattern has what's needed before `band`, and what its first `planes_done` planes need for it,
// and no buffer has gone over its limit.
spec fn is_mended_so_far(
  job: Job,
  pass: Pass,
  pattern: [PlaneNumber?],
  slot_count: Int,
  limits: [Int],
  band: Int,
  planes_done: Int,
) -> Bool {
  placed = order_of(pattern)
  identical(pass.job, job)
    and pass.is_valid()
    and pattern.size - placed.size + pass.spares_left == slot_count - job.total_blocks()
    and (every plane in placed { plane < job.planes.size })
    and (every plane, demand in job.planes {
      pass.lanes[plane].placed == blocks_in(placed, plane)
        and pass.lanes[plane].limit == limits[plane]
        and demand.offsets[if plane < planes_done { band + 1 } else { band }]
          <= blocks_in(placed, plane) * job.block_size
        and held(job, placed, placed.size, band, plane) <= limits[plane]
    })
    and are_enough(job, placed, placed.size, limits)
}

// A block that fits its buffer keeps the limits enough.
proof fn one_more_is_placed(
  job: Job,
  placed: [PlaneNumber],
  limits: [Int],
  band: Int,
  plane: PlaneNumber,
) {
  require 0 <= band < job.band_count, plane < job.planes.size, limits.size == job.planes.size
  require are_enough(job, placed, placed.size, limits)
  require every other, demand in job.planes {
    demand.offsets[band] <= blocks_in(placed, other) * job.block_size
      and held(job, placed, placed.size, band, other) <= limits[other]
  }

  require min((blocks_in(placed, plane) + 1) * job.block_size, job.planes[plane].file_size())
      - job.planes[plane].offsets[band]
    <= limits[plane]

  spec longer = placed + [plane]
  claim are_enough(job, longer, longer.size, limits)
  claim every other in 0..job.planes.size {
    held(job, longer, longer.size, band, other) <= limits[other]
  }

  prove every count in 0..=placed.size { longer[..count] == placed[..count] }
  prove are_enough(job, longer, placed.size, limits)
  prove every earlier in 0..band { is_ready(job, longer, placed.size, earlier) }
  buffers.one_more_fits(job, longer, placed.size, band, limits, limits)
}

// A block that a band is waiting for takes no more of its buffer than any order has to give it.
proof fn fits_awaited_block(job: Job, band: Int, plane: Int, placed: Int) {
  require 0 <= band < job.band_count, 0 <= plane < job.planes.size

  spec demand = job.planes[plane]

  require placed * job.block_size < demand.offsets[band + 1]

  claim min((placed + 1) * job.block_size, demand.file_size()) - demand.offsets[band]
    <= least_held(job, band, plane)
}

// Whether these limits are the headroom above the smallest buffers, or else a whole bundle above.
spec fn are_limits(job: Job, limits: [Int], headroom: Int, slot_count: Int) -> Bool {
  limits.size == job.planes.size and every plane, limit in limits {
    limit == least_buffer(job, plane, job.band_count) + min(headroom, slot_count) * job.block_size
  }
}

// An order is within the headroom just if its smallest buffers are within those limits.
proof fn judges_headroom(
  job: Job,
  order: [PlaneNumber],
  sizes: List<Size>,
  limits: [Int],
  headroom: Size,
  slot_count: Size,
) {
  require are_limits(job, limits, headroom, slot_count), are_just_enough(job, order, sizes)
  require order.size <= slot_count
  claim is_within_headroom(job, order, headroom)
    == every plane, size in sizes { size <= limits[plane] }
}
