// Mends a bundle's pattern after one plane has changed, and disturbs the others as little as it
// can.
//
// The exact order of first need would be costly to keep: a few more bytes near the top of a plane
// shift all its later block boundaries, and with them blocks all through the bundle. So the order
// may drift, as long as each buffer stays within a limit.
//
// The changed plane stays in its old slots if `leeway_for` says so, and the limits allow.
//
// Otherwise every block has a home slot. For the other planes that's where the block is now. For
// the new one it's where the old plane had that part of the page, or the nearest spare slot, unless
// that's too late. So the other spare slots stay where they are. One pass then plays the press, and
// gives each slot to a block whose home has been reached, and whose buffer can hold it. A block
// that loses its home pushes its plane's next blocks along, until a spare slot takes up the
// difference.

must only panic explicitly

part homes, proofs/mend

import ./buffers {
  are_enough, are_just_enough, can_hold_bands, held, is_ready, is_within_headroom, least_buffer,
  least_held, smallest_buffers,
}
import ./change { Change }
import ./job { Job, PlaneNumber }
import ./layout { Layout, Pattern, order_of, without_spares }
import ./order { blocks_in, fresh_order, has_every_block }

// Returns the changed job's pattern for the slots of the old job's layout. It leaves out the room,
// or the plane would drift into it.
pub fn mended(change: Change, old_layout: Layout, headroom: Size) -> Pattern {
  proved require has_every_block(change.old_job, order_of(old_layout.pattern))
  proved require change.job.total_blocks() <= old_layout.room_start
  proved require old_layout.room_start * change.job.block_size <= Size.max_items()
  claim result.size == old_layout.room_start and has_every_block(change.job, order_of(result))
  claim is_within_headroom(change.job, order_of(result), headroom)
  claim if change.job == change.old_job
      and is_within_headroom(change.job, order_of(old_layout.pattern), headroom) {
    result == old_layout.pattern_before_room()
  }

  (job, before) = (change.job, old_layout.pattern_before_room())

  // A headroom of the whole bundle is already no limit at all.
  prove min(headroom, before.size) * job.block_size <= before.size * job.block_size
  extra: Size = min(headroom, before.size) * job.block_size
  prove extra <= headroom * job.block_size
  fresh = smallest_buffers(job, fresh_order(job))
  proof buffers.first_need_is_best(job, fresh_order(job))
  limits = fresh.map(size => size + extra)

  leeway = leeway_for(change, old_layout)
  if leeway.prefers_old_slots {
    kept = in_old_slots(change, before)
    sizes = smallest_buffers(job, without_spares(kept))
    proof judges_headroom(job, order_of(kept), sizes, limits, headroom, before.size)
    if every plane, size in sizes { size <= limits[plane] } { return kept }
  }

  homes = home_slots(change, before, limits, leeway.home_end)
  pattern_from_homes(job, before, change.plane, homes, limits)
}

// Returns a new pattern for the slots of `before`, which keeps each buffer within its limit and
// each block at its home where it can. It plays the press, and gives out each slot as it gets
// there.
fn pattern_from_homes(
  job: Job,
  before: [PlaneNumber?],
  changed: PlaneNumber,
  homes: [List<Size>],
  limits: [Int],
) -> Pattern {
  proved require job.total_blocks() <= before.size, before.size * job.block_size <= Size.max_items()
  proved require every plane in order_of(before) { plane < job.planes.size }
  require homes.size == limits.size == job.planes.size
  proved require can_hold_bands(job, job.band_count, limits), every limit in limits { limit >= 0 }
  proved require has_slots(job, homes)
  claim result.size == before.size and has_every_block(job, order_of(result))
  claim are_enough(job, order_of(result), order_of(result).size, limits)

  var pass = Pass {
    job,
    lanes: List.filled_by(limits.size, plane => Lane { homes: homes[plane], limit: limits[plane] }),
    spares_left: before.size - job.block_count(),
  }

  var pattern: Pattern = []
  pattern.reserve(before.size)
  for band in 0..job.band_count {
    invariant is_mended_so_far(job, pass, pattern, before.size, limits, band, 0)

    for waiting, demand in job.planes {
      while pass.loaded(waiting) < demand.offsets[band + 1] {
        invariant is_mended_so_far(job, pass, pattern, before.size, limits, band, waiting)
        decreases before.size - pattern.size

        spec placed = order_of(pattern)
        prove blocks_in(placed, waiting) < job.block_count_of(waiting)
        proof order.is_no_longer_than_job(job, placed)
        slot = pattern.size
        proof layout.finds_slot(before, slot)

        // The changed plane has no slot to keep, since it's written afresh wherever it goes.
        last_owner = if before[slot] == changed { none } else { before[slot] }
        owner = pass.choose(slot, last_owner, band, waiting)
        if owner is some(plane) {
          proof fits_awaited_block(job, band, waiting, blocks_in(placed, waiting))
          prove pass.held_after_next(waiting, band) <= limits[waiting]
          prove pass.held_after_next(plane, band) <= limits[plane]
          proof one_more_is_placed(job, placed, limits, band, plane)
          pass.lanes[plane].placed += 1
        } else {
          pass.spares_left -= 1
        }

        pattern.push(owner)
        prove order_of(pattern) == if owner is some(plane) { placed + [plane] } else { placed }
      }
    }
  }

  spec filled = pattern
  pattern.grow_to(before.size, none)
  proof layout.ignores_last_spares(pattern, filled.size)
  pattern
}

type Pass { job: read Job, lanes: List<Lane>, spares_left: Size }

// One plane's part in the pass. Its buffer may hold `limit` bytes.
type Lane { homes: [Size], limit: Int, placed: Size = 0 }

// Decides who gets a slot while the press is waiting for a block of `waiting` to print `band`.
fn Pass.choose(
  self,
  slot: Size,
  last_owner: PlaneNumber?,
  band: Size,
  waiting: PlaneNumber,
) -> PlaneNumber? {
  proved require @is_valid(), band < @job.band_count
  proved require if last_owner is some(plane) { plane < @lanes.size }

  // A block keeps its slot if it can. Otherwise the slot goes to the block that's due first.
  claim if last_owner is some(plane)
      and @next_home(plane) == slot
      and @can_take(plane, slot, band) {
    result == plane
  } else if any plane in 0..@lanes.size { @can_take(plane, slot, band) } {
    result is some(chosen) and @can_take(chosen, slot, band) and every other in 0..@lanes.size {
      if @can_take(other, slot, band) { @due_band(chosen) <= @due_band(other) }
    }
  } else {
    result == if @spares_left == 0 { some(waiting) } else { none }
  }

  if last_owner is some(plane) and @next_home(plane) == slot and @fits_next_block(plane, band) {
    return plane
  }

  var chosen: PlaneNumber? = none, earliest = @job.band_count
  for plane, demand in @job.planes {
    invariant if chosen is some(best) {
      @can_take(best, slot, band) and earliest == @due_band(best)
    } else {
      earliest == @job.band_count
    }

    invariant every other in 0..plane {
      if @can_take(other, slot, band) { chosen is not none and earliest <= @due_band(other) }
    }

    if @next_home(plane) is some(home) and home <= slot and @fits_next_block(plane, band) {
      due = demand.band_at(@loaded(plane))
      if due < earliest { (chosen, earliest) = (plane, due) }
    }
  }

  // A block of the band that's being printed always fits its buffer, as in a fresh weave.
  if chosen is none and @spares_left == 0 { waiting } else { chosen }
}

fn Pass.next_home(self, plane: PlaneNumber) -> Size? {
  require plane < @lanes.size

  @lanes[plane].homes.get(@lanes[plane].placed)
}

// The bytes that a plane's placed blocks cover.
fn Pass.loaded(self, plane: PlaneNumber) -> Int {
  proved require @is_valid(), plane < @lanes.size

  @lanes[plane].placed * @job.block_size
}

// Whether a plane's buffer could take its next block before `band` is printed.
fn Pass.fits_next_block(self, plane: PlaneNumber, band: Size) -> Bool {
  proved require @is_valid(), plane < @lanes.size, band < @job.band_count

  demand = @job.planes[plane]
  bytes = min(@loaded(plane) + @job.block_size, demand.file_size()) - demand.offsets[band]
  bytes <= @lanes[plane].limit
}
