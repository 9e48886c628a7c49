// Mends a bundle's pattern after one plane has changed, and disturbs the others as little as it
// can.
//
// The exact order of first need would be costly to keep: a few more bytes near the top of a plane
// shift all its later block boundaries, and with them blocks all through the bundle. So the order
// may drift, as long as each buffer stays within a limit.
//
// A plane with the same needs stays in its old slots, if the limits allow. So does any that needs
// no more blocks, where a spare slot could cost a seek.
//
// Otherwise every block has a home slot. For the other planes that's where the block is now. For
// the new one it's where the old plane had that part of the page, unless that's too late, so that
// the spare slots stay where they are. One pass then plays the press, and gives each slot to a
// block whose home has been reached, and whose buffer has room for it. A block that loses its home
// pushes its plane's next blocks along, until a spare slot takes up the difference.

must only panic explicitly

part proofs/mend

import ./buffers {
  are_enough, are_just_enough, can_hold_bands, held, is_ready, is_within_headroom, least_buffer,
  least_held, smallest_buffers,
}
import ./job { Job, PlaneNumber }
import ./layout { Pattern, order_of, without_spares }
import ./order { blocks_in, fresh_order, has_every_block }

// Returns a pattern for `job` with as many slots as `before`, which is the pattern of `old_job`.
pub fn mended(
  job: Job,
  old_job: Job,
  before: [PlaneNumber?],
  changed: PlaneNumber,
  headroom: Size,
  has_empty_piece: Bool = false,
) -> Pattern {
  proved require job.total_blocks() <= before.size, before.size * job.block_size <= Size.max_items()
  proved require can_mend(job, old_job, before, changed)
  claim result.size == before.size and has_every_block(job, order_of(result))
  claim is_within_headroom(job, order_of(result), headroom)
  claim if job == old_job and is_within_headroom(job, order_of(before), headroom) {
    result == before
  }

  // A headroom of the whole bundle is already no limit at all.
  prove min(headroom, before.size) * job.block_size <= before.size * job.block_size
  extra: Size = min(headroom, before.size) * job.block_size
  prove extra <= headroom * job.block_size
  fresh = smallest_buffers(job, fresh_order(job))
  proof buffers.first_need_is_best(job, fresh_order(job))
  limits = fresh.map(size => size + extra)
  prove can_hold_bands(job, job.band_count, limits)
  prove are_limits(job, limits, headroom, before.size)

  proof order.counts_every_block(old_job, order_of(before))
  if job == old_job or (has_empty_piece and job.gain_over(old_job, changed) <= 0) {
    kept = in_old_slots(job, old_job, before, changed)
    sizes = smallest_buffers(job, without_spares(kept))
    proof judges_headroom(job, order_of(kept), sizes, limits, headroom, before.size)
    if every plane, size in sizes { size <= limits[plane] } { return kept }
  }

  // Later bands will want the slots after the last filled one. So the plane has homes there only
  // for the blocks that it has gained, and for none if that could cost a seek.
  overhang = if has_empty_piece { 0 } else { max(job.gain_over(old_job, changed), 0) }
  homes = home_slots(job, old_job, before, changed, limits, overhang)
  pattern = played(job, before, changed, homes, limits)
  proof keeps_headroom(job, order_of(pattern), limits, headroom, before.size)
  pattern
}

// Plays the press, and gives out the slots of `before` as it goes.
fn played(
  job: Job,
  before: [PlaneNumber?],
  changed: PlaneNumber,
  homes: [List<Size>],
  limits: [Int],
) -> Pattern {
  proved require job.total_blocks() <= before.size, before.size * job.block_size <= Size.max_items()
  proved require every plane in order_of(before) { plane < job.planes.size }
  require homes.size == limits.size == job.planes.size
  proved require can_hold_bands(job, job.band_count, limits), every limit in limits { limit >= 0 }
  proved require has_slots(job, homes)
  claim result.size == before.size and has_every_block(job, order_of(result))
  claim are_enough(job, order_of(result), order_of(result).size, limits)

  var pass = Pass {
    job,
    lanes: List.filled_by(limits.size, plane => Lane { homes: homes[plane], limit: limits[plane] }),
    spares_left: before.size - job.block_count(),
  }

  var pattern: Pattern = []
  pattern.reserve(before.size)
  for band in 0..job.band_count {
    invariant is_mended_so_far(job, pass, pattern, before.size, limits, band, 0)

    for waiting, demand in job.planes {
      invariant is_mended_so_far(job, pass, pattern, before.size, limits, band, waiting)

      while pass.loaded(waiting) < demand.offsets[band + 1] {
        invariant is_mended_so_far(job, pass, pattern, before.size, limits, band, waiting)
        decreases before.size - pattern.size

        spec placed = order_of(pattern)
        prove blocks_in(placed, waiting) < job.blocks_of(waiting)
        proof order.is_no_longer_than_job(job, placed)
        slot = pattern.size
        proof layout.finds_slot(before, slot)

        // The changed plane has no slot to keep, since it's written afresh wherever it goes.
        last_owner = if before[slot] == changed { none } else { before[slot] }
        owner = pass.choose(slot, last_owner, band, waiting)
        if owner is some(plane) {
          proof has_room_for_band(job, band, waiting, blocks_in(placed, waiting))
          prove pass.held_after_next(waiting, band) <= limits[waiting]
          prove pass.held_after_next(plane, band) <= limits[plane]
          proof one_more_is_placed(job, placed, limits, band, plane)
          pass.lanes[plane].placed += 1
        } else {
          pass.spares_left -= 1
        }

        pattern.push(owner)
        prove order_of(pattern) == if owner is some(plane) { placed + [plane] } else { placed }
      }
    }
  }

  spec filled = pattern
  pattern.grow_to(before.size, none)
  proof layout.ignores_last_spares(pattern, filled.size)
  pattern
}

// Whether a pattern has the blocks of `old_job`, which differs from `job` in one plane alone.
pub spec fn can_mend(
  job: Job,
  old_job: Job,
  pattern: [PlaneNumber?],
  changed: PlaneNumber,
) -> Bool {
  has_every_block(old_job, order_of(pattern))
    and job.block_size == old_job.block_size
    and job.band_count == old_job.band_count
    and changed < job.planes.size == old_job.planes.size
    and every plane, demand in job.planes { plane == changed or demand == old_job.planes[plane] }
}

// Leaves the changed plane in its old slots, but for those where the page has lost blocks of it.
fn in_old_slots(job: Job, old_job: Job, before: [PlaneNumber?], changed: PlaneNumber) -> Pattern {
  proved require can_mend(job, old_job, before, changed)
  proved require job.blocks_of(changed) <= old_job.blocks_of(changed)
  claim result.size == before.size and has_every_block(job, order_of(result))
  claim if job.blocks_of(changed) == old_job.blocks_of(changed) { result == before }

  count = job.planes[changed].file_size().ceil_div(job.block_size)
  lost = -job.gain_over(old_job, changed)
  var pattern: Pattern = [], kept: Size = 0, dropped = 0
  pattern.reserve(before.size)
  for slot, owner in before {
    invariant pattern.size == slot and kept <= count and 0 <= dropped <= lost
    invariant kept + dropped == blocks_in(order_of(before[..slot]), changed)
    invariant is_kept_so_far(job, order_of(before[..slot]), order_of(pattern), changed, kept)
    invariant lost > 0 or pattern == before[..slot]

    proof layout.starts_order(before, slot + 1)
    if owner != changed {
      pattern.push(owner)
    } else if dropped < lost
        and (kept == count
          or old_block(job, old_job, changed, kept) is some(block) and block > kept + dropped) {
      pattern.push(none)
      dropped += 1
    } else {
      pattern.push(owner)
      kept += 1
    }
  }

  pattern
}

type Pass { job: read Job, lanes: List<Lane>, spares_left: Size }

// One plane's part in the pass. Its buffer may hold `limit` bytes.
type Lane { homes: [Size], limit: Int, placed: Size = 0 }

// Decides who gets a slot while the press is waiting for a block of `waiting` to print `band`.
fn Pass.choose(
  self,
  slot: Size,
  last_owner: PlaneNumber?,
  band: Size,
  waiting: PlaneNumber,
) -> PlaneNumber? {
  proved require @is_valid(), band < @job.band_count
  proved require if last_owner is some(plane) { plane < @lanes.size }

  // A block keeps its slot if it can. Otherwise the slot goes to the block that's due first.
  claim if last_owner is some(plane)
      and @next_home(plane) == slot
      and @can_take(plane, slot, band) {
    result == plane
  } else if any plane in 0..@lanes.size { @can_take(plane, slot, band) } {
    result is some(chosen) and @can_take(chosen, slot, band) and every other in 0..@lanes.size {
      if @can_take(other, slot, band) { @due_band(chosen) <= @due_band(other) }
    }
  } else {
    result == if @spares_left == 0 { some(waiting) } else { none }
  }

  if last_owner is some(plane) and @next_home(plane) == slot and @has_room(plane, band) {
    return plane
  }

  var chosen: PlaneNumber? = none, earliest = @job.band_count
  for plane, demand in @job.planes {
    invariant if chosen is some(best) {
      @can_take(best, slot, band) and earliest == @due_band(best)
    } else {
      earliest == @job.band_count
    }

    invariant every other in 0..plane {
      if @can_take(other, slot, band) { chosen is not none and earliest <= @due_band(other) }
    }

    if @next_home(plane) is some(home) and home <= slot and @has_room(plane, band) {
      due = demand.band_at(@loaded(plane))
      if due < earliest { (chosen, earliest) = (plane, due) }
    }
  }

  // There's always room for a block of the band that's being printed, as in a fresh weave.
  if chosen is none and @spares_left == 0 { waiting } else { chosen }
}

fn Pass.next_home(self, plane: PlaneNumber) -> Size? {
  require plane < @lanes.size

  @lanes[plane].homes.get(@lanes[plane].placed)
}

// The bytes that a plane's placed blocks cover.
fn Pass.loaded(self, plane: PlaneNumber) -> Int {
  proved require @is_valid(), plane < @lanes.size

  @lanes[plane].placed * @job.block_size
}

// Whether a plane's buffer could take its next block before `band` is printed.
fn Pass.has_room(self, plane: PlaneNumber, band: Size) -> Bool {
  proved require @is_valid(), plane < @lanes.size, band < @job.band_count

  demand = @job.planes[plane]
  bytes = min(@loaded(plane) + @job.block_size, demand.file_size()) - demand.offsets[band]
  bytes <= @lanes[plane].limit
}

// Returns the home of each block of each plane. None is over `overhang` slots past the filled ones.
fn home_slots(
  job: Job,
  old_job: Job,
  before: [PlaneNumber?],
  changed: PlaneNumber,
  limits: [Int],
  overhang: Size,
) -> List<List<Size>> {
  proved require can_mend(job, old_job, before, changed), limits.size == job.planes.size
  proved require every limit in limits { 0 <= limit <= 2 * Size.largest() }
  claim has_slots(job, result)

  var homes = List.filled(job.planes.size, List<Size>()), vacant = List<Size>()
  for slot, owner in before {
    invariant every plane, slots in homes {
      slots.size == blocks_in(order_of(before[..slot]), plane) and every at in slots { at < slot }
    }

    proof layout.starts_order(before, slot + 1)
    if owner is some(plane) { homes[plane].push(slot) }
    if owner is none or owner == changed { vacant.push(slot) }
  }

  proof order.counts_every_block(old_job, order_of(before))
  starts = band_starts(old_job, homes)
  vacant.retain(slot => slot < starts[job.band_count] + overhang)
  usable = usable_counts(old_job, changed, homes, limits, starts, vacant)
  homes[changed] = new_homes(job, old_job, changed, homes[changed], starts, vacant, usable)
  homes
}

// Returns the slot that the press has got to as it begins each band, and then as it ends the job.
fn band_starts(job: Job, slots: [List<Size>]) -> List<Size> {
  proved require has_slots(job, slots)
  proved require every each in slots {
    every slot in each { slot < Size.largest() }
  }

  claim result.size == job.band_count + 1

  var starts = List.filled(job.band_count + 1, Size(0))
  for plane, demand in job.planes {
    for band, offset in demand.offsets {
      needed = offset.ceil_div(job.block_size)
      if needed > 0 {
        starts[band] = max(starts[band], slots[plane][needed - 1] + 1)
      }
    }
  }

  starts
}

// For each band, counts the vacant slots that the press can reach without reading more of the other
// planes than it did before, or than their limits allow.
fn usable_counts(
  job: Job,
  changed: PlaneNumber,
  homes: [List<Size>],
  limits: [Int],
  starts: [Size],
  vacant: [Size],
) -> List<Size> {
  require limits.size == job.planes.size, starts.size == job.band_count + 1
  proved require has_slots(job, homes), every limit in limits { 0 <= limit <= 2 * Size.largest() }
  claim result.size == job.band_count

  var counts = List<Size>(), reached = 0, count = 0
  for band in 0..job.band_count {
    var overflow = Size.largest()
    for plane, demand in job.planes {
      fitting = demand.offsets[band] + limits[plane]
      if plane != changed and fitting < demand.file_size() {
        overflow = min(overflow, homes[plane][fitting / job.block_size])
      }
    }

    reached = max(reached, starts[band + 1])
    while count < vacant.size and vacant[count] <= min(reached, overflow) {
      reached = max(reached, vacant[count] + 1)
      count += 1
    }

    counts.push(count)
  }

  counts
}

// Gives each of the changed plane's blocks the slot of its old block, or else the start of its
// band, but none later than the last vacant slot that's in time for it. Blocks that have none in
// time get slot 0, and so go as early as their buffer allows.
fn new_homes(
  job: Job,
  old_job: Job,
  changed: PlaneNumber,
  old_slots: [Size],
  starts: [Size],
  vacant: [Size],
  usable: [Size],
) -> List<Size> {
  require changed < job.planes.size, usable.size == job.band_count, starts.size > job.band_count
  proved require job.planes.size == old_job.planes.size,
    old_slots.size == old_job.blocks_of(changed)
  proved require job.block_size == old_job.block_size, job.band_count == old_job.band_count
  claim result.size == job.blocks_of(changed)

  demand = job.planes[changed]
  var slots = List.filled(demand.file_size().ceil_div(job.block_size), Size(0)), left = vacant.size
  for index in reverse 0..slots.size {
    band = demand.band_at(index * job.block_size)
    left = min(left, usable[band])
    if left == 0 { break }
    left -= 1
    wanted =
      old_block(job, old_job, changed, index).map(block => old_slots[block]) else starts[band]
    slots[index] = min(wanted, vacant[left])
  }

  slots
}

// Says which of a plane's old blocks had the place on the page that one of its new ones has, or
// returns none if that part of the band is new. It takes the nearest, since always rounding down
// would let a run of small edits herd the spare slots along the bundle.
fn old_block(job: Job, old_job: Job, plane: PlaneNumber, index: Size) -> Size? {
  proved require plane < job.planes.size == old_job.planes.size, index < job.blocks_of(plane)
  proved require job.block_size == old_job.block_size, job.band_count == old_job.band_count
  claim if result is some(block) { block < old_job.blocks_of(plane) }

  (now, was) = (job.planes[plane], old_job.planes[plane])
  start = index * job.block_size
  band = now.band_at(start)
  block = (was.offsets[band] + start - now.offsets[band] + job.block_size / 2) / job.block_size
  if block < was.offsets[band + 1].ceil_div(job.block_size) { block } else { none }
}
