// Chooses where a changed plane's blocks would best go, from where its old ones were.

part of mend

// How far the changed plane may stray from its old slots.
data Leeway {
  // Whether it stays in them, so long as the buffers' limits allow.
  prefers_old_slots: Bool,
  // If it doesn't stay, its blocks' homes are all before this slot.
  home_end: Size,
}

// A plane with the same needs stays where it is, and any other may have any spare slot. But if a
// piece of the bundle has only spare slots, using one could cost a stream a seek. Then any plane
// that needs no more blocks stays, and none has a home after the last filled slot.
fn leeway_for(change: Change, layout: Layout) -> Leeway {
  if layout.has_empty_piece() {
    Leeway { prefers_old_slots: change.gain() <= 0, home_end: layout.filled_end }
  } else {
    Leeway { prefers_old_slots: change.has_same_needs(), home_end: layout.room_start }
  }
}

// Leaves the changed plane in its old slots, but for those where the page has lost blocks of it.
fn in_old_slots(change: Change, before: [PlaneNumber?]) -> Pattern {
  proved require has_every_block(change.old_job, order_of(before)), change.gain() <= 0
  claim result.size == before.size and has_every_block(change.job, order_of(result))
  claim if change.gain() == 0 { result == before }

  (job, changed) = (change.job, change.plane)
  count = job.planes[changed].file_size().ceil_div(job.block_size)
  lost = -change.gain()
  var pattern: Pattern = [], kept: Size = 0, dropped = 0
  pattern.reserve(before.size)
  for slot, owner in before {
    invariant pattern.size == slot and kept <= count and 0 <= dropped <= lost
    invariant kept + dropped == blocks_in(order_of(before[..slot]), changed)
    invariant is_kept_so_far(job, order_of(before[..slot]), order_of(pattern), changed, kept)
    invariant lost > 0 or pattern == before[..slot]

    proof layout.starts_order(before, slot + 1)
    prove blocks_in(order_of(before[..slot + 1]), changed) <= count + lost
    if owner != changed {
      pattern.push(owner)
    } else if dropped < lost and (kept == count or change.is_cut(kept, dropped)) {
      pattern.push(none)
      dropped += 1
    } else {
      pattern.push(owner)
      kept += 1
    }
  }

  pattern
}

// Returns the home of each block of each plane. The changed plane's are picked from the vacant
// slots, which are its old ones and the spare ones, as far as `home_end`.
fn home_slots(
  change: Change,
  before: [PlaneNumber?],
  limits: [Int],
  home_end: Size,
) -> List<List<Size>> {
  proved require has_every_block(change.old_job, order_of(before))
  proved require limits.size == change.job.planes.size
  proved require every limit in limits { 0 <= limit <= 2 * Size.largest() }
  claim has_slots(change.job, result)

  (old_job, changed) = (change.old_job, change.plane)
  var homes = List.filled(old_job.planes.size, List<Size>()), vacant = List<Size>()
  for slot, owner in before {
    invariant every plane, slots in homes {
      slots.size == blocks_in(order_of(before[..slot]), plane) and every at in slots { at < slot }
    }

    if owner is some(plane) { homes[plane].push(slot) }
    if slot < home_end and (owner is none or owner == changed) { vacant.push(slot) }
  }

  proof order.counts_every_block(old_job, order_of(before))
  starts = band_starts(old_job, homes)
  wanted = wanted_slots(change, homes[changed], starts, vacant, before.size)
  usable = usable_counts(change, homes, limits, starts, vacant)
  homes[changed] = timely_slots(change, wanted, vacant, usable)
  homes
}

// Returns the slot that the press has got to as it begins each band, and then as it ends the job.
fn band_starts(job: Job, slots: [List<Size>]) -> List<Size> {
  proved require has_slots(job, slots)
  proved require every each in slots {
    every slot in each { slot < Size.largest() }
  }

  claim result.size == job.band_count + 1

  var starts = List.filled(job.band_count + 1, Size(0))
  for plane, demand in job.planes {
    for band, offset in demand.offsets {
      needed = offset.ceil_div(job.block_size)
      if needed > 0 {
        starts[band] = max(starts[band], slots[plane][needed - 1] + 1)
      }
    }
  }

  starts
}

// For each band, counts the vacant slots that the press can reach without reading more of the other
// planes than it did before, or than their limits allow.
fn usable_counts(
  change: Change,
  old_slots: [List<Size>],
  limits: [Int],
  starts: [Size],
  vacant: [Size],
) -> List<Size> {
  require limits.size == change.job.planes.size, starts.size == change.job.band_count + 1
  proved require has_slots(change.old_job, old_slots)
  proved require every limit in limits { 0 <= limit <= 2 * Size.largest() }
  claim result.size == change.job.band_count

  var counts = List<Size>(), reached = 0, count = 0
  for band in 0..change.old_job.band_count {
    var overflow = Size.largest()
    for plane, demand in change.old_job.planes {
      fitting = demand.offsets[band] + limits[plane]
      if plane != change.plane and fitting < demand.file_size() {
        overflow = min(overflow, old_slots[plane][fitting / change.old_job.block_size])
      }
    }

    reached = max(reached, starts[band + 1])
    while count < vacant.size and vacant[count] <= min(reached, overflow) {
      reached = max(reached, vacant[count] + 1)
      count += 1
    }

    counts.push(count)
  }

  counts
}

// Gives the changed plane's blocks the wanted slots, but none a later one than the last vacant slot
// that's in time for it. Blocks that are left without one get slot 0, and so go as early as their
// buffer allows.
fn timely_slots(change: Change, wanted: [Size], vacant: [Size], usable: [Size]) -> List<Size> {
  require usable.size == change.job.band_count
  claim result.size == change.job.block_count_of(change.plane)

  job = change.job
  demand = job.planes[change.plane]
  var slots = List.filled(demand.file_size().ceil_div(job.block_size), Size(0)), left = vacant.size
  var band = job.band_count
  for index in reverse 0..slots.size {
    while demand.offsets[band] > index * job.block_size {
      decreases band

      band -= 1
    }

    left = min(left, usable[band])
    if left == 0 { break }
    left -= 1

    // There are too few wanted slots only if every vacant one is among them.
    slots[index] = min(wanted.get(index) else vacant[left], vacant[left])
  }

  slots
}

// Picks a vacant slot for each of the changed plane's blocks, as far as they go. That's the slot of
// its old block if it can have that, or else the one that's left nearest to its place in its band.
fn wanted_slots(
  change: Change,
  old_slots: [Size],
  starts: [Size],
  vacant: [Size],
  slot_count: Size,
) -> List<Size> {
  require starts.size > change.job.band_count
  proved require old_slots.size == change.old_job.block_count_of(change.plane)
  proved require are_before(old_slots, slot_count), are_before(vacant, slot_count)

  (is_kept, places) = match_old_blocks(change, old_slots, starts)
  var is_wanted = List.filled(slot_count, false)
  for block, slot in old_slots { is_wanted[slot] = is_kept[block] }

  unused = vacant.filter(slot => not is_wanted[slot])
  for slot in nearest_slots(unused, places) { is_wanted[slot] = true }
  vacant.filter(slot => is_wanted[slot])
}

// Matches the changed plane's blocks with its old ones. Returns whether each old block's slot is
// kept, and for each block that has no match, the slot where it would best go if that were vacant.
fn match_old_blocks(change: Change, old_slots: [Size], starts: [Size]) -> (List<Bool>, List<Size>) {
  require starts.size > change.job.band_count
  proved require old_slots.size == change.old_job.block_count_of(change.plane)
  claim result.0.size == old_slots.size

  job = change.job
  offsets = job.planes[change.plane].offsets
  var is_kept = List.filled(old_slots.size, false), places = List<Size>()
  for band in 0..job.band_count {
    (start, end) = (offsets[band], offsets[band + 1])
    for index in start.ceil_div(job.block_size)..end.ceil_div(job.block_size) {
      match change.old_block(index, band) {
        some(block) if not is_kept[block] => is_kept[block] = true
        some(block) => places.push(min(max(old_slots[block], starts[band]), starts[band + 1]))
        none => places.push(starts[band + 1])
      }
    }
  }

  (is_kept, places)
}

// Gives each place in turn the nearest of these slots that's left, and returns those that it gave.
fn nearest_slots(slots: [Size], places: [Size]) -> List<Size> {
  claim every slot in result { slots.has(slot) }

  var given = List<Size>(), behind = List<Size>(), next = 0
  for place in places {
    while next < slots.size and slots[next] < place {
      behind.push(slots[next])
      next += 1
    }

    if next < slots.size
        and (behind.is_empty() or slots[next] - place < place - behind[behind.size - 1]) {
      given.push(slots[next])
      next += 1
    } else if behind.pop() is some(slot) {
      given.push(slot)
    }
  }

  given
}
