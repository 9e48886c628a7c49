// Chooses where a changed plane's blocks would best go, from where its old ones were.

part of mend

// Leaves the changed plane in its old slots, but for those where the page has lost blocks of it.
fn in_old_slots(job: Job, old_job: Job, before: [PlaneNumber?], changed: PlaneNumber) -> Pattern {
  proved require can_mend(job, old_job, before, changed)
  proved require job.block_count_of(changed) <= old_job.block_count_of(changed)
  claim result.size == before.size and has_every_block(job, order_of(result))
  claim if job.block_count_of(changed) == old_job.block_count_of(changed) { result == before }

  count = job.planes[changed].file_size().ceil_div(job.block_size)
  lost = -job.gain_over(old_job, changed)
  var pattern: Pattern = [], kept: Size = 0, dropped = 0
  pattern.reserve(before.size)
  for slot, owner in before {
    invariant pattern.size == slot and kept <= count and 0 <= dropped <= lost
    invariant kept + dropped == blocks_in(order_of(before[..slot]), changed)
    invariant is_kept_so_far(job, order_of(before[..slot]), order_of(pattern), changed, kept)
    invariant lost > 0 or pattern == before[..slot]

    proof layout.starts_order(before, slot + 1)
    prove blocks_in(order_of(before[..slot + 1]), changed) <= count + lost
    if owner != changed {
      pattern.push(owner)
    } else if dropped < lost and (kept == count or is_cut(job, old_job, changed, kept, dropped)) {
      pattern.push(none)
      dropped += 1
    } else {
      pattern.push(owner)
      kept += 1
    }
  }

  pattern
}

// Whether more than `dropped` of a plane's old blocks have been cut from the page before a new one.
fn is_cut(job: Job, old_job: Job, plane: PlaneNumber, index: Size, dropped: Size) -> Bool {
  proved require plane < job.planes.size == old_job.planes.size, index < job.block_count_of(plane)
  proved require job.block_size == old_job.block_size, job.band_count == old_job.band_count

  band = job.planes[plane].band_at(index * job.block_size)
  old_block(job, old_job, plane, index, band) is some(block) and block > index + dropped
}

// Returns the home of each block of each plane.
fn home_slots(
  job: Job,
  old_job: Job,
  before: [PlaneNumber?],
  changed: PlaneNumber,
  limits: [Int],
  has_empty_piece: Bool,
) -> List<List<Size>> {
  proved require can_mend(job, old_job, before, changed), limits.size == job.planes.size
  proved require every limit in limits { 0 <= limit <= 2 * Size.largest() }
  claim has_slots(job, result)

  var homes = List.filled(job.planes.size, List<Size>()), vacant = List<Size>()
  for slot, owner in before {
    invariant every plane, slots in homes {
      slots.size == blocks_in(order_of(before[..slot]), plane) and every at in slots { at < slot }
    }

    proof layout.starts_order(before, slot + 1)
    if owner is some(plane) { homes[plane].push(slot) }
    if owner is none or owner == changed { vacant.push(slot) }
  }

  proof order.counts_every_block(old_job, order_of(before))
  starts = band_starts(old_job, homes)

  // A stream might have to seek to a slot after the last filled one.
  if has_empty_piece {
    vacant.truncate(vacant.partition_point(slot => slot < starts[job.band_count]))
  }

  wanted = wanted_slots(job, old_job, changed, homes[changed], starts, vacant)
  usable = usable_counts(old_job, changed, homes, limits, starts, vacant)
  homes[changed] = timely_slots(job, changed, wanted, vacant, usable)
  homes
}

// Returns the slot that the press has got to as it begins each band, and then as it ends the job.
fn band_starts(job: Job, slots: [List<Size>]) -> List<Size> {
  proved require has_slots(job, slots)
  proved require every each in slots {
    every slot in each { slot < Size.largest() }
  }

  claim result.size == job.band_count + 1

  var starts = List.filled(job.band_count + 1, Size(0))
  for plane, demand in job.planes {
    for band, offset in demand.offsets {
      needed = offset.ceil_div(job.block_size)
      if needed > 0 {
        starts[band] = max(starts[band], slots[plane][needed - 1] + 1)
      }
    }
  }

  starts
}

// For each band, counts the vacant slots that the press can reach without reading more of the other
// planes than it did before, or than their limits allow.
fn usable_counts(
  job: Job,
  changed: PlaneNumber,
  homes: [List<Size>],
  limits: [Int],
  starts: [Size],
  vacant: [Size],
) -> List<Size> {
  require limits.size == job.planes.size, starts.size == job.band_count + 1
  proved require has_slots(job, homes), every limit in limits { 0 <= limit <= 2 * Size.largest() }
  claim result.size == job.band_count

  var counts = List<Size>(), reached = 0, count = 0
  for band in 0..job.band_count {
    var overflow = Size.largest()
    for plane, demand in job.planes {
      fitting = demand.offsets[band] + limits[plane]
      if plane != changed and fitting < demand.file_size() {
        overflow = min(overflow, homes[plane][fitting / job.block_size])
      }
    }

    reached = max(reached, starts[band + 1])
    while count < vacant.size and vacant[count] <= min(reached, overflow) {
      reached = max(reached, vacant[count] + 1)
      count += 1
    }

    counts.push(count)
  }

  counts
}

// Gives the changed plane's blocks the wanted slots, but none a later one than the last vacant slot
// that's in time for it. Blocks that are left without one get slot 0, and so go as early as their
// buffer allows.
fn timely_slots(
  job: Job,
  changed: PlaneNumber,
  wanted: [Size],
  vacant: [Size],
  usable: [Size],
) -> List<Size> {
  require changed < job.planes.size, usable.size == job.band_count
  claim result.size == job.block_count_of(changed)

  demand = job.planes[changed]
  var slots = List.filled(demand.file_size().ceil_div(job.block_size), Size(0)), left = vacant.size
  var band = job.band_count
  for index in reverse 0..slots.size {
    while demand.offsets[band] > index * job.block_size {
      decreases band

      band -= 1
    }

    left = min(left, usable[band])
    if left == 0 { break }
    left -= 1

    // There are too few wanted slots only if every vacant one is among them.
    slots[index] = min(wanted.get(index) else vacant[left], vacant[left])
  }

  slots
}

// Picks a vacant slot for each of the changed plane's blocks, as far as they go. That's the slot of
// its old block if it can have that, or else the one that's left nearest to its place in its band.
fn wanted_slots(
  job: Job,
  old_job: Job,
  changed: PlaneNumber,
  old_slots: [Size],
  starts: [Size],
  vacant: [Size],
) -> List<Size> {
  require changed < job.planes.size, starts.size > job.band_count
  proved require job.planes.size == old_job.planes.size,
    old_slots.size == old_job.block_count_of(changed)
  proved require job.block_size == old_job.block_size, job.band_count == old_job.band_count

  offsets = job.planes[changed].offsets
  var is_kept = List.filled(old_slots.size, false), places = List<Size>()
  for band in 0..job.band_count {
    (start, end) = (offsets[band], offsets[band + 1])
    for index in start.ceil_div(job.block_size)..end.ceil_div(job.block_size) {
      match old_block(job, old_job, changed, index, band) {
        some(block) if not is_kept[block] => is_kept[block] = true
        some(block) => places.push(min(max(old_slots[block], starts[band]), starts[band + 1]))
        none => places.push(starts[band + 1])
      }
    }
  }

  var unused = List<Size>(), next = 0
  for slot in vacant {
    is_old = next < old_slots.size and old_slots[next] == slot
    if not (is_old and is_kept[next]) { unused.push(slot) }
    if is_old { next += 1 }
  }

  without(vacant, left_over(unused, places))
}

// Gives each place in turn the nearest of these slots, and returns those that are left.
fn left_over(slots: [Size], places: [Size]) -> List<Size> {
  var behind = List<Size>(), next = 0
  for place in places {
    while next < slots.size and slots[next] < place {
      behind.push(slots[next])
      next += 1
    }

    if next < slots.size
        and (behind.is_empty() or slots[next] - place < place - behind[behind.size - 1]) {
      next += 1
    } else {
      _ = behind.pop()
    }
  }

  behind.extend(slots[next..])
  behind
}

// Returns the slots that aren't in `left_out`, which has some of them in the same order.
fn without(slots: [Size], left_out: [Size]) -> List<Size> {
  var others = List<Size>(), next = 0
  others.reserve(slots.size)
  for slot in slots {
    if left_out.get(next) == slot { next += 1 } else { others.push(slot) }
  }

  others
}

// Says which of a plane's old blocks had the place where a new one begins in `band`, or returns
// none if that part of the band is new. It goes by the nearest, both ways, since otherwise a run of
// small edits would herd the spare slots along the bundle.
fn old_block(job: Job, old_job: Job, plane: PlaneNumber, index: Size, band: Size) -> Size? {
  proved require plane < job.planes.size == old_job.planes.size, index < job.block_count_of(plane)
  proved require band < job.band_count, job.planes[plane].offsets[band] <= index * job.block_size
  proved require job.block_size == old_job.block_size, job.band_count == old_job.band_count
  claim if result is some(block) { block < old_job.block_count_of(plane) }

  (now, was) = (job.planes[plane], old_job.planes[plane])
  shift = was.offsets[band] - now.offsets[band]
  if index * job.block_size + shift >= was.offsets[band + 1] + job.block_size / 2 { return none }
  block = index + shift.sign() * ((shift.abs() + (job.block_size - 1) / 2) / job.block_size)
  if block * job.block_size < was.file_size() { block } else { none }
}
