// Mends a bundle's pattern after one plane has changed, and disturbs the others as little as it
// can.
//
// The exact order of first need would be costly to keep: a few more bytes near the top of a plane
// shift all its later block boundaries, and with them blocks all through the bundle. So the order
// may drift, as long as each buffer stays within a limit.
//
// Every block has a home slot. For the other planes that's where the block is now, and for the new
// one it's the last vacant slot that's early enough. One pass then plays the press, and gives each
// slot to a block whose home has been reached, and whose buffer has room for it. A block that loses
// its home pushes its plane's next blocks along, until a spare slot takes up the difference.

import ./buffers { smallest_buffers }
import ./job { Job, PlaneNumber }
import ./layout { Pattern }
import ./order { fresh_order }

// Returns a pattern for `job` with as many slots as `before`, which has the blocks of all the
// planes but `changed`. No buffer will need over `headroom` blocks more than it would in a fresh
// weave.
pub fn mended(job: Job, before: [PlaneNumber?], changed: PlaneNumber, headroom: Size) -> Pattern {
  proved require job.total_blocks() <= before.size

  // A headroom of the whole bundle is already no limit at all.
  extra = min(headroom, before.size) * job.block_size
  fresh = smallest_buffers(job, fresh_order(job))
  homes = home_slots(job, before, changed)
  var pass = Pass {
    job,
    lanes: List.filled_by(fresh.size, plane => {
      Lane { homes: homes[plane], limit: fresh[plane] + extra }
    }),
    spares_left: before.size - job.block_count(),
  }

  var pattern: Pattern = []
  pattern.reserve(before.size)
  for band in 0..job.band_count {
    for waiting, demand in job.planes {
      while pass.loaded(waiting) < demand.offsets[band + 1] {
        decreases before.size - pattern.size

        slot = pattern.size
        owner = pass.choose(slot, before[slot], band, waiting)
        if owner is some(plane) { pass.lanes[plane].placed += 1 } else { pass.spares_left -= 1 }
        pattern.push(owner)
      }
    }
  }

  pattern.grow_to(before.size, none)
  pattern
}

type Pass { job: read Job, lanes: List<Lane>, spares_left: Size }

// One plane's part in the pass. Its buffer may hold `limit` bytes.
type Lane { homes: [Size], limit: Int, placed: Size = 0 }

// Decides who gets a slot while the press is waiting for a block of `waiting` to print `band`.
fn Pass.choose(
  self,
  slot: Size,
  last_owner: PlaneNumber?,
  band: Size,
  waiting: PlaneNumber,
) -> PlaneNumber? {
  if last_owner is some(plane) and @next_home(plane) == slot and @has_room(plane, band) {
    return plane
  }

  var chosen: PlaneNumber? = none, earliest = @job.band_count
  for plane, demand in @job.planes {
    if @next_home(plane) is some(home) and home <= slot and @has_room(plane, band) {
      due = demand.band_at(@loaded(plane))
      if due < earliest { (chosen, earliest) = (plane, due) }
    }
  }

  // There's always room for a block of the band that's being printed, as in a fresh weave.
  if chosen is none and @spares_left == 0 { waiting } else { chosen }
}

fn Pass.next_home(self, plane: PlaneNumber) -> Size? {
  @lanes[plane].homes.get(@lanes[plane].placed)
}

// The bytes that a plane's placed blocks cover.
fn Pass.loaded(self, plane: PlaneNumber) -> Size { @lanes[plane].placed * @job.block_size }

// Whether a plane's buffer could take its next block before `band` is printed.
fn Pass.has_room(self, plane: PlaneNumber, band: Size) -> Bool {
  demand = @job.planes[plane]
  held = min(@loaded(plane) + @job.block_size, demand.file_size()) - demand.offsets[band]
  held <= @lanes[plane].limit
}

// Returns the home of each block of each plane.
fn home_slots(job: Job, before: [PlaneNumber?], changed: PlaneNumber) -> List<List<Size>> {
  var homes = List.filled(job.planes.size, List<Size>()), vacant = List<Size>()
  for slot, owner in before {
    if owner is some(plane) and plane != changed {
      homes[plane].push(slot)
    } else {
      vacant.push(slot)
    }
  }

  homes[changed] = latest_slots(job, changed, vacant, usable_counts(job, changed, homes, vacant))
  homes
}

// For each band, counts the vacant slots that the press can reach without reading more of the other
// planes than it would have to anyway.
fn usable_counts(
  job: Job,
  changed: PlaneNumber,
  homes: [List<Size>],
  vacant: [Size],
) -> List<Size> {
  var counts = List<Size>(), reached = 0, count = 0
  for band in 0..job.band_count {
    for plane, demand in job.planes {
      needed = demand.offsets[band + 1].ceil_div(job.block_size)
      if plane != changed and needed > 0 { reached = max(reached, homes[plane][needed - 1] + 1) }
    }

    while count < vacant.size and vacant[count] <= reached {
      reached = max(reached, vacant[count] + 1)
      count += 1
    }

    counts.push(count)
  }

  counts
}

// Gives each of the changed plane's blocks the last vacant slot that's in time for it. Blocks that
// are left without one get slot 0, and so go as early as their buffer allows.
fn latest_slots(job: Job, changed: PlaneNumber, vacant: [Size], usable: [Size]) -> List<Size> {
  demand = job.planes[changed]
  var slots = List.filled(demand.file_size().ceil_div(job.block_size), Size(0)), left = vacant.size
  for index in reverse 0..slots.size {
    left = min(left, usable[demand.band_at(index * job.block_size)])
    if left == 0 { break }
    left -= 1
    slots[index] = vacant[left]
  }

  slots
}
