// What a press needs from each plane of a job, band by band.

must only panic explicitly

part proofs/job

import ./disk { BlockSize }

// The position of a plane in its job.
pub type PlaneNumber = Size

// One plane's needs, as running totals. Band b uses the bytes from offsets[b] to offsets[b + 1].
pub type Demand { pub readonly offsets: List<Size> }
  claim @offsets.size >= 1 and @offsets[0] == 0 and @offsets.is_sorted()

pub spec fn Demand.has_needs(self, needs: [Size]) -> Bool {
  @offsets.size == needs.size + 1
    and every band, need in needs { @offsets[band + 1] - @offsets[band] == need }
}

// Returns none unless the needs add up to `file_size`.
pub fn Demand.of(needs: [Size], file_size: Size) -> Demand? {
  claim (result is not none) == (needs.sum() == file_size)
  claim if result is some(demand) { demand.has_needs(needs) and demand.file_size() == file_size }

  var offsets: List<Size> = [0], total: Size = 0
  for done, need in needs {
    invariant offsets.size == done + 1 and offsets[0] == 0 and offsets[done] == total

    if need > file_size - total { return none }
    total += need
    offsets.push(total)
  }

  if total == file_size { Demand { offsets } } else { none }
}

pub fn Demand.file_size(self) -> Size { @offsets[@offsets.size - 1] }

fn Demand.add_band(edit self, need: Size) {
  proved require @file_size() + need <= Size.largest()
  claim @offsets == old @offsets + [(old self).file_size() + need]

  @offsets.push(@file_size() + need)
}

// Returns the band that uses the byte at `offset`.
pub fn Demand.band_at(self, offset: Size) -> Size {
  require offset < @file_size()
  claim result + 1 < @offsets.size and @offsets[result] <= offset < @offsets[result + 1]

  @offsets.partition_point(start => start <= offset) - 1
}

pub data Job { block_size: BlockSize, band_count: Size, planes: List<Demand> }
  where every demand in planes { demand.offsets.size == band_count + 1 }

// Makes a job of no bands.
pub fn Job.empty(block_size: BlockSize, plane_count: Size) -> Job {
  claim result.block_size == block_size and result.planes.size == plane_count
  claim result.band_count == 0 and every demand in result.planes { demand.offsets == [0] }

  // allow(slow-guard): It looks at each plane once.
  Job { block_size, band_count: 0, planes: List.filled(plane_count, Demand { offsets: [0] }) }
}

pub spec fn Job.block_count_of(self, plane: Int) -> Int {
  (@planes.get(plane)?.file_size() else 0).ceil_div(@block_size)
}

pub spec fn Job.total_blocks(self) -> Int {
  @planes.sum(demand => demand.file_size().ceil_div(@block_size))
}

pub fn Job.block_count(self) -> Size {
  proved require @total_blocks() <= Size.largest()
  claim result == @total_blocks()

  var total: Size = 0
  for done, demand in @planes {
    invariant total == @planes[..done].sum(each => each.file_size().ceil_div(@block_size))

    total += demand.file_size().ceil_div(@block_size)
  }

  total
}

// Counts the blocks that a plane has gained since `before`, which is negative if it has lost some.
pub fn Job.gain_over(self, before: Job, plane: PlaneNumber) -> Int {
  require plane < @planes.size, plane < before.planes.size
  claim result == @block_count_of(plane) - before.block_count_of(plane)

  @planes[plane].file_size().ceil_div(@block_size)
    - before.planes[plane].file_size().ceil_div(before.block_size)
}

// The blocks that the job would have with one more band.
pub spec fn Job.total_blocks_with(self, needs: [Size]) -> Int {
  blocks_with(self, needs, @planes.size)
}

pub fn Job.block_count_with(self, needs: [Size]) -> Size {
  proved require needs.size == @planes.size
  proved require every plane, demand in @planes {
    demand.file_size() + needs[plane] <= Size.largest()
  }

  claim result == @total_blocks_with(needs)

  var total: Size = 0
  for plane, demand in @planes {
    blocks = (demand.file_size() + needs[plane]).ceil_div(@block_size)
    total = Size.of(total + blocks) else panic("a band can't have over 2^56 blocks")
  }

  total
}

// Whether this is the job `before`, with one more band of these needs.
pub spec fn Job.has_added(self, before: Job, needs: [Size]) -> Bool {
  @block_size == before.block_size
    and @band_count == before.band_count + 1
    and @planes.size == before.planes.size == needs.size
    and every plane, was in before.planes {
      @planes[plane].offsets == was.offsets + [was.file_size() + needs[plane]]
    }
}

pub fn Job.add_band(edit self, needs: [Size]) {
  proved require needs.size == @planes.size, @planes.size > 0
  proved require every plane, demand in @planes {
    demand.file_size() + needs[plane] <= Size.largest()
  }

  claim @has_added(old self, needs) and @total_blocks() == (old self).total_blocks_with(needs)

  for plane, edit demand in @planes { demand.add_band(needs[plane]) }
  @band_count += 1
}
