// What a press needs from each plane of a job, band by band.

must only panic explicitly

import ./disk { BlockSize }

// The position of a plane in its job.
pub type PlaneNumber = Size

// One plane's needs, as running totals. Band b uses the bytes from offsets[b] to offsets[b + 1].
pub type Demand { pub readonly offsets: List<Size> }
  claim @offsets.size >= 1 and @offsets[0] == 0 and @offsets.is_sorted()

pub spec fn Demand.has_needs(self, needs: [Size]) -> Bool {
  @offsets.size == needs.size + 1
    and every band, need in needs { @offsets[band + 1] - @offsets[band] == need }
}

// Returns none unless the needs add up to `file_size`.
pub fn Demand.of(needs: [Size], file_size: Size) -> Demand? {
  claim (result is not none) == (needs.sum() == file_size)
  claim if result is some(demand) { demand.has_needs(needs) and demand.file_size() == file_size }

  var offsets: List<Size> = [0], total: Size = 0
  for done, need in needs {
    invariant offsets.size == done + 1 and offsets[0] == 0 and offsets[done] == total

    if need > file_size - total { return none }
    total += need
    offsets.push(total)
  }

  if total == file_size { Demand { offsets } } else { none }
}

pub fn Demand.file_size(self) -> Size { @offsets[@offsets.size - 1] }

fn Demand.add_band(edit self, need: Size) {
  proved require @file_size() + need <= Size.largest()
  claim @offsets == old @offsets + [(old self).file_size() + need]

  @offsets.push(@file_size() + need)
}

// Returns the band that uses the byte at `offset`.
pub fn Demand.band_at(self, offset: Size) -> Size {
  require offset < @file_size()
  claim result + 1 < @offsets.size and @offsets[result] <= offset < @offsets[result + 1]

  @offsets.partition_point(start => start <= offset) - 1
}

pub data Job { block_size: BlockSize, band_count: Size, planes: List<Demand> }
  where every demand in planes { demand.offsets.size == band_count + 1 }

// Makes a job of no bands.
pub fn Job.empty(block_size: BlockSize, plane_count: Size) -> Job {
  claim result.block_size == block_size and result.planes.size == plane_count
  claim result.band_count == 0

  // allow(slow-guard): It looks at each plane once.
  Job { block_size, band_count: 0, planes: List.filled(plane_count, Demand { offsets: [0] }) }
}

pub spec fn Job.blocks_of(self, plane: Int) -> Int {
  (@planes.get(plane)?.file_size() else 0).ceil_div(@block_size)
}

pub spec fn Job.total_blocks(self) -> Int {
  @planes.sum(demand => demand.file_size().ceil_div(@block_size))
}

pub fn Job.block_count(self) -> Size {
  proved require @total_blocks() <= Size.largest()
  claim result == @total_blocks()

  var total: Size = 0
  for done, demand in @planes {
    invariant total == @planes[..done].sum(each => each.file_size().ceil_div(@block_size))

    total += demand.file_size().ceil_div(@block_size)
  }

  total
}

// Counts the blocks that the job would have with one more band.
pub fn Job.block_count_with(self, needs: [Size]) -> Size {
  proved require needs.size == @planes.size

  var total: Size = 0
  for plane, demand in @planes {
    total += (demand.file_size() + needs[plane]).ceil_div(@block_size)
  }

  total
}

pub fn Job.add_band(edit self, needs: [Size]) {
  proved require needs.size == @planes.size

  for plane, edit demand in @planes { demand.add_band(needs[plane]) }
  @band_count += 1
}
