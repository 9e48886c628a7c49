// What a press needs from each plane of a job, band by band.

import ./disk { BlockSize }

// The position of a plane in its job.
pub type PlaneNumber = Size

// One plane's needs, as running totals. Band b uses the bytes from offsets[b] to offsets[b + 1].
pub type Demand { pub readonly offsets: List<Size> }
  claim @offsets.size >= 1 and @offsets[0] == 0 and @offsets.is_sorted()

// Returns none unless the needs add up to `file_size`.
pub fn Demand.of(needs: [Size], file_size: Size) -> Demand? {
  claim (result is not none) == (needs.sum() == file_size)
  claim if result is some(demand) {
    demand.offsets.size == needs.size + 1
      and every band, need in needs { demand.offsets[band + 1] - demand.offsets[band] == need }
  }

  var offsets: List<Size> = [0], total: Size = 0
  for done, need in needs {
    invariant offsets.size == done + 1 and offsets[0] == 0 and offsets[done] == total

    if need > file_size - total { return none }
    total += need
    offsets.push(total)
  }

  if total == file_size { Demand { offsets } } else { none }
}

pub fn Demand.file_size(self) -> Size { @offsets[@offsets.size - 1] }

// Returns the band that uses the byte at `offset`.
pub fn Demand.band_at(self, offset: Size) -> Size {
  require offset < @file_size()

  @offsets.partition_point(start => start <= offset) - 1
}

pub data Job { block_size: BlockSize, band_count: Size, planes: List<Demand> }
  where every demand in planes { demand.offsets.size == band_count + 1 }

pub fn Job.block_count(self) -> Size {
  @planes.sum(demand => demand.file_size().ceil_div(@block_size))
}
