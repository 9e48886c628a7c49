// A job before and after one of its planes was replaced.

must only panic explicitly

import ./disk { BlockSize }
import ./job { Job, PlaneNumber }

pub type Change {
  pub readonly job: read Job,
  pub readonly old_job: read Job,
  pub readonly plane: PlaneNumber,
}
  claim differ_only_in(@job, @old_job, @plane)

// Whether two jobs are the same, apart from the needs of one plane.
pub spec fn differ_only_in(job: Job, old_job: Job, changed: PlaneNumber) -> Bool {
  job.block_size == old_job.block_size
    and job.band_count == old_job.band_count
    and changed < job.planes.size == old_job.planes.size
    and every plane, demand in job.planes { plane == changed or demand == old_job.planes[plane] }
}

pub fn Change.new(job: Job, old_job: Job, plane: PlaneNumber) -> Change {
  proved require differ_only_in(job, old_job, plane)
  claim identical(result.job, job) and identical(result.old_job, old_job) and result.plane == plane

  Change { job, old_job, plane }
}

pub fn Change.has_same_needs(self) -> Bool { @job == @old_job }

// Counts the blocks that the plane has gained, which is negative if it has lost some.
pub fn Change.gain(self) -> Int { @job.gain_over(@old_job, @plane) }

// Says which of the plane's old blocks had the place where a new one begins in `band`, or returns
// none if that part of the band is new. Both are judged to the nearest block.
pub fn Change.old_block(self, index: Size, band: Size) -> Size? {
  proved require index < @job.block_count_of(@plane), band < @job.band_count
  proved require @job.planes[@plane].offsets[band] <= index * @job.block_size
  claim if result is some(block) { block < @old_job.block_count_of(@plane) }

  (now, was, block_size) = (@job.planes[@plane], @old_job.planes[@plane], @job.block_size)
  shift = was.offsets[band] - now.offsets[band]
  (old_offset, old_last_byte) = (index * block_size + shift, was.offsets[band + 1] - 1)
  if is_over_half_a_block(old_offset - old_last_byte, block_size) { return none }
  block = index + nearest_block_count(shift, block_size)
  if block * block_size < was.file_size() { block } else { none }
}

// Whether more than `dropped` of the plane's old blocks have been cut from the page before a new
// one.
pub fn Change.is_cut(self, index: Size, dropped: Size) -> Bool {
  proved require index < @job.block_count_of(@plane)

  band = @job.planes[@plane].band_at(index * @job.block_size)
  @old_block(index, band) is some(block) and block > index + dropped
}

// Rounds a distance in bytes, forward or back, to whole blocks.
fn nearest_block_count(bytes: Int, block_size: BlockSize) -> Int {
  require -Size.largest() <= bytes <= Size.largest()

  (whole, rest) = (bytes.abs() / block_size, bytes.abs() % block_size)
  bytes.sign() * (whole + Int(is_over_half_a_block(rest, block_size)))
}

// Exactly half a block counts as none, in either direction. If it always rounded forward, making
// and undoing a small edit again and again would herd the spare slots along the bundle.
fn is_over_half_a_block(bytes: Int, block_size: BlockSize) -> Bool { bytes > block_size / 2 }
