// Terms and lemmas for the proofs in job.stet.

part of job

// The blocks that the planes before `end` would have with one more band.
spec fn blocks_with(job: Job, needs: [Size], end: Int) -> Int {
  decreases end

  if end <= 0 or end > min(job.planes.size, needs.size) { return 0 }
  size = job.planes[end - 1].file_size() + needs[end - 1]
  blocks_with(job, needs, end - 1) + size.ceil_div(job.block_size)
}

// A plane's needs settle its running totals.
pub proof fn has_same_offsets(one: Demand, other: Demand, needs: [Size]) {
  require other.has_needs(needs)
  claim if one.has_needs(needs) { one == other }

  if one.has_needs(needs) {
    prove every band in 0..=needs.size { one.offsets[band] == other.offsets[band] }
  }
}
