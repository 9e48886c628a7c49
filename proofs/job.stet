// Terms and lemmas for the proofs in job.stet.

part of job

// The blocks that the planes before `end` would have with one more band.
spec fn blocks_with(job: Job, needs: [Size], end: Int) -> Int {
  decreases end

  if end <= 0 or end > min(job.planes.size, needs.size) { return 0 }
  size = job.planes[end - 1].file_size() + needs[end - 1]
  blocks_with(job, needs, end - 1) + size.ceil_div(job.block_size)
}

spec fn blocks_before(job: Job, end: Int) -> Int {
  require 0 <= end <= job.planes.size

  job.planes[..end].sum(demand => demand.file_size().ceil_div(job.block_size))
}

proof fn counts_added(before: Job, after: Job, needs: [Size], end: Int) {
  require after.has_added(before, needs), 0 <= end <= needs.size
  claim blocks_before(after, end) == blocks_with(before, needs, end)
  decreases end

  if end > 0 { counts_added(before, after, needs, end - 1) }
}
