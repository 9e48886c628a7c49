import random
import ./order { fresh_order }
import ./samples { SmallBand, SmallBlockSize, are_smallest, job_of, needs_of }

test "a buffer holds a band and the rest of its last block" {
  job = job_of(4, [[8, 8, 8], [3, 3, 3], [0, 0, 0], [1, 0, 0]])
  expect smallest_buffers(job, fresh_order(job)) == [8, 5, 0, 1]
}

test "with one file after another, the press has to hold all of the first" {
  job = job_of(4, [[4, 4, 4], [4, 4, 4]])
  expect smallest_buffers(job, [0, 0, 0, 1, 1, 1]) == [12, 4]
}

test "any order gets the smallest buffers that print it" (
  size: SmallBlockSize,
  bands: List<SmallBand>,
  seed: u8,
) {
  needs = needs_of(bands)
  job = job_of(size, needs)
  fresh = fresh_order(job)
  var shuffled = copy fresh, rng = random.new(seed)
  rng.shuffle(edit shuffled)

  best = smallest_buffers(job, fresh)
  sizes = smallest_buffers(job, shuffled)
  expect are_smallest(size, needs, fresh, best) and are_smallest(size, needs, shuffled, sizes)

  // No order beats a fresh one, which needs less than a block more than the largest band.
  for plane in 0..3 {
    expect best[plane] <= sizes[plane] and best[plane] < (needs[plane].max() else 0) + size
  }
}
