// Fills a disk band by band, and checks that a bundle seldom has to move.

import random
import weave { Volume }
import ./shop { picture }

test "a job with a spare block after every other fills the disk in a few moves" {
  set_time_limit(120s)
  var volume = Volume(4, 100_000), moves = 0
  volume.start_bundle("page", ["c"], spare_percent: 100)
  for number in 0..100_000 {
    moves += Int(volume.add_band("page", [u32(number).le_bytes()]) > 0)
  }

  expect moves <= 40
  expect volume.add_band("page", ["1234"]) fails :disk_full(1)
  volume.stream("page", band => { expect band.plane(0).le32(0) == u32(band.number) })
}

test "a move leaves free blocks for the next bands, and spare ones only from what's left" {
  (block_count, woven) = each((6, "cccc"), (8, "cccc"), (10, "cc.cc"), (12, "c.c.c.c"))
  var volume = Volume(1, block_count)
  volume.write("x", "x".repeat(block_count - 1))
  volume.start_bundle("page", ["c"], spare_percent: 100)
  volume.add_band("page", ["1"])
  volume.remove("x")

  expect volume.add_band("page", ["234"]) == 1
  expect picture(volume) == woven and volume.free_blocks() == min(block_count - 4, 4)
}

// The longest gaps, which a weave prefers, are at the disk's end and leave nothing further along.
test "jobs seldom move as they fill a disk that's in pieces" (seed: u32) {
  var rng = random.new(seed), volume = Volume(1, 3000), file_count = 0
  while volume.free_blocks() >= 100 {
    volume.write("{file_count}", "x".repeat(1 + file_count / 10 + rng.below(3)))
    file_count += 1
  }

  // The jobs start behind all those files.
  jobs = ["a", "b", "c"].first_items(1 + rng.below(3))
  for job in jobs {
    volume.start_bundle(job, [job], rng.below(10), [0, 5, 100][rng.below(3)])
    volume.add_band(job, ["1"])
  }

  for number in 0..file_count by 2 { volume.remove("{number}") }
  for job in jobs { volume.finish_bundle(job) }

  var moves = 0
  while volume.free_blocks() > 0 {
    moves += Int(volume.add_band(jobs[rng.below(jobs.size)], ["1"]) > 0)
  }

  expect moves <= 15 * jobs.size
}
