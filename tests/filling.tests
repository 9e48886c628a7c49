// Fills a disk band by band, and checks that a bundle seldom has to move.

import random
import weave { Plane, Volume }
import ./shop { picture, replace_ink }

test "a job with a spare block after every other fills the disk in a few moves" {
  set_time_limit(120s)
  var volume = Volume(4, 100_000), moves = 0
  volume.start_bundle("page", ["c"], spare_percent: 100)
  for number in 0..100_000 {
    moves += Int(volume.add_band("page", [u32(number).le_bytes()]) > 0)
  }

  expect moves <= 40
  expect volume.add_band("page", ["1234"]) fails :disk_full(1)
  volume.stream("page", band => { expect band.plane(0).le32(0) == u32(band.number) })
}

test "a move leaves free blocks for the next bands, and spare ones only from what's left" {
  (block_count, woven) = each((6, "cccc"), (8, "cccc"), (10, "cc.cc"), (12, "c.c.c.c"))
  var volume = Volume(1, block_count)
  volume.write("x", "x".repeat(block_count - 1))
  volume.start_bundle("page", ["c"], spare_percent: 100)
  volume.add_band("page", ["1"])
  volume.remove("x")

  expect volume.add_band("page", ["234"]) == 1
  expect picture(volume) == woven and volume.free_blocks() == min(block_count - 4, 4)
}

// The longest gaps, which a weave prefers, are at the disk's end and leave nothing further along.
test "jobs seldom move as they fill a disk that's in pieces" (seed: u32) {
  var rng = random.new(seed), volume = Volume(1, 3000), file_count = 0
  while volume.free_blocks() >= 100 {
    volume.write("{file_count}", "x".repeat(1 + file_count / 10 + rng.below(3)))
    file_count += 1
  }

  // The jobs start behind all those files.
  jobs = ["a", "b", "c"].first_items(1 + rng.below(3))
  for job in jobs {
    volume.start_bundle(job, [job], rng.below(10), [0, 5, 100][rng.below(3)])
    volume.add_band(job, ["1"])
  }

  for number in 0..file_count by 2 { volume.remove("{number}") }
  for job in jobs { volume.finish_bundle(job) }

  var moves = 0
  while volume.free_blocks() > 0 {
    moves += Int(volume.add_band(jobs[rng.below(jobs.size)], ["1"]) > 0)
  }

  expect moves <= 15 * jobs.size
}

test "bands seldom move a job that's corrected after every hundredth" {
  set_time_limit(120s)
  (band_count, last_but_one, last) = each((20_000, 4, 4), (20_000, 3, 5), (19_800, 4, 8))
  var volume = Volume(4, 20_000), cyan = Plane { file: "c", needs: [] }, moves = 0
  volume.start_bundle("page", ["c"], spare_percent: 100)
  for count in 1..=band_count {
    moves += Int(volume.add_band("page", ["1234"]) > 0)
    cyan.needs.push(4)
    if count % 100 == 0 {
      cyan.needs[count - 2] = last_but_one
      cyan.needs[count - 1] = last
      _ = replace_ink(edit volume, cyan)
    }
  }

  expect moves <= 40
}

// Fills a disk with 750 bands, and replaces black after each from `first_corrected` on. Returns how
// many bands moved anything.
fn moves_in_large_job(first_corrected: Size) -> Int {
  var volume = Volume(4096, 30_000), moves = 0
  ink = List.filled(40_960, u8(0))
  volume.start_bundle("page", ["c", "m", "y", "k"])
  for band in 0..750 {
    moves += Int(volume.add_band("page", [ink[..], ink[..], ink[..], ink[..]]) > 0)
    if band >= first_corrected {
      _ = replace_ink(edit volume, Plane { file: "k", needs: List.filled(band + 1, ink.size) })
    }
  }

  moves
}

test "corrections with the same needs make no more bands move a large job" {
  set_time_limit(120s)
  expect moves_in_large_job(700) == moves_in_large_job(750)
}

// Fills a disk with a job of random bands, and returns how many of them moved anything. After every
// tenth, it may correct black in one band, which is often the last.
fn moves_to_fill(seed: u32, spare_percent: Int, is_corrected: Bool) -> Int {
  var rng = random.new(seed), volume = Volume(4, 1000), moves = 0
  var black = Plane { file: "k", needs: [] }
  volume.start_bundle("page", ["c", "k"], spare_percent: spare_percent)
  loop {
    (c, k) = ("c".repeat(rng.below(4)), "k".repeat(rng.below(6)))
    moved = volume.add_band("page", [c, k]) catch :disk_full(_) { return moves }
    moves += Int(moved > 0)
    black.needs.push(k.size)

    band = if rng.below(2) == 0 { black.needs.size - 1 } else { rng.below(black.needs.size) }
    need = rng.below(7)
    if is_corrected and black.needs.size % 10 == 0 {
      black.needs[band] = need
      _ = replace_ink(edit volume, black) catch :disk_full(_) { return moves }
    }
  }
}

test "small corrections make hardly any more bands move a job that fills the disk" (seed: u32) {
  spare_percent = [0, 5, 30, 100][seed % 4]
  expect moves_to_fill(seed, spare_percent, true) <= moves_to_fill(seed, spare_percent, false) + 3
}
