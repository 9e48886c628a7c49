// Replaces planes between the bands of a job that has room set aside.

import random
import weave { Plane, Volume }
import ./shop { picture, replace_ink, replace_with, seeks_to_stream, streamed }

test "a replacement with the same needs leaves the room for the bands to come" {
  var volume = Volume(4, 20)
  volume.start_bundle("page", ["c", "k"], room: 8, spare_percent: 0)
  volume.write("x", "1234")
  expect volume.addresses_of("x") == [8]
  for _ in 0..2 { volume.add_band("page", ["cyan", "dark"]) }

  expect replace_with(edit volume, "kohl|soot") == 0 and volume.free_blocks() == 11
  for _ in 0..2 { volume.add_band("page", ["cyan", "dark"]) }
  expect volume.addresses_of("c") == [0, 2, 4, 6] and volume.addresses_of("k") == [1, 3, 5, 7]
  volume.reset_meter()
  expect streamed(edit volume, "page") == ["cyan|cyan|cyan|cyan", "kohl|soot|dark|dark"]
  expect volume.meter().seeks == 0
}

test "a plane that needs no new block takes none of the room, even for spare ones" {
  block_count = each(20, 9)
  var volume = Volume(4, block_count)
  volume.start_bundle("page", ["c", "k"], room: 8)
  volume.write("x", "1234")
  for _ in 0..2 { volume.add_band("page", ["cyan", "dark"]) }

  expect replace_with(edit volume, each("kohl|soot", "koh|lsoot")) == 0
  for _ in 0..2 { expect volume.add_band("page", ["cyan", "dark"]) == 0 }
  expect picture(volume) == "ckckckckx" and seeks_to_stream(edit volume, "page") == 0
}

test "a plane that needs no new block takes no free one" {
  var volume = Volume(4, 20)
  volume.start_bundle("page", ["c", "k"])
  for _ in 0..2 { volume.add_band("page", ["cyan", "dark"]) }
  expect replace_with(edit volume, "kohl|soot") == 0 and volume.free_blocks() == 16
}

test "a blank page that's given ink begins in its room" {
  var volume = Volume(1, 20)
  volume.write("x", "12345")
  volume.start_bundle("page", ["k"], room: 6, spare_percent: 0)
  volume.add_band("page", [""])
  volume.remove("x")

  expect replace_with(edit volume, "kAB") == 0
  expect picture(volume) == ".....kkk" and volume.finish_bundle("page") == 3
}

test "a bundle that outgrows the first piece of its room is woven afresh, and keeps the rest" {
  var volume = Volume(1, 12)
  for file in ["a", "x", "b", "y"] { volume.write(file, "123") }
  for file in ["a", "b"] { volume.remove(file) }
  volume.start_bundle("page", ["c", "k"], room: 6, spare_percent: 0)
  volume.add_band("page", ["c", "k"])
  volume.remove("y")

  expect replace_with(edit volume, "kAB") == 1
  expect picture(volume) == "...xxxckkk" and volume.finish_bundle("page") == 2
}

test "a replacement draws on the room just as it would on free blocks" (seed: u32) {
  var rng = random.new(seed), roomy = Volume(4, 200), bare = Volume(4, 200)
  spare_percent = [0, 5, 50][rng.below(3)]
  room = rng.below(60)
  roomy.start_bundle("page", ["c", "k"], room, spare_percent)
  bare.start_bundle("page", ["c", "k"], 0, spare_percent)

  // A bundle with no blocks at all has no free blocks just after it to compare with.
  roomy.add_band("page", ["c", ""])
  bare.add_band("page", ["c", ""])
  var band_count = 1
  for _ in 0..10 {
    if rng.below(3) > 0 {
      (c, k) = ("c".repeat(rng.below(10)), "k".repeat(rng.below(10)))
      expect roomy.add_band("page", [c, k]) == bare.add_band("page", [c, k])
      band_count += 1
    } else {
      plane = Plane { file: "k", needs: List.filled_by(band_count, _ => Size(rng.below(10))) }
      headroom = rng.below(5)
      expect replace_ink(edit roomy, plane, headroom) == replace_ink(edit bare, plane, headroom)
    }

    expect picture(roomy) == picture(bare)
    expect roomy.free_blocks() == min(bare.free_blocks(), 200 - room)
  }
}

test "on a crowded disk, a bundle that's woven afresh loses none of its room" {
  var volume = Volume(1, 9)
  for (file, text) in [("a", "12"), ("x", "12"), ("b", "123"), ("y", "1")] {
    volume.write(file, text)
  }

  for file in ["a", "b"] { volume.remove(file) }
  volume.start_bundle("page", ["k"], room: 6, spare_percent: 100)
  volume.add_band("page", ["k"])

  expect replace_with(edit volume, "kAB") == 0 and volume.free_blocks() == 0
}

test "a plane that grows takes only what it needs of a large room" {
  var volume = Volume(4, 20_000)
  volume.start_bundle("page", ["c", "k"], room: 5000, spare_percent: 0)
  for _ in 0..2 { volume.add_band("page", ["cyan", "dark"]) }

  expect replace_ink(edit volume, Plane { file: "k", needs: [4, 8] }) == 0
  expect picture(volume) == "ckckk" and volume.free_blocks() == 15_000
  expect volume.finish_bundle("page") == 4995
}
