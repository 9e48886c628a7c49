// Takes jobs band by band. Most disks have 20 blocks of 4 bytes.

import weave { Meter, Plane, Volume }
import ../samples { SmallBand, SmallBlockSize, needs_of }
import ./shop { bands_from, picture, seeks_to_stream, streamed }

test "a bundle starts with empty files and no bands" {
  var volume = Volume(4, 20)
  volume.start_bundle("page", ["k", "c"])
  expect volume.files_of("page") == ["k", "c"] and volume.free_blocks() == 20
  expect volume.read("c") == [] and volume.buffer_sizes("page") == [0, 0]
  expect streamed(edit volume, "page") == ["", ""]
  expect volume.remove("c") fails :in_a_bundle("c")
}

test "the room is the first gap that's long enough, and other files go around it" {
  var volume = Volume(1, 20)
  for file in ["a", "b"] { volume.write(file, "12") }
  volume.remove("a")
  volume.start_bundle("page", ["c"], room: 3)
  volume.write("x", "123")
  expect picture(volume) == "..bb...xxx" and volume.free_blocks() == 12
}

test "finishing, reweaving or ending a bundle frees its room" {
  var volume = Volume(4, 20)
  volume.start_bundle("page", ["c"], room: 10)
  match each(0..3) {
    0 => expect volume.finish_bundle("page") == 10
    1 => expect volume.reweave("page") == 0
    else => volume.unbundle("page")
  }

  expect volume.free_blocks() == 20 and volume.file_names() == ["c"]
}

test "a start that's refused gives the first of its reasons, and changes nothing" {
  var volume = Volume(4, 6)
  volume.write("x", "123456789abc")
  volume.start_bundle("taken", ["y"])
  before = volume

  expect volume.start_bundle("taken", [], room: 5) fails :bundle_exists("taken")
  expect volume.start_bundle("page", [], room: 5) fails :no_planes
  expect volume.start_bundle("page", ["c", "k", "c"], room: 5) fails :listed_twice("c")
  expect volume.start_bundle("page", ["c", "x"], room: 5) fails :file_exists("x")
  expect volume.start_bundle("page", ["y"]) fails :file_exists("y")
  expect volume.start_bundle("page", ["c"], room: 5) fails :disk_full(2)
  expect volume.start_bundle("page", ["c"], Size.largest()) fails :disk_full(Size.largest() - 3)
  expect volume.finish_bundle("page") fails :no_such_bundle("page")
  expect volume == before
}

test "each band fills the planes' last blocks, and then takes the next ones" {
  var volume = Volume(4, 20)
  volume.start_bundle("page", ["c", "k"], spare_percent: 0)
  expect volume.add_band("page", ["sky.sky.", ""]) == 0 and volume.buffer_sizes("page") == [8, 0]
  expect volume.add_band("page", ["se", "Hello"]) == 0 and volume.buffer_sizes("page") == [8, 5]
  expect volume.add_band("page", ["a.sun.", "!"]) == 0 and volume.buffer_sizes("page") == [8, 6]

  expect volume.read("c") == "sky.sky.sea.sun.".bytes and volume.addresses_of("c") == [0, 1, 2, 5]
  expect volume.read("k") == "Hello!".bytes and volume.addresses_of("k") == [3, 4]
  expect streamed(edit volume, "page") == ["sky.sky.|se|a.sun.", "|Hello|!"]
  expect seeks_to_stream(edit volume, "page") == 0
}

test "bands leave spare blocks in the room, and finishing frees the rest" {
  var volume = Volume(4, 20)
  volume.start_bundle("page", ["c"], room: 10, spare_percent: 50)
  for _ in 0..5 { volume.add_band("page", ["1234"]) }
  expect volume.addresses_of("c") == [0, 1, 3, 4, 6] and volume.free_blocks() == 10
  expect volume.finish_bundle("page") == 3 and volume.free_blocks() == 13
  expect volume.finish_bundle("page") == 0

  expect volume.add_band("page", ["12345678"]) == 0
  expect picture(volume) == "cc.cc.cc.c"
}

test "unless the caller says otherwise, a spare block lies after every twenty" {
  var volume = Volume(1, 100)
  volume.start_bundle("page", ["c"])
  volume.add_band("page", ["c".repeat(20)])
  expect volume.free_blocks() == 80
  volume.add_band("page", ["c".repeat(21)])
  expect picture(volume) == "{"c".repeat(20)}.{"c".repeat(20)}.c"
}

test "two jobs that are taken by turns each fill their own room first" {
  var volume = Volume(4, 20)
  volume.start_bundle("a", ["c"], room: 3, spare_percent: 0)
  volume.start_bundle("b", ["m"], room: 3, spare_percent: 0)
  for _ in 0..4 {
    expect volume.add_band("a", ["1234"]) == 0 and volume.add_band("b", ["5678"]) == 0
  }

  expect volume.addresses_of("c") == [0, 1, 2, 6] and volume.addresses_of("m") == [3, 4, 5, 7]
  expect seeks_to_stream(edit volume, each("a", "b")) == 1
}

test "a bundle that was woven whole takes a band too, past another file" {
  var volume = Volume(4, 20)
  volume.write("c", "abcdef")
  volume.write("k", "wxyz")
  planes = [Plane { file: "c", needs: [4, 2] }, Plane { file: "k", needs: [0, 4] }]
  volume.weave("page", planes, spare_percent: 0)
  volume.write("x", "1234")

  expect volume.add_band("page", ["ghi", "!"]) == 0
  expect volume.read("c") == "abcdefghi".bytes and volume.addresses_of("c") == [0, 1, 4]
  expect volume.read("k") == "wxyz!".bytes and volume.addresses_of("k") == [2, 5]
  expect volume.read("x") == "1234".bytes and volume.addresses_of("x") == [3]
  expect volume.buffer_sizes("page") == [4, 4]
}

test "a band leaves out as many spare blocks as save a move" {
  var volume = Volume(1, 6)
  volume.start_bundle("page", ["c"], spare_percent: 100)
  expect volume.add_band("page", ["1"]) == 0 and volume.add_band("page", ["234"]) == 0
  expect picture(volume) == "c.c.cc"
}

test "free blocks between the pieces of a room save a move too" {
  var volume = Volume(1, 9)
  for file in ["a", "b", "x", "d"] {
    volume.write(file, if file == "x" { "123" } else { "12" })
  }

  for file in ["b", "d"] { volume.remove(file) }
  volume.start_bundle("page", ["c"], room: 4, spare_percent: 0)
  volume.add_band("page", ["1"])
  for file in ["a", "x"] { volume.remove(file) }

  expect volume.add_band("page", ["2345"]) == 0
  expect picture(volume) == "..ccccc" and volume.free_blocks() == 4
}

test "a band that's refused changes nothing, and one that only fits behind moves the bundle" {
  var volume = Volume(4, 6)
  volume.write("x", "123456789abc")
  volume.start_bundle("page", ["c"], spare_percent: 0)
  volume.add_band("page", ["sky.sea.sun."])
  expect volume.addresses_of("c") == [3, 4, 5]
  before = volume

  expect volume.add_band("other", ["!", "!"]) fails :no_such_bundle("other")
  expect volume.add_band("page", ["!", "!"]) fails :wrong_plane_count("page")
  expect volume.add_band("page", []) fails :wrong_plane_count("page")
  expect volume.add_band("page", ["!"]) fails :disk_full(1)
  expect volume == before and volume.meter() == before.meter()

  volume.remove("x")
  expect volume.add_band("page", ["!"]) == 3
  expect volume.read("c") == "sky.sea.sun.!".bytes and volume.addresses_of("c") == [0, 1, 2, 3]
}

test "a full disk takes the bands that fit in the planes' last blocks" {
  var volume = Volume(4, 2)
  volume.start_bundle("page", ["c", "k"], spare_percent: 5)
  volume.add_band("page", ["sky", "dark"])
  expect volume.free_blocks() == 0

  volume.reset_meter()
  expect volume.add_band("page", ["", ""]) == 0 and volume.meter() == Meter {}
  expect volume.add_band("page", ["!", ""]) == 0
  expect volume.meter().blocks_read == 1 and volume.meter().blocks_written == 1
  expect volume.add_band("page", ["!", ""]) fails :disk_full(1)

  expect bands_from(edit volume, 1) == ["1: ,", "2: !,"] and volume.meter().blocks_read == 1
  expect volume.buffer_sizes("page") == [4, 4]
}

test "the files of a bundle that's ended can be woven again, in another order and other bands" {
  var volume = Volume(4, 20)
  volume.start_bundle("page", ["c", "k"], room: 10, spare_percent: 0)
  for _ in 0..2 { volume.add_band("page", ["cyan", "dark"]) }
  volume.unbundle("page")
  expect volume.free_blocks() == 16

  volume.weave("page", ["k", "c"].map(file => Plane { file, needs: [8] }), spare_percent: 0)
  expect picture(volume) == "kkcc" and volume.buffer_sizes("page") == [8, 8]
}

test "after every band, a job is as if it had been written whole and woven" (
  block_size: SmallBlockSize,
  bands: List<SmallBand>,
  room: u8,
) {
  files: List<Text> = ["c", "m", "k"]
  block_count = 256 + 36 * bands.size
  var taken = Volume(block_size, block_count), inks = List.filled(3, List<u8>())
  taken.start_bundle("page", files, room, spare_percent: each(0, 30))
  for number, needs in bands.first_items(30) {
    band = List.filled_by(3, plane => List.filled_by(needs[plane], at => u8.wrap(7 * number + at)))
    expect taken.add_band("page", band.map(bytes => bytes[..])) == 0

    var whole = Volume(block_size, block_count)
    for plane, file in files {
      inks[plane].extend(band[plane])
      whole.write(file, inks[plane])
      expect taken.read(file) == inks[plane]
    }

    so_far = needs_of(bands[..number + 1])
    whole.weave("page", List.filled_by(3, at => Plane { file: files[at], needs: so_far[at] }))
    expect picture(taken).replace(".", "") == picture(whole).replace(".", "")
    expect taken.buffer_sizes("page") == whole.buffer_sizes("page")
  }
}
