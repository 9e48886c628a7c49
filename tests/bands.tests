// Takes jobs band by band. Most disks have 20 blocks of 4 bytes, as in the ticket's cases.

import weave { Volume }
import ./shop { picture, streamed }

test "a bundle starts with empty files and no bands" {
  var volume = Volume(4, 20)
  volume.start_bundle("page", ["k", "c"])
  expect volume.files_of("page") == ["k", "c"] and volume.free_blocks() == 20
  expect volume.read("c") == [] and volume.buffer_sizes("page") == [0, 0]
  expect streamed(edit volume, "page") == ["", ""]
  expect volume.remove("c") fails :in_a_bundle("c")
}

test "the room is the first gap that's long enough, and other files go around it" {
  var volume = Volume(1, 20)
  for file in ["a", "b"] { volume.write(file, "12") }
  volume.remove("a")
  volume.start_bundle("page", ["c"], room: 3)
  volume.write("x", "123")
  expect picture(volume) == "..bb...xxx" and volume.free_blocks() == 12
}

test "finishing, reweaving or ending a bundle frees its room" {
  var volume = Volume(4, 20)
  volume.start_bundle("page", ["c"], room: 10)
  match each(0..3) {
    0 => expect volume.finish_bundle("page") == 10
    1 => expect volume.reweave("page") == 0
    else => volume.unbundle("page")
  }

  expect volume.free_blocks() == 20 and volume.file_names() == ["c"]
}

test "a start that's refused gives the first of its reasons, and changes nothing" {
  var volume = Volume(4, 6)
  volume.write("x", "123456789abc")
  volume.start_bundle("taken", ["y"])
  before = volume

  expect volume.start_bundle("taken", [], room: 5) fails :bundle_exists("taken")
  expect volume.start_bundle("page", [], room: 5) fails :no_planes
  expect volume.start_bundle("page", ["c", "k", "c"], room: 5) fails :listed_twice("c")
  expect volume.start_bundle("page", ["c", "x"], room: 5) fails :file_exists("x")
  expect volume.start_bundle("page", ["y"]) fails :file_exists("y")
  expect volume.start_bundle("page", ["c"], room: 5) fails :disk_full(2)
  expect volume.start_bundle("page", ["c"], Size.largest()) fails :disk_full(Size.largest() - 3)
  expect volume.finish_bundle("page") fails :no_such_bundle("page")
  expect volume == before
}
