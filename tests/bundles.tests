import weave { Plane, Volume }
import ./shop { picture, solid_ink, write_planes }

test "weaving interleaves the files, even on a full disk, and each still reads back" {
  var volume = Volume(2, 8)
  planes = write_planes(edit volume, ["c123|4567|89ab", "k|A|BC"])
  expect picture(volume) == "cccccckk"

  volume.weave("page", planes)
  expect picture(volume) == "cckcccck"
  expect volume.read("c") == "c123456789ab".bytes and volume.read("k") == "kABC".bytes
  expect volume.buffer_sizes("page") == [4, 2]
  expect volume.bundle_names() == ["page"] and volume.files_of("page") == ["c", "k"]
}

test "spare blocks belong to the bundle until it's ended" {
  var volume = Volume(1, 9)
  volume.weave("page", write_planes(edit volume, ["c|1", "k|A"]), spare_percent: 50)
  volume.write("x", "x")
  expect picture(volume) == "ck.ck.x" and volume.free_blocks() == 2
  expect volume.remove("k") fails :in_a_bundle("k")

  volume.unbundle("page")
  volume.remove("k")
  expect picture(volume) == "c..c..x" and volume.free_blocks() == 6
  expect volume.read("c") == "c1".bytes
}

test "a file in a bundle can be overwritten in place" {
  var volume = Volume(1, 4)
  volume.weave("page", write_planes(edit volume, ["c|1", "k|A"]))
  volume.write("k", "KZ")
  expect volume.write("k", "KZZ") fails :needs_differ_from_size("k")
  expect picture(volume) == "ckck" and volume.read("k") == "KZ".bytes
}

test "a bundle that makes no sense is refused, and changes nothing" {
  var volume = Volume(1, 20)
  [c, k, y] = write_planes(edit volume, ["c|1", "k|A", "y|z"]) else panic("there are three")
  volume.weave("taken", [y])
  before = volume

  expect volume.weave("taken", [c]) fails :bundle_exists("taken")
  expect volume.weave("page", []) fails :no_planes
  expect volume.weave("page", [c, y]) fails :in_a_bundle("y")
  expect volume.weave("page", [c, k, c]) fails :listed_twice("c")
  expect volume.weave("page", [c, Plane { ..k, file: "m" }]) fails :no_such_file("m")
  expect volume.weave("page", [c, Plane { ..k, needs: [2] }]) fails :wrong_band_count("k")
  expect volume.weave("page", [c, Plane { ..k, needs: [1, 2] }]) fails :needs_differ_from_size("k")
  expect volume.buffer_sizes("page") fails :no_such_bundle("page")
  expect volume.unbundle("page") fails :no_such_bundle("page")
  expect volume == before
}

test "unless the caller says otherwise, there are five spare blocks for every hundred" {
  var volume = Volume(1, 2000)
  black = Plane { file: "k", needs: [1000] }
  volume.write("k", solid_ink(black))
  volume.weave("page", [black])
  expect volume.free_blocks() == 950
}
