// Replaces planes and reweaves bundles on small disks. locality.tests checks how far an edit
// reaches on a long page.

import weave { Meter, Plane, Volume }
import ./shop {
  metered_stream, picture, plane_of, replace_with, seeks_to_stream, solid_ink, streamed, weave_ink,
  write_planes,
}

fn woven(block_count: Size, spare_percent: Int) -> Volume {
  var volume = Volume(1, block_count)
  volume.weave("page", write_planes(edit volume, ["c|1|2|3", "k|A|B|C"]), spare_percent)
  volume
}

test "a plane that grows takes a spare block, and the other stays where it is" {
  var volume = woven(10, 25)
  expect picture(volume) == "ckck.ckck"
  volume.reset_meter()
  expect replace_with(edit volume, "k|WX|Y|Z") == 0
  expect picture(volume) == "ckckkckck"
  expect volume.meter().blocks_read == 0 and volume.meter().blocks_written == 5
  expect streamed(edit volume, "page") == ["c|1|2|3", "k|WX|Y|Z"]
}

test "with no headroom, the other plane gives way, but only as far as the next spare block" {
  var volume = woven(10, 25)
  expect replace_with(edit volume, "kW|X|Y|Z", headroom: 0) == 1
  expect picture(volume) == "ckkckckck" and volume.buffer_sizes("page") == [1, 2]
  expect streamed(edit volume, "page") == ["c|1|2|3", "kW|X|Y|Z"]
}

test "a plane with the same needs stays where it is until the headroom is too small" {
  var volume = woven(9, 0)
  expect replace_with(edit volume, "kA|B|C|D") == 0 and volume.buffer_sizes("page") == [2, 2]
  expect replace_with(edit volume, "kA|B|C|D", headroom: 1) == 0
  expect picture(volume) == "ckckckckk"
  expect replace_with(edit volume, "kA|B|C|D", headroom: 0) == 3
  expect picture(volume) == "ckkckckck" and volume.buffer_sizes("page") == [1, 2]
}

test "a bundle grows into the free blocks just after it" {
  var volume = woven(20, 0)
  expect replace_with(edit volume, "k|A|B|CDE") == 0
  expect picture(volume) == "ckckckckkk" and volume.free_blocks() == 10
}

test "a bundle that's hemmed in is woven afresh where it fits" {
  var volume = woven(20, 0)
  volume.write("x", "x")
  expect replace_with(edit volume, "k|AA|B|C") == 4
  expect picture(volume) == "........xckckkckck" and volume.free_blocks() == 10
  expect streamed(edit volume, "page") == ["c|1|2|3", "k|AA|B|C"]
}

test "a replacement that moves its bundle doesn't look for free blocks after it" {
  var volume = Volume(1, 20)
  volume.start_bundle("page", ["k"], spare_percent: 0)
  volume.add_band("page", ["AB"])
  for (file, text) in [("x", "1"), ("a", "123"), ("y", "1")] { volume.write(file, text) }
  volume.remove("a")

  expect volume.replace_plane(Plane { file: "k", needs: [3] }, "abc") == 0
  expect picture(volume) == "..xkkky"
  expect volume.add_band("page", ["D"]) == 0 and picture(volume) == "..xkkkyk"
  expect metered_stream(edit volume, "page", _ => {}) == Meter { blocks_read: 4, seeks: 1 }
}

// The move leaves the bundle a spare block beyond x.
test "a plane that fits its old blocks doesn't cross another file" {
  var volume = Volume(1, 11)
  for (file, text) in [("a", "123"), ("x", "1"), ("b", "1234"), ("y", "1")] {
    volume.write(file, text)
  }

  volume.start_bundle("page", ["k"])
  volume.add_band("page", ["AB"])
  for file in ["a", "b"] { volume.remove(file) }
  volume.add_band("page", ["C"])
  expect picture(volume) == "kkkx....y"

  volume.replace_plane(Plane { file: "k", needs: each([2, 1], [1, 2]) }, "abc")
  expect picture(volume) == "kkkx....y" and seeks_to_stream(edit volume, "page") == 0
}

// Takes bands of black, with another file after each but the last.
fn in_pieces(bands: [Str]) -> Volume {
  var volume = Volume(1, 20)
  volume.start_bundle("page", ["k"], spare_percent: 0)
  for number, ink in bands {
    if number > 0 { volume.write("x{number}", "x") }
    volume.add_band("page", [ink])
  }

  volume
}

test "a plane that needs no more blocks stays out of an empty piece of its bundle" {
  var volume = in_pieces(["kA", "B", "CDE"])
  _ = replace_with(edit volume, "kA||CDE")
  expect picture(volume) == "kkx.xkkk" and seeks_to_stream(edit volume, "page") == 1

  (text, expected) = each(("kAB||DE", "kkx.xkkk"), ("kAB||D", "kkx.xkk"), ("k||CDE", "k.x.xkkk"))
  _ = replace_with(edit volume, text)
  expect picture(volume) == expected and seeks_to_stream(edit volume, "page") == 1
}

test "a plane that grows takes an earlier spare block rather than one beyond another file" {
  var volume = in_pieces(["kA", "BC", "D"])
  _ = replace_with(edit volume, "k|BC|")
  expect picture(volume) == "k.xkkx"
  _ = replace_with(edit volume, "k|BC|D")
  expect picture(volume) == "kkxkkx" and seeks_to_stream(edit volume, "page") == 1
}

test "a fresh weave undoes the drift, and frees what a shrunken plane left" {
  var volume = woven(9, 0)
  expect replace_with(edit volume, "kA|B|C|D", headroom: Size.largest()) == 0
  expect picture(volume) == "ckckckckk" and volume.buffer_sizes("page") == [2, 2]
  expect volume.reweave("page") == 6
  expect picture(volume) == "ckkckckck" and volume.buffer_sizes("page") == [1, 2]

  _ = replace_with(edit volume, "k|||")
  expect volume.free_blocks() == 0
  volume.reweave("page")
  expect picture(volume) == "ckccc" and volume.free_blocks() == 4
}

test "finishing frees what a shrunken plane left at the end, and reweaving frees the rest" {
  var volume = woven(20, 0)
  expect replace_with(edit volume, "k||B|") == 0
  expect picture(volume) == "ckc.ckc" and volume.free_blocks() == 12
  expect volume.finish_bundle("page") == 1
  expect volume.reweave("page") == 3
  expect picture(volume) == "ckcckc" and volume.free_blocks() == 14
}

test "a replacement that's refused changes nothing" {
  var volume = woven(11, 25)
  volume.write("x", "x")
  before = volume

  expect replace_with(edit volume, "kkkkk|A|B|C") fails :disk_full(2)
  expect replace_with(edit volume, "k|A") fails :wrong_band_count("k")
  expect replace_with(edit volume, "x") fails :not_in_a_bundle("x")
  expect replace_with(edit volume, "y") fails :no_such_file("y")
  expect volume.replace_plane(plane_of("k|A|B|C"), "kAB") fails :needs_differ_from_size("k")
  expect volume.reweave("other") fails :no_such_bundle("other")
  expect volume == before
}

test "a blank page can be given ink" {
  var volume = Volume(1, 9)
  weave_ink(edit volume, [Plane { file: "k", needs: [0, 0] }])
  expect replace_with(edit volume, "k|AB") == 0
  expect streamed(edit volume, "page") == ["k|AB"]
}

test "unless the caller says otherwise, another plane's buffer may grow by four blocks" {
  var volume = Volume(1, 100)
  planes = ["c", "k"].map(file => Plane { file, needs: List.filled(20, Size(1)) })
  weave_ink(edit volume, planes, spare_percent: 0)

  // The first band has to wait for ten more blocks of black, while cyan's go by.
  var heavier = copy planes[1]
  heavier.needs[0] += 10
  volume.replace_plane(heavier, solid_ink(heavier))
  expect volume.buffer_sizes("page")[0] == 1 + 4
}
