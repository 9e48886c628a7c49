import weave { Meter, Plane, Volume }
import ./shop { Jam, streamed, weave_ink, write_planes }

test "a bundle streams band by band, without a seek" {
  var volume = Volume(2, 30)
  volume.weave("page", write_planes(edit volume, ["c12||4567|89a", "k|A||BCDEFG"]), 30)
  volume.reset_meter()
  expect streamed(edit volume, "page") == ["c12||4567|89a", "k|A||BCDEFG"]
  expect volume.meter() == Meter { blocks_read: 9 }
}

test "on a fragmented disk, the head still only goes forward" {
  var volume = Volume(1, 8)
  for name in ["1", "x", "2", "y"] { volume.write(name, "..") }
  volume.remove("1")
  volume.remove("2")
  volume.weave("page", write_planes(edit volume, ["c|1", "k|A"]))
  volume.reset_meter()
  expect streamed(edit volume, "page") == ["c|1", "k|A"]
  expect volume.meter() == Meter { blocks_read: 4, seeks: 1 }
}

test "a blank page still has its bands" {
  var volume = Volume(512, 0), numbers = List<Int>()
  weave_ink(edit volume, [Plane { file: "k", needs: [0, 0] }])
  volume.stream("page", band => numbers.push(band.number))
  expect numbers == [0, 1] and volume.buffer_sizes("page") == [0]
}

test "a failure in the press stops the stream" {
  var volume = Volume(1, 9)
  volume.weave("page", write_planes(edit volume, ["c|1|2|3"]))
  volume.reset_meter()
  expect volume.stream("page", band => if band.number == 1 { fail Jam { band: 1 } }) fails Jam {
    band: 1,
  }

  expect volume.meter().blocks_read == 2
  expect streamed(edit volume, "page") == ["c|1|2|3"]
}

test "a blank page is woven without setting memory aside for a block" {
  var volume = Volume(Size.largest(), 0)
  weave_ink(edit volume, [Plane { file: "k", needs: [0] }])
  expect streamed(edit volume, "page") == [""]
}
