// Picks streams up from a band. Most disks have 20 blocks of 4 bytes.

import weave { Meter, Plane, Volume }
import ./shop { Jam, bands_from, describe, metered_stream, picture, write_planes }

fn sky_page() -> Volume {
  var volume = Volume(4, 20)
  volume.write("c", "sky.sky.sea.sun.")
  volume.write("k", "darkink.")
  planes = [Plane { file: "c", needs: [8, 4, 4] }, Plane { file: "k", needs: [4, 0, 4] }]
  volume.weave("page", planes, spare_percent: 0)
  volume
}

test "a stream begins with the band that's asked for, and reads only what it needs" {
  var volume = sky_page()
  expect volume.addresses_of("c") == [0, 1, 3, 4] and volume.addresses_of("k") == [2, 5]
  expect bands_from(edit volume, 1) == ["1: sea.,", "2: sun.,ink."]
  expect volume.meter() == Meter { blocks_read: 3 }
}

test "a stream with no band given begins with band 0" {
  var given = sky_page(), not_given = sky_page(), bands = List<Text>()
  not_given.reset_meter()
  not_given.stream("page", band => bands.push(describe(band)))
  expect bands == ["0: sky.sky.,dark", "1: sea.,", "2: sun.,ink."]
  expect bands_from(edit given, 0) == bands
  expect given.meter() == Meter { blocks_read: 6 } and given == not_given
}

test "a stream from just past the last band hands over nothing" {
  var volume = sky_page()
  expect bands_from(edit volume, 3) == [] and volume.meter() == Meter {}
}

test "a later band is refused, after a missing bundle, and nothing changes" {
  var volume = sky_page(), printed = 0
  first_band = each(4, Size.largest())
  before = volume
  expect volume.stream("page", _ => { printed += 1 }, first_band) fails :no_such_band("page")
  expect volume.stream("other", _ => { printed += 1 }, first_band) fails :no_such_bundle("other")
  expect printed == 0 and volume == before
}

test "a job is picked up from the band where the press failed" {
  var volume = sky_page(), handed_over = List<Size>()
  expect volume.stream("page", band => {
    handed_over.push(band.number)
    if band.number == 1 { fail Jam { band: band.number } }
  }) fails Jam { band: 1 }

  expect handed_over == [0, 1]
  expect bands_from(edit volume, 1) == ["1: sea.,", "2: sun.,ink."]
  expect volume.meter() == Meter { blocks_read: 3 }
  expect volume.read("c") == "sky.sky.sea.sun.".bytes and volume.read("k") == "darkink.".bytes
  expect volume.addresses_of("c") == [0, 1, 3, 4] and volume.addresses_of("k") == [2, 5]
}

test "a stream that was picked up stops at a failure too" {
  var volume = sky_page()
  volume.reset_meter()
  expect volume.stream("page", band => fail Jam { band: band.number }, 1) fails Jam { band: 1 }
  expect volume.meter() == Meter { blocks_read: 1 }
}

test "a band may begin in the middle of a block" {
  var volume = Volume(4, 20)
  volume.write("c", "abcdefgh")
  volume.weave("page", [Plane { file: "c", needs: [2, 2, 4] }], spare_percent: 0)
  expect bands_from(edit volume, 1) == ["1: cd", "2: efgh"]
  expect volume.meter() == Meter { blocks_read: 2 }
  expect bands_from(edit volume, 2) == ["2: efgh"] and volume.meter() == Meter { blocks_read: 1 }
}

test "the head glides over blocks that only earlier bands need, even a plane's short last one" {
  var volume = Volume(4, 20)
  volume.weave("page", write_planes(edit volume, ["c1|23456", "kABCDE|"]), spare_percent: 0)
  expect picture(volume) == "ckkc"
  expect bands_from(edit volume, 1) == ["1: 23456,"] and volume.meter() == Meter { blocks_read: 2 }
}

test "the head starts at the first block to be read, but in a whole stream at the bundle's first" {
  var volume = Volume(1, 6)
  for name in ["1", "x", "2"] { volume.write(name, "..") }
  volume.remove("1")
  volume.remove("2")
  volume.start_bundle("page", ["c", "k"], spare_percent: 0)
  volume.add_band("page", ["12", ""])
  volume.add_band("page", ["", "AB"])
  expect picture(volume) == "ccxxkk"
  expect bands_from(edit volume, 1) == ["1: ,AB"] and volume.meter() == Meter { blocks_read: 2 }

  // The first piece of the bundle now has only spare blocks.
  volume.replace_plane(Plane { file: "c", needs: [0, 0] }, "")
  expect picture(volume) == "..xxkk"
  expect bands_from(edit volume, 1) == ["1: ,AB"] and volume.meter() == Meter { blocks_read: 2 }
  expect bands_from(edit volume, 0) == ["0: ,", "1: ,AB"]
  expect volume.meter() == Meter { blocks_read: 2, seeks: 1 }
}

test "a job can be picked up between two of its bands" {
  var volume = Volume(4, 20)
  volume.start_bundle("page", ["c", "k"], spare_percent: 0)
  expect bands_from(edit volume, 0) == []
  expect bands_from(edit volume, 1) fails :no_such_band("page")

  for _ in 0..2 { volume.add_band("page", ["cyan", "dark"]) }
  expect bands_from(edit volume, 2) == []

  volume.add_band("page", ["blue", "soot"])
  expect bands_from(edit volume, 2) == ["2: blue,soot"]
  expect volume.meter() == Meter { blocks_read: 2 }
}

test "a stream that's picked up seeks only to the pieces where it reads" {
  var volume = Volume(4, 20)
  volume.start_bundle("page", ["c", "k"], spare_percent: 0)
  volume.start_bundle("two", ["x"], spare_percent: 0)
  for black in ["ki", "", "", "nk"] {
    volume.add_band("page", ["cyan", black])
    volume.add_band("two", ["1234"])
  }

  expect volume.addresses_of("c") == [0, 3, 5, 7] and volume.addresses_of("k") == [1]
  (first_band, blocks_read, seeks) = each((3, 2, 1), (2, 3, 2), (1, 4, 3), (0, 5, 3))
  expect metered_stream(edit volume, "page", _ => {}, first_band) == Meter { blocks_read, seeks }
}

test "the last bands of a long job in 600 pieces take a seek each" {
  var volume = Volume(4096, 60_000)
  volume.start_bundle("page", ["c", "m", "y", "k"])
  volume.start_bundle("two", ["x"])
  ink = List.filled(40_960, u8(0))
  for band in 0..600 {
    black = ink[..if band == 0 or band == 599 { 100 } else { 0 }]
    volume.add_band("page", [ink[..], ink[..], ink[..], black])
    volume.add_band("two", [ink[..]])
  }

  for (first_band, blocks_read, seeks) in [(599, 31, 1), (590, 301, 10), (0, 18_001, 599)] {
    expect metered_stream(edit volume, "page", _ => {}, first_band) == Meter { blocks_read, seeks }
  }
}
