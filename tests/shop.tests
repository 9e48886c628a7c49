// Helpers for the tests that use the package as a caller would. They have defaults of their own, so
// a test of one of the package's defaults has to make that call itself.

import weave { Band, Meter, Plane, SparePercent, Volume }

// What a press fails with.
pub data Jam { band: Size }

// Writes each text as a file that's named for its first letter, and has a band after each bar.
pub fn write_planes(edit volume: Volume, texts: [Str]) -> List<Plane> {
  for text in texts { volume.write(text[..1], text.replace("|", "")) }
  texts.map(text => plane_of(text))
}

pub fn plane_of(text: Str) -> Plane {
  Plane { file: text[..1], needs: text.split('|').map(band => band.size) }
}

// Draws the disk up to its last file, with the first letter of each block's file, or else a dot.
pub fn picture(volume: Volume) -> Text {
  var letters = List<u8>()
  for name in volume.file_names() {
    for address in volume.addresses_of(name) {
      letters.grow_to(address + 1, '.')
      letters[address] = name[0]
    }
  }

  letters.utf8_lossy()
}

// Streams a bundle, and returns its planes with a bar between bands.
pub fn streamed(edit volume: Volume, name: Str) -> List<Text> {
  var texts = List.filled(volume.files_of(name).size, Text())
  volume.stream(name, band => {
    for plane, edit text in texts {
      if band.number > 0 { text.add("|") }
      text.add(band.plane(plane).utf8_lossy())
    }
  })

  texts
}

// Streams a bundle from a reset of the meter, and returns what that cost.
pub fn metered_stream(
  edit volume: Volume,
  name: Str,
  print: fn(Band),
  first_band: Size = 0,
) -> ignorable Meter {
  volume.reset_meter()
  volume.stream(name, print, first_band)
  volume.meter()
}

// Counts the seeks of a whole stream, which have to be forward.
pub fn seeks_to_stream(edit volume: Volume, name: Str) -> Int {
  meter = metered_stream(edit volume, name, _ => {})
  expect meter.backward_seeks == 0
  meter.seeks
}

// Shows a band's number, and then its planes with a comma between them.
pub fn describe(band: Band) -> Text {
  planes = List.filled_by(band.plane_count(), plane => band.plane(plane).utf8_lossy())
  "{band.number}: {planes.join(",")}"
}

// Describes each band of a metered stream of "page".
pub fn bands_from(edit volume: Volume, first_band: Size) -> List<Text> {
  var bands = List<Text>()
  metered_stream(edit volume, "page", band => bands.push(describe(band)), first_band)
  bands
}

pub fn replace_with(edit volume: Volume, text: Str, headroom: Size = 4) -> Size {
  volume.replace_plane(plane_of(text), text.replace("|", ""), headroom)
}

// Returns as many bytes as a plane needs, for a test that only cares where they go.
pub fn solid_ink(plane: Plane) -> List<u8> { List.filled(plane.needs.sum(), u8(0xff)) }

// Writes each plane as solid ink, and weaves them as "page".
pub fn weave_ink(edit volume: Volume, planes: [Plane], spare_percent: SparePercent = 5) {
  for plane in planes { volume.write(plane.file, solid_ink(plane)) }
  volume.weave("page", planes, spare_percent)
}

// Replaces a plane by solid ink.
pub fn replace_ink(edit volume: Volume, plane: Plane, headroom: Size = 4) -> Size {
  volume.replace_plane(plane, solid_ink(plane), headroom)
}
