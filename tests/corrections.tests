// Corrects black on a page that has a photo above 500 bands of text, and then adds a logo to cyan.

import weave { Plane, Volume }
import ./shop { replace_ink, seeks_to_stream, weave_ink }

const block_size = 4096

// What an ink needs in each band that has any of it.
const full_band = 10 * block_size

fn photo_above_text(is_taken_by_bands: Bool = false) -> (Volume, List<Plane>) {
  planes = ["c", "m", "y", "k"].map(file => {
    needs = List.filled_by(600, band => Size(if file == "k" or band < 100 { full_band } else { 0 }))
    Plane { file, needs }
  })

  var volume = Volume(block_size, 30_000)
  if is_taken_by_bands {
    ink = List.filled(full_band, u8(0))
    volume.start_bundle("page", planes.map(plane => plane.file))
    for band in 0..600 {
      volume.add_band("page", planes.map(plane => ink[..plane.needs[band]]))
    }
  } else {
    weave_ink(edit volume, planes)
  }

  (volume, planes)
}

fn add_logo(edit volume: Volume, take cyan: Plane, first_band: Size) -> Size {
  for edit need in cyan.needs[first_band..first_band + 20] { need += block_size }
  replace_ink(edit volume, cyan)
}

test "a correction with the same needs moves no block, and nor does a logo after it" {
  (is_taken_by_bands, logo_band) = each((false, 150), (true, 150), (false, 550))
  var (volume, planes) = photo_above_text(is_taken_by_bands)
  if logo_band == 550 { volume.write("x", "This keeps the bundle from growing.") }
  addresses = planes.map(plane => volume.addresses_of(plane.file))

  expect replace_ink(edit volume, planes[3]) == 0
  expect planes.map(plane => volume.addresses_of(plane.file)) == addresses
  expect add_logo(edit volume, planes[0], logo_band) == 0
  expect seeks_to_stream(edit volume, "page") == 0
}

test "a logo is still local after a correction whose needs differ a little" {
  (band, change) = each((20, 300), (300, 300), (300, -4096))
  var (volume, planes) = photo_above_text()
  planes[3].needs[band] += change
  expect replace_ink(edit volume, planes[3]) <= 300
  expect add_logo(edit volume, planes[0], 150) <= 300
}

// The logo's first blocks lie hundreds of black ones before the band that needs them.
test "a correction leaves the spare blocks that lie before an earlier logo" {
  var (volume, planes) = photo_above_text()
  expect add_logo(edit volume, planes[0], 550) == 0
  planes[3].needs[300] += 300
  expect replace_ink(edit volume, planes[3]) == 0
  expect add_logo(edit volume, planes[1], 400) == 0
}
