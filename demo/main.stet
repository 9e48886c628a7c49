// Prints one small page from separate files, then from a bundle, and then with a corrected black.

import weave { Plane, Volume }

const block_size = 512

fn main() {
  var volume = Volume(block_size, 100)

  // A sky at the top of the page, a sunset below it, and then text.
  planes = [
    Plane { file: "cyan", needs: [2000, 1800, 1200, 600, 200, 0, 0, 0] },
    Plane { file: "magenta", needs: [300, 500, 900, 1400, 1100, 300, 0, 0] },
    Plane { file: "yellow", needs: [0, 100, 600, 1500, 1900, 700, 0, 0] },
    Plane { file: "black", needs: [200, 200, 200, 200, 400, 1200, 1600, 1500] },
  ]

  for plane in planes { volume.write(plane.file, ink_for(plane)) }
  Console.print("Separate files\n  {picture(volume)}")
  Console.print("  {seeks_to_read_separately(edit volume, planes)} seeks")

  volume.weave("poster", planes)
  Console.print("Woven\n  {picture(volume)}")
  print_poster(edit volume)

  corrected = Plane { file: "black", needs: [200, 900, 200, 200, 400, 1200, 1600, 1500] }
  moved = volume.replace_plane(corrected, ink_for(corrected))
  Console.print("With a headline added to black, which moved {moved} other blocks")
  Console.print("  {picture(volume)}")
  print_poster(edit volume)
}

fn print_poster(edit volume: Volume) {
  volume.reset_meter()
  var total = 0
  volume.stream("poster", band => {
    for plane in 0..band.plane_count() { total += band.plane(plane).size }
  })

  sizes = volume.buffer_sizes("poster")
  Console.print("  {volume.meter().seeks} seeks for {total} bytes, with buffers of {sizes}")
}

// Reads each block once, when its band needs it, as a press would without a bundle.
fn seeks_to_read_separately(edit volume: Volume, planes: [Plane]) -> Int {
  volume.reset_meter()
  var block = [u8(0); block_size], loaded = List.filled(planes.size, 0)
  for band in 0..planes[0].needs.size {
    for number, plane in planes {
      while loaded[number] < plane.needs[..band + 1].sum() {
        loaded[number] += volume.read_at(plane.file, loaded[number], edit block)
      }
    }
  }

  volume.meter().seeks
}

fn ink_for(plane: Plane) -> List<u8> { List.filled(plane.needs.sum(), u8(0xff)) }

// Draws each block as its ink's letter, or as a dot if no file has it.
fn picture(volume: Volume) -> Text {
  var letters = List<u8>()
  for number, file in ["cyan", "magenta", "yellow", "black"] {
    for address in volume.addresses_of(file) {
      letters.grow_to(address + 1, '.')
      letters[address] = "CMYK"[number]
    }
  }

  letters.utf8_lossy()
}
