// Times each call on a four-plane job of about 1 GB, and checks every byte that comes back.

import random
import weave { Plane, Volume }

const job_size = 1 << 30

fn main() {
  run(4096, 1000)
  run(512, 100_000)
}

fn run(block_size: Int, band_count: Int) {
  Console.print("{band_count.with_commas()} bands, in blocks of {block_size} bytes")
  var rng = random.new(1), volume = Volume(block_size, job_size / block_size * 9 / 8)
  var planes = List<Plane>(), inks = List<List<u8>>()
  for number, file in ["cyan", "magenta", "yellow", "black"] {
    // The planes have one, two, three and four tenths of the job.
    mean = job_size / 10 * (number + 1) / band_count
    planes.push(Plane { file, needs: List.filled_by(band_count, _ => Size(rng.below(2 * mean))) })
    inks.push(noise(edit rng, planes[number].needs.sum()))
  }

  timed("write", () => for number, plane in planes { volume.write(plane.file, inks[number]) })
  timed("weave", () => volume.weave("job", planes))
  timed("stream", () => volume.stream("job", _ => {}))
  timed("last 10", () => volume.stream("job", _ => {}, first_band: band_count - 10))
  check(edit volume, planes, inks)

  // Black gets a tenth heavier over one stretch of the page, and then twice as heavy over another.
  for (start, percent) in [(band_count / 10, 10), (band_count / 2, 100)] {
    for edit need in planes[3].needs[start..start + band_count / 50] {
      need += need * percent / 100
    }

    growth = planes[3].needs.sum() - inks[3].size
    inks[3].append(noise(edit rng, growth))
    var moved = 0
    timed("replace", () => { moved = volume.replace_plane(planes[3], inks[3]) })
    Console.print("    {growth.with_commas()} more bytes moved {moved.with_commas()} other blocks")
    check(edit volume, planes, inks)
  }

  timed("reweave", () => volume.reweave("job"))
  check(edit volume, planes, inks)

  // The same job is taken again, band by band.
  volume.unbundle("job")
  for plane in planes { volume.remove(plane.file) }
  timed("bands", () => take_by_bands(edit volume, planes, inks))
  check(edit volume, planes, inks)
}

fn take_by_bands(edit volume: Volume, planes: [Plane], inks: [List<u8>]) {
  volume.start_bundle("job", planes.map(plane => plane.file))
  var offsets = List.filled(planes.size, 0)
  for number in 0..planes[0].needs.size {
    var band = List<[u8]>()
    for plane, edit offset in offsets {
      band.push(inks[plane][offset..offset + planes[plane].needs[number]])
      offset += planes[plane].needs[number]
    }

    volume.add_band("job", band)
  }

  volume.finish_bundle("job")
}

fn timed<E>(name: Str, work: fn() fails E) fails E {
  start = Clock.monotonic()
  work()
  Console.print("  {name.pad_end(8)}{(Clock.monotonic() - start).ms()} ms")
}

fn check(edit volume: Volume, planes: [Plane], inks: [List<u8>]) {
  check_stream(edit volume, planes, inks, 0)
  check_stream(edit volume, planes, inks, planes[0].needs.size / 2 + 1)
  for number, plane in planes {
    if volume.read(plane.file) != inks[number] { panic("a file has the wrong bytes") }
  }

  Console.print("    buffers of {volume.buffer_sizes("job")}")
}

fn check_stream(edit volume: Volume, planes: [Plane], inks: [List<u8>], first_band: Size) {
  volume.reset_meter()
  var offsets = planes.map(plane => plane.needs[..first_band].sum())
  volume.stream("job", band => {
    for number, edit offset in offsets {
      end = offset + planes[number].needs[band.number]
      if band.plane(number) != inks[number][offset..end] { panic("a band has the wrong bytes") }
      offset = end
    }
  }, first_band)

  if volume.meter().seeks > 0 { panic("the stream had to seek") }
  if offsets != inks.map(ink => ink.size) { panic("the stream ended early") }
}

fn noise(edit rng: random.Rng, size: Size) -> List<u8> {
  var bytes = List<u8>()
  bytes.reserve(size + 8)
  while bytes.size < size { bytes.put_le64(u64(rng.below(1 << 62))) }
  bytes.truncate(size)
  bytes
}
