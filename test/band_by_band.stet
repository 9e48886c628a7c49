// Takes large jobs band by band, and checks what that costs the disk and how long it takes.

import weave { Meter, Plane, Volume }

// A large disk misses the processor's caches more often, and other programs may be running.
const allowed_slowdown = 10

const inks: List<Text> = ["cyan", "magenta", "yellow", "black"]

// What lies after a bundle's last filled block.
type Ahead = free_blocks | room | blanked_plane | other_files

fn main() {
  take_a_page()
  pick_up_a_page()
  fill_a_disk()
  for ahead in Ahead.all {
    (small, large) = (time_bands(ahead, 1000), time_bands(ahead, 1_000_000))
    Console.print("500 bands before {ahead.name}: {small} on a small disk, {large} on a large one")
    check(large < small * allowed_slowdown, "a band is slower on a large disk")
  }
}

fn check(holds: Bool, complaint: Str) {
  if not holds { panic("{complaint}") }
}

fn take_a_page() {
  var volume = Volume(4096, 30_000)
  volume.start_bundle("page", inks, room: 25_000, spare_percent: 5)
  volume.reset_meter()
  for number in 0..600 {
    band = List.filled_by(4, plane => ink_of(number, plane))
    check(volume.add_band("page", band.map(bytes => bytes[..])) == 0, "a band moved blocks")
  }

  meter = volume.meter()
  Console.print("A page of 600 bands: {meter}")
  check(inks.sum(ink => volume.addresses_of(ink).size) == 23_440, "wrong count of blocks")
  check(meter.blocks_read <= 2400 and meter.blocks_written <= 25_840, "too many reads or writes")
  check(meter.seeks < 7000, "too many seeks")
  check(volume.finish_bundle("page") == 389, "wrong count of freed blocks")
  check(volume.buffer_sizes("page") == List.filled(4, Size(44_032)), "wrong buffers")

  volume.reset_meter()
  volume.stream(
    "page",
    band => for plane in 0..4 {
      check(band.plane(plane) == ink_of(band.number, plane), "a band has the wrong bytes")
    },
  )

  check(volume.meter().seeks == 0, "the stream had to seek")

  var black = Plane { file: "black", needs: List.filled(600, Size(40_000)) }
  black.needs[20] += 300
  moved = volume.replace_plane(black, List.filled(black.needs.sum(), u8(0)))
  check(moved == 0, "the replacement moved other planes")
}

fn pick_up_a_page() {
  var volume = Volume(4096, 30_000)
  volume.start_bundle("page", inks, spare_percent: 5)
  for number in 0..600 {
    band = List.filled_by(4, plane => ink_of(number, plane, 40_960))
    volume.add_band("page", band.map(bytes => bytes[..]))
  }

  volume.reset_meter()
  var next = 590
  volume.stream("page", band => {
    check(band.number == next, "a band is out of order")
    for plane in 0..4 {
      check(band.plane(plane) == ink_of(next, plane, 40_960), "a band has the wrong bytes")
    }

    next += 1
  }, first_band: 590)

  Console.print("The last 10 bands of 600: {volume.meter()}")
  check(next == 600, "the stream ended early")
  check(volume.meter() == Meter { blocks_read: 400 }, "the disk did more than read those bands")
}

fn ink_of(band: Int, plane: Int, size: Size = 40_000) -> List<u8> {
  List.filled_by(size, at => u8((band + 60 * plane + at) % 251))
}

fn fill_a_disk() {
  start = Clock.monotonic()
  var volume = Volume(4, 100_000), moves = 0
  volume.start_bundle("page", ["cyan"], spare_percent: 100)
  for _ in 0..100_000 { moves += Int(volume.add_band("page", ["1234"]) > 0) }
  time = Clock.monotonic() - start
  Console.print("A disk filled by 100,000 bands: {moves} moves, {time}")
  check(time < 10s, "filling the disk was too slow")
}

// Times some small bands, in the best of several rounds. The bundle already has `size` bands, and
// that many blocks lie ahead of it.
fn time_bands(ahead: Ahead, size: Int) -> Duration {
  var volume = Volume(2, 3 * size + 10_000)
  volume.start_bundle("page", ["cyan", "black"], room: if ahead is :room { 2 * size } else { 0 })
  for _ in 0..size { volume.add_band("page", ["c", ""]) }
  match ahead {
    :free_blocks | :room => {}
    :blanked_plane => {
      volume.add_band("page", ["", "kk".repeat(size)])
      volume.replace_plane(Plane { file: "black", needs: List.filled(size + 1, Size(0)) }, "")
    }
    :other_files => volume.write("archive", "xx".repeat(size))
  }

  var best = 1h
  for _ in 0..5 {
    start = Clock.monotonic()
    for _ in 0..500 {
      check(volume.add_band("page", ["c", "kkk"]) == 0, "a band moved blocks")
    }

    best = min(best, Clock.monotonic() - start)
  }

  best
}
