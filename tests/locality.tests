// Edits a few bands of a long page, and checks how far the other planes are disturbed, both by that
// edit and by the next.

import random
import weave { Plane, Volume }
import ./shop { replace_ink, seeks_to_stream, weave_ink }

const block_size = 16
const band_count = 300

// A fresh weave has a spare block after every 20 others.
const slots_per_spare = 21

// Weaves four planes at random rates, which are steady or not. The bundle starts at block 0, and
// can't grow. If it has text, the first three planes are blank for most of the way.
fn long_page(edit rng: random.Rng, has_text: Bool = false) -> (Volume, List<Plane>) {
  var volume = Volume(block_size, band_count * 40), planes = List<Plane>()
  is_steady = rng.below(2) == 0
  text_start = if has_text { rng.below(100) } else { 0 }
  for file in ["c", "m", "y", "k"] {
    rate = 5 + rng.below(50)
    var needs =
      List.filled_by(band_count, _ => Size(if is_steady { rate } else { rng.below(2 * rate) }))
    if has_text and file != "k" { needs[text_start..text_start + 200].fill(0) }
    planes.push(Plane { file, needs })
  }

  weave_ink(edit volume, planes)
  volume.write("x", "This keeps the bundle from growing.")
  (volume, planes)
}

// Returns roughly where a fresh weave has the first block of a band.
fn address_of_band(planes: [Plane], band: Int) -> Int {
  planes.sum(plane => plane.needs[..band].sum().ceil_div(block_size)) * slots_per_spare / 20
}

// Replaces a plane, and returns where the blocks of the others that moved used to be.
fn disturbed_by(edit volume: Volume, plane: Plane, headroom: Size) -> List<Int> {
  before = volume
  _ = replace_ink(edit volume, plane, headroom)
  var addresses = List<Int>()
  for file in volume.files_of("page").filter(file => file != plane.file) {
    now = volume.addresses_of(file)
    for index, address in before.addresses_of(file) {
      if now[index] != address { addresses.push(address) }
    }
  }

  addresses
}

test "on a long page, an edit moves only the blocks near it" {
  band = each(0, 500, 999)
  headroom = each(0, 4)
  var volume = Volume(block_size, 12_000), planes = List<Plane>()
  for number, file in ["c", "m", "y", "k"] {
    planes.push(Plane { file, needs: List.filled(1000, Size(30 + 5 * number)) })
  }

  weave_ink(edit volume, planes)
  volume.write("x", "This keeps the bundle from growing.")
  before = volume

  // Ten blocks' worth is added over ten bands.
  start = min(band, 990)
  for edit need in planes[3].needs[start..start + 10] { need += block_size }
  _ = replace_ink(edit volume, planes[3], headroom)

  edited_at = before.addresses_of("k")[band * 45 / block_size]
  for file in ["c", "m", "y"] {
    now = volume.addresses_of(file)
    for index, address in before.addresses_of(file) {
      if (address - edited_at).abs() > 11 * slots_per_spare { expect now[index] == address }
    }
  }
}

test "an edit disturbs no more of the bundle than it takes to find spare blocks" (seed: u32) {
  var rng = random.new(seed)
  var (volume, planes) = long_page(edit rng)
  var plane = copy planes[rng.below(4)], growth = 0
  headroom = rng.below(5)
  first = rng.below(band_count - 10)
  end = first + 1 + rng.below(10)
  for edit need in plane.needs[first..end] {
    // With no headroom, an edit is only local if it leaves the plane's later blocks aligned.
    added = if headroom == 0 { block_size * rng.below(2) } else { rng.below(2 * block_size) }
    need += added
    growth += added
  }

  reach = (growth.ceil_div(block_size) + 1) * slots_per_spare
  for address in disturbed_by(edit volume, plane, headroom) {
    expect address_of_band(planes, first) - reach <= address <= address_of_band(planes, end) + reach
  }
}

// Counts the spare blocks before each address of the bundle.
fn spares_before(volume: Volume) -> List<Int> {
  filled = Set.of(volume.files_of("page").flat_map(file => volume.addresses_of(file)))
  var counts: List<Int> = [0]
  for address in 0..volume.addresses_of("x")[0] {
    counts.push(counts[address] + Int(not filled.has(address)))
  }

  counts
}

// The next edit is local only if it finds spare blocks near it, wherever it is.
test "after small corrections, the spare blocks are still spread, and an edit is local" (
  seed: u32,
) {
  var rng = random.new(seed)
  var (volume, planes) = long_page(edit rng, has_text: rng.below(4) > 0)

  // Each of these changes a band by a block at most, and many change nothing.
  for _ in 0..4 {
    edit plane = planes[max(rng.below(4), rng.below(4))]
    edit need = plane.needs[rng.below(band_count)]
    need = max(need + rng.below(2) * (rng.below(2 * block_size + 1) - block_size), 0)
    before = spares_before(volume)
    _ = replace_ink(edit volume, plane)
    for address, count in spares_before(volume) { expect (count - before[address]).abs() <= 2 }
  }

  var plane = copy planes[rng.below(4)]
  plane.needs[rng.below(band_count)] += 3 * block_size
  expect disturbed_by(edit volume, plane, 1).size <= (4 + 3 + 1) * slots_per_spare
}

test "making and undoing a tiny edit, again and again, doesn't herd the spare blocks" (seed: u32) {
  var rng = random.new(seed)
  var (volume, planes) = long_page(edit rng, has_text: true)
  before = spares_before(volume)
  (band, added) = (rng.below(band_count), 1 + rng.below(block_size))
  for step in 0..20 {
    planes[3].needs[band] += if step % 2 == 0 { added } else { -added }
    _ = replace_ink(edit volume, planes[3])
  }

  for address, count in spares_before(volume) { expect (count - before[address]).abs() <= 2 }
}

test "a page of text keeps spare blocks all along it when every band is redrawn 100 times" {
  var rng = random.new(1), volume = Volume(block_size, 2000)
  var black = Plane { file: "k", needs: List.filled(100, Size(10 * block_size)) }
  weave_ink(edit volume, [black])
  for _ in 0..100 {
    for edit need in black.needs { need = 9 * block_size + rng.below(2 * block_size + 1) }
    _ = replace_ink(edit volume, black)
  }

  black.needs.fill(10 * block_size)
  _ = replace_ink(edit volume, black)

  // Each third of the page had 16 or 17 spare blocks, and still has half of them.
  addresses = volume.addresses_of("k")
  for third in 0..3 {
    expect addresses.count(address => address / 350 == third) <= 350 - 8
  }
}

test "a plane that shrinks moves no other" (seed: u32) {
  var rng = random.new(seed)
  var (volume, planes) = long_page(edit rng)
  var plane = copy planes[rng.below(4)]
  first = rng.below(band_count)
  for edit need in plane.needs[first..first + rng.below(band_count - first + 1)] {
    need = rng.below(need + 1)
  }

  expect disturbed_by(edit volume, plane, 1 + rng.below(4)) == []
}

// Says whether the press could print with these buffers if only the changed plane's blocks moved.
// That plane takes each vacant slot that its buffer has room for, as no later one could be better.
fn can_leave_others(volume: Volume, planes: [Plane], changed: Size, limits: [Int]) -> Bool {
  var owners = List.filled(volume.addresses_of("x")[0], changed)
  for number, plane in planes {
    for address in volume.addresses_of(plane.file) { owners[address] = number }
  }

  var unread = planes.map(plane => Int(plane.needs.sum())), held = List.filled(planes.size, 0)
  var slot = 0
  for band in 0..band_count {
    while any number, plane in planes { held[number] < plane.needs[band] } {
      owner = owners.get(slot) else return false
      slot += 1
      size = min(block_size, unread[owner])
      if held[owner] + size <= limits[owner] {
        held[owner] += size
        unread[owner] -= size
      } else if owner != changed {
        return false
      }
    }

    for number, plane in planes { held[number] -= plane.needs[band] }
  }

  true
}

test "after any edits, other planes move only if the headroom leaves no other way" (seed: u32) {
  var rng = random.new(seed)
  var (volume, planes) = long_page(edit rng)

  // Four such edits can't outgrow the spare blocks, which would weave the bundle afresh.
  for _ in 0..4 {
    changed = rng.below(4)
    headroom = rng.below(5)
    planes[changed].needs[rng.below(band_count)] = rng.below(4 * block_size)
    before = volume
    has_moved = disturbed_by(edit volume, planes[changed], headroom) != []

    var fresh = copy volume
    fresh.reweave("page")
    limits = fresh.buffer_sizes("page").map(size => size + headroom * block_size)
    expect has_moved != can_leave_others(before, planes, changed, limits)
  }
}

// The remaining tests correct black on a page of a real size, and then add a logo in another ink.
const photo_block_size = 4096

// What an ink needs in each band that has any of it.
const full_band = 10 * photo_block_size

// Makes a page that has 100 bands of all four inks, and then 500 of black alone.
fn photo_above_text(is_taken_by_bands: Bool = false) -> (Volume, List<Plane>) {
  planes = ["c", "m", "y", "k"].map(file => {
    needs = List.filled_by(600, band => Size(if file == "k" or band < 100 { full_band } else { 0 }))
    Plane { file, needs }
  })

  var volume = Volume(photo_block_size, 30_000)
  if is_taken_by_bands {
    ink = List.filled(full_band, u8(0))
    volume.start_bundle("page", planes.map(plane => plane.file))
    for band in 0..600 {
      volume.add_band("page", planes.map(plane => ink[..plane.needs[band]]))
    }
  } else {
    weave_ink(edit volume, planes)
  }

  (volume, planes)
}

fn add_logo(edit volume: Volume, take cyan: Plane, first_band: Size) -> Size {
  for edit need in cyan.needs[first_band..first_band + 20] { need += photo_block_size }
  replace_ink(edit volume, cyan)
}

test "a correction with the same needs moves no block, and nor does a logo after it" {
  (is_taken_by_bands, logo_band) = each((false, 150), (true, 150), (false, 550))
  var (volume, planes) = photo_above_text(is_taken_by_bands)
  if logo_band == 550 { volume.write("x", "This keeps the bundle from growing.") }
  addresses = planes.map(plane => volume.addresses_of(plane.file))

  expect replace_ink(edit volume, planes[3]) == 0
  expect planes.map(plane => volume.addresses_of(plane.file)) == addresses
  expect add_logo(edit volume, planes[0], logo_band) == 0
  expect seeks_to_stream(edit volume, "page") == 0
}

test "a logo is still local after a correction whose needs differ a little" {
  (band, change) = each((20, 300), (300, 300), (300, -4096))
  var (volume, planes) = photo_above_text()
  planes[3].needs[band] += change
  expect replace_ink(edit volume, planes[3]) <= 300
  expect add_logo(edit volume, planes[0], 150) <= 300
}

// The logo's first blocks lie hundreds of black ones before the band that needs them.
test "a correction leaves the spare blocks that lie before an earlier logo" {
  var (volume, planes) = photo_above_text()
  expect add_logo(edit volume, planes[0], 550) == 0
  planes[3].needs[300] += 300
  expect replace_ink(edit volume, planes[3]) == 0
  expect add_logo(edit volume, planes[1], 400) == 0
}
