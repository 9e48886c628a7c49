// Makes random calls on a crowded volume and on a plain model, and checks every rule after each
// one. The model says beforehand why each call could be refused, so a call has to succeed if
// there's no such reason, and to give one of them if there is.

import random
import weave { Address, Plane, Refusal, Volume }
import ../samples { are_smallest, band_of_byte, blocks_from, can_print }
import ./shop { seeks_to_stream }

const file_names: List<Text> = ["c", "m", "y", "k", ""]

// One of these is a file's name too.
const bundle_names: List<Text> = ["page", "k"]

data ModelFile { bytes: List<u8>, needs: List<Size>, bundle: Text? }

// `slots` counts the blocks of its files, and its empty ones. `headroom` is that of the last
// replacement, if there has been one since the bundle was woven.
data ModelBundle { files: List<Text>, spare_percent: Int, slots: Int, headroom: Int? = none }

type Shop {
  volume: Volume,
  block_size: Int,
  block_count: Int,
  band_count: Int,
  // A band usually needs less than this of a plane.
  large_need: Int,
  rng: random.Rng,
  files: Map<Text, ModelFile> = Map(),
  bundles: Map<Text, ModelBundle> = Map(),
}

test "the rules hold after any calls" (seed: u32) {
  set_time_limit(120s)
  var rng = random.new(seed)
  block_size = [1, 2, 3, 4, 7, 16, 64][rng.below(7)]
  band_count = [0, 1, 2, 5, 5, 9, 14][rng.below(7)]

  // A block may last for several bands, or a band may take several blocks.
  large_need = 2 + rng.below(min(4 * block_size + 8, 40))
  block_count = (band_count * large_need / 2).ceil_div(block_size) * (15 + rng.below(45)) / 10
  var shop = Shop {
    volume: Volume(block_size, block_count),
    block_size,
    block_count,
    band_count,
    large_need,
    rng,
  }

  // Half the runs weave only whole files, whose planes then mostly agree on their bands.
  takes_bands = shop.rng.below(2) == 0
  for _ in 0..60 {
    if takes_bands and shop.rng.below(2) == 0 { shop.take_band_step() } else { shop.take_step() }
    shop.check_files()
    for name in shop.bundles.keys() {
      shop.check_bundle(name)
      shop.check_correction(name)
    }
  }

  for name in shop.bundles.keys() { shop.volume.unbundle(name) }
  for name in shop.files.keys() { shop.volume.remove(name) }
  expect shop.volume.free_blocks() == block_count
}

fn Shop.take_step(edit self) {
  name = file_names[@rng.below(file_names.size)]
  bundle = bundle_names[@rng.below(bundle_names.size)]
  match @rng.below(14) {
    0..=2 => @write(name)
    3 => @remove(name)
    4..=6 => @weave(bundle)
    7 => @unbundle(bundle)
    8 => @reweave(bundle)
    else => @replace(name)
  }
}

fn Shop.take_band_step(edit self) {
  bundle = bundle_names[@rng.below(bundle_names.size)]
  match @rng.below(8) {
    0..=1 => @start(bundle)
    2 => @finish(bundle)
    else => @add_band(bundle)
  }
}

// Makes a call, and returns whether it succeeded.
fn Shop.attempt(edit self, reasons: [Refusal], call: fn(edit Volume) fails Refusal) -> Bool {
  before = @volume
  call(edit @volume) catch refusal {
    expect reasons.has(refusal)
    expect @volume == before
    return false
  }

  expect reasons == []
  true
}

fn Shop.blocks_for(self, bytes: [u8]) -> Int { bytes.size.ceil_div(@block_size) }

fn Shop.block_count_of(self, files: [Text]) -> Int {
  files.sum(name => @blocks_for(@files[name].bytes))
}

fn Shop.free_blocks(self) -> Int {
  loose = @files.filter((_, file) => file.bundle is none).keys()
  @block_count - @block_count_of(loose) - @bundles.values().sum(bundle => bundle.slots)
}

fn Shop.random_bytes(edit self, size: Int) -> List<u8> {
  List.filled_by(size, _ => u8(@rng.below(256)))
}

fn Shop.random_need(edit self) -> Size {
  if @rng.below(4) == 0 { 0 } else { @rng.below(@large_need + 1) }
}

// Now and then, a file has one band more than the others.
fn Shop.random_file(edit self, name: Str) -> ModelFile {
  is_in_a_bundle = @files.get(name)?.bundle is not none
  band_count = if is_in_a_bundle { @files[name].needs.size } else { @band_count }
  needs = List.filled_by(band_count + Int(@rng.below(12) == 0), _ => @random_need())
  ModelFile { bytes: @random_bytes(needs.sum()), needs, bundle: @files.get(name)?.bundle }
}

fn Shop.write(edit self, name: Str) {
  var file = @random_file(name), reasons = List<Refusal>()
  if file.bundle is not none {
    file.needs = @files[name].needs
    if @rng.below(2) == 0 { file.bytes = @random_bytes(file.needs.sum()) }
    if file.bytes.size != file.needs.sum() { reasons.push(:needs_differ_from_size(name)) }
  } else {
    reused = if @files.has(name) { @blocks_for(@files[name].bytes) } else { 0 }
    missing = @blocks_for(file.bytes) - reused - @free_blocks()
    if missing > 0 { reasons.push(:disk_full(missing)) }
  }

  if @attempt(reasons, (edit volume) => volume.write(name, file.bytes)) { @files[name] = file }
}

fn Shop.remove(edit self, name: Str) {
  var reasons = List<Refusal>()
  if not @files.has(name) { reasons.push(:no_such_file(name)) }
  if @files.get(name)?.bundle is not none { reasons.push(:in_a_bundle(name)) }
  if @attempt(reasons, (edit volume) => volume.remove(name)) { @files.swap_remove(name) }
}

// Most of these are loose files with their own needs.
fn Shop.random_planes(edit self) -> List<Plane> {
  var names = @files.filter((_, file) => file.bundle is none).keys()
  if @rng.below(6) == 0 { names.push(file_names[@rng.below(file_names.size)]) }
  @rng.shuffle(edit names)
  names.truncate(1 + @rng.below(5))
  var planes = names.map(name => Plane { file: name, needs: @files.get(name)?.needs else [] })
  for edit plane in planes {
    if @rng.below(30) == 0 and not plane.needs.is_empty() { plane.needs[0] += 1 }
  }

  planes
}

fn Shop.weave(edit self, name: Str) {
  planes = @random_planes()
  spare_percent = [0, 5, 20, 40, 100][@rng.below(5)]
  files = planes.map(plane => plane.file)

  var reasons = List<Refusal>()
  if @bundles.has(name) { reasons.push(:bundle_exists(name)) }
  if planes.is_empty() { reasons.push(:no_planes) }
  for plane in planes {
    file = @files.get(plane.file) else {
      reasons.push(:no_such_file(plane.file))
      continue
    }

    if file.bundle is not none { reasons.push(:in_a_bundle(plane.file)) }
    if files.count(each => each == plane.file) > 1 { reasons.push(:listed_twice(plane.file)) }
    if plane.needs.size != planes[0].needs.size { reasons.push(:wrong_band_count(plane.file)) }
    if plane.needs.sum() != file.bytes.size { reasons.push(:needs_differ_from_size(plane.file)) }
  }

  if not @attempt(reasons, (edit volume) => volume.weave(name, planes, spare_percent)) { return }
  for file in files { @files[file].bundle = name }
  @bundles[name] = ModelBundle { files, spare_percent, slots: 0 }
  @check_fresh(name)
}

fn Shop.unless_bundle(self, name: Str) -> List<Refusal> {
  if @bundles.has(name) { [] } else { [:no_such_bundle(name)] }
}

fn Shop.unbundle(edit self, name: Str) {
  before = @volume
  if not @attempt(@unless_bundle(name), (edit volume) => volume.unbundle(name)) { return }
  for file in @bundles[name].files { @files[file].bundle = none }
  @bundles.swap_remove(name)
  expect @moved_since(before, @files.keys()) == 0
}

fn Shop.reweave(edit self, name: Str) {
  before = @volume
  var moved = 0
  if not @attempt(@unless_bundle(name), (edit volume) => { moved = volume.reweave(name) }) {
    return
  }

  expect moved == @moved_since(before, @bundles[name].files)
  expect moved == @moved_since(before, @files.keys())
  @check_fresh(name)
}

fn Shop.replace(edit self, name: Str) {
  var file = @random_file(name), reasons = List<Refusal>()
  if @rng.below(20) == 0 { file.bytes.push(0) }
  if not @files.has(name) {
    reasons.push(:no_such_file(name))
  } else if file.bundle is some(bundle) {
    if file.needs.size != @files[name].needs.size { reasons.push(:wrong_band_count(name)) }
    if file.needs.sum() != file.bytes.size { reasons.push(:needs_differ_from_size(name)) }
    spares = @bundles[bundle].slots - @block_count_of(@bundles[bundle].files)
    missing = @blocks_for(file.bytes) - @blocks_for(@files[name].bytes) - spares - @free_blocks()
    if missing > 0 { reasons.push(:disk_full(missing)) }
  } else {
    reasons.push(:not_in_a_bundle(name))
  }

  headroom = @rng.below(4)
  plane = Plane { file: name, needs: file.needs }
  @volume.reset_meter()
  before = @volume
  var moved = 0
  is_done = @attempt(reasons, (edit volume) => {
    moved = volume.replace_plane(plane, file.bytes, headroom)
  })

  if not is_done { return }
  gained = @blocks_for(file.bytes) - @blocks_for(@files[name].bytes)
  @files[name] = file
  bundle = file.bundle else panic("only a file in a bundle can be replaced")
  @bundles[bundle].headroom = headroom
  expect moved == @moved_since(before, @bundles[bundle].files.filter(other => other != name))
  expect moved == @moved_since(before, @files.keys().filter(other => other != name))
  expect @volume.meter().blocks_read == moved
  expect @volume.meter().blocks_written == moved + @blocks_for(file.bytes)

  // It keeps the slots that it had, and only takes more to make up its share of spare ones.
  slots_before = @bundles[bundle].slots
  @count_slots(bundle)
  expect slots_before <= @bundles[bundle].slots <= max(slots_before, @share_of_slots(bundle))
  if gained <= 0 { expect @free_addresses(@volume) == @free_addresses(before) }

  var fresh = copy @volume
  fresh.reweave(bundle)
  for number, size in @volume.buffer_sizes(bundle) {
    expect size <= fresh.buffer_sizes(bundle)[number] + headroom * @block_size
  }
}

// Corrects a plane in a copy of the volume, with the same needs, or the same ones in other bands,
// or smaller ones.
fn Shop.check_correction(edit self, name: Str) {
  files = @bundles[name].files
  changed = @rng.below(files.size)
  var needs = files.map(file => @files[file].needs), corrected = copy @volume
  if @rng.below(2) == 0 { @rng.shuffle(edit needs[changed]) }
  if @rng.below(3) == 0 {
    for edit need in needs[changed] { need -= @rng.below(need + 1) }
  }

  // The last of these is no limit at all.
  headroom = [0, 1, 4, @block_count][@rng.below(4)]
  plane = Plane { file: files[changed], needs: needs[changed] }
  ink = @random_bytes(plane.needs.sum())
  corrected.replace_plane(plane, ink, headroom)

  var fresh = copy corrected
  fresh.reweave(name)
  limits = fresh.buffer_sizes(name).map(size => Size(size + headroom * @block_size))
  order = @blocks_on_disk(name).map(block => block.plane)
  fits_exactly = @blocks_for(ink) == @blocks_for(@files[plane.file].bytes)
    and can_print(@block_size, needs, order, limits)
  if fits_exactly and plane.needs == @files[plane.file].needs {
    expect @moved_since(corrected, files) == 0
  }

  if fits_exactly or headroom == @block_count {
    expect seeks_to_stream(edit corrected, name) <= seeks_to_stream(edit @volume, name)
  }
}

fn Shop.start(edit self, name: Str) {
  var files = file_names.filter(file => not @files.has(file))
  if @rng.below(6) == 0 { files.push(file_names[@rng.below(file_names.size)]) }
  @rng.shuffle(edit files)
  files.truncate(1 + @rng.below(3))
  room = @rng.below(2) * @rng.below(@free_blocks() + 3)
  spare_percent = [0, 5, 20, 40, 100][@rng.below(5)]

  // These reasons have an order, so each counts only if there's none before it.
  var reasons = List<Refusal>()
  if @bundles.has(name) {
    reasons.push(:bundle_exists(name))
  } else if files.is_empty() {
    reasons.push(:no_planes)
  } else {
    for file in files {
      if @files.has(file) { reasons.push(:file_exists(file)) }
      if files.count(each => each == file) > 1 { reasons.push(:listed_twice(file)) }
    }
  }

  missing = room - @free_blocks()
  if reasons.is_empty() and missing > 0 { reasons.push(:disk_full(missing)) }
  is_done =
    @attempt(reasons, (edit volume) => volume.start_bundle(name, files, room, spare_percent))
  if not is_done { return }
  for file in files {
    @files[file] = ModelFile { bytes: [], needs: [], bundle: name }
  }

  @bundles[name] = ModelBundle { files, spare_percent, slots: room }
}

fn Shop.finish(edit self, name: Str) {
  before = @volume
  var freed = 0
  is_done = @attempt(@unless_bundle(name), (edit volume) => { freed = volume.finish_bundle(name) })
  if not is_done { return }
  @bundles[name].slots -= freed
  expect @moved_since(before, @files.keys()) == 0 and @volume.meter() == before.meter()
  expect freed == @free_addresses(@volume).count(at => not @free_addresses(before).has(at))
  expect @free_addresses(@volume).filter(at => at >= @filled_end(name)) == @further_along(name)
}

fn Shop.add_band(edit self, name: Str) {
  plane_count = (@bundles.get(name)?.files.size else 1) + Int(@rng.below(20) == 0)
  band = List.filled_by(plane_count, _ => @random_bytes(@random_need()))
  var reasons = @unless_bundle(name), files = List<Text>(), further = List<Address>()
  var new_blocks = 0, rewritten = 0
  if @bundles.get(name) is some(bundle) and bundle.files.size != plane_count {
    reasons.push(:wrong_plane_count(name))
  } else if @bundles.has(name) {
    (files, further) = (@bundles[name].files, @further_along(name))
    for plane, file in files {
      bytes = @files[file].bytes
      new_blocks += @blocks_for(bytes + band[plane]) - @blocks_for(bytes)
      rewritten += Int(bytes.size % @block_size != 0 and not band[plane].is_empty())
    }

    missing = @block_count_of(files) + new_blocks - @bundles[name].slots - @free_blocks()
    if missing > 0 { reasons.push(:disk_full(missing)) }
  }

  @volume.reset_meter()
  before = @volume
  var moved = 0
  is_done = @attempt(reasons, (edit volume) => {
    moved = volume.add_band(name, band.map(bytes => bytes[..]))
  })

  if not is_done { return }
  for plane, file in files {
    @files[file].bytes.extend(band[plane])
    @files[file].needs.push(band[plane].size)
  }

  expect moved == @moved_since(before, files) and moved == @moved_since(before, @files.keys())
  expect @volume.meter().blocks_read == moved + rewritten
  expect @volume.meter().blocks_written == moved + rewritten + new_blocks
  if new_blocks > further.size { return @check_fresh(name) }

  @count_slots(name)
  added = @blocks_on_disk(name).last_items(new_blocks)
  expect moved == 0 and added.all(block => further.has(block.address))
  expect added.all(block => block.first_need == @files[files[0]].needs.size - 1)
  expect added.is_sorted_by(block => block.plane)
}

// Finds a volume's free blocks by filling them all in a copy.
fn Shop.free_addresses(self, volume: Volume) -> List<Address> {
  var filled = copy volume
  filled.write("filler", List.filled(volume.free_blocks() * @block_size, u8(0)))
  filled.addresses_of("filler")
}

fn Shop.filled_end(self, name: Str) -> Int { (@blocks_on_disk(name).last()?.address else -1) + 1 }

// Returns the blocks after a bundle's last filled one that are free, or its own.
fn Shop.further_along(self, name: Str) -> List<Address> {
  var ended = copy @volume
  ended.unbundle(name)
  @free_addresses(ended).filter(at => at >= @filled_end(name))
}

// Counts the blocks of these files that aren't where they were.
fn Shop.moved_since(self, before: Volume, files: [Text]) -> Int {
  var moved = 0
  for file in files {
    now = @volume.addresses_of(file)
    for index, address in before.addresses_of(file) { moved += Int(now[index] != address) }
  }

  moved
}

// The volume chooses how many spare blocks a bundle gets, so the model learns it from what's free.
fn Shop.count_slots(edit self, name: Str) {
  taken = @free_blocks() - @volume.free_blocks()
  @bundles[name].slots += taken
  expect @bundles[name].slots >= @block_count_of(@bundles[name].files)
}

fn Shop.share_of_slots(self, name: Str) -> Int {
  (@block_count_of(@bundles[name].files) * (100 + @bundles[name].spare_percent)).ceil_div(100)
}

fn Shop.check_files(edit self) {
  expect @volume.file_names() == @files.keys().sorted()
  expect @volume.bundle_names() == @bundles.keys().sorted()
  expect @volume.free_blocks() == @free_blocks()
  for name, file in @files {
    expect @volume.read(name) == file.bytes and @volume.size_of(name) == file.bytes.size

    // This may start or end past the file's end, and has to leave the rest of `out` alone.
    offset = @rng.below(file.bytes.size + 3)
    var out = List.filled(@rng.below(file.bytes.size + 3), u8(7))
    part = file.bytes[min(offset, file.bytes.size)..].first_items(out.size)
    expect @volume.read_at(name, offset, edit out) == part.size
    expect out[..part.size] == part and out[part.size..].all(byte => byte == 7)
  }

  addresses = @files.keys().flat_map(name => @volume.addresses_of(name))
  expect Set.of(addresses).size == addresses.size
    and addresses.size == @block_count_of(@files.keys())
}

fn Shop.check_bundle(edit self, name: Str) {
  expect @volume.files_of(name) == @bundles[name].files
  files = @bundles[name].files.map(file => @files[file])
  needs = files.map(file => file.needs)
  order = @blocks_on_disk(name).map(block => block.plane)
  expect are_smallest(@block_size, needs, order, @volume.buffer_sizes(name))

  if @bundles[name].headroom is some(headroom) {
    // A band may since have filled a last block that the replacement left early.
    var fresh = copy @volume
    fresh.reweave(name)
    for number, size in @volume.buffer_sizes(name) {
      expect size < fresh.buffer_sizes(name)[number] + (headroom + 1) * @block_size
    }
  } else {
    expect @blocks_on_disk(name).is_sorted_by(block => (block.first_need, block.plane))
  }

  @check_stream(name, 0)
  expect @volume.meter().blocks_read == order.size
  whole_seeks = @volume.meter().seeks

  // This may be just past the last band, or one further.
  @check_stream(name, 1 + @rng.below(needs[0].size + 1))
  expect @volume.meter().seeks <= whole_seeks
}

fn Shop.check_stream(edit self, name: Str, first_band: Size) {
  files = @bundles[name].files.map(file => @files[file])
  needs = files.map(file => file.needs)
  reasons: List<Refusal> = if first_band > needs[0].size { [:no_such_band(name)] } else { [] }
  var printed = List.filled(files.size, List<u8>()), next = first_band
  @volume.reset_meter()
  before = @volume
  is_done = @attempt(
    reasons,
    (edit volume) => volume.stream(name, band => {
      expect band.number == next and band.plane_count() == files.size
      next += 1
      for plane in 0..band.plane_count() {
        expect band.plane(plane).size == needs[plane][band.number]
        printed[plane].extend(band.plane(plane))
      }
    }, first_band),
  )

  if not is_done { return }
  expect next == needs[0].size
  expect printed == files.map(file => copy file.bytes[file.needs[..first_band].sum()..])

  meter = @volume.meter()
  expect meter.backward_seeks == 0 and meter.blocks_written == 0
  expect meter.blocks_read == needs.sum(each => blocks_from(@block_size, each, first_band).size)
  expect meter.seeks == @seeks_needed(name, first_band)

  // Only the head and the meter have changed.
  var after = copy @volume
  after.reset_meter()
  expect after == before
}

// A stream needs a seek for each piece of its bundle in which it reads a block, apart from the one
// where its head starts. In a whole stream, that's the first, whether or not it reads there.
fn Shop.seeks_needed(self, name: Str, first_band: Size) -> Int {
  var ended = copy @volume, wanted = List<Address>()
  ended.unbundle(name)
  for file in @bundles[name].files {
    addresses = ended.addresses_of(file)
    for index in blocks_from(@block_size, @files[file].needs, first_band) {
      wanted.push(addresses[index])
    }

    ended.remove(file)
  }

  if wanted.is_empty() { return 0 }
  free = Set.of(@free_addresses(@volume))
  slots = @free_addresses(ended).filter(at => not free.has(at))
  if first_band == 0 { wanted.push(slots[0]) }

  // Within a piece, the address and the slot's number go up together.
  pieces = wanted.map(at => at - (slots.find(at) else panic("a bundle has its files' blocks")))
  Set.of(pieces).size - 1
}

fn Shop.check_fresh(edit self, name: Str) {
  expect @blocks_on_disk(name).is_sorted_by(block => (block.first_need, block.plane))
  @bundles[name].headroom = none
  @count_slots(name)
  expect @bundles[name].slots <= @share_of_slots(name)
}

data Block { address: Int, plane: Size, first_need: Int }

fn Shop.blocks_on_disk(self, bundle: Str) -> List<Block> {
  var blocks = List<Block>()
  for plane, name in @bundles[bundle].files {
    addresses = @volume.addresses_of(name) catch _ { panic("the model has this file") }
    expect addresses.is_sorted()
    for index, address in addresses {
      blocks.push(Block {
        address,
        plane,
        first_need: band_of_byte(@files[name].needs, index * @block_size),
      })
    }
  }

  blocks.sorted_by(block => block.address)
}
