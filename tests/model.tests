// Makes random calls on a crowded volume and on a plain model, and checks every rule after each
// one.

import random
import weave { Plane, Refusal, Volume }
import ../samples { are_smallest, band_of_byte }

const band_count = 5
const file_names: List<Text> = ["c", "m", "y", "k", "x"]

data ModelFile { bytes: List<u8>, needs: List<Size>, bundle: Text? }

type Shop {
  volume: Volume,
  block_size: Int,
  block_count: Int,
  rng: random.Rng,
  files: Map<Text, ModelFile> = Map(),
  bundles: Map<Text, List<Text>> = Map(),
}

type BlockSize = Int where 1 <= it <= 4

test "the rules hold after any calls" (seed: u32, block_size: BlockSize) {
  set_time_limit(120s)
  var rng = random.new(seed)
  block_count = (40 + rng.below(120)) / block_size
  var shop = Shop { volume: Volume(block_size, block_count), block_size, block_count, rng }
  for _ in 0..60 {
    before = shop.volume
    shop.take_step() catch _ { expect shop.volume == before }
    shop.check_files()
    for name in shop.bundles.keys() { shop.check_bundle(name) }
  }

  for name in shop.bundles.keys() { shop.volume.unbundle(name) }
  for name in shop.files.keys() { shop.volume.remove(name) }
  expect shop.volume.free_blocks() == block_count
}

fn Shop.take_step(edit self) fails Refusal {
  name = file_names[@rng.below(file_names.size)]
  bundle = if @rng.below(2) == 0 { "front" } else { "back" }
  match @rng.below(12) {
    0..=2 => @write(name)
    3 => {
      @volume.remove(name)
      @files.swap_remove(name)
    }
    4 | 5 => @weave(bundle)
    6 => {
      @volume.unbundle(bundle)
      for file in @bundles[bundle] { @files[file].bundle = none }
      @bundles.swap_remove(bundle)
    }
    7 => {
      @volume.reweave(bundle)
      @check_fresh(bundle)
    }
    else => @replace(name)
  }
}

fn Shop.random_file(edit self, name: Str) -> ModelFile {
  needs = List.filled_by(band_count, _ => Size(max(@rng.below(14) - 3, 0)))
  bytes = List.filled_by(needs.sum(), _ => u8(@rng.below(256)))
  ModelFile { bytes, needs, bundle: @files.get(name)?.bundle }
}

fn Shop.write(edit self, name: Str) fails Refusal {
  var file = @random_file(name)
  @volume.write(name, file.bytes)
  if file.bundle is not none { file.needs = @files[name].needs }
  @files[name] = file
}

fn Shop.weave(edit self, bundle: Str) fails Refusal {
  var names = @files.filter((_, file) => file.bundle is none).keys()
  @rng.shuffle(edit names)
  names.truncate(1 + @rng.below(4))
  planes = names.map(name => Plane { file: name, needs: @files[name].needs })
  @volume.weave(bundle, planes, @rng.below(3) * 20) catch e {
    expect names.is_empty() or @bundles.has(bundle)
    fail e
  }

  for name in names { @files[name].bundle = bundle }
  @bundles[bundle] = names
  @check_fresh(bundle)
}

fn Shop.replace(edit self, name: Str) fails Refusal {
  file = @random_file(name)
  headroom = @rng.below(3)
  before = @volume
  moved = @volume.replace_plane(
    Plane { file: name, needs: file.needs },
    file.bytes,
    headroom,
  ) catch e {
    // Only a plane that's grown by more than all the free blocks may be refused.
    expect file.bundle is none
      or file.bytes.size.ceil_div(@block_size) - before.addresses_of(name).size
        > before.free_blocks()
    fail e
  }

  @files[name] = file
  bundle = file.bundle else panic("only a file in a bundle can be replaced")
  var changes = 0
  for other in @files.keys().filter(other => other != name) {
    now = @volume.addresses_of(other)
    for index, address in before.addresses_of(other) { changes += Int(now[index] != address) }
  }

  expect moved == changes

  var fresh = copy @volume
  fresh.reweave(bundle)
  for plane, size in @volume.buffer_sizes(bundle) {
    expect size <= fresh.buffer_sizes(bundle)[plane] + headroom * @block_size
  }
}

fn Shop.check_files(edit self) {
  expect @volume.file_names() == @files.keys().sorted()
  expect @volume.bundle_names() == @bundles.keys().sorted()
  for name, file in @files { expect @volume.read(name) == file.bytes }

  addresses = @files.keys().flat_map(name => @volume.addresses_of(name))
  expect Set.of(addresses).size == addresses.size
  expect addresses.size + @volume.free_blocks() <= @block_count
}

fn Shop.check_bundle(edit self, bundle: Str) {
  files = @bundles[bundle].map(name => @files[name])
  needs = files.map(file => file.needs)
  order = @blocks_on_disk(bundle).map(block => block.plane)
  expect are_smallest(@block_size, needs, order, @volume.buffer_sizes(bundle))

  var printed = List.filled(files.size, List<u8>())
  @volume.reset_meter()
  @volume.stream(bundle, band => {
    for plane in 0..band.plane_count() {
      expect band.plane(plane).size == needs[plane][band.number]
      printed[plane].extend(band.plane(plane))
    }
  })

  expect printed == files.map(file => file.bytes)
  expect @volume.meter().backward_seeks == 0 and @volume.meter().blocks_read == order.size
}

fn Shop.check_fresh(self, bundle: Str) {
  expect @blocks_on_disk(bundle).is_sorted_by(block => block.first_need)
}

data Block { address: Int, plane: Size, first_need: Int }

fn Shop.blocks_on_disk(self, bundle: Str) -> List<Block> {
  var blocks = List<Block>()
  for plane, name in @bundles[bundle] {
    addresses = @volume.addresses_of(name) catch _ { panic("the model has this file") }
    expect addresses.is_sorted()
    for index, address in addresses {
      blocks.push(Block {
        address,
        plane,
        first_need: band_of_byte(@files[name].needs, index * @block_size),
      })
    }
  }

  blocks.sorted_by(block => block.address)
}
