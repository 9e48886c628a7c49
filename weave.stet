// A file system on a simulated disk that interleaves companion files, such as a page's ink planes,
// so that a press can read them all in one sweep.

pub module

must only panic explicitly
must terminate

part bands, bundles, moving, resizing, reweaving, rules, proofs/bands, proofs/moving, proofs/weave

import ./buffers { are_just_enough, is_within_headroom, smallest_buffers }
import ./change { Change, differ_only_in }
import ./disk { Disk, Move, are_separate, ascends, same_blocks_same_bytes }
import ./job { Demand, Job, PlaneNumber, has_same_offsets }
import ./layout { Layout, finds_slot, lists_blocks, order_of }
import ./mend { mended }
import ./order {
  blocks_in, counts_every_block, fresh_order, has_every_block, last_band_order, one_more_band,
}
import ./press
import ./space { Space }

pub type Address = disk.Address
pub type Band = press.Band
pub type BlockSize = disk.BlockSize
pub type Meter = disk.Meter

// Why a call was refused. A refused call has changed nothing.
pub type Refusal =
  | no_such_file(Text)
  | no_such_bundle(Text)
  | bundle_exists(Text)
  | no_planes
  // Each of these holds the name of the bundle.
  | wrong_plane_count(Text)
  | no_such_band(Text)
  // Each of these holds the name of the file that's at fault.
  | file_exists(Text)
  | in_a_bundle(Text)
  | not_in_a_bundle(Text)
  | listed_twice(Text)
  | wrong_band_count(Text)
  | needs_differ_from_size(Text)
  // Holds how many more free blocks the call needed.
  | disk_full(Size)

Refusal is Shown {
  fn text(self) -> Text {
    match self {
      :no_such_file(file) => "there's no file named {file}"
      :no_such_bundle(bundle) => "there's no bundle named {bundle}"
      :bundle_exists(bundle) => "there's already a bundle named {bundle}"
      :no_planes => "a bundle needs at least one plane"
      :wrong_plane_count(bundle) => "the band doesn't have as many planes as {bundle}"
      :no_such_band(bundle) => "{bundle} doesn't have that many bands"
      :file_exists(file) => "there's already a file named {file}"
      :in_a_bundle(file) => "{file} is in a bundle"
      :not_in_a_bundle(file) => "{file} isn't in a bundle"
      :listed_twice(file) => "{file} is listed twice"
      :wrong_band_count(file) => "{file} doesn't have as many bands as its bundle"
      :needs_differ_from_size(file) => "the needs of {file} don't add up to its size"
      :disk_full(missing) => "the disk is {missing.with_noun("block", "blocks")} short"
    }
  }
}

// A disk and the files on it.
pub type Volume { disk: Disk, space: Space, files: Map<Text, File>, bundles: Map<Text, Bundle> }
  claim @space.block_count == @disk.block_count
  claim is_well_formed(@disk.block_size, @files, @bundles)
  // No block is ever lost or given to two files.
  claim are_accounted_for(@space, @files, @bundles)
  // These cover any call that's added later, too.
  claim every pub method except [write, remove, replace_plane, start_bundle, add_band] {
    @keeps_files(old self)
  }
  claim every pub method except [
    weave,
    unbundle,
    reweave,
    replace_plane,
    start_bundle,
    add_band,
    finish_bundle,
  ] { identical(@bundles, old @bundles) }

// A file's blocks are in ascending order, so that it can always be read in one forward pass.
type File { size: Size, blocks: List<Address>, bundle: Text? = none }

// Makes an empty volume. Its disk takes `block_size * block_count` bytes of memory.
pub fn Volume.new(block_size: BlockSize, block_count: Size) -> Volume {
  require block_count <= Size.max_items() / block_size
  claim result.block_size() == block_size and result.free_blocks() == block_count
  claim every name: Text { result.contents(name) is none }

  Volume {
    disk: Disk(block_size, block_count),
    space: Space(block_count),
    files: Map(),
    bundles: Map(),
  }
}

pub fn Volume.block_size(self) -> BlockSize { @disk.block_size }

pub fn Volume.free_blocks(self) -> Size { @space.free_count }

pub fn Volume.meter(self) -> Meter { @disk.meter }

// Zeroes the meter and parks the head, so that reaching the next block doesn't count as a seek.
pub fn Volume.reset_meter(edit self) {
  claim @meter() == Meter {} and @disk.head is none

  @disk.reset_meter()
}

// Returns the names of all the files, sorted.
pub fn Volume.file_names(self) -> List<Text> { @files.keys().sorted() }

pub fn Volume.size_of(self, name: Str) -> Size fails Refusal {
  claim if @contents(name) is some(bytes) { succeeds and result == bytes.size } else { fails }

  @file(name).size
}

// Returns where each of a file's blocks is on the disk.
pub fn Volume.addresses_of(self, name: Str) -> List<Address> fails Refusal {
  claim if @files.get(name) is some(file) { succeeds and result == file.blocks } else { fails }

  @file(name).blocks
}

// Creates a file, or overwrites it. A file in a bundle keeps its place and its needs, so it has to
// keep its size too. To change those, use `replace_plane`.
pub fn Volume.write(edit self, name: Str, bytes: [u8]) fails Refusal {
  claim succeeds == (old self).can_write(name, bytes.size)
  claim if succeeds { @contents(name) == bytes } else { identical(self, old self) }
  claim @keeps_other_files(old self, name)

  proof finds_file(self, name)
  if @files.get(name) is some(file) and file.bundle is not none {
    if bytes.size != file.size { fail :needs_differ_from_size(name) }
    @disk.write_blocks(file.blocks, bytes)
    proof write_keeps_others(old self, self, name)
    return
  }

  count = bytes.size.ceil_div(@disk.block_size)
  @check_free_blocks(count, @files.get(name)?.blocks.size else 0)

  if @files.get(name) is some(previous) { @space.release(previous.blocks) }
  blocks = @space.allocate(count, count)
  @disk.write_blocks(blocks, bytes)
  @files[name] = File { size: bytes.size, blocks }
  proof stays_consistent_loose(old self, @space, @files, name)
  proof write_keeps_others(old self, self, name)
}

pub fn Volume.read(edit self, name: Str) -> List<u8> fails Refusal {
  claim if (old self).contents(name) is some(bytes) {
    succeeds and result == bytes
  } else {
    fails and identical(self, old self)
  }

  claim @keeps_files(old self)

  var bytes = List.filled(@file(name).size, u8(0))
  _ = @read_at(name, 0, edit bytes)
  bytes
}

// Fills `out` with a file's bytes from `offset` on, and returns how many there were. That's less
// than `out.size` only at the end of the file.
pub fn Volume.read_at(edit self, name: Str, offset: Size, edit out: [u8]) -> Size fails Refusal {
  claim if (old self).contents(name) is some(bytes) {
    succeeds and result == min(out.size, max(bytes.size - offset, 0)) and every at, byte in out {
      byte == if at < result { bytes[offset + at] } else { (old out)[at] }
    }
  } else {
    fails and identical(self, old self)
  }

  claim @keeps_files(old self)

  file = @files.get(name) else fail :no_such_file(name)
  proof finds_file(self, name)
  if offset >= file.size { return 0 }
  size = min(out.size, file.size - offset)
  @disk.read_blocks(file.blocks, offset, edit out[..size])
  size
}

// Refuses a file that's in a bundle, since its job would then print with an ink missing.
pub fn Volume.remove(edit self, name: Str) fails Refusal {
  claim succeeds == ((old @files).get(name) is some(found) and found.bundle is none)
  claim if succeeds { @contents(name) is none } else { identical(self, old self) }
  claim @keeps_other_files(old self, name)

  file = @files.get(name) else fail :no_such_file(name)
  if file.bundle is not none { fail :in_a_bundle(name) }
  proof finds_file(self, name)
  @space.release(file.blocks)
  @files.swap_remove(name)
  proof stays_consistent_loose(old self, @space, @files, name)
}

fn Volume.file(self, name: Str) -> read File fails Refusal {
  from self

  @files.get(name) else fail :no_such_file(name)
}

// Fails unless `needed` blocks would be free once `reused` blocks had been released.
fn Volume.check_free_blocks(self, needed: Size, reused: Size) fails Refusal {
  available = @space.free_count + reused
  if needed > available { fail :disk_full(needed - available) }
}
