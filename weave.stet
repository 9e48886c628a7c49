// A file system on a simulated disk that interleaves companion files, such as a page's ink planes,
// so that a press can read them all in one sweep.

pub module

import ./disk { Disk }
import ./space { Space }

pub type Address = disk.Address
pub type BlockSize = disk.BlockSize
pub type Meter = disk.Meter

// Why a call was refused. A refused call has changed nothing.
pub type Refusal =
  | no_such_file(Text)
  // Holds how many more free blocks the call needed.
  | disk_full(Size)

Refusal is Shown {
  fn text(self) -> Text {
    match self {
      :no_such_file(file) => "there's no file named {file}"
      :disk_full(missing) => "the disk is {missing.with_noun("block", "blocks")} short"
    }
  }
}

// A disk and the files on it.
pub type Volume { disk: Disk, space: Space, files: Map<Text, File> }

// A file's blocks are in ascending order, so that it can always be read in one forward pass.
type File { size: Size, blocks: List<Address> }

// Makes an empty volume. Its disk takes `block_size * block_count` bytes of memory.
pub fn Volume.new(block_size: BlockSize, block_count: Size) -> Volume {
  require block_count <= Size.max_items() / block_size

  Volume { disk: Disk(block_size, block_count), space: Space(block_count), files: Map() }
}

pub fn Volume.block_size(self) -> BlockSize { @disk.block_size }

pub fn Volume.free_blocks(self) -> Size { @space.free_count }

pub fn Volume.meter(self) -> Meter { @disk.meter }

// Zeroes the meter and parks the head, so that reaching the next block doesn't count as a seek.
pub fn Volume.reset_meter(edit self) { @disk.reset_meter() }

// Returns the names of all the files, sorted.
pub fn Volume.file_names(self) -> List<Text> { @files.keys().sorted() }

pub fn Volume.size_of(self, name: Str) -> Size fails Refusal { @file(name).size }

// Returns where each of a file's blocks is on the disk.
pub fn Volume.addresses_of(self, name: Str) -> List<Address> fails Refusal { @file(name).blocks }

// Creates a file, or overwrites it.
pub fn Volume.write(edit self, name: Str, bytes: [u8]) fails Refusal {
  count = bytes.size.ceil_div(@disk.block_size)
  @check_room(count, @files.get(name)?.blocks.size else 0)

  if @files.get(name) is some(previous) { @space.release(previous.blocks) }
  blocks = @space.allocate(count, count)
  @disk.write_blocks(blocks, bytes)
  @files[name] = File { size: bytes.size, blocks }
}

pub fn Volume.read(edit self, name: Str) -> List<u8> fails Refusal {
  var bytes = List.filled(@file(name).size, u8(0))
  _ = @read_at(name, 0, edit bytes)
  bytes
}

// Fills `out` with a file's bytes from `offset` on, and returns how many there were. That's less
// than `out.size` only at the end of the file.
pub fn Volume.read_at(edit self, name: Str, offset: Size, edit out: [u8]) -> Size fails Refusal {
  file = @files.get(name) else fail :no_such_file(name)
  if offset >= file.size { return 0 }
  size = min(out.size, file.size - offset)
  @disk.read_blocks(file.blocks, offset, edit out[..size])
  size
}

pub fn Volume.remove(edit self, name: Str) fails Refusal {
  file = @files.swap_remove(name) else fail :no_such_file(name)
  @space.release(file.blocks)
}

fn Volume.file(self, name: Str) -> read File fails Refusal {
  from self

  @files.get(name) else fail :no_such_file(name)
}

// Fails unless `needed` blocks would be free once `reused` blocks had been released.
fn Volume.check_room(self, needed: Size, reused: Size) fails Refusal {
  available = @space.free_count + reused
  if needed > available { fail :disk_full(needed - available) }
}
