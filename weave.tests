test "a file reads back exactly, whatever its size" (bytes: List<u8>) {
  block_size = each(1, 3, 16)
  var volume = Volume(block_size, bytes.size)
  volume.write("a", bytes)
  expect volume.read("a") == bytes and volume.size_of("a") == bytes.size
  expect volume.block_size() == block_size
  expect volume.free_blocks() == bytes.size - bytes.size.ceil_div(block_size)
}

test "any part of a file can be read" {
  text = "the quick brown fox"
  var volume = Volume(4, 8)
  volume.write("a", text)
  for offset in 0..text.size + 3 {
    for size in 0..text.size + 3 {
      var out = List.filled(size, u8(0))
      count = volume.read_at("a", offset, edit out)
      expect out[..count] == text.bytes[min(offset, text.size)..min(offset + size, text.size)]
    }
  }
}

test "a file can use the gaps that others left, and its own old blocks" {
  var volume = Volume(2, 4)
  for name in ["d", "c", "b", "a"] { volume.write(name, name) }
  volume.remove("d")
  volume.remove("b")
  volume.write("a", "123456")
  expect volume.addresses_of("a") == [0, 2, 3] and volume.file_names() == ["a", "c"]
  expect volume.read("a") == "123456".bytes and volume.read("c") == "c".bytes
}

test "a write that doesn't fit leaves the old file" {
  var volume = Volume(2, 2)
  volume.write("a", "old")
  expect volume.write("a", "far too long") fails :disk_full(4)
  expect volume.read("a") == "old".bytes
}

test "a missing file is refused" {
  var volume = Volume(2, 2)
  expect volume.read("a") fails :no_such_file("a")
  var out = [u8(0)]
  expect volume.read_at("a", 0, edit out) fails :no_such_file("a")
  expect volume.remove("a") fails :no_such_file("a")
}

fn wording(refusal: Refusal) -> Text { "{refusal}" }

test wording {
  :no_such_file("k")           => "there's no file named k"
  :no_such_bundle("page")      => "there's no bundle named page"
  :bundle_exists("page")       => "there's already a bundle named page"
  :no_planes                   => "a bundle needs at least one plane"
  :wrong_plane_count("page")   => "the band doesn't have as many planes as page"
  :no_such_band("page")        => "page doesn't have that many bands"
  :file_exists("k")            => "there's already a file named k"
  :in_a_bundle("k")            => "k is in a bundle"
  :not_in_a_bundle("k")        => "k isn't in a bundle"
  :listed_twice("k")           => "k is listed twice"
  :wrong_band_count("k")       => "k doesn't have as many bands as its bundle"
  :needs_differ_from_size("k") => "the needs of k don't add up to its size"
  :disk_full(1)                => "the disk is 1 block short"
}
