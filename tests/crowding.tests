// Makes many small calls on a disk that has many files. These would run into the time limit if each
// call had to look over the whole disk.

import weave { Plane, Volume }

test "files are written quickly past many gaps that are too short for them" {
  set_time_limit(30s)
  count = 60_000
  var volume = Volume(1, 4 * count)
  for number in 0..2 * count { volume.write("old {number}", "x") }
  for number in 0..2 * count by 2 { volume.remove("old {number}") }

  for number in 0..count { volume.write("new {number}", "ab") }
  expect volume.addresses_of("new 0") == [2 * count, 2 * count + 1]
  expect volume.free_blocks() == count
}

test "small pages are woven quickly from files that lie far apart" {
  set_time_limit(30s)
  count = 20_000
  var volume = Volume(1, 2_000_000)
  for page in 0..count { volume.write("c{page}", "12") }
  volume.write("archive", List.filled(1_800_000, u8(0)))
  for page in 0..count { volume.write("k{page}", "AB") }

  for page in 0..count {
    volume.weave("{page}", ["c{page}", "k{page}"].map(file => Plane { file, needs: [1, 1] }))
  }

  expect volume.read("c0") == "12".bytes and volume.read("k{count - 1}") == "AB".bytes
}
