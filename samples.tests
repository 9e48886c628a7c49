// Small jobs for the tests, and plain answers about them that share no code with the package.

import ./job { Demand, Job }

pub type SmallBlockSize = Int where 1 <= it <= 5
pub type SmallNeed = Int where 0 <= it <= 12

// What three planes need for one band.
pub type SmallBand = [SmallNeed; 3]

// Turns a list of bands into a list of needs for each plane.
pub fn needs_of(bands: [SmallBand]) -> List<List<Size>> {
  List.filled_by(3, plane => bands.map(band => Size(band[plane])))
}

pub fn job_of(block_size: Int, needs: [List<Size>]) -> Job {
  planes = needs.map(each_band => Demand.of(each_band, each_band.sum()) else panic("they add up"))
  Job { block_size, band_count: needs[0].size, planes }
}

// Returns the band that uses a plane's byte.
pub fn band_of_byte(needs: [Size], offset: Int) -> Int {
  var total = 0
  for band, need in needs {
    total += need
    if offset < total { return band }
  }

  panic("the byte is past the plane's end")
}

// Says which of a plane's blocks hold a byte of this band, or of a later one.
pub fn blocks_from(block_size: Int, needs: [Size], first_band: Int) -> List<Int> {
  var blocks = List<Int>()
  for offset in needs[..first_band].sum()..needs.sum() { blocks.push(offset / block_size) }
  blocks.dedup()
  blocks
}

// Runs a press whose buffers have these sizes, and says whether it gets to the end of the page.
pub fn can_print(block_size: Int, needs: [List<Size>], order: [Size], sizes: [Size]) -> Bool {
  var unread = needs.map(each_band => Int(each_band.sum())), held = List.filled(needs.size, 0)
  var band = 0, position = 0
  while band < needs[0].size {
    if every plane in 0..needs.size { held[plane] >= needs[plane][band] } {
      for plane in 0..needs.size { held[plane] -= needs[plane][band] }
      band += 1
    } else {
      plane = order.get(position) else return false
      position += 1
      held[plane] += min(block_size, unread[plane])
      unread[plane] -= min(block_size, unread[plane])
      if held[plane] > sizes[plane] { return false }
    }
  }

  true
}

// Says whether these sizes are enough, and none would be with a byte less, even beside huge others.
pub fn are_smallest(block_size: Int, needs: [List<Size>], order: [Size], sizes: [Size]) -> Bool {
  for plane, size in sizes {
    if size == 0 { continue }
    smaller =
      List.filled_by(sizes.size, other => Size(if other == plane { size - 1 } else { 1 << 40 }))
    if can_print(block_size, needs, order, smaller) { return false }
  }

  can_print(block_size, needs, order, sizes)
}
