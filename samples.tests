// Small jobs for the tests, and plain answers about them that share no code with the package.

import ./job { Demand, Job }

pub type SmallBlockSize = Int where 1 <= it <= 5
pub type SmallNeed = Int where 0 <= it <= 12

// What three planes need for one band.
pub type SmallBand = [SmallNeed; 3]

// Turns a list of bands into a list of needs for each plane.
pub fn needs_of(bands: [SmallBand]) -> List<List<Size>> {
  List.filled_by(3, plane => bands.map(band => Size(band[plane])))
}

pub fn job_of(block_size: Int, needs: [List<Size>]) -> Job {
  planes = needs.map(each_band => Demand.of(each_band, each_band.sum()) else panic("they add up"))
  Job { block_size, band_count: needs[0].size, planes }
}

// Returns the band that uses a plane's byte.
pub fn band_of_byte(needs: [Size], offset: Int) -> Int {
  var total = 0
  for band, need in needs {
    total += need
    if offset < total { return band }
  }

  panic("the byte is past the plane's end")
}
