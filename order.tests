import ./samples { SmallBand, SmallBlockSize, band_of_byte, job_of, needs_of }

test "planes are woven in proportion to their rates" {
  expect fresh_order(job_of(4, [[8, 8, 8], [2, 2, 2]])) == [0, 0, 1, 0, 0, 0, 0, 1]
}

test "a plane that's blank at first waits for its band" {
  expect fresh_order(job_of(4, [[0, 0, 5], [4, 4, 4], [0, 0, 0]])) == [1, 1, 0, 0, 1]
}

test "a fresh order has every block once, by first need" (
  size: SmallBlockSize,
  bands: List<SmallBand>,
) {
  needs = needs_of(bands)
  var blocks = List<(Int, Int)>()
  for plane in 0..3 {
    for index in 0..needs[plane].sum().ceil_div(size) {
      blocks.push((band_of_byte(needs[plane], index * size), plane))
    }
  }

  expect fresh_order(job_of(size, needs)) == blocks.sorted().map(block => Size(block.1))
}
