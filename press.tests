import random
import ./buffers { smallest_buffers }
import ./disk { Meter }
import ./order { fresh_order }
import ./samples { SmallBand, SmallBlockSize, blocks_from, job_of, needs_of }

// A shuffled order has planes that run far ahead, which is what makes the rings wrap around.
test "any order streams exactly through its smallest buffers, from any band" (
  size: SmallBlockSize,
  bands: List<SmallBand>,
  seed: u8,
) {
  needs = needs_of(bands)
  job = job_of(size, needs)
  var order = fresh_order(job), rng = random.new(seed)
  if each(false, true) { rng.shuffle(edit order) }

  layout = Layout.spread(order, List.filled_by(order.size * 5 / 4, at => Size(at)))
  files = needs.map(each_band => List.filled_by(each_band.sum(), _ => u8(rng.below(256))))
  var disk = Disk(size, layout.addresses.size)
  for plane, blocks in layout.blocks_by_plane(3) { disk.write_blocks(blocks, files[plane]) }

  sizes = smallest_buffers(job, order)
  for first_band in 0..=bands.size {
    disk.reset_meter()
    var printed = List.filled(3, List<u8>()), next = first_band
    sweep(edit disk, job, layout, sizes, first_band, band => {
      expect band.number == next and band.plane_count() == 3
      next += 1
      for plane in 0..3 {
        expect band.plane(plane).size == needs[plane][band.number]
        printed[plane].extend(band.plane(plane))
      }
    })

    expect next == bands.size
    for plane in 0..3 {
      expect printed[plane] == files[plane][needs[plane][..first_band].sum()..]
    }

    expect disk.meter == Meter {
      blocks_read: needs.sum(each_band => blocks_from(size, each_band, first_band).size),
    }
  }
}
