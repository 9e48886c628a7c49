import random
import ./buffers { smallest_buffers }
import ./disk { Meter }
import ./order { fresh_order }
import ./samples { SmallBand, SmallBlockSize, blocks_from, job_of, needs_of }

// A shuffled order has planes that run far ahead, which is what makes the rings wrap around.
fn job_with_order(
  block_size: Int,
  needs: [List<Size>],
  edit rng: random.Rng,
  is_shuffled: Bool,
) -> (Job, List<PlaneNumber>) {
  job = job_of(block_size, needs)
  var order = fresh_order(job)
  if is_shuffled { rng.shuffle(edit order) }
  (job, order)
}

test "any order streams exactly through its smallest buffers, from any band" (
  size: SmallBlockSize,
  bands: List<SmallBand>,
  seed: u8,
) {
  needs = needs_of(bands)
  var rng = random.new(seed)
  (job, order) = job_with_order(size, needs, edit rng, is_shuffled: each(false, true))

  layout = Layout.spread(order, List.filled_by(order.size * 5 / 4, at => Size(at)))
  files = needs.map(each_band => List.filled_by(each_band.sum(), _ => u8(rng.below(256))))
  var disk = Disk(size, layout.addresses.size)
  for plane, blocks in layout.blocks_by_plane(3) { disk.write_blocks(blocks, files[plane]) }

  sizes = smallest_buffers(job, order)
  for first_band in 0..=bands.size {
    disk.reset_meter()
    var printed = List.filled(3, List<u8>()), next = first_band
    sweep(edit disk, job, layout, sizes, first_band, band => {
      expect band.number == next and band.plane_count() == 3
      next += 1
      for plane in 0..3 {
        expect band.plane(plane).size == needs[plane][band.number]
        printed[plane].extend(band.plane(plane))
      }
    })

    expect next == bands.size
    for plane in 0..3 {
      expect printed[plane] == files[plane][needs[plane][..first_band].sum()..]
    }

    expect disk.meter == Meter {
      blocks_read: needs.sum(each_band => blocks_from(size, each_band, first_band).size),
    }
  }
}

test "a stream seeks once to each piece where it reads, and to no other" (
  size: SmallBlockSize,
  bands: List<SmallBand>,
  seed: u8,
) {
  needs = needs_of(bands)
  var rng = random.new(seed)
  (job, order) = job_with_order(size, needs, edit rng, is_shuffled: each(false, true))

  // A block that isn't the bundle's lies between each piece and the next.
  var addresses = List<Size>(), piece_of = Map<Size, Int>(), piece = 0
  for slot in 0..order.size * 3 / 2 {
    piece += Int(rng.below(2) == 0)
    addresses.push(slot + piece)
    piece_of[slot + piece] = piece
  }

  layout = Layout.spread(order, addresses)
  blocks = layout.blocks_by_plane(3)
  var disk = Disk(size, 2 * addresses.size)
  for first_band in 0..=bands.size {
    var pieces = Set<Int>()
    for plane in 0..3 {
      for index in blocks_from(size, needs[plane], first_band) {
        pieces.add(piece_of[blocks[plane][index]])
      }
    }

    disk.reset_meter()
    sweep(edit disk, job, layout, smallest_buffers(job, order), first_band, _ => {})
    expect disk.meter.seeks == max(pieces.size - 1, 0)
  }
}
