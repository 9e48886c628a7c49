import random
import ./samples { SmallBand, SmallBlockSize, SmallNeed, can_print, job_of, needs_of }

// In a scattered layout each slot is a piece of its own, so every spare one is an empty piece.
fn layout_of(pattern: [PlaneNumber?], is_scattered: Bool = false) -> Layout {
  var made = Layout.spread([], [])
  made.add_spares(
    List.filled_by(pattern.size, slot => Size(if is_scattered { 2 * slot } else { slot }))
  )
  made.set_pattern_before_room(pattern)
  made
}

// Mends plane 1 of a bundle whose blocks are one byte each. A picture has a for plane 0, b for
// plane 1 and so on, and a dot for a spare slot. The old b had a block in each band, and any left
// over in the first.
fn mended_picture(picture: Str, needs: [List<Size>], headroom: Size) -> Text {
  require picture.count("a") == needs[0].sum(), picture.count("c") == (needs.get(2)?.sum() else 0)
  require picture.size >= needs.flatten().sum()

  before = picture.bytes.map(letter => "abc".bytes.find(letter).map(at => Size(at)))
  var old_needs = copy needs
  old_needs[1] = List.filled_by(needs[1].size, band => Size(Int(band < picture.count("b"))))
  old_needs[1][0] += picture.count("b") - old_needs[1].sum()
  (job, old_job) = (job_of(1, needs), job_of(1, old_needs))
  pattern = mended(Change(job, old_job, 1), layout_of(before), headroom)
  pattern.map(owner => if owner is some(plane) { "abc".bytes[plane] } else { '.' }).utf8_lossy()
}

fn redrawn(picture: Str, a_needs: [Size], b_needs: [Size], headroom: Size) -> Text {
  mended_picture(picture, [a_needs, b_needs], headroom)
}

test redrawn {
  // The same needs, fewer, and more where there's a spare slot.
  "ababab.", [1, 1, 1], [1, 1, 1], 0         => "ababab."
  "ababab", [1, 1, 1], [1, 0, 1], 0          => "aba.ab"
  "ab.abab", [1, 1, 1], [2, 1, 1], 0         => "abbabab"
  // With headroom, plane a stays and b runs early or late. With none, a gives way up to the spare.
  "ab.abab", [1, 1, 1], [1, 1, 2], 1         => "abbabab"
  "abab.abab", [1, 1, 1, 1], [2, 1, 1, 1], 1 => "ababbabab"
  "abab.abab", [1, 1, 1, 1], [2, 1, 1, 1], 0 => "abbababab"
  // Plane b's last band needs a large buffer anyway, so it can all come early.
  "ab.ababab", [1, 1, 1, 1], [0, 0, 0, 5], 0 => "abbababab"
  // With no spare slot ahead, a moves back into one that's behind.
  "a..aaab", [1, 1, 1, 1], [0, 1, 1, 1], 0   => "ababaab"
}

// In both, b is behind, and gets the slots ahead of a block that the last band needs. Giving that
// block one of them would make its buffer larger, whichever plane is listed first.
test "a slot that two planes could have goes to the block that's due first" {
  expect mended_picture("abbacabbc..", [[1, 1, 1], [3, 2, 0], [0, 1, 1]], 1) == "abbacbbbca."
  expect mended_picture("cbbcacbba..", [[0, 1, 1], [3, 2, 0], [1, 1, 1]], 1) == "cbbcabbbac."
}

type Headroom = Int where 0 <= it <= 3

// The old order is shuffled too, since earlier replacements may have left it in any state.
test "a mended pattern has every block, and prints within its headroom" (
  size: SmallBlockSize,
  bands: List<(SmallBand, SmallNeed)>,
  headroom: Headroom,
  seed: u8,
) {
  changed = each(0..3)
  var needs = needs_of(bands.map(band => band.0)), rng = random.new(seed)
  old_job = job_of(size, needs)
  var before = fresh_order(old_job).map(plane => some(plane))
  if each(false, true) { rng.shuffle(edit before) }

  needs[changed] = bands.map(band => Size(band.1))
  job = job_of(size, needs)
  slot_count = max(before.size, job.block_count()) + rng.below(4)
  while before.size < slot_count { before.insert(rng.below(before.size + 1), none) }

  old_layout = layout_of(before, is_scattered: rng.below(2) == 0)
  pattern = mended(Change(job, old_job, changed), old_layout, headroom)
  order = pattern.filter_map(owner => owner)
  expect pattern.size == before.size and order.sorted() == fresh_order(job).sorted()
  limits = smallest_buffers(job, fresh_order(job)).map(fresh => Size(fresh + headroom * size))
  expect can_print(size, needs, order, limits)
}

test "a plane with the same needs moves nothing, and costs no buffer" (
  size: SmallBlockSize,
  bands: List<SmallBand>,
  headroom: Headroom,
) {
  changed = each(0..3)
  job = job_of(size, needs_of(bands))
  order = fresh_order(job)
  before = Layout.spread(order, List.filled_by(order.size * 4 / 3, at => Size(at))).pattern

  pattern = mended(Change(job, job, changed), layout_of(before), headroom)
  expect pattern == before
  expect smallest_buffers(job, pattern.filter_map(owner => owner)) == smallest_buffers(job, order)
}
