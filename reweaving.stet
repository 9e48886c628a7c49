// The calls that change a bundle's weave.

part of weave

// Gives a file in a bundle new bytes and new needs, and returns how many blocks of the other planes
// had to move. They give way as the new plane runs out of room, so that no buffer ends up over
// `headroom` blocks larger than in a fresh weave. A bundle that outgrows its spare blocks, and the
// free ones just after it, is woven afresh. The buffer sizes may change either way, so ask for them
// again.
pub fn Volume.replace_plane(
  edit self,
  plane: Plane,
  bytes: [u8],
  headroom: Size = 4,
) -> ignorable Size fails Refusal {
  name = @file(plane.file).bundle else fail :not_in_a_bundle(plane.file)
  number = @bundles[name].files.find(plane.file) else panic("a bundle lists each of its files")
  var job = copy @bundles[name].job

  // allow(slow-guard): It looks at each plane once, and not at its bands.
  job.planes[number] = checked_demand(plane, bytes.size, job.band_count)
  @check_room(job.block_count(), @bundles[name].layout.addresses.size)

  edit bundle = @bundles[name]
  bundle.job = job
  bundle.top_up_spares(edit @space)
  if bundle.job.block_count() <= bundle.layout.pattern.size {
    bundle.layout.set_pattern(mended(bundle.job, bundle.layout.pattern, number, headroom))
  } else {
    bundle.lay_out_afresh(edit @space)
  }

  // The file has no blocks to move. It's written last, as it may get slots that others are leaving.
  @files[plane.file] = File { size: bytes.size, blocks: [], bundle: name }
  moved = bundle.move_files(edit @disk, edit @files)
  @disk.write_blocks(@files[plane.file].blocks, bytes)
  moved
}

// Weaves a bundle afresh, and returns how many blocks moved. That undoes the drift of any
// replacements, spreads the spare blocks evenly again, and frees those that a shrunken plane left.
pub fn Volume.reweave(edit self, name: Str) -> ignorable Size fails Refusal {
  edit bundle = @bundles.get(name) else fail :no_such_bundle(name)
  bundle.lay_out_afresh(edit @space)
  bundle.move_files(edit @disk, edit @files)
}

fn Bundle.lay_out_afresh(edit self, edit space: Space) {
  space.release(@layout.addresses)
  @layout = fresh_layout(edit space, @job, @spare_percent)
}

// Extends the bundle over the free blocks just after it, until it has its share of spare ones.
fn Bundle.top_up_spares(edit self, edit space: Space) {
  last = @layout.addresses.last() else return
  wanted = with_spares(@job.block_count(), @spare_percent) - @layout.addresses.size
  if wanted > 0 { @layout.add_spares(space.allocate_at(last + 1, wanted)) }
}
