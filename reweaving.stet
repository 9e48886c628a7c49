// The calls that change a bundle's weave.

part of weave

// Gives a file in a bundle new bytes and new needs, and returns how many blocks of the other planes
// had to move. The new plane keeps its old blocks where it can. The others give way where they have
// to, so that no buffer ends up over `headroom` blocks larger than in a fresh weave. A bundle
// that outgrows its spare blocks, and the free ones just after it, is woven afresh. Only a plane
// that needs more blocks draws on those, or on the bundle's room. The buffer sizes may change
// either way, so ask for them again.
pub fn Volume.replace_plane(
  edit self,
  plane: Plane,
  bytes: [u8],
  headroom: Size = 4,
) -> ignorable Size fails Refusal {
  claim succeeds == (old self).can_replace(plane, bytes.size)
  claim if succeeds { @contents(plane.file) == bytes } else { identical(self, old self) }
  claim @keeps_other_files(old self, plane.file)
  claim if succeeds and (old @files).get(plane.file)?.bundle is some(owner) {
    @is_within_headroom(owner, headroom)
      and @keeps_planes(old self, owner, plane)
      and @keeps_other_bundles(old self, owner)
  }

  // A plane that needs no more blocks than it had takes no free block, and none of the room.
  claim if succeeds
      and (old @files).get(plane.file) is some(was)
      and was.bundle is some(owner)
      and bytes.size.ceil_div(@block_size()) <= was.blocks.size {
    @free_blocks() == (old self).free_blocks()
      and @bundles[owner].layout.keeps_slots((old @bundles)[owner].layout)
  }

  // With the same needs, every block stays where it is, unless a buffer is over the headroom.
  claim if succeeds
      and (old @files).get(plane.file)?.bundle is some(owner)
      and (old self).has_plane(owner, plane)
      and (old self).is_within_headroom(owner, headroom) {
    every file: Text {
      blocks_of_file(@files, file) == blocks_of_file(old @files, file)
    }
  }

  proof finds_file(self, plane.file)
  name = @file(plane.file).bundle else fail :not_in_a_bundle(plane.file)
  proof finds_bundle(self, name)
  number = @bundles[name].files.find(plane.file) else never
  var job = copy @bundles[name].job

  // allow(slow-guard): It looks at each plane once, and not at its bands.
  job.planes[number] = checked_demand(plane, bytes.size, job.band_count)
  proof has_same_offsets(@bundles[name].job.planes[number], job.planes[number], plane.needs)
  @check_free_blocks(job.block_count(), @bundles[name].layout.addresses.size)

  spec bundle_name = name
  edit bundle = @bundles[name]
  old_job = replace(edit bundle.job, job)
  bundle.mend(edit @space, old_job, number, headroom)

  // The file has no blocks to move. It's written last, as it may get slots that others are leaving.
  @files[plane.file] = File { size: bytes.size, blocks: [], bundle: name }
  moved = bundle.move_files(edit @disk, edit @files)
  proof stays_consistent(old self, @space, @files, @bundles, bundle_name)
  proof move_keeps_files(old self, self, bundle_name, plane.file)
  proof finds_file(self, plane.file)
  spec unwritten = self
  @disk.write_blocks(@files[plane.file].blocks, bytes)
  proof write_keeps_others(unwritten, self, plane.file)
  moved
}

// Weaves a bundle afresh, and returns how many blocks moved. That undoes the drift of any
// replacements, spreads the spare blocks evenly again, and frees the room and the blocks that a
// shrunken plane left.
pub fn Volume.reweave(edit self, name: Str) -> ignorable Size fails Refusal {
  claim succeeds == (old @bundles).has(name)
  claim if fails { identical(self, old self) }
  claim @keeps_files(old self) and @keeps_other_bundles(old self, name)
  claim if succeeds {
    @keeps_planes(old self, name, none) and @is_by_first_need(name) and @is_within_headroom(name, 0)
  }

  proof finds_bundle(self, name)
  edit bundle = @bundles.get(name) else fail :no_such_bundle(name)
  bundle.lay_out_afresh(edit @space)
  moved = bundle.move_files(edit @disk, edit @files)
  proof stays_consistent(old self, @space, @files, @bundles, name)
  proof move_keeps_files(old self, self, name, none)
  proof finds_first_need(self, name)
  moved
}

// Fits the layout, which was for `old_job`, to a job in which one plane has changed.
fn Bundle.mend(edit self, edit space: Space, old_job: Job, changed: PlaneNumber, headroom: Size) {
  proved require @can_be_laid_out(space), differ_only_in(@job, old_job, changed)
  proved require has_every_block(old_job, order_of(@layout.pattern))
  proved require space.block_count * @job.block_size <= Size.max_items()
  claim has_traded(old space, space, old @layout.addresses, @layout.addresses)
  claim has_every_block(@job, order_of(@layout.pattern))
  claim is_within_headroom(@job, order_of(@layout.pattern), headroom)
  claim if @job.block_count_of(changed) <= old_job.block_count_of(changed) {
    @layout.keeps_slots(old @layout) and space.free_count == old space.free_count
  }

  claim if @job == old_job and is_within_headroom(@job, order_of(old @layout.pattern), headroom) {
    @layout.keeps_filled_slots(old @layout)
  }

  proof counts_every_block(old_job, order_of(@layout.pattern_before_room()))
  if @job.gain_over(old_job, changed) > 0 {
    enlargement = @enlarge(edit space)
    if enlargement is :laid_out_afresh { return }
  }

  proof fit_on_disk(@layout.addresses, space)
  pattern = mended(Change(@job, old_job, changed), @layout, headroom)
  @layout.set_pattern_before_room(pattern)
}
