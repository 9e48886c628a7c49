// The calls that take a job band by band, straight into its weave.

part of weave

// Makes empty files in a bundle of no bands, and sets aside `room` blocks for the bands to come.
pub fn Volume.start_bundle(
  edit self,
  name: Str,
  files: [Text],
  room: Size = 0,
  spare_percent: SparePercent = 5,
) fails Refusal {
  claim succeeds == (old self).can_start(name, files, room)
  claim if fails { identical(self, old self) }
  claim @keeps_other_bundles(old self, name) and @leaves_files_alone(old self, files)
  claim if succeeds {
    @has_planes(name, files.map(file => Plane { file, needs: [] }))
      and (every file in files { @contents(file) is some(bytes) and bytes.is_empty() })
      and @free_blocks() == (old self).free_blocks() - room
  }

  if @bundles.has(name) { fail :bundle_exists(name) }
  @check_new_files(files)
  @check_room(room, 0)

  var layout = Layout.spread([], [])
  layout.add_room(@space.allocate(room, room))
  for file in files { @files[file] = File { size: 0, blocks: [], bundle: name } }
  job = Job.empty(@disk.block_size, files.size)
  @bundles[name] = Bundle { files, job, spare_percent, layout }
}

// Adds a band's bytes to the end of each plane of a bundle, and returns how many old blocks moved.
// None do, unless there are too few blocks further along the disk. The buffer sizes may grow, so
// ask for them again.
pub fn Volume.add_band(edit self, name: Str, band: [[u8]]) -> ignorable Size fails Refusal {
  if band.size != @bundle(name).files.size { fail :wrong_plane_count(name) }
  needs = band.map(bytes => Size(bytes.size))
  @check_room(@bundles[name].job.block_count_with(needs), @bundles[name].layout.addresses.size)

  edit bundle = @bundles[name]
  bundle.job.add_band(needs)
  for plane, file in bundle.files { @files[file].size += needs[plane] }

  order = last_band_order(bundle.job)
  bundle.reach_further(edit @space, order.size)
  var moved: Size = 0
  if order.size <= bundle.layout.empty_at_end() {
    bundle.append_blocks(edit @files, order)
  } else {
    bundle.lay_out_to_grow(edit @space)
    moved = bundle.move_files(edit @disk, edit @files)
  }

  write_band(edit @disk, @files, bundle.files, band)
  moved
}

// Frees a bundle's empty blocks after its last filled one, and returns how many there were. More
// bands can still be added.
pub fn Volume.finish_bundle(edit self, name: Str) -> ignorable Size fails Refusal {
  claim succeeds == (old @bundles).has(name)
  claim if fails { identical(self, old self) }
  claim identical(@files, old @files) and identical(@disk, old @disk)
  claim @keeps_other_bundles(old self, name)
  claim if succeeds {
    @keeps_planes(old self, name, none) and @free_blocks() == (old self).free_blocks() + result
  }

  edit bundle = @bundles.get(name) else fail :no_such_bundle(name)
  freed = bundle.layout.split_off(bundle.layout.filled_end)
  @space.release(freed)
  freed.size
}

fn Volume.check_new_files(self, files: [Text]) fails Refusal {
  claim succeeds == @are_new_files(files)

  if files.is_empty() { fail :no_planes }
  var seen = Set<Text>()
  for file in files {
    if @files.has(file) { fail :file_exists(file) }
    if not seen.add(file) { fail :listed_twice(file) }
  }
}

// Takes free blocks further along, until there are slots for the job's last `count` blocks and the
// spare ones among them, or the disk ends.
fn Bundle.reach_further(edit self, edit space: Space, count: Size) {
  total = @job.block_count()
  wanted = count + spares_among(total, @spare_percent) - spares_among(total - count, @spare_percent)
  extend_room(edit @layout, edit space, wanted)
  if @layout.empty_at_end() >= count { return }

  // A room that's in pieces may have free blocks between them, which could save a move.
  space.release(@layout.split_off(@layout.filled_end))
  extend_room(edit @layout, edit space, wanted)
}

// Takes the nearest free blocks beyond a layout, until it ends with `wanted` empty slots.
fn extend_room(edit layout: Layout, edit space: Space, wanted: Size) {
  if wanted <= layout.empty_at_end() { return }
  layout.add_room(space.allocate_from(layout.next_address(), wanted - layout.empty_at_end()))
}

// Puts the job's last blocks after the filled ones. It leaves out a spare block if the rest
// wouldn't fit.
fn Bundle.append_blocks(edit self, edit files: Map<Text, File>, order: [PlaneNumber]) {
  earlier = @job.block_count() - order.size
  for done, plane in order {
    filled = earlier + done
    is_spare_due = spares_among(filled + 1, @spare_percent) > spares_among(filled, @spare_percent)
    address = @layout.fill_next(plane, is_spare_due and order.size - done < @layout.empty_at_end())
    files[@files[plane]].blocks.push(address)
  }
}

// Lays a bundle out afresh, where it can double or else fill the disk before it has to move again.
// The blocks for that are left free, since nobody asked for them to be set aside.
fn Bundle.lay_out_to_grow(edit self, edit space: Space) {
  total = @job.block_count()
  @lay_out_afresh(edit space, min(total, space.free_count + @layout.addresses.size - total))
  space.release(@layout.split_off(@layout.room_start))
}

// Counts the spare blocks that lie between a bundle's first blocks, if they came band by band.
fn spares_among(block_count: Size, spare_percent: SparePercent) -> Size {
  if block_count == 0 { 0 } else { (block_count - 1) * spare_percent / 100 }
}

// Writes the last bytes of each file, which already has their blocks and counts them in its size.
// All the old blocks go first, so that the head can then run through the new ones.
fn write_band(edit disk: Disk, files: Map<Text, File>, names: [Text], band: [[u8]]) {
  for plane, bytes in band {
    file = files[names[plane]]
    disk.fill_last_block(file.blocks, file.size - bytes.size, bytes)
  }

  for plane, bytes in band {
    file = files[names[plane]]
    disk.write_new_blocks(file.blocks, file.size - bytes.size, bytes)
  }
}
