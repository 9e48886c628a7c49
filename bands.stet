// The calls that take a job band by band, straight into its weave.

part of weave

// Makes empty files in a bundle of no bands, and sets aside `room` blocks for the bands to come.
pub fn Volume.start_bundle(
  edit self,
  name: Str,
  files: [Text],
  room: Size = 0,
  spare_percent: SparePercent = 5,
) fails Refusal {
  claim succeeds == (old self).can_start(name, files, room)
  claim if fails { identical(self, old self) }
  claim @keeps_other_bundles(old self, name) and @leaves_files_alone(old self, files)
  claim if succeeds {
    @has_planes(name, files.map(file => Plane { file, needs: [] }))
      and (every file in files { @contents(file) is some(bytes) and bytes.is_empty() })
      and @is_by_first_need(name)
      and @free_blocks() == (old self).free_blocks() - room
  }

  if @bundles.has(name) { fail :bundle_exists(name) }
  @check_new_files(files)
  @check_free_blocks(room, 0)

  var layout = Layout.spread([], [])
  layout.add_room(@space.allocate(room, room))
  add_empty_files(edit @files, files, name)
  job = Job.empty(@disk.block_size, files.size)
  @bundles[name] = Bundle { files, job, spare_percent, layout }
  proof stays_consistent(old self, @space, @files, @bundles, name)
  proof leaves_others(old self, self, name)
}

// Adds a band's bytes to the end of each plane of a bundle, and returns how many old blocks moved.
// None do, unless there are too few blocks further along the disk. The buffer sizes may grow, so
// ask for them again.
pub fn Volume.add_band(edit self, name: Str, band: [[u8]]) -> ignorable Size fails Refusal {
  spec needs_of_band = band.map(bytes => Size(bytes.size))
  claim succeeds == (old self).can_add(name, needs_of_band)
  claim if fails { identical(self, old self) }
  claim @keeps_other_bundles(old self, name)
  claim if succeeds {
    @has_added_needs(old self, name, needs_of_band)
      and @has_added_bytes(old self, name, band)
      and @leaves_files_alone(old self, @bundles[name].files)
  }

  claim if succeeds and (old self).is_by_first_need(name) {
    @is_by_first_need(name) and @is_within_headroom(name, 0)
  }

  claim if succeeds and (old self).can_add_further_along(name, needs_of_band) {
    result == 0 and @keeps_addresses(old self)
  }

  proof finds_bundle(self, name)
  if band.size != @bundle(name).files.size { fail :wrong_plane_count(name) }
  needs = band.map(bytes => Size(bytes.size))
  @check_free_blocks(
    @bundles[name].job.block_count_with(needs),
    @bundles[name].layout.addresses.size,
  )

  edit bundle = @bundles[name]
  moved = bundle.grow(edit @disk, edit @space, edit @files, needs)
  proof stays_consistent(old self, @space, @files, @bundles, name)
  proof finds_bundle(self, name)
  spec unwritten = self
  write_band(edit @disk, @files, @bundles[name].files, band)
  proof band_is_added(old self, unwritten, self, name, band)
  proof stays_by_first_need(old self, self, name)
  moved
}

// Frees a bundle's empty blocks after its last filled one, and returns how many there were. More
// bands can still be added.
pub fn Volume.finish_bundle(edit self, name: Str) -> ignorable Size fails Refusal {
  claim succeeds == (old @bundles).has(name)
  claim if fails { identical(self, old self) }
  claim identical(@files, old @files) and identical(@disk, old @disk)
  claim @keeps_other_bundles(old self, name)
  claim if succeeds {
    @keeps_planes(old self, name, none)
      and @bundles[name].layout.empty_at_end() == 0
      and @free_blocks() == (old self).free_blocks() + result
  }

  proof finds_bundle(self, name)
  edit bundle = @bundles.get(name) else fail :no_such_bundle(name)
  freed = free_slots(edit bundle.layout, edit @space, bundle.layout.filled_end)
  proof stays_consistent(old self, @space, @files, @bundles, name)
  freed.size
}

fn Volume.check_new_files(self, files: [Text]) fails Refusal {
  claim succeeds == @are_new_files(files)

  if files.is_empty() { fail :no_planes }
  var seen = Set<Text>()
  for done, file in files {
    invariant are_different(files[..done]) and every name in files[..done] { not @files.has(name) }
    invariant every name: Text { seen.has(name) == files[..done].has(name) }

    if @files.has(file) { fail :file_exists(file) }
    if not seen.add(file) { fail :listed_twice(file) }
  }
}

fn add_empty_files(edit files: Map<Text, File>, names: [Text], bundle: Str) {
  claim every name: Text {
    files.get(name)
      == if names.has(name) {
        some(File { size: 0, blocks: [], bundle })
      } else {
        (old files).get(name)
      }
  }

  for name in names { files[name] = File { size: 0, blocks: [], bundle } }
}

// Adds a band to a bundle's job, gives its files the blocks for that, and returns how many moved.
fn Bundle.grow(
  edit self,
  edit disk: Disk,
  edit space: Space,
  edit files: Map<Text, File>,
  needs: [Size],
) -> Size {
  proved require @can_grow(disk, space, files, needs)
  claim @job.has_added(old @job, needs) and @files == old @files
  claim has_traded(old space, space, old @layout.addresses, @layout.addresses)
  claim has_every_block(@job, order_of(@layout.pattern))
  claim if is_in_order(old self) { is_in_order(self) }
  claim has_grown(self, old files, files, needs) and carries_blocks(self, old disk, disk, old files)
  claim disk.keeps_other_blocks(old disk, @layout.addresses)
  claim if (old self).fits_further_along(old space, needs) {
    result == 0
      and every name in @files { (old files)[name].blocks.is_prefix_of(files[name].blocks) }
  }

  @job.add_band(needs)
  grow_files(edit files, @files, needs)
  order = last_band_order(@job)
  proof one_more_band(old @job, @job, needs, order_of(@layout.pattern), order)
  @reach_further(edit space, order.size)
  if order.size <= @layout.empty_at_end() {
    @append_blocks(edit files, order)
    return 0
  }

  @lay_out_to_grow(edit space)
  @move_files(edit disk, edit files)
}

fn grow_files(edit files: Map<Text, File>, names: [Text], needs: [Size]) {
  proved require names.size == needs.size, are_different(names)
  proved require every plane, name in names {
    files.has(name) and files[name].size + needs[plane] <= Size.largest()
  }

  claim are_grown_so_far(old files, files, names, needs, names.size)

  for plane, name in names {
    invariant are_grown_so_far(old files, files, names, needs, plane)

    files[name].size += needs[plane]
  }
}

// Puts the job's last blocks after the filled ones. It leaves out a spare block if the rest
// wouldn't fit.
fn Bundle.append_blocks(edit self, edit files: Map<Text, File>, order: [PlaneNumber]) {
  proved require order.size <= @job.total_blocks() <= 2 * Size.max_items(),
    order.size <= @layout.empty_at_end()
  proved require are_different(@files), every plane in order { plane < @files.size }
  proved require every plane, name in @files { files.get(name)?.blocks == @layout.blocks_of(plane) }
  claim @layout.addresses == old @layout.addresses
  claim order_of(@layout.pattern) == order_of(old @layout.pattern) + order
  claim are_appended_to(self, old files, files)

  earlier = @job.block_count() - order.size
  for done, plane in order {
    invariant @layout.addresses == old @layout.addresses
      and order.size - done <= @layout.empty_at_end()
    invariant order_of(@layout.pattern) == order_of(old @layout.pattern) + order[..done]
    invariant are_appended_to(self, old files, files)

    filled = earlier + done
    is_spare_due = spares_among(filled + 1, @spare_percent) > spares_among(filled, @spare_percent)
    address = @layout.fill_next(plane, is_spare_due and order.size - done < @layout.empty_at_end())
    files[@files[plane]].blocks.push(address)
  }
}

// Writes the last bytes of each file, which already has their blocks and counts them in its size.
// All the old blocks go first, so that the head can then run through the new ones.
fn write_band(edit disk: Disk, files: Map<Text, File>, names: [Text], band: [[u8]]) {
  proved require can_write_band(disk, files, names, band)
  claim is_written_so_far(old disk, disk, files, names, band, band.size, band.size)

  for plane, bytes in band {
    invariant is_written_so_far(old disk, disk, files, names, band, plane, 0)

    file = files[names[plane]]
    spec before = disk
    disk.fill_last_block(file.blocks, file.size - bytes.size, bytes)
    proof keeps_other_planes(before, disk, files, names, band, plane)
  }

  for plane, bytes in band {
    invariant is_written_so_far(old disk, disk, files, names, band, band.size, plane)

    file = files[names[plane]]
    spec before = disk
    disk.write_new_blocks(file.blocks, file.size - bytes.size, bytes)
    proof keeps_other_planes(before, disk, files, names, band, plane)
  }
}
