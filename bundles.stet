// The calls that weave files into bundles.

part of weave

// A file, and how many of its bytes the press needs for each band, from the top of the page.
pub data Plane { file: Text, needs: List<Size> }

// How many empty blocks a weave sets aside for every 100 full ones, so that a plane can grow
// without pushing the others far.
pub type SparePercent = Int where 0 <= it <= 100

// A bundle owns all the slots of its layout, including the spare ones and the room.
type Bundle { files: List<Text>, job: Job, spare_percent: SparePercent, layout: Layout }

// Makes these files a bundle, and interleaves their blocks by the band that first needs them. Each
// plane's needs have to add up to its file's size, and all have to list the same number of bands.
// It's never refused for lack of space: on a crowded disk, it sets aside fewer spare blocks.
pub fn Volume.weave(edit self, name: Str, planes: [Plane], spare_percent: SparePercent = 5)
    fails Refusal {
  claim succeeds == (not (old @bundles).has(name) and (old self).can_weave(planes))
  claim if fails { identical(self, old self) }
  claim @keeps_files(old self) and @keeps_other_bundles(old self, name)
  claim if succeeds {
    @has_planes(name, planes) and @is_by_first_need(name) and @is_within_headroom(name, 0)
  }

  if @bundles.has(name) { fail :bundle_exists(name) }
  job = @checked_job(planes)

  files = planes.map(plane => plane.file)
  proof finds_files(self, files)
  release_files(edit @space, @files, files, job)
  bundle = Bundle {
    files,
    job,
    spare_percent,
    layout: fresh_layout(edit @space, job, spare_percent),
  }

  set_bundle(edit @files, bundle.files, name)
  bundle.move_files(edit @disk, edit @files)
  @bundles[name] = bundle
  proof stays_consistent(old self, @space, @files, @bundles, name)
  proof move_keeps_files(old self, self, name, none)
  proof finds_first_need(self, name)
}

// Ends a bundle, and frees its spare blocks and its room. Its files stay where they are.
pub fn Volume.unbundle(edit self, name: Str) fails Refusal {
  claim succeeds == (old @bundles).has(name)
  claim if fails { identical(self, old self) }
  claim @keeps_files(old self) and @keeps_other_bundles(old self, name) and not @bundles.has(name)

  proof finds_bundle(self, name)
  bundle = @bundles.swap_remove(name) else fail :no_such_bundle(name)
  set_bundle(edit @files, bundle.files, none)
  proof lists_blocks(bundle.layout, none)
  @space.release(bundle.layout.spare_addresses())
  proof stays_consistent_unbundled(old self, @space, @files, @bundles, name)
}

// Returns the names of all the bundles, sorted.
pub fn Volume.bundle_names(self) -> List<Text> { @bundles.keys().sorted() }

// Returns the names of a bundle's files, in the order of its planes.
pub fn Volume.files_of(self, name: Str) -> List<Text> fails Refusal {
  claim if @bundles.get(name) is some(bundle) {
    succeeds
      and result == bundle.files
      and every file in result { @files.get(file)?.bundle == name }
  } else {
    fails
  }

  @bundle(name).files
}

// Returns the fewest bytes that each plane's buffer can have, for the press to print the bundle in
// one forward pass over its blocks as they lie now.
pub fn Volume.buffer_sizes(self, name: Str) -> List<Size> fails Refusal {
  claim if @bundles.has(name) { succeeds and @has_buffer_sizes(name, result) } else { fails }

  bundle = @bundle(name)
  smallest_buffers(bundle.job, bundle.layout.order())
}

// Reads a bundle in one forward pass, through buffers of exactly `buffer_sizes`, and calls `print`
// with each band in turn, from `first_band` on. It stops at the first call that fails. It reads
// only the blocks that hold a byte of those bands, and may begin just past the last one.
pub fn Volume.stream<E>(edit self, name: Str, print: fn(Band) fails E, first_band: Size = 0)
    fails Refusal | E {
  // It prints each band once and in order, from buffers of the sizes that are reported.
  claim before press.deliver(band, _) {
    band.number == first_band + press.deliver.calls.size
      and (old self).has_band(name, band)
      and if (old self).buffer_sizes(name) returns sizes { press.has_buffers(band, sizes) }
  }

  claim if succeeds {
    first_band + press.deliver.calls.size == @bundles[name].job.band_count
  }

  claim if @bundles.get(name) is some(found) and first_band <= found.job.band_count {
    succeeds or press.deliver failed _
  } else {
    fails and identical(self, old self)
  }

  // It reads only the blocks that hold a byte of those bands, and none of them twice.
  claim before Disk.read_block(address: address) {
    (old self).is_wanted(name, first_band, address)
      and every Disk.read_block(address: earlier) returned _ { earlier < address }
  }

  // The head only goes back to reach the start, which it doesn't have to if it's parked.
  claim @meter().backward_seeks
    <= (old self).meter().backward_seeks + Int(old @disk.head is not none)

  // The head never seeks to a block that it doesn't read, except to start at the bundle's first.
  claim before Disk.pass_block(self: drive, address: address) {
    drive.head == address or address == (old @bundles).get(name)?.layout.addresses.first()
  }

  // It writes nothing, changes no file and moves no block.
  claim @meter().blocks_written == (old self).meter().blocks_written
  claim @keeps_files(old self) and identical(@bundles, old @bundles)
  claim identical(@files, old @files) and identical(@space, old @space)

  proof finds_bundle(self, name)
  bundle = @bundles.get(name) else fail :no_such_bundle(name)
  if first_band > bundle.job.band_count { fail :no_such_band(name) }
  sizes = @buffer_sizes(name)
  proof finds_bands(self, name)
  proof finds_wanted(self, name, first_band)
  press.sweep(edit @disk, bundle.job, bundle.layout, sizes, first_band, print)
}

fn Volume.bundle(self, name: Str) -> read Bundle fails Refusal {
  from self

  @bundles.get(name) else fail :no_such_bundle(name)
}

fn Volume.checked_job(self, planes: [Plane]) -> Job fails Refusal {
  claim succeeds == @can_weave(planes)
  claim if succeeds {
    result.block_size == @disk.block_size
      and result.planes.size == planes.size
      and every number, plane in planes {
        result.planes[number].has_needs(plane.needs)
          and result.planes[number].file_size() == @files[plane.file].size
      }
  }

  first = planes.first() else fail :no_planes
  band_count = first.needs.size
  var demands = List<Demand>(), seen = Set<Text>()
  for done, plane in planes {
    invariant demands.size == done and every number, demand in demands {
      @can_be_a_plane(planes[number], band_count)
        and demand.has_needs(planes[number].needs)
        and demand.file_size() == @files[planes[number].file].size
    }

    invariant every name: Text {
      seen.has(name) == any earlier in 0..done { planes[earlier].file == name }
    }

    invariant are_different(planes.map(each => each.file)[..done])

    file = @file(plane.file)
    if file.bundle is not none { fail :in_a_bundle(plane.file) }
    if not seen.add(plane.file) { fail :listed_twice(plane.file) }
    demands.push(checked_demand(plane, file.size, band_count))
  }

  Job { block_size: @disk.block_size, band_count, planes: demands }
}

fn checked_demand(plane: Plane, file_size: Size, band_count: Size) -> Demand fails Refusal {
  claim succeeds == (plane.needs.size == band_count and plane.needs.sum() == file_size)
  claim if succeeds {
    result.has_needs(plane.needs) and result.file_size() == file_size
  }

  if plane.needs.size != band_count { fail :wrong_band_count(plane.file) }
  Demand.of(plane.needs, file_size) else fail :needs_differ_from_size(plane.file)
}

// Counts the blocks of a job's files as free, so that its layout can reuse them.
fn release_files(edit space: Space, files: Map<Text, File>, names: [Text], job: Job) {
  proved require are_apart(files, names), names.size == job.planes.size
  proved require every plane, name in names {
    files[name].blocks.size == job.block_count_of(plane) and are_used(files[name].blocks, space)
  }

  claim space.block_count == old space.block_count and space.free_count >= job.total_blocks()
  claim every address in 0..space.block_count {
    space.is_used(address)
      == ((old space).is_used(address) and not is_in_files(address, files, names))
  }

  for done, name in names {
    invariant every address in 0..space.block_count {
      space.is_used(address)
        == ((old space).is_used(address) and not is_in_files(address, files, names[..done]))
    }

    prove every address in files[name].blocks { not is_in_files(address, files, names[..done]) }
    proof adds_file(files, names, done)
    space.release(files[name].blocks)
  }
}

fn set_bundle(edit files: Map<Text, File>, names: [Text], bundle: Text?) {
  proved require every name in names { files.has(name) }
  claim every name in names { files.get(name) == File { ..(old files)[name], bundle } }
  claim keeps_other_entries(old files, files, names)

  for done, name in names {
    invariant every earlier in names[..done] {
      files.get(earlier) == File { ..(old files)[earlier], bundle }
    }

    invariant keeps_other_entries(old files, files, names[..done])

    files[name].bundle = bundle
  }
}
