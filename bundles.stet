// The calls that weave files into bundles.

part of weave

// A file, and how many of its bytes the press needs for each band, from the top of the page.
pub data Plane { file: Text, needs: List<Size> }

// How many empty blocks a weave sets aside for every 100 full ones, so that a plane can grow
// without pushing the others far.
pub type SparePercent = Int where 0 <= it <= 100

// A bundle owns all the slots of its layout, including the spare ones.
type Bundle { files: List<Text>, job: Job, spare_percent: SparePercent, layout: Layout }

// Makes these files a bundle, and interleaves their blocks by the band that first needs them. Each
// plane's needs have to add up to its file's size, and all have to list the same number of bands.
// It's never refused for lack of space: on a crowded disk, it sets aside fewer spare blocks.
pub fn Volume.weave(edit self, name: Str, planes: [Plane], spare_percent: SparePercent = 5)
    fails Refusal {
  if @bundles.has(name) { fail :bundle_exists(name) }
  job = @checked_job(planes)

  files = planes.map(plane => plane.file)
  for file in files {
    @space.release(@files[file].blocks)
    @files[file].bundle = name
  }

  layout = fresh_layout(edit @space, job, spare_percent)
  @bundles[name] = Bundle { files, job, spare_percent, layout }
  @bundles[name].move_files(edit @disk, edit @files)
}

// Ends a bundle, and frees its spare blocks. Its files stay where they are.
pub fn Volume.unbundle(edit self, name: Str) fails Refusal {
  bundle = @bundles.swap_remove(name) else fail :no_such_bundle(name)
  for file in bundle.files { @files[file].bundle = none }
  @space.release(bundle.layout.spare_addresses())
}

// Returns the names of all the bundles, sorted.
pub fn Volume.bundle_names(self) -> List<Text> { @bundles.keys().sorted() }

// Returns the names of a bundle's files, in the order of its planes.
pub fn Volume.files_of(self, name: Str) -> List<Text> fails Refusal { @bundle(name).files }

// Returns the fewest bytes that each plane's buffer can have, for the press to print the bundle in
// one forward pass over its blocks as they lie now.
pub fn Volume.buffer_sizes(self, name: Str) -> List<Size> fails Refusal {
  bundle = @bundle(name)
  smallest_buffers(bundle.job, bundle.layout.order())
}

// Reads a bundle in one forward pass, through buffers of exactly `buffer_sizes`, and calls `print`
// with each band in turn. It stops at the first call that fails.
pub fn Volume.stream<E>(edit self, name: Str, print: fn(Band) fails E) fails Refusal | E {
  sizes = @buffer_sizes(name)
  bundle = @bundles[name]
  press.sweep(edit @disk, bundle.job, bundle.layout, sizes, print)
}

fn Volume.bundle(self, name: Str) -> read Bundle fails Refusal {
  from self

  @bundles.get(name) else fail :no_such_bundle(name)
}

fn Volume.checked_job(self, planes: [Plane]) -> Job fails Refusal {
  first = planes.first() else fail :no_planes
  band_count = first.needs.size
  var demands = List<Demand>(), seen = Set<Text>()
  for plane in planes {
    file = @file(plane.file)
    if file.bundle is not none { fail :in_a_bundle(plane.file) }
    if not seen.add(plane.file) { fail :listed_twice(plane.file) }
    demands.push(checked_demand(plane, file.size, band_count))
  }

  Job { block_size: @disk.block_size, band_count, planes: demands }
}

fn checked_demand(plane: Plane, file_size: Size, band_count: Size) -> Demand fails Refusal {
  if plane.needs.size != band_count { fail :wrong_band_count(plane.file) }
  Demand.of(plane.needs, file_size) else fail :needs_differ_from_size(plane.file)
}

fn fresh_layout(edit space: Space, job: Job, spare_percent: SparePercent) -> Layout {
  order = fresh_order(job)
  Layout.spread(order, space.allocate(order.size, with_spares(order.size, spare_percent)))
}

fn with_spares(block_count: Size, spare_percent: SparePercent) -> Size {
  block_count + (block_count * spare_percent).ceil_div(100)
}
