// The terms that a volume's claims are written in.

part of weave

// The bytes that the disk has for a file, or none if there's no such file.
pub spec fn Volume.contents(self, name: Text) -> [u8]? {
  if @files.get(name) is some(file) { @disk.bytes_in(file.blocks, file.size) } else { none }
}

// The addresses of a file's blocks. A file that doesn't exist has none.
spec fn blocks_of_file(files: Map<Text, File>, name: Text) -> [Address] {
  files.get(name)?.blocks else []
}

// Whether there are the same files as in `before`, with the same bytes.
pub spec fn Volume.keeps_files(self, before: Volume) -> Bool {
  every name: Text { @contents(name) == before.contents(name) }
}

pub spec fn Volume.keeps_other_files(self, before: Volume, changed: Text) -> Bool {
  every name: Text { name == changed or @contents(name) == before.contents(name) }
}

// Whether every file but these has the same bytes as in `before`, in the same blocks.
pub spec fn Volume.leaves_files_alone(self, before: Volume, changed: [Text]) -> Bool {
  every name: Text {
    changed.has(name)
      or (@files.get(name) == before.files.get(name) and @contents(name) == before.contents(name))
  }
}

// Whether the files and the bundles agree with each other.
spec fn is_well_formed(
  block_size: BlockSize,
  files: Map<Text, File>,
  bundles: Map<Text, Bundle>,
) -> Bool {
  opaque

  every name: Text {
    (if files.get(name) is some(file) { file.is_well_formed(name, block_size, bundles) })
      and if bundles.get(name) is some(bundle) { bundle.is_well_formed(name, block_size, files) }
  }
}

// A file has just enough blocks, and any bundle that it's in lists it.
spec fn File.is_well_formed(
  self,
  name: Text,
  block_size: BlockSize,
  bundles: Map<Text, Bundle>,
) -> Bool {
  @blocks.size == @size.ceil_div(block_size)
    and ascends(@blocks)
    and if @bundle is some(owner) {
      bundles.get(owner) is some(bundle) and bundle.files.has(name)
    }
}

// A bundle's layout has every block of its job. Each plane is a different file, whose blocks are
// where the layout has them.
spec fn Bundle.is_well_formed(
  self,
  name: Text,
  block_size: BlockSize,
  files: Map<Text, File>,
) -> Bool {
  @job.block_size == block_size
    and has_every_block(@job, order_of(@layout.pattern))
    and @files.size == @job.planes.size
    and @files.size > 0
    and are_different(@files)
    and every plane, file_name in @files {
      files.get(file_name) is some(file)
        and file.bundle == name
        and file.size == @job.planes[plane].file_size()
        and file.blocks == @layout.blocks_of(plane)
    }
}

// Whether no name is listed twice.
spec fn are_different(names: [Text]) -> Bool {
  every later in 0..names.size {
    every earlier in 0..later { names[earlier] != names[later] }
  }
}

spec fn are_accounted_for(
  space: Space,
  files: Map<Text, File>,
  bundles: Map<Text, Bundle>,
) -> Bool {
  opaque

  every address: Address { is_accounted_for(address, space, files, bundles) }
}

// A block is in use just if a file or a bundle has it. It's never in two files or two bundles, and
// a bundle only shares it with one of its own files.
spec fn is_accounted_for(
  address: Address,
  space: Space,
  files: Map<Text, File>,
  bundles: Map<Text, Bundle>,
) -> Bool {
  opaque

  (space.is_used(address) == any name: Text {
    file_has(files, name, address) or bundle_has(bundles, name, address)
  })
    and every name: Text {
      every other: Text {
        (if file_has(files, name, address) and file_has(files, other, address) { name == other })
          and (if bundle_has(bundles, name, address) and bundle_has(bundles, other, address) {
            name == other
          })
          and if file_has(files, name, address) and bundle_has(bundles, other, address) {
            files.get(name)?.bundle == other
          }
      }
    }
}

spec fn file_has(files: Map<Text, File>, name: Text, address: Address) -> Bool {
  opaque

  files.get(name) is some(file) and file.blocks.has(address)
}

spec fn bundle_has(bundles: Map<Text, Bundle>, name: Text, address: Address) -> Bool {
  opaque

  bundles.get(name) is some(bundle) and bundle.layout.addresses.has(address)
}

// A file in a bundle has to keep its size. Any other has to fit in its own blocks and the free
// ones.
spec fn Volume.can_write(self, name: Text, size: Size) -> Bool {
  if @files.get(name) is some(file) and file.bundle is not none { return size == file.size }
  size <= (@free_blocks() + (@files.get(name)?.blocks.size else 0)) * @block_size()
}

// Whether these planes can be made a bundle.
spec fn Volume.can_weave(self, planes: [Plane]) -> Bool {
  planes.size > 0
    and (every plane in planes { @can_be_a_plane(plane, planes[0].needs.size) })
    and are_different(planes.map(plane => plane.file))
}

spec fn Volume.can_be_a_plane(self, plane: Plane, band_count: Int) -> Bool {
  @files.get(plane.file) is some(file)
    and file.bundle is none
    and plane.needs.size == band_count
    and plane.needs.sum() == file.size
}

spec fn Volume.can_start(self, name: Text, files: [Text], room: Size) -> Bool {
  not @bundles.has(name) and @are_new_files(files) and room <= @free_blocks()
}

spec fn Volume.are_new_files(self, files: [Text]) -> Bool {
  files.size > 0 and are_different(files) and every file in files { not @files.has(file) }
}

// A band has to fit in its bundle's empty blocks and the free ones.
spec fn Volume.can_add(self, name: Text, needs: [Size]) -> Bool {
  @bundles.get(name) is some(bundle)
    and needs.size == bundle.files.size
    and bundle.job.total_blocks_with(needs) <= bundle.layout.addresses.size + @free_blocks()
}

spec fn Volume.can_add_further_along(self, name: Text, needs: [Size]) -> Bool {
  @bundles.get(name) is some(bundle) and bundle.fits_further_along(@space, needs)
}

spec fn Bundle.fits_further_along(self, space: Space, needs: [Size]) -> Bool {
  @job.total_blocks_with(needs) - @job.total_blocks() <= blocks_further_along(@layout, space)
}

// Counts the blocks after a layout's last filled one that are free, or its own.
spec fn blocks_further_along(layout: Layout, space: Space) -> Int {
  opaque

  start = (layout.addresses.get(layout.filled_end - 1) else -1) + 1
  range_list(start, space.block_count)
    .count(at => space.is_free(at) or any own in layout.addresses { own == at })
}

// A new plane has to fit in its old blocks, its bundle's spare ones and the free ones.
spec fn Volume.can_replace(self, plane: Plane, size: Size) -> Bool {
  @files.get(plane.file) is some(file)
    and file.bundle is some(name)
    and @bundles.get(name) is some(bundle)
    and plane.needs.size == bundle.job.band_count
    and plane.needs.sum() == size
    and size.ceil_div(@block_size())
      <= file.blocks.size
        + bundle.layout.addresses.size
        - bundle.job.total_blocks()
        + @free_blocks()
}

// Whether a layout has all of a job's blocks by first need, and so needs the smallest buffers.
spec fn is_fresh(layout: Layout, job: Job) -> Bool {
  has_every_block(job, order_of(layout.pattern))
    and layout.is_by_first_need(job)
    and is_within_headroom(job, order_of(layout.pattern), 0)
}

// Whether a bundle is of these files, with these needs.
pub spec fn Volume.has_planes(self, name: Text, planes: [Plane]) -> Bool {
  @bundles.get(name) is some(bundle)
    and bundle.files.size == planes.size
    and bundle.job.planes.size == planes.size
    and every number, plane in planes {
      bundle.files[number] == plane.file and bundle.job.planes[number].has_needs(plane.needs)
    }
}

// Whether one of a bundle's planes is this file, with these needs.
spec fn Volume.has_plane(self, name: Text, plane: Plane) -> Bool {
  @bundles.get(name) is some(bundle) and any number, file in bundle.files {
    file == plane.file
      and bundle.job.planes.get(number) is some(demand)
      and demand.has_needs(plane.needs)
  }
}

// Whether a bundle has the same files as in `before`, with the same needs, apart from `changed`.
spec fn Volume.keeps_planes(self, before: Volume, name: Text, changed: Plane?) -> Bool {
  @bundles.get(name) is some(now)
    and before.bundles.get(name) is some(was)
    and now.files == was.files
    and every number, file in now.files {
      if changed is some(plane) and plane.file == file {
        now.job.planes.get(number) is some(demand) and demand.has_needs(plane.needs)
      } else {
        now.job.planes.get(number) == was.job.planes.get(number)
      }
    }
}

// Whether a bundle has the same files as in `before`, and one more band with these needs.
spec fn Volume.has_added_needs(self, before: Volume, name: Text, needs: [Size]) -> Bool {
  @bundles.get(name) is some(now)
    and before.bundles.get(name) is some(was)
    and now.files == was.files
    and now.job.has_added(was.job, needs)
}

// Whether each of a bundle's files has its bytes of `before`, and then its part of the band.
pub spec fn Volume.has_added_bytes(self, before: Volume, name: Text, band: [[u8]]) -> Bool {
  @bundles.get(name) is some(bundle)
    and bundle.files.size == band.size
    and every plane, file in bundle.files {
      before.contents(file) is some(bytes) and @contents(file) == bytes + band[plane]
    }
}

// Whether every block that a file had in `before` is still where it was.
spec fn Volume.keeps_addresses(self, before: Volume) -> Bool {
  every name: Text {
    blocks_of_file(before.files, name).is_prefix_of(blocks_of_file(@files, name))
  }
}

spec fn Volume.keeps_other_bundles(self, before: Volume, changed: Text) -> Bool {
  every name: Text {
    name == changed or @bundles.get(name) == before.bundles.get(name)
  }
}

// Whether no block of a bundle's files lies after one that only a later band needs.
pub spec fn Volume.is_by_first_need(self, name: Text) -> Bool {
  @bundles.get(name) is some(bundle) and every band in 0..bundle.job.band_count {
    every plane, demand in bundle.job.planes {
      every other, other_demand in bundle.job.planes {
        every index, address in @blocks_of_plane(bundle, plane) {
          every other_index, other_address in @blocks_of_plane(bundle, other) {
            if index * @block_size() < demand.offsets[band + 1]
                and other_index * @block_size() >= other_demand.offsets[band + 1] {
              address < other_address
            }
          }
        }
      }
    }
  }
}

spec fn Volume.blocks_of_plane(self, bundle: Bundle, plane: Int) -> [Address] {
  if bundle.files.get(plane) is some(name) { blocks_of_file(@files, name) } else { [] }
}

// Whether buffers of these sizes are enough to print a bundle, and none could be a byte smaller.
pub spec fn Volume.has_buffer_sizes(self, name: Text, sizes: [Size]) -> Bool {
  @bundles.get(name) is some(bundle)
    and are_just_enough(bundle.job, order_of(bundle.layout.pattern), sizes)
}

// Whether none of a bundle's buffers is over `headroom` blocks larger than any order needs.
pub spec fn Volume.is_within_headroom(self, name: Text, headroom: Size) -> Bool {
  @bundles.get(name) is some(bundle)
    and is_within_headroom(bundle.job, order_of(bundle.layout.pattern), headroom)
}

// Whether a band has just its own bytes of each of a bundle's files.
spec fn Volume.has_band(self, name: Text, band: Band) -> Bool {
  @bundles.get(name) is some(bundle)
    and band.number < bundle.job.band_count
    and band.plane_count() == bundle.files.size == bundle.job.planes.size
    and every plane, demand in bundle.job.planes {
      @contents(bundle.files[plane]) is some(bytes)
        and bytes.size == demand.file_size()
        and band.plane(plane) == bytes[demand.offsets[band.number]..demand.offsets[band.number + 1]]
    }
}

// Whether the block at this address holds a byte of one of a bundle's bands from `first_band` on.
spec fn Volume.is_wanted(self, name: Text, first_band: Size, address: Address) -> Bool {
  @bundles.get(name) is some(bundle)
    and first_band <= bundle.job.band_count
    and any plane, demand in bundle.job.planes {
      any at in demand.offsets[first_band]..demand.file_size() {
        @blocks_of_plane(bundle, plane).get(at / @block_size()) == address
      }
    }
}
