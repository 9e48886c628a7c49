// Terms and lemmas for the proofs in bands.stet.

part of weave

spec fn is_in_order(bundle: Bundle) -> Bool {
  opaque

  order.is_by_first_need(bundle.job, order_of(bundle.layout.pattern))
}

// Whether a bundle agrees with its files, and the disk has enough blocks for one more band.
spec fn Bundle.can_grow(
  self,
  disk: Disk,
  space: Space,
  files: Map<Text, File>,
  needs: [Size],
) -> Bool {
  needs.size == @files.size == @job.planes.size
    and needs.size > 0
    and space.block_count == disk.block_count
    and has_every_block(@job, order_of(@layout.pattern))
    and are_used(@layout.addresses, space)
    and @job.total_blocks_with(needs) <= space.free_count + @layout.addresses.size
    and @job.total_blocks_with(needs) <= 2 * Size.max_items()
    and are_apart(files, @files)
    and every plane, name in @files {
      files[name].blocks == @layout.blocks_of(plane)
        and files[name].blocks.size == @job.block_count_of(plane)
        and are_used(files[name].blocks, space)
        and files[name].size == @job.planes[plane].file_size()
        and files[name].size + needs[plane] <= Size.largest()
    }
}

// Whether the files before `end` have grown by their needs, and nothing else has changed.
spec fn are_grown_so_far(
  before: Map<Text, File>,
  after: Map<Text, File>,
  names: [Text],
  needs: [Size],
  end: Int,
) -> Bool {
  names.size == needs.size
    and keeps_other_entries(before, after, names)
    and every plane, name in names {
      before.get(name) is some(was)
        and after.get(name) is some(now)
        and now.size == was.size + (if plane < end { needs[plane] } else { 0 })
        and now.blocks == was.blocks
        and now.bundle == was.bundle
    }
}

// Whether a bundle's files have only gained blocks at their ends, which are those of its layout.
spec fn are_appended_to(bundle: Bundle, before: Map<Text, File>, after: Map<Text, File>) -> Bool {
  keeps_other_entries(before, after, bundle.files) and every plane, name in bundle.files {
    before.get(name) is some(was)
      and after.get(name) is some(now)
      and now.size == was.size
      and now.bundle == was.bundle
      and now.blocks == bundle.layout.blocks_of(plane)
      and was.blocks.is_prefix_of(now.blocks)
  }
}

// Whether they have grown by their needs, and have the blocks of its layout.
spec fn has_grown(
  bundle: Bundle,
  before: Map<Text, File>,
  after: Map<Text, File>,
  needs: [Size],
) -> Bool {
  bundle.files.size == needs.size
    and keeps_other_entries(before, after, bundle.files)
    and every plane, name in bundle.files {
      before.get(name) is some(was)
        and after.get(name) is some(now)
        and now.size == was.size + needs[plane]
        and now.bundle == was.bundle
        and now.blocks == bundle.layout.blocks_of(plane)
    }
}

// Whether the blocks that a bundle's files had are now where its layout has them.
spec fn carries_blocks(bundle: Bundle, before: Disk, after: Disk, files: Map<Text, File>) -> Bool {
  every plane, name in bundle.files {
    every index, source in blocks_of_file(files, name) {
      bundle.layout.blocks_of(plane).get(index) is some(target)
        and after.block(target) == before.block(source)
    }
  }
}

// Once nothing further along is free, a layout's empty slots are all the blocks that it could get.
proof fn has_all_further_along(before: Layout, after: Layout, space_before: Space, space: Space) {
  require is_resized(before, after, space_before, space), are_used(before.addresses, space_before)

  spec start = (before.addresses.get(before.filled_end - 1) else -1) + 1
  claim if every address in start..space.block_count { not space.is_free(address) } {
    blocks_further_along(before, space_before) <= after.empty_at_end()
  }

  if every address in start..space.block_count { not space.is_free(address) } {
    spec empty = after.addresses[after.filled_end..]
    prove every at in start..space.block_count {
      if space_before.is_free(at) or any own in before.addresses { own == at } {
        any own in empty { own == at }
      }
    }

    counts_within(before, space_before, empty, start, space.block_count)
  }
}

proof fn counts_within(layout: Layout, space: Space, found: [Address], start: Int, end: Int) {
  require 0 <= start, ascends(found)
  require every at in start..end {
    if space.is_free(at) or any own in layout.addresses { own == at } {
      any own in found { own == at }
    }
  }

  claim range_list(start, end)
      .count(at => space.is_free(at) or any own in layout.addresses { own == at })
    <= found.size
  decreases found.size + max(end - start, 0)

  if start < end and found.last() is some(last) {
    if last >= end {
      counts_within(layout, space, found[..found.size - 1], start, end)
    } else if last == end - 1 {
      counts_within(layout, space, found[..found.size - 1], start, end - 1)
    } else {
      counts_within(layout, space, found, start, end - 1)
    }
  }
}

spec fn can_write_band(disk: Disk, files: Map<Text, File>, names: [Text], band: [[u8]]) -> Bool {
  band.size == names.size and are_apart(files, names) and every plane, name in names {
    band[plane].size <= files[name].size and disk.fits(files[name].blocks, files[name].size)
  }
}

// The planes before `filled` have had their last blocks filled, and those before `done` have all
// their bytes. No other block has changed.
spec fn is_written_so_far(
  before: Disk,
  disk: Disk,
  files: Map<Text, File>,
  names: [Text],
  band: [[u8]],
  filled: Int,
  done: Int,
) -> Bool {
  can_write_band(before, files, names, band)
    and (every plane, name in names {
      file = files[name]
      size = file.size - band[plane].size
      last_end = size.ceil_div(before.block_size) * before.block_size
      end = if plane < done { file.size } else if plane < filled { last_end } else { size }
      disk.has_added(before, file.blocks, size, band[plane], end)
    })
    and every address in 0..disk.block_count {
      is_in_files(address, files, names) or disk.block(address) == before.block(address)
    }
}

// Writing to one plane's blocks leaves the bytes of the others alone.
proof fn keeps_other_planes(
  before: Disk,
  after: Disk,
  files: Map<Text, File>,
  names: [Text],
  band: [[u8]],
  written: Int,
) {
  require can_write_band(before, files, names, band), 0 <= written < names.size
  require after.block_size == before.block_size, after.block_count == before.block_count
  require after.keeps_other_blocks(before, files[names[written]].blocks)
  claim every plane, name in names {
    plane == written or every at in 0..files[name].size {
      after.byte_at(files[name].blocks, at) == before.byte_at(files[name].blocks, at)
    }
  }

  claim every address in 0..after.block_count {
    is_in_files(address, files, names) or after.block(address) == before.block(address)
  }
}

// Changing only one bundle's files and blocks leaves the other files alone.
proof fn leaves_others(before: Volume, after: Volume, name: Text) {
  require is_moved(before, after, name)

  spec bundle = after.bundles[name]
  claim after.leaves_files_alone(before, bundle.files)

  prove every other: Text {
    if not bundle.files.has(other) { after.contents(other) == before.contents(other) }
  } by {
    finds_file(after, other)
    if after.files.get(other) is some(file) {
      prove every address in file.blocks { not bundle.layout.addresses.has(address) } by {
        prove is_accounted_for(address, after.space, after.files, after.bundles)
      }
    }

    keeps_contents(before, after, other)
  }
}

// Growing a bundle's files, and then writing a band at their ends, adds it and changes nothing
// else.
proof fn band_is_added(before: Volume, grown: Volume, after: Volume, name: Text, band: [[u8]]) {
  require is_moved(before, grown, name),
    identical(after.files, grown.files),
    identical(after.bundles, grown.bundles)
  require after.disk.block_size == grown.disk.block_size,
    after.disk.block_count == grown.disk.block_count

  spec bundle = after.bundles[name]

  require has_grown(bundle, before.files, after.files, band.map(bytes => Size(bytes.size)))
  require carries_blocks(bundle, before.disk, grown.disk, before.files)
  require is_written_so_far(
    grown.disk, after.disk, after.files, bundle.files, band, band.size, band.size,
  )

  claim after.has_added_bytes(before, name, band) and after.leaves_files_alone(before, bundle.files)

  finds_bundle(after, name)
  prove every address in 0..after.disk.block_count {
    if is_in_files(address, after.files, bundle.files) { bundle.layout.addresses.has(address) }
  } by {
    divides_slots(bundle, name, after.disk.block_size, after.files, address)
  }

  leaves_others(before, after, name)
  prove every plane, file in bundle.files {
    before.contents(file) is some(bytes) and after.contents(file) == bytes + band[plane]
  } by {
    finds_file(before, file)
    spec was = before.files[file]
    spec now = after.files[file]
    same_blocks_same_bytes(before.disk, was.blocks, grown.disk, now.blocks, was.size)
    prove after.disk.has_added(grown.disk, now.blocks, was.size, band[plane], now.size)
    disk.joins_bytes(grown.disk, after.disk, now.blocks, was.size, band[plane], now.size)
  }
}

// A bundle's files are by first need just if its order is.
proof fn stays_by_first_need(before: Volume, after: Volume, name: Text) {
  require before.bundles.has(name), after.bundles.has(name)

  spec was = before.bundles[name]
  spec now = after.bundles[name]

  require if is_in_order(was) { is_in_order(now) }

  claim if before.is_by_first_need(name) {
    after.is_by_first_need(name) and after.is_within_headroom(name, 0)
  }

  if before.is_by_first_need(name) {
    prove was.is_well_formed(name, before.disk.block_size, before.files)
    prove every plane in 0..was.job.planes.size {
      before.blocks_of_plane(was, plane) == was.layout.blocks_of(plane)
    }

    layout.has_first_need(was.layout, was.job)
    layout.keeps_first_need(now.layout, now.job)
    buffers.first_need_is_best(now.job, order_of(now.layout.pattern))
    finds_first_need(after, name)
  }
}
