// Terms and lemmas for the proofs of a volume's claims.

part of weave

// Whether the directory is as in `before`, apart from these files.
spec fn keeps_other_entries(
  before: Map<Text, File>,
  after: Map<Text, File>,
  names: [Text],
) -> Bool {
  every other: Text { names.has(other) or after.get(other) == before.get(other) }
}

spec fn is_in_files(address: Address, files: Map<Text, File>, names: [Text]) -> Bool {
  any name in names { file_has(files, name, address) }
}

proof fn adds_file(files: Map<Text, File>, names: [Text], done: Int) {
  require 0 <= done < names.size, files.has(names[done])
  claim every address: Address {
    is_in_files(address, files, names[..done + 1])
      == (is_in_files(address, files, names[..done]) or files[names[done]].blocks.has(address))
  }
}

spec fn are_used(addresses: [Address], space: Space) -> Bool {
  every address in addresses { space.is_used(address) }
}

// Whether a bundle's slots are in use, and would be enough for its job with the free blocks.
spec fn Bundle.can_be_laid_out(self, space: Space) -> Bool {
  @job.total_blocks() <= space.free_count + @layout.addresses.size
    and are_used(@layout.addresses, space)
}

// Whether the only change is that the blocks at `given` were freed, and then those at `taken` used.
spec fn has_traded(before: Space, after: Space, given: [Address], taken: [Address]) -> Bool {
  after.block_count == before.block_count
    and (every address in taken { before.is_free(address) or given.has(address) })
    and every address in 0..after.block_count {
      after.is_used(address)
        == (taken.has(address) or before.is_used(address) and not given.has(address))
    }
}

// Whether a layout has only taken free blocks as empty slots, or given some back.
spec fn is_resized(before: Layout, after: Layout, space_before: Space, space: Space) -> Bool {
  has_traded(space_before, space, before.addresses, after.addresses)
    and are_used(after.addresses, space)
    and space.free_count + after.addresses.size == space_before.free_count + before.addresses.size
    and after.keeps_filled_slots(before)
}

// Taking free blocks as room resizes a layout. An importer's brief search needs this as a lemma.
proof fn takes_room(
  before: Layout,
  after: Layout,
  space_before: Space,
  space: Space,
  room: [Address],
) {
  require are_used(before.addresses, space_before), space.has_taken(space_before, room)
  require after.addresses == before.addresses + room, after.keeps_filled_slots(before)
  claim is_resized(before, after, space_before, space)

  prove every address: Address {
    after.addresses.has(address) == (before.addresses.has(address) or room.has(address))
  }
}

spec fn slots_with_spares(block_count: Int, spare_percent: Int) -> Int {
  block_count + (block_count * spare_percent).ceil_div(100)
}

// Whether the blocks of a freed room are still free, unless the layout has grown over them.
spec fn can_take_back(room: [Address], layout: Layout, space: Space) -> Bool {
  ascends(room)
    and every address in room { space.is_free(address) or layout.addresses.has(address) }
}

proof fn fit_on_disk(addresses: [Address], space: Space) {
  require ascends(addresses), are_used(addresses, space)
  claim addresses.size <= space.block_count

  prove every index in 0..addresses.size { index <= addresses[index] }
}

// What a volume's claims say of one file.
proof fn finds_file(volume: Volume, name: Text) {
  claim if volume.files.get(name) is some(file) {
    file.is_well_formed(name, volume.disk.block_size, volume.bundles)
      and are_used(file.blocks, volume.space)
      and file.blocks.size <= volume.space.block_count
  }

  if volume.files.get(name) is some(file) {
    prove every address in file.blocks { volume.space.is_used(address) } by {
      prove is_accounted_for(address, volume.space, volume.files, volume.bundles)
    }

    fit_on_disk(file.blocks, volume.space)
  }
}

proof fn files_are_disjoint(volume: Volume, name: Text, other: Text) {
  require name != other, volume.files.has(name), volume.files.has(other)
  claim are_disjoint(volume.files[name].blocks, volume.files[other].blocks)
}

// What they say of several.
proof fn finds_files(volume: Volume, names: [Text]) {
  require are_different(names), every name in names { volume.files.has(name) }
  claim are_apart(volume.files, names)
  claim every name in names {
    volume.files[name].blocks.size == volume.files[name].size.ceil_div(volume.disk.block_size)
      and are_used(volume.files[name].blocks, volume.space)
  }

  prove every name in names {
    volume.files[name].blocks.size == volume.files[name].size.ceil_div(volume.disk.block_size)
      and ascends(volume.files[name].blocks)
      and are_used(volume.files[name].blocks, volume.space)
  } by {
    finds_file(volume, name)
  }
}

// What they say of one bundle.
proof fn finds_bundle(volume: Volume, name: Text) {
  claim if volume.bundles.get(name) is some(bundle) {
    bundle.is_well_formed(name, volume.disk.block_size, volume.files)
      and are_used(bundle.layout.addresses, volume.space)
      and bundle.job.total_blocks() <= bundle.layout.addresses.size <= volume.space.block_count
      and are_apart(volume.files, bundle.files)
      and every plane, each in bundle.files {
        volume.files[each].blocks.size == bundle.job.block_count_of(plane)
          and blocks_in(order_of(bundle.layout.pattern), plane) == bundle.job.block_count_of(plane)
          and are_used(volume.files[each].blocks, volume.space)
      }
  }

  if volume.bundles.get(name) is some(bundle) {
    fit_on_disk(bundle.layout.addresses, volume.space)
    counts_every_block(bundle.job, order_of(bundle.layout.pattern))
    finds_files(volume, bundle.files)
  }
}

// A bundle's slots are its files' blocks and its spare ones.
proof fn divides_slots(
  bundle: Bundle,
  name: Text,
  block_size: BlockSize,
  files: Map<Text, File>,
  address: Address,
) {
  require bundle.is_well_formed(name, block_size, files)

  spec is_spare = bundle.layout.blocks_of(none).has(address)
  claim bundle.layout.addresses.has(address)
    == (is_spare or is_in_files(address, files, bundle.files))
  claim not (is_spare and is_in_files(address, files, bundle.files))
  claim every each in bundle.files {
    every other in bundle.files {
      if file_has(files, each, address) and file_has(files, other, address) { each == other }
    }
  }

  lists_planes(bundle.layout, bundle.job)

  // A slot that isn't spare is in the file of its plane.
  if bundle.layout.addresses.find(address) is some(slot)
      and bundle.layout.pattern[slot] is some(plane) {
    prove file_has(files, bundle.files[plane], address)
  }
}

// Writing or removing a file that's in no bundle keeps a volume's claims.
proof fn stays_consistent_loose(before: Volume, space: Space, files: Map<Text, File>, name: Text) {
  require before.files.get(name)?.bundle is none
  require if files.get(name) is some(file) {
    file.bundle is none and file.is_well_formed(name, before.disk.block_size, before.bundles)
  }

  require every other: Text { other == name or files.get(other) == before.files.get(other) }
  require has_traded(
    before.space,
    space,
    blocks_of_file(before.files, name),
    blocks_of_file(files, name),
  )
  claim is_well_formed(before.disk.block_size, files, before.bundles)
  claim are_accounted_for(space, files, before.bundles)

  prove every address: Address { is_accounted_for(address, space, files, before.bundles) } by {
    prove is_accounted_for(address, before.space, before.files, before.bundles)
    prove every other: Text {
      other == name or file_has(files, other, address) == file_has(before.files, other, address)
    }

    prove file_has(before.files, name, address) == blocks_of_file(before.files, name).has(address)
    prove file_has(files, name, address) == blocks_of_file(files, name).has(address)
  }
}

// Whether a block belonged to a bundle, or to the files that are to be in it.
spec fn Volume.has_for(self, name: Text, names: [Text], address: Address) -> Bool {
  if @bundles.get(name) is some(bundle) {
    bundle.layout.addresses.has(address)
  } else {
    is_in_files(address, @files, names)
  }
}

// Whether one bundle has been laid out, and nothing has changed but that and its files.
spec fn is_laid_out(
  before: Volume,
  files: Map<Text, File>,
  bundles: Map<Text, Bundle>,
  name: Text,
) -> Bool {
  bundles.get(name) is some(bundle)
    and bundle.is_well_formed(name, before.disk.block_size, files)
    and (if before.bundles.get(name) is some(previous) {
      previous.files == bundle.files
    } else {
      every each in bundle.files { before.files.get(each)?.bundle is none }
    })
    and (every other: Text {
      other == name or bundles.get(other) == before.bundles.get(other)
    })
    and keeps_other_entries(before.files, files, bundle.files)
}

// Laying one bundle out, in its own blocks and free ones, keeps a volume's claims.
proof fn stays_consistent(
  before: Volume,
  space: Space,
  files: Map<Text, File>,
  bundles: Map<Text, Bundle>,
  name: Text,
) {
  require is_laid_out(before, files, bundles, name)

  spec bundle = bundles[name]

  require space.block_count == before.space.block_count
  require every address in bundle.layout.addresses {
    before.space.is_free(address) or before.has_for(name, bundle.files, address)
  }

  require every address in 0..space.block_count {
    space.is_used(address)
      == (bundle.layout.addresses.has(address)
        or before.space.is_used(address) and not before.has_for(name, bundle.files, address))
  }

  claim is_well_formed(before.disk.block_size, files, bundles)
  claim are_accounted_for(space, files, bundles)

  stays_well_formed(before, files, bundles, name)
  prove every address: Address { is_accounted_for(address, space, files, bundles) } by {
    prove is_accounted_for(address, before.space, before.files, before.bundles)
    stays_accounted_for(before, space, files, bundles, name, address)
  }
}

proof fn stays_well_formed(
  before: Volume,
  files: Map<Text, File>,
  bundles: Map<Text, Bundle>,
  name: Text,
) {
  require is_laid_out(before, files, bundles, name)
  claim is_well_formed(before.disk.block_size, files, bundles)

  spec bundle = bundles[name]
  lists_planes(bundle.layout, bundle.job)
  prove every other: Text {
    if files.get(other) is some(file) {
      file.is_well_formed(other, before.disk.block_size, bundles)
    }
  }
}

proof fn stays_accounted_for(
  before: Volume,
  space: Space,
  files: Map<Text, File>,
  bundles: Map<Text, Bundle>,
  name: Text,
  address: Address,
) {
  require is_laid_out(before, files, bundles, name)

  spec bundle = bundles[name]
  spec has = bundle.layout.addresses.has(address)
  spec had = before.has_for(name, bundle.files, address)

  require if has { had or not before.space.is_used(address) }
  require space.is_used(address) == (has or before.space.is_used(address) and not had)

  claim is_accounted_for(address, space, files, bundles)

  prove is_accounted_for(address, before.space, before.files, before.bundles)
  divides_slots(bundle, name, before.disk.block_size, files, address)
  if before.bundles.get(name) is some(previous) {
    divides_slots(previous, name, before.disk.block_size, before.files, address)
  }

  prove has == bundle_has(bundles, name, address)
  prove had
    == (bundle_has(before.bundles, name, address)
      or is_in_files(address, before.files, bundle.files))
  prove every other: Text {
    other == name
      or bundle_has(bundles, other, address) == bundle_has(before.bundles, other, address)
  }

  prove every other: Text {
    bundle.files.has(other)
      or file_has(files, other, address) == file_has(before.files, other, address)
  }

  prove every other: Text {
    if (had or has) and other != name { not bundle_has(bundles, other, address) }
  }

  prove every other: Text {
    if (had or has) and not bundle.files.has(other) { not file_has(files, other, address) }
  }

  prove every other: Text {
    if bundle.files.has(other) and file_has(files, other, address) {
      has and files.get(other)?.bundle == name
    }
  }
}

// So does ending a bundle.
proof fn stays_consistent_unbundled(
  before: Volume,
  space: Space,
  files: Map<Text, File>,
  bundles: Map<Text, Bundle>,
  name: Text,
) {
  require before.bundles.has(name), not bundles.has(name)

  spec bundle = before.bundles[name]

  require every other: Text {
    other == name or bundles.get(other) == before.bundles.get(other)
  }

  require every each in bundle.files {
    before.files.get(each) is some(file) and files.get(each) == File { ..file, bundle: none }
  }

  require keeps_other_entries(before.files, files, bundle.files)

  require before.space.has_taken(space, bundle.layout.blocks_of(none))

  claim is_well_formed(before.disk.block_size, files, bundles)
  claim are_accounted_for(space, files, bundles)

  prove bundle.is_well_formed(name, before.disk.block_size, before.files)
  prove every other: Text {
    if files.get(other) is some(file) {
      file.is_well_formed(other, before.disk.block_size, bundles)
    }
  }

  prove every address: Address { is_accounted_for(address, space, files, bundles) } by {
    prove is_accounted_for(address, before.space, before.files, before.bundles)
    divides_slots(bundle, name, before.disk.block_size, before.files, address)
    prove every other: Text {
      file_has(files, other, address) == file_has(before.files, other, address)
    }

    prove every other: Text {
      bundle_has(bundles, other, address)
        == (other != name and bundle_has(before.bundles, other, address))
    }

    prove bundle_has(before.bundles, name, address) == bundle.layout.addresses.has(address)
    prove space.is_used(address)
      == (before.space.is_used(address) and not bundle.layout.blocks_of(none).has(address))
  }
}

// Whether a file's blocks have the bytes that they had, wherever they now are.
spec fn keeps_bytes(before: Volume, after: Volume, name: Text) -> Bool {
  if before.files.get(name) is some(was) {
    after.files.get(name) is some(now)
      and now.size == was.size
      and every index, source in was.blocks {
        now.blocks.get(index) is some(target)
          and after.disk.block(target) == before.disk.block(source)
      }
  } else {
    not after.files.has(name)
  }
}

proof fn keeps_contents(before: Volume, after: Volume, name: Text) {
  require after.disk.block_size == before.disk.block_size, keeps_bytes(before, after, name)
  claim after.contents(name) == before.contents(name)

  if before.files.get(name) is some(was) and after.files.get(name) is some(now) {
    same_blocks_same_bytes(before.disk, was.blocks, after.disk, now.blocks, was.size)
  }
}

// Writing to one file's blocks leaves the other files alone.
proof fn write_keeps_others(before: Volume, after: Volume, name: Text) {
  require after.disk.block_size == before.disk.block_size
  require every other: Text {
    other == name or after.files.get(other) == before.files.get(other)
  }

  require after.disk.keeps_other_blocks(before.disk, blocks_of_file(after.files, name))

  claim after.keeps_other_files(before, name)

  prove every other: Text {
    if other != name { after.contents(other) == before.contents(other) }
  } by {
    finds_file(after, other)
    if after.files.has(name) and after.files.has(other) { files_are_disjoint(after, other, name) }
    keeps_contents(before, after, other)
  }
}

// Whether moving a bundle's files has changed no other file, and no block outside its layout.
spec fn is_moved(before: Volume, after: Volume, name: Text) -> Bool {
  after.disk.block_size == before.disk.block_size
    and after.bundles.get(name) is some(bundle)
    and keeps_other_entries(before.files, after.files, bundle.files)
    and after.disk.keeps_other_blocks(before.disk, bundle.layout.addresses)
}

// Such a move keeps every file's bytes, if it takes those of the bundle's own files along.
proof fn move_keeps_files(before: Volume, after: Volume, name: Text, changed: Text?) {
  require is_moved(before, after, name)
  require every each in after.bundles[name].files {
    each == changed or keeps_bytes(before, after, each)
  }

  claim every other: Text {
    other == changed or after.contents(other) == before.contents(other)
  }

  spec bundle = after.bundles[name]
  prove every other: Text {
    if other != changed { after.contents(other) == before.contents(other) }
  } by {
    finds_file(after, other)
    if after.files.get(other) is some(file) and not bundle.files.has(other) {
      prove every address in file.blocks { not bundle.layout.addresses.has(address) } by {
        prove is_accounted_for(address, after.space, after.files, after.bundles)
      }
    }

    keeps_contents(before, after, other)
  }
}

// A fresh layout's order is that of the files' own blocks.
proof fn finds_first_need(volume: Volume, name: Text) {
  require volume.bundles.get(name) is some(bundle) and is_fresh(bundle.layout, bundle.job)
  claim volume.is_by_first_need(name) and volume.is_within_headroom(name, 0)

  spec woven = volume.bundles[name]
  prove woven.is_well_formed(name, volume.disk.block_size, volume.files)
  prove every plane in 0..woven.job.planes.size {
    volume.blocks_of_plane(woven, plane) == woven.layout.blocks_of(plane)
  }
}

// A band that's from a bundle's layout is from its files.
proof fn finds_bands(volume: Volume, name: Text) {
  require volume.bundles.has(name)

  spec bundle = volume.bundles[name]
  claim every band: Band {
    if press.is_from(band, volume.disk, bundle.job, bundle.layout) { volume.has_band(name, band) }
  }
}

// A block that's wanted of a bundle's layout is wanted of its files.
proof fn finds_wanted(volume: Volume, name: Text, first_band: Size) {
  require volume.bundles.has(name)

  spec bundle = volume.bundles[name]
  claim every address: Address {
    if press.is_wanted(bundle.job, bundle.layout, first_band, address) {
      volume.is_wanted(name, first_band, address)
    }
  }

  finds_bundle(volume, name)
  prove every plane in 0..bundle.job.planes.size {
    volume.blocks_of_plane(bundle, plane) == bundle.layout.blocks_of(plane)
  }
}
