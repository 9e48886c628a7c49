// Terms and lemmas for the proofs in moving.stet.

part of weave

spec fn are_disjoint(these: [Address], those: [Address]) -> Bool {
  every address in these { not those.has(address) }
}

// Whether these are different files, and no block is in them twice.
spec fn are_apart(files: Map<Text, File>, names: [Text]) -> Bool {
  are_different(names)
    and (every name in names { files.has(name) and ascends(files[name].blocks) })
    and every name in names {
      every other in names {
        name == other or are_disjoint(files[name].blocks, files[other].blocks)
      }
    }
}

spec fn are_all_different(lists: [List<Address>]) -> Bool {
  every index, list in lists {
    ascends(list)
      and every other_index, other in lists { index == other_index or are_disjoint(list, other) }
  }
}

// Whether the moves are those of the planes before `plane_end`, and of its first `index_end`
// blocks.
spec fn are_moves_so_far(
  moves: [Move],
  targets: [List<Address>],
  files: Map<Text, File>,
  names: [Text],
  plane_end: Int,
  index_end: Int,
) -> Bool {
  (every move in moves {
    move.source != move.target and any plane, name in names {
      any index, source in files[name].blocks {
        (plane < plane_end or plane == plane_end and index < index_end)
          and move.source == source
          and move.target == targets[plane][index]
      }
    }
  })
    and every plane, name in names {
      every index, source in files[name].blocks {
        if plane < plane_end or plane == plane_end and index < index_end {
          source == targets[plane][index]
            or moves.has(Move { source, target: targets[plane][index] })
        }
      }
    }
}

// The planes divide a layout's slots among them, and the spare ones are what's left.
proof fn lists_planes(layout: Layout, job: Job) {
  require has_every_block(job, order_of(layout.pattern))
  claim every plane in 0..job.planes.size {
    layout.blocks_of(plane).size == job.block_count_of(plane)
      and ascends(layout.blocks_of(plane))
      and (every address in layout.blocks_of(plane) { layout.addresses.has(address) })
      and are_disjoint(layout.blocks_of(plane), layout.blocks_of(none))
      and every other in 0..job.planes.size {
        other == plane or are_disjoint(layout.blocks_of(plane), layout.blocks_of(other))
      }
  }

  claim every slot, owner in layout.pattern {
    layout.blocks_of(owner).has(layout.addresses[slot])
      and if owner is some(plane) { plane < job.planes.size }
  }

  lists_blocks(layout, none)
  prove every plane in 0..job.planes.size {
    layout.blocks_of(plane).size == job.block_count_of(plane)
      and ascends(layout.blocks_of(plane))
      and (every address in layout.blocks_of(plane) { layout.addresses.has(address) })
      and every slot, address in layout.addresses {
        layout.blocks_of(plane).has(address) == (layout.pattern[slot] == plane)
      }
  } by {
    lists_blocks(layout, plane)
  }

  prove every slot, owner in layout.pattern {
    layout.blocks_of(owner).has(layout.addresses[slot])
      and if owner is some(plane) { plane < job.planes.size }
  } by {
    lists_blocks(layout, owner)
  }
}
