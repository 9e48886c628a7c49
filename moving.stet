// Moves a bundle's files into its layout.

part of weave

// Moves the blocks of a bundle's files to where its layout has them, and returns how many moved.
fn Bundle.move_files(self, edit disk: Disk, edit files: Map<Text, File>) -> ignorable Size {
  proved require @files.size == @job.planes.size, has_every_block(@job, order_of(@layout.pattern))
  proved require every address in @layout.addresses { address < disk.block_count }
  proved require are_apart(files, @files),
    every plane, name in @files {
      files[name].blocks.size <= @job.block_count_of(plane)
        and every address in files[name].blocks { address < disk.block_count }
    }

  claim every plane, name in @files {
    files.get(name) == File { ..(old files)[name], blocks: @layout.blocks_of(plane) }
      and every index, source in (old files)[name].blocks {
        @layout.blocks_of(plane).get(index) is some(target)
          and disk.block(target) == (old disk).block(source)
      }
  }

  // Nothing outside the bundle changes.
  claim keeps_other_entries(old files, files, @files)
  claim disk.keeps_other_blocks(old disk, @layout.addresses)

  targets = @layout.blocks_by_plane(@files.size)
  proof lists_planes(@layout, @job)
  moves = moves_to(targets, files, @files)
  disk.move_blocks(moves)
  prove every plane, name in @files {
    every index, source in files[name].blocks {
      disk.block(targets[plane][index]) == (old disk).block(source)
    }
  } by {
    prove source != targets[plane][index] or every move in moves { move.target != source }
  }

  set_blocks(edit files, @files, targets)
  moves.size
}

// Lists the moves that take each file's blocks to its targets, for those that aren't there already.
fn moves_to(targets: [List<Address>], files: Map<Text, File>, names: [Text]) -> List<Move> {
  proved require targets.size == names.size, are_apart(files, names), are_all_different(targets)
  proved require every plane, name in names { files[name].blocks.size <= targets[plane].size }
  claim are_separate(result) and are_moves_so_far(result, targets, files, names, names.size, 0)

  var moves = List<Move>()
  for plane, name in names {
    invariant are_separate(moves) and are_moves_so_far(moves, targets, files, names, plane, 0)

    for index, source in files[name].blocks {
      invariant are_separate(moves) and are_moves_so_far(moves, targets, files, names, plane, index)

      target = targets[plane][index]
      prove every move in moves { move.source != source and move.target != target }
      if source != target { moves.push(Move { source, target }) }
    }
  }

  moves
}

fn set_blocks(edit files: Map<Text, File>, names: [Text], take blocks: List<List<Address>>) {
  proved require blocks.size == names.size,
    are_different(names),
    every name in names { files.has(name) }
  claim every plane, name in names {
    files.get(name) == File { ..(old files)[name], blocks: (old blocks)[plane] }
  }

  claim keeps_other_entries(old files, files, names)

  for plane, addresses in take blocks {
    invariant every earlier, name in names[..plane] {
      files.get(name) == File { ..(old files)[name], blocks: (old blocks)[earlier] }
    }

    invariant keeps_other_entries(old files, files, names[..plane])

    files[names[plane]].blocks = addresses
  }
}
