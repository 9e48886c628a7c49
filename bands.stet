// The calls that take a job band by band, straight into its weave.

part of weave

// Makes empty files in a bundle of no bands, and sets aside `room` blocks for the bands to come.
pub fn Volume.start_bundle(
  edit self,
  name: Str,
  files: [Text],
  room: Size = 0,
  spare_percent: SparePercent = 5,
) fails Refusal {
  claim succeeds == (old self).can_start(name, files, room)
  claim if fails { identical(self, old self) }
  claim @keeps_other_bundles(old self, name) and @leaves_files_alone(old self, files)
  claim if succeeds {
    @has_planes(name, files.map(file => Plane { file, needs: [] }))
      and (every file in files { @contents(file) is some(bytes) and bytes.is_empty() })
      and @free_blocks() == (old self).free_blocks() - room
  }

  if @bundles.has(name) { fail :bundle_exists(name) }
  @check_new_files(files)
  @check_room(room, 0)

  var layout = Layout.spread([], [])
  layout.add_room(@space.allocate(room, room))
  for file in files { @files[file] = File { size: 0, blocks: [], bundle: name } }
  job = Job.empty(@disk.block_size, files.size)
  @bundles[name] = Bundle { files, job, spare_percent, layout }
}

// Frees a bundle's empty blocks after its last filled one, and returns how many there were. More
// bands can still be added.
pub fn Volume.finish_bundle(edit self, name: Str) -> ignorable Size fails Refusal {
  claim succeeds == (old @bundles).has(name)
  claim if fails { identical(self, old self) }
  claim identical(@files, old @files) and identical(@disk, old @disk)
  claim @keeps_other_bundles(old self, name)
  claim if succeeds {
    @keeps_planes(old self, name, none) and @free_blocks() == (old self).free_blocks() + result
  }

  edit bundle = @bundles.get(name) else fail :no_such_bundle(name)
  freed = bundle.layout.split_off(bundle.layout.filled_end)
  @space.release(freed)
  freed.size
}

fn Volume.check_new_files(self, files: [Text]) fails Refusal {
  claim succeeds == @are_new_files(files)

  if files.is_empty() { fail :no_planes }
  var seen = Set<Text>()
  for file in files {
    if @files.has(file) { fail :file_exists(file) }
    if not seen.add(file) { fail :listed_twice(file) }
  }
}
