// Rules that take several calls to state. Each function makes those calls as a user would, and is
// proved for every volume that calls could have made.

import ./weave { Plane, Refusal, SparePercent, Volume }

// What's written reads back, even if the file is woven into a bundle in between.
pub fn read_after_weaving(
  take volume: Volume,
  file: Str,
  bytes: [u8],
  bundle: Str,
  planes: [Plane],
  spare_percent: SparePercent,
) -> List<u8> fails Refusal {
  claim if succeeds { result == bytes }

  volume.write(file, bytes)
  volume.weave(bundle, planes, spare_percent)
  volume.read(file)
}

// Replacing a plane never starves the press. This returns the buffer sizes after a replacement, and
// those after the bundle has then been woven afresh.
pub fn buffers_before_and_after_reweaving(
  take volume: Volume,
  bundle: Str,
  plane: Plane,
  bytes: [u8],
  headroom: Size,
) -> (List<Size>, List<Size>) fails Refusal {
  claim if succeeds {
    result.0.size == result.1.size == (old volume).files_of(bundle).size
      and every number, size in result.0 {
        result.1[number] <= size <= result.1[number] + headroom * (old volume).block_size()
      }
  }

  if not volume.files_of(bundle).has(plane.file) { fail :not_in_a_bundle(plane.file) }
  volume.replace_plane(plane, bytes, headroom)
  mended = volume.buffer_sizes(bundle)
  volume.reweave(bundle)
  (mended, volume.buffer_sizes(bundle))
}
