// Checks that a call's time depends on the files that it's about, and not on the rest of the disk.
// It times each call on a small disk, and on one that has 200 times as many other files.

import random
import weave { Plane, Volume }

const block_size = 16
const page_count = 10
const few_files = 1000
const many_files = 200 * few_files

// A large disk misses the processor's caches more often, and other programs may be running.
const allowed_slowdown = 10

// Shorter times than this are mostly noise.
const least_time = 10us

// Which of the other files are removed, to leave gaps.
type Gaps = only_the_first | alternate | scattered

type Call =
  | write
  | read
  | weave
  | buffer_sizes
  | stream
  | replace_plane
  | reweave
  | unbundle
  | remove
  | start_bundle
  | add_band
  | finish_bundle

fn main() -> u8 {
  var slow_calls = 0
  for gaps in Gaps.all {
    // Without free blocks at its end, the disk has to put a file in several gaps.
    for has_free_end in [true, false] {
      if not has_free_end and gaps is :only_the_first { continue }
      Console.print("gaps: {gaps.name}, free end: {has_free_end}")
      small = best_times(disk_with(few_files, gaps, has_free_end))
      large = best_times(disk_with(many_files, gaps, has_free_end))
      for number, call in Call.all {
        is_slow = large[number] > max(small[number], least_time) * allowed_slowdown
        slow_calls += Int(is_slow)
        verdict = if is_slow { ": TOO SLOW" } else { "" }
        Console.print("  {call.name.pad_end(14)}{small[number]} and {large[number]}{verdict}")
      }
    }
  }

  u8(slow_calls > 0)
}

// Each page has its cyan before all the other files, and its black after them.
fn disk_with(file_count: Int, gaps: Gaps, has_free_end: Bool) -> Volume {
  var rng = random.new(1)
  sizes = List.filled_by(file_count, _ => 1 + rng.below(4))
  var volume = Volume(block_size, sizes.sum() + page_count * (if has_free_end { 200 } else { 16 }))
  for page in 0..page_count { volume.write("c{page}", ink(8)) }
  for number, size in sizes { volume.write("{number}", ink(size)) }
  for page in 0..page_count { volume.write("k{page}", ink(8)) }

  for number in 0..file_count {
    is_removed = match gaps {
      :only_the_first => number == 0
      :alternate => number % 2 == 0
      :scattered => rng.below(4) == 0
    }

    if is_removed { volume.remove("{number}") }
  }

  volume
}

// Returns the time that each call takes for all the pages, in the best of several rounds.
fn best_times(start: Volume) -> List<Duration> {
  var best = List.filled(Call.all.size, 1h)
  for _ in 0..5 {
    var volume = copy start

    // A copy's directory is full, and growing it is a cost that many writes share.
    volume.write("first", "")
    for number, call in Call.all {
      began = Clock.monotonic()
      for page in 0..page_count { make_call(edit volume, call, page) }
      best[number] = min(best[number], Clock.monotonic() - began)
    }
  }

  best
}

fn make_call(edit volume: Volume, call: Call, page: Int) {
  bundle = "page {page}"
  match call {
    :write => volume.write("note {page}", ink(40))
    :read => _ = volume.read("note {page}")
    :weave => volume.weave(bundle, [plane("c{page}", 8), plane("k{page}", 8)])
    :buffer_sizes => _ = volume.buffer_sizes(bundle)
    :stream => volume.stream(bundle, _ => {})
    :replace_plane => volume.replace_plane(plane("k{page}", 24), ink(24))
    :reweave => volume.reweave(bundle)
    :unbundle => volume.unbundle(bundle)
    :remove => volume.remove("note {page}")
    :start_bundle => volume.start_bundle(bundle, ["m{page}", "y{page}"], room: 10)
    :add_band => volume.add_band(bundle, [ink(10), ink(10)])
    :finish_bundle => volume.finish_bundle(bundle)
  }
}

// Each band takes a block at first, and more after a replacement.
fn plane(file: Str, block_count: Int) -> Plane {
  Plane { file, needs: List.filled(8, Size(block_count * block_size / 8)) }
}

fn ink(block_count: Int) -> List<u8> { List.filled(block_count * block_size, u8(1)) }
