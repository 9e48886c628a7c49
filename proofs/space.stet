// Terms and lemmas for the proofs in space.stet.

part of space

spec fn Space.has_free(self, run: Run) -> Bool {
  run.start + run.size <= @block_count
    and every address in run.start..run.start + run.size { @is_free(address) }
}

spec fn total_size(runs: [Run]) -> Int { runs.sum(run => run.size) }

spec fn are_in_order(runs: [Run]) -> Bool {
  every later in 0..runs.size {
    every earlier in 0..later {
      runs[earlier].start + runs[earlier].size <= runs[later].start
    }
  }
}

spec fn are_apart(runs: [Run]) -> Bool {
  every later in 0..runs.size {
    every earlier in 0..later {
      runs[earlier].start + runs[earlier].size <= runs[later].start
        or runs[later].start + runs[later].size <= runs[earlier].start
    }
  }
}

// Taking one block leaves one fewer free.
proof fn one_differs(emptier: [u64], fuller: [u64], address: Int, end: Int) {
  require 0 <= address, not is_set(emptier, address), is_set(fuller, address)
  require every other in 0..end {
    other == address or is_set(emptier, other) == is_set(fuller, other)
  }

  claim free_before(emptier, end) == free_before(fuller, end) + Int(address < end)
}

// The blocks from `start` to `end` are free, and those from there to `next` aren't.
proof fn counts_run(used: [u64], start: Int, end: Int, next: Int) {
  require 0 <= start <= end <= next
  require every address in start..next { is_set(used, address) == (address >= end) }
  claim free_before(used, next) == free_before(used, start) + end - start
  decreases next

  if next > start { counts_run(used, start, min(end, next - 1), next - 1) }
}

// Shifting a word and counting its trailing zeros finds its first set bit from `start` on.
proof fn finds_first_bit(word: u64, start: Int) {
  require 0 <= start < 64

  spec rest = word >> start
  claim rest == 0
    or (start + rest.trailing_zeros() < 64 and has_bit(word, start + rest.trailing_zeros())) by bits
  claim every bit in 0..64 {
    if start <= bit < start + rest.trailing_zeros() { not has_bit(word, bit) }
  } by bits
}
