// Terms and lemmas for proofs about layouts.

part of layout

// The addresses that an owner has among the slots before `end`.
spec fn owned_before(layout: Layout, owner: PlaneNumber?, end: Int) -> [Address] {
  decreases end

  if end <= 0 or end > layout.pattern.size { return [] }
  before = owned_before(layout, owner, end - 1)
  if layout.pattern[end - 1] == owner { before + [layout.addresses[end - 1]] } else { before }
}

proof fn drops_spares(pattern: [PlaneNumber?]) {
  claim pattern.filter_map(owner => owner) == order_of(pattern)
}

pub proof fn ignores_last_spares(pattern: [PlaneNumber?], end: Int) {
  require 0 <= end <= pattern.size, every slot in end..pattern.size { pattern[slot] is none }
  claim order_of(pattern) == order_of(pattern[..end])
  decreases pattern.size

  if end < pattern.size { ignores_last_spares(pattern[..pattern.size - 1], end) }
}

// How many blocks the slots before this one have.
pub spec fn position_of(pattern: [PlaneNumber?], slot: Int) -> Int {
  order_of(pattern[..slot]).size
}

// The slots before any point have the start of the order.
pub proof fn starts_order(pattern: [PlaneNumber?], slot: Int) {
  require 0 <= slot <= pattern.size
  claim position_of(pattern, slot) <= order_of(pattern).size
  claim order_of(pattern)[..position_of(pattern, slot)] == order_of(pattern[..slot])
  decreases pattern.size

  if slot < pattern.size { starts_order(pattern[..pattern.size - 1], slot) }
}

// Says where a slot's block comes in the order.
pub proof fn finds_slot(pattern: [PlaneNumber?], slot: Int) {
  require 0 <= slot < pattern.size

  spec position = position_of(pattern, slot)
  claim position_of(pattern, slot + 1) == position + Int(pattern[slot] is not none)
  claim position_of(pattern, slot + 1) <= order_of(pattern).size
  claim if pattern[slot] is some(plane) { order_of(pattern)[position] == plane }
}

proof fn counts_owned(layout: Layout, plane: PlaneNumber, end: Int) {
  require 0 <= end <= layout.pattern.size
  claim owned_before(layout, plane, end).size == blocks_in(order_of(layout.pattern[..end]), plane)
  decreases end

  if end > 0 { counts_owned(layout, plane, end - 1) }
}

proof fn starts_owned(layout: Layout, owner: PlaneNumber?, slot: Int, end: Int) {
  require 0 <= slot < end <= layout.pattern.size, layout.pattern[slot] == owner
  claim owned_before(layout, owner, end).get(owned_before(layout, owner, slot).size)
    == layout.addresses[slot]
  decreases end

  if slot + 1 < end { starts_owned(layout, owner, slot, end - 1) }
}

// Says which of its plane's blocks a slot has.
pub proof fn finds_block(layout: Layout, slot: Int, plane: PlaneNumber) {
  require 0 <= slot < layout.pattern.size, layout.pattern[slot] == plane

  spec position = position_of(layout.pattern, slot)
  claim position < order_of(layout.pattern).size
  claim layout.blocks_of(plane).get(blocks_in(order_of(layout.pattern)[..position], plane))
    == layout.addresses[slot]

  starts_order(layout.pattern, slot)
  counts_owned(layout, plane, slot)
  starts_owned(layout, plane, slot, layout.pattern.size)
}

// The slot that has an owner's block of this index.
spec fn slot_of(layout: Layout, owner: PlaneNumber?, index: Int, end: Int) -> Int {
  require 0 <= index < owned_before(layout, owner, end).size
  decreases end
  claim 0 <= result < end <= layout.pattern.size and layout.pattern[result] == owner
  claim layout.addresses[result] == owned_before(layout, owner, end)[index]
  claim owned_before(layout, owner, result).size == index

  if index < owned_before(layout, owner, end - 1).size {
    slot_of(layout, owner, index, end - 1)
  } else {
    end - 1
  }
}

proof fn owned_ascend(layout: Layout, owner: PlaneNumber?, end: Int) {
  require 0 <= end <= layout.pattern.size
  claim ascends(owned_before(layout, owner, end))
  claim every address in owned_before(layout, owner, end) {
    any slot in 0..end {
      layout.addresses[slot] == address and layout.pattern[slot] == owner
    }
  }

  decreases end

  if end > 0 { owned_ascend(layout, owner, end - 1) }
}

// An owner's blocks are the addresses of its slots, in ascending order.
pub proof fn lists_blocks(layout: Layout, owner: PlaneNumber?) {
  claim ascends(layout.blocks_of(owner))
  claim every address in layout.blocks_of(owner) { layout.addresses.has(address) }
  claim every slot, address in layout.addresses {
    layout.blocks_of(owner).has(address) == (layout.pattern[slot] == owner)
  }

  claim if owner is some(plane) {
    layout.blocks_of(owner).size == blocks_in(order_of(layout.pattern), plane)
  }

  owned_ascend(layout, owner, layout.pattern.size)
  if owner is some(plane) { counts_owned(layout, plane, layout.pattern.size) }
}

// If the order is by first need, so are the addresses.
pub proof fn keeps_first_need(layout: Layout, job: Job) {
  require every plane in order_of(layout.pattern) { plane < job.planes.size }
  require is_by_first_need(job, order_of(layout.pattern))
  claim layout.is_by_first_need(job)

  prove every band in 0..job.band_count {
    every plane, demand in job.planes {
      every other, other_demand in job.planes {
        every index, address in layout.blocks_of(plane) {
          every other_index, other_address in layout.blocks_of(other) {
            if index * job.block_size < demand.offsets[band + 1]
                and other_index * job.block_size >= other_demand.offsets[band + 1] {
              address < other_address
            }
          }
        }
      }
    }
  } by {
    spec slot = slot_of(layout, plane, index, layout.pattern.size)
    spec other_slot = slot_of(layout, other, other_index, layout.pattern.size)
    finds_slot(layout.pattern, slot)
    finds_slot(layout.pattern, other_slot)
    starts_order(layout.pattern, slot)
    starts_order(layout.pattern, other_slot)
    counts_owned(layout, plane, slot)
    prove is_needed_by(job, order_of(layout.pattern), position_of(layout.pattern, slot), band)
    prove not is_needed_by(
      job,
      order_of(layout.pattern),
      position_of(layout.pattern, other_slot),
      band,
    )
    if other_slot < slot { starts_order(layout.pattern[..slot], other_slot + 1) }
  }
}

// The slot that has the block at this position of the order.
spec fn slot_at(pattern: [PlaneNumber?], position: Int) -> Int {
  require 0 <= position < order_of(pattern).size
  decreases pattern.size
  claim 0 <= result < pattern.size and pattern[result] == order_of(pattern)[position]
  claim position_of(pattern, result) == position

  last = pattern.size - 1
  if position < order_of(pattern[..last]).size { slot_at(pattern[..last], position) } else { last }
}

// If the addresses are by first need, so is the order.
pub proof fn has_first_need(layout: Layout, job: Job) {
  spec order = order_of(layout.pattern)

  require every plane in order { plane < job.planes.size }
  require layout.is_by_first_need(job)

  claim is_by_first_need(job, order)

  prove every band in 0..job.band_count {
    every later in 0..order.size {
      every earlier in 0..later {
        if is_needed_by(job, order, later, band) { is_needed_by(job, order, earlier, band) }
      }
    }
  } by {
    spec early_slot = slot_at(layout.pattern, earlier)
    spec late_slot = slot_at(layout.pattern, later)
    if late_slot < early_slot { starts_order(layout.pattern[..early_slot], late_slot) }
    finds_block(layout, early_slot, order[earlier])
    finds_block(layout, late_slot, order[later])
  }
}

// Spare slots after the last filled one make no difference to the blocks before `end`.
proof fn has_same_blocks(before: Layout, after: Layout, end: Int) {
  require before.filled_end <= end <= after.pattern.size
  require every slot in 0..before.filled_end {
    after.pattern[slot] == before.pattern[slot] and after.addresses[slot] == before.addresses[slot]
  }

  require every slot in before.filled_end..end { after.pattern[slot] is none }
  claim order_of(after.pattern[..end]) == order_of(before.pattern)
  claim every plane: PlaneNumber { owned_before(after, plane, end) == before.blocks_of(plane) }

  ignores_last_spares(before.pattern, before.filled_end)
  prove every plane: PlaneNumber { owned_before(after, plane, end) == before.blocks_of(plane) } by {
    owns_no_spares(before, plane, before.filled_end, before.pattern.size)
    owns_no_spares(after, plane, before.filled_end, end)
  }
}

proof fn owns_no_spares(layout: Layout, plane: PlaneNumber, start: Int, end: Int) {
  require 0 <= start <= end <= layout.pattern.size
  require every slot in start..end { layout.pattern[slot] is none }
  claim owned_before(layout, plane, end) == owned_before(layout, plane, start)
  decreases end

  if start < end { owns_no_spares(layout, plane, start, end - 1) }
}
