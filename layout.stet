// Where a bundle's blocks are on the disk.

must only panic explicitly

part proofs/layout

import ./disk { Address, ascends }
import ./job { Job, PlaneNumber }
import ./order { blocks_in, is_by_first_need, is_needed_by }

// Says which plane has each of a bundle's slots, with none for a spare slot.
pub type Pattern = List<PlaneNumber?>

// A bundle's slots. Their addresses ascend, so the head only goes forward as it visits them.
pub type Layout {
  pub readonly addresses: List<Address>,
  pub readonly pattern: Pattern,
  // The slot after the last filled one. It's kept so that adding a block needs no search.
  pub readonly filled_end: Size,
  // The slots from here on are room: empty ones that are set aside for bands to come.
  pub readonly room_start: Size,
} where addresses.size == pattern.size, filled_end <= room_start <= pattern.size
  claim ascends(@addresses) and is_filled_to(@pattern, @filled_end)

// Whether a pattern's last filled slot is the one before `end`.
pub spec fn is_filled_to(pattern: [PlaneNumber?], end: Int) -> Bool {
  0 <= end <= pattern.size
    and (end == 0 or pattern[end - 1] is not none)
    and every slot in end..pattern.size { pattern[slot] is none }
}

// The order of a pattern's blocks, without its spare slots.
pub spec fn order_of(pattern: [PlaneNumber?]) -> [PlaneNumber] {
  claim result.size <= pattern.size

  if pattern.size == 0 { return [] }
  before = order_of(pattern[..pattern.size - 1])
  if pattern[pattern.size - 1] is some(plane) { before + [plane] } else { before }
}

// The addresses of a plane's blocks, or of the spare ones.
pub spec fn Layout.blocks_of(self, owner: PlaneNumber?) -> [Address] {
  owned_before(self, owner, @pattern.size)
}

// Whether the same slots are filled as in `before`, by the same planes.
pub spec fn Layout.keeps_filled_slots(self, before: Layout) -> Bool {
  order_of(@pattern) == order_of(before.pattern)
    and @filled_end == before.filled_end
    and @addresses[..@filled_end] == before.addresses[..@filled_end]
    and every plane: PlaneNumber { @blocks_of(plane) == before.blocks_of(plane) }
}

// Whether it has the same slots as `before`, and the same ones of them are room.
pub spec fn Layout.keeps_slots(self, before: Layout) -> Bool {
  @addresses == before.addresses and @room_start == before.room_start
}

// Puts the blocks of `order` at these addresses, and spreads the slots left over evenly among them.
pub fn Layout.spread(order: [PlaneNumber], take addresses: List<Address>) -> Layout {
  require order.size <= addresses.size <= 2 * order.size
  proved require ascends(addresses)
  claim result.addresses == addresses and order_of(result.pattern) == order

  spares = addresses.size - order.size
  var pattern: Pattern = [], owed = 0
  pattern.reserve(addresses.size)
  for done, plane in order {
    invariant order_of(pattern) == order[..done] and 0 <= owed < max(order.size, 1)
    invariant (pattern.size - done) * order.size + owed == done * spares
    invariant order.size > 0 or pattern.size == 0

    pattern.push(plane)
    owed += spares
    if owed >= order.size {
      pattern.push(none)
      owed -= order.size
    }
  }

  (filled_end, room_start) = (filled_end_of(pattern), pattern.size)
  Layout { addresses, pattern, filled_end, room_start }
}

fn filled_end_of(pattern: [PlaneNumber?]) -> Size {
  claim is_filled_to(pattern, result)

  if pattern.find_last_where(owner => owner is not none) is some(last) { last + 1 } else { 0 }
}

pub fn Layout.order(self) -> List<PlaneNumber> { without_spares(@pattern) }

pub fn without_spares(pattern: [PlaneNumber?]) -> List<PlaneNumber> {
  claim result == order_of(pattern)

  proof drops_spares(pattern)
  pattern.filter_map(owner => owner)
}

// Returns the addresses of each plane's blocks.
pub fn Layout.blocks_by_plane(self, plane_count: Size) -> List<List<Address>> {
  proved require every plane in order_of(@pattern) { plane < plane_count }
  claim result.size == plane_count and every plane, blocks in result { blocks == @blocks_of(plane) }

  var blocks = List.filled(plane_count, List<Address>())
  for slot, owner in @pattern {
    if owner is some(plane) { blocks[plane].push(@addresses[slot]) }
  }

  blocks
}

pub fn Layout.spare_addresses(self) -> List<Address> {
  claim result == @blocks_of(none)

  var spares = List<Address>()
  for slot, owner in @pattern {
    if owner is none { spares.push(@addresses[slot]) }
  }

  spares
}

// Adds spare slots to the end of a layout that has no room.
pub fn Layout.add_spares(edit self, addresses: [Address]) {
  require @room_start == @pattern.size
  proved require ascends(@addresses + addresses)
  claim @addresses == old @addresses + addresses and @keeps_filled_slots(old self)
  claim @room_start == @pattern.size

  @add_room(addresses)
  @room_start = @pattern.size
}

// Adds slots to the room.
pub fn Layout.add_room(edit self, addresses: [Address]) {
  proved require ascends(@addresses + addresses)
  claim @addresses == old @addresses + addresses and @keeps_filled_slots(old self)

  @addresses.extend(addresses)
  @pattern.grow_by(addresses.size, none)
  proof has_same_blocks(old self, self, @pattern.size)
}

// Returns the address after the last slot, or the disk's start if there are no slots.
pub fn Layout.next_address(self) -> Address {
  proved require every address in @addresses { address < Size.largest() }
  claim every address in @addresses { address < result }
  claim result == (@addresses.last() else -1) + 1

  if @addresses.last() is some(last) { last + 1 } else { 0 }
}

// Whether some run of adjacent slots before the room is all spare. A stream doesn't have to seek to
// such a piece.
pub fn Layout.has_empty_piece(self) -> Bool {
  var has_block = false
  for slot, owner in @pattern[..@room_start] {
    has_block = has_block or owner is not none
    if slot + 1 == @room_start or @addresses[slot + 1] > @addresses[slot] + 1 {
      if not has_block { return true }
      has_block = false
    }
  }

  false
}

// Counts the slots after the last filled one.
pub fn Layout.empty_at_end(self) -> Size { @pattern.size - @filled_end }

// Gives a plane the slot after the last filled one, or the next if it's to leave a spare one.
// Returns its address.
pub fn Layout.fill_next(edit self, plane: PlaneNumber, leaves_spare: Bool) -> Address {
  require Int(leaves_spare) < @empty_at_end()
  claim @addresses == old @addresses and @filled_end == old @filled_end + 1 + Int(leaves_spare)
  claim order_of(@pattern) == order_of(old @pattern) + [plane]
  claim @blocks_of(plane) == (old self).blocks_of(plane) + [result]
  claim every other: PlaneNumber {
    other == plane or @blocks_of(other) == (old self).blocks_of(other)
  }

  slot = @filled_end + Int(leaves_spare)
  @pattern[slot] = plane
  @room_start = max(@room_start, slot + 1)
  @filled_end = slot + 1
  proof has_same_blocks(old self, self, slot)
  proof has_same_blocks(self, self, slot + 1)
  @addresses[slot]
}

// Removes the slots from `start` on, which have to be empty, and returns their addresses.
pub fn Layout.split_off(edit self, start: Size) -> List<Address> {
  require @filled_end <= start <= @pattern.size
  claim @addresses == (old @addresses)[..start] and result == (old @addresses)[start..]
  claim @keeps_filled_slots(old self)

  @room_start = min(@room_start, start)
  @pattern.truncate(start)
  removed = @addresses.split_off(start)
  proof has_same_blocks(old self, self, start)
  removed
}

// Returns the pattern of the slots before the room.
pub fn Layout.pattern_before_room(self) -> [PlaneNumber?] {
  claim result == @pattern[..@room_start] and order_of(result) == order_of(@pattern)

  proof ignores_last_spares(@pattern, @room_start)
  @pattern[..@room_start]
}

// Gives those slots other owners, and leaves the room as it is.
pub fn Layout.set_pattern_before_room(edit self, take pattern: Pattern) {
  require pattern.size == @room_start
  claim @pattern[..@room_start] == pattern and order_of(@pattern) == order_of(pattern)
  claim @keeps_slots(old self)
  claim if pattern == (old @pattern)[..@room_start] { @keeps_filled_slots(old self) }

  @filled_end = filled_end_of(pattern)
  @pattern = pattern
  @pattern.grow_to(@addresses.size, none)
  proof ignores_last_spares(@pattern, @room_start)
}

// Whether no block lies after one that only a later band needs.
pub spec fn Layout.is_by_first_need(self, job: Job) -> Bool {
  every band in 0..job.band_count {
    every plane, demand in job.planes {
      every other, other_demand in job.planes {
        every index, address in @blocks_of(plane) {
          every other_index, other_address in @blocks_of(other) {
            if index * job.block_size < demand.offsets[band + 1]
                and other_index * job.block_size >= other_demand.offsets[band + 1] {
              address < other_address
            }
          }
        }
      }
    }
  }
}
