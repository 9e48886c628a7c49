// Where a bundle's blocks are on the disk.

import ./disk { Address }
import ./job { PlaneNumber }

// Says which plane has each of a bundle's slots, with none for a spare slot.
pub type Pattern = List<PlaneNumber?>

// A bundle's slots. Their addresses ascend, so the head only goes forward as it visits them.
pub data Layout { addresses: List<Address>, pattern: Pattern } where addresses.size == pattern.size

// Puts the blocks of `order` at these addresses, and spreads the slots left over evenly among them.
pub fn Layout.spread(order: [PlaneNumber], take addresses: List<Address>) -> Layout {
  require order.size <= addresses.size <= 2 * order.size

  spares = addresses.size - order.size
  var pattern: Pattern = [], owed = 0
  pattern.reserve(addresses.size)
  for plane in order {
    pattern.push(plane)
    owed += spares
    if owed >= order.size {
      pattern.push(none)
      owed -= order.size
    }
  }

  Layout { addresses, pattern }
}

pub fn Layout.order(self) -> List<PlaneNumber> { @pattern.filter_map(owner => owner) }

// Returns the addresses of each plane's blocks.
pub fn Layout.blocks_by_plane(self, plane_count: Size) -> List<List<Address>> {
  var blocks = List.filled(plane_count, List<Address>())
  for slot, owner in @pattern {
    if owner is some(plane) { blocks[plane].push(@addresses[slot]) }
  }

  blocks
}

pub fn Layout.spare_addresses(self) -> List<Address> {
  var spares = List<Address>()
  for slot, owner in @pattern {
    if owner is none { spares.push(@addresses[slot]) }
  }

  spares
}

// Adds spare slots at the end. Their addresses have to come after all the others.
pub fn Layout.add_spares(edit self, addresses: [Address]) {
  @addresses.extend(addresses)
  @pattern.grow_by(addresses.size, none)
}
