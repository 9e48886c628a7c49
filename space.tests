// In the picture, a dot is a free block.
fn space_like(picture: Str) -> Space {
  var space = Space.new(picture.size)
  space.release(space.allocate(picture.size, picture.size).filter(at => picture[at] == '.'))
  space
}

fn allocated(picture: Str, least: Size, most: Size) -> List<Address> {
  var space = space_like(picture)
  space.allocate(least, most)
}

test allocated {
  "#.#...#....", 0, 0 => []
  "#.#...#....", 2, 2 => [3, 4]
  "#.#...#....", 2, 4 => [7, 8, 9, 10]
  "#.#...#....", 2, 6 => [7, 8, 9, 10]
  "#.#...#....", 5, 6 => [3, 4, 7, 8, 9, 10]
  "#.#...#....", 8, 9 => [1, 3, 4, 5, 7, 8, 9, 10]
  "", 0, 3            => []
}

// Returns the sizes of the stretches of adjacent addresses.
fn run_sizes(addresses: [Address]) -> List<Int> {
  var sizes = List<Int>()
  for index, address in addresses {
    if index == 0 or addresses[index - 1] != address - 1 { sizes.push(0) }
    sizes[sizes.size - 1] += 1
  }

  sizes
}

type Step = allocate(u8, u8) | release(u8)

test "no block is lost or given out twice" (block_count: u8, steps: List<Step>) {
  var space = Space.new(block_count), held = List<List<Address>>()
  for step in steps {
    match step {
      :allocate(least, extra) => if least <= space.free_count {
        taken = Set.of(held.flatten())
        free = List.filled_by(block_count, at => Address(at)).filter(at => not taken.has(at))
        holes = run_sizes(free).sorted().reversed()
        addresses = space.allocate(least, Int(least) + extra)
        expect least <= addresses.size <= Int(least) + extra
        expect addresses.all(at => at < block_count and not taken.has(at))
        expect addresses.is_sorted() and Set.of(addresses).size == addresses.size

        // It takes the fewest runs that will do, and all that it asked for if one run has that.
        if least > 0 { expect holes[..run_sizes(addresses).size - 1].sum() < least }
        if (holes.first() else 0) >= Int(least) + extra {
          expect addresses.size == Int(least) + extra
        }

        held.push(addresses)
      }
      :release(pick) => if not held.is_empty() { space.release(held.remove(Int(pick) % held.size)) }
    }

    expect space.free_count == Int(block_count) - held.flatten().size
  }
}
