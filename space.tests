// In the picture, a dot is a free block.
fn space_like(picture: Str) -> Space {
  var space = Space.new(picture.size)
  space.release(space.allocate(picture.size, picture.size).filter(at => picture[at] == '.'))
  space
}

fn allocated(picture: Str, least: Size, most: Size) -> List<Address> {
  var space = space_like(picture)
  space.allocate(least, most)
}

test allocated {
  "#.#...#....", 0, 0 => []
  "#.#...#....", 2, 2 => [3, 4]
  "#.#...#....", 2, 4 => [7, 8, 9, 10]
  "#.#...#....", 2, 6 => [7, 8, 9, 10]
  "#.#...#....", 5, 6 => [3, 4, 7, 8, 9, 10]
  "#.#...#....", 8, 9 => [1, 3, 4, 5, 7, 8, 9, 10]
  "", 0, 3            => []
}

type Step = allocate(u8, u8) | release(u8)

test "no block is lost or given out twice" (block_count: u8, steps: List<Step>) {
  var space = Space.new(block_count), held = List<List<Address>>()
  for step in steps {
    match step {
      :allocate(least, extra) => if least <= space.free_count {
        taken = Set.of(held.flatten())
        has_long_run = any start in 0..=Int(block_count) - least {
          every at in start..start + least { not taken.has(at) }
        }

        addresses = space.allocate(least, Int(least) + extra)
        expect least <= addresses.size <= Int(least) + extra
        expect addresses.all(at => at < block_count and not taken.has(at))
        expect addresses.is_sorted() and Set.of(addresses).size == addresses.size
        if has_long_run and least > 0 {
          expect addresses[addresses.size - 1] - addresses[0] == addresses.size - 1
        }

        held.push(addresses)
      }
      :release(pick) => if not held.is_empty() { space.release(held.remove(Int(pick) % held.size)) }
    }

    expect space.free_count == Int(block_count) - held.flatten().size
  }
}
