import random

// In the picture, a dot is a free block.
fn space_like(picture: Str) -> Space {
  var space = Space.new(picture.size)
  space.release(space.allocate(picture.size, picture.size).filter(at => picture[at] == '.'))
  space
}

fn allocated(picture: Str, least: Size, most: Size) -> List<Address> {
  var space = space_like(picture)
  space.allocate(least, most)
}

test allocated {
  "#.#...#....", 0, 0 => []
  "#.#...#....", 2, 2 => [3, 4]
  "#.#...#....", 2, 4 => [7, 8, 9, 10]
  "#.#...#....", 2, 6 => [7, 8, 9, 10]
  "#.#...#....", 5, 6 => [3, 4, 7, 8, 9, 10]
  "#.#...#....", 8, 9 => [1, 3, 4, 5, 7, 8, 9, 10]
  "", 0, 3            => []
}

// Returns the sizes of the stretches of adjacent addresses.
fn run_sizes(addresses: [Address]) -> List<Int> {
  var sizes = List<Int>()
  for index, address in addresses {
    if index == 0 or addresses[index - 1] != address - 1 { sizes.push(0) }
    sizes[sizes.size - 1] += 1
  }

  sizes
}

type Step = allocate(u8, u8) | release(u8)

test "no block is lost or given out twice" (block_count: u8, steps: List<Step>) {
  var space = Space.new(block_count), held = List<List<Address>>()
  for step in steps {
    match step {
      :allocate(least, extra) => if least <= space.free_count {
        taken = Set.of(held.flatten())
        free = List.filled_by(block_count, at => Address(at)).filter(at => not taken.has(at))
        holes = run_sizes(free).sorted().reversed()
        addresses = space.allocate(least, Int(least) + extra)
        expect least <= addresses.size <= Int(least) + extra
        expect addresses.all(at => at < block_count and not taken.has(at))
        expect addresses.is_sorted() and Set.of(addresses).size == addresses.size

        // It takes the fewest runs that will do, and all that it asked for if one run has that.
        if least > 0 { expect holes[..run_sizes(addresses).size - 1].sum() < least }
        if (holes.first() else 0) >= Int(least) + extra {
          expect addresses.size == Int(least) + extra
        }

        held.push(addresses)
      }
      :release(pick) => if not held.is_empty() { space.release(held.remove(Int(pick) % held.size)) }
    }

    expect space.free_count == Int(block_count) - held.flatten().size
  }
}

// Looks over a whole picture, and chooses the blocks that `allocate` should.
fn expected_blocks(picture: [u8], least: Size, most: Size) -> List<Address> {
  var gaps = List<List<Address>>()
  for at, letter in picture {
    if letter != '.' { continue }
    if at == 0 or picture[at - 1] != '.' { gaps.push([]) }
    gaps[gaps.size - 1].push(at)
  }

  if gaps.first_where(gap => gap.size >= most) is some(gap) { return gap[..most] }
  var chosen = List<Address>()
  for gap in gaps.sorted_by(gap => -gap.size) {
    if chosen.size < least { chosen.extend(gap.first_items(most - chosen.size)) }
  }

  chosen.sorted()
}

// Gaps may lie inside one word of the bitmap, end just at its edge, or cover several.
fn random_picture(edit rng: random.Rng, longest: Int) -> List<u8> {
  var picture = List<u8>()
  unit = [1, 1, 32][rng.below(3)]
  for _ in 0..rng.below(30) {
    picture.grow_by(
      rng.below(longest + 1).round_up(unit),
      if rng.below(2) == 0 { '.' } else { '#' },
    )
  }

  picture
}

test "it takes the first gap that's long enough, or else the longest ones" (seed: u32) {
  var rng = random.new(seed)
  longest = [2, 10, 70, 300][rng.below(4)]
  var picture = random_picture(edit rng, longest)
  var space = space_like(picture.utf8_lossy()), held = List<List<Address>>()
  for _ in 0..30 {
    if held.size > rng.below(8) {
      addresses = held.swap_remove(rng.below(held.size))
      space.release(addresses)
      for at in addresses { picture[at] = '.' }
    }

    least = rng.below(min(space.free_count, 3 * longest) + 1)
    most = least + rng.below(2) * rng.below(longest)
    addresses = space.allocate(least, most)
    expect addresses == expected_blocks(picture, least, most)
    for at in addresses { picture[at] = '#' }
    held.push(addresses)
  }
}

test "from a given block on, it takes the nearest free ones" (seed: u32) {
  var rng = random.new(seed)
  longest = [2, 10, 70, 300][rng.below(4)]
  var picture = random_picture(edit rng, longest)
  var space = space_like(picture.utf8_lossy())
  for _ in 0..30 {
    start = rng.below(picture.size + 2)
    most = rng.below(2 * longest)
    free = List.filled_by(picture.size, at => Address(at)).filter(at => picture[at] == '.')
    addresses = space.allocate_from(start, most)
    expect addresses == free.filter(at => at >= start).first_items(most)
    expect space.free_count == free.size - addresses.size
    for at in addresses { picture[at] = '#' }
  }
}
