// Takes free blocks for a bundle's layout, and gives them back.
//
// A layout has two kinds of empty slot. Spare ones lie among the filled ones or just after them,
// and a replaced plane may take any of those. The room comes last, and is set aside for bands to
// come.

part of weave

// Counts the slots for this many blocks and their share of spare ones.
fn with_spares(block_count: Size, spare_percent: SparePercent) -> Size {
  require block_count <= 2 * Size.max_items()
  claim block_count <= result <= 2 * block_count
  claim result == slots_with_spares(block_count, spare_percent)

  block_count + (block_count * spare_percent).ceil_div(100)
}

// Counts the spare blocks that lie between a bundle's first blocks, if they came band by band.
fn spares_among(block_count: Size, spare_percent: SparePercent) -> Size {
  if block_count == 0 { 0 } else { (block_count - 1) * spare_percent / 100 }
}

// On a crowded disk, the layout gets fewer spare slots, but all of its room, and never fewer than
// `least_slots` in all.
fn fresh_layout(
  edit space: Space,
  job: Job,
  spare_percent: SparePercent,
  room: Size = 0,
  least_slots: Size = 0,
) -> Layout {
  proved require job.total_blocks() + room <= space.free_count, least_slots <= space.free_count
  proved require least_slots <= slots_with_spares(job.total_blocks(), spare_percent) + room
  claim space.has_taken(old space, result.addresses) and is_fresh(result, job)

  order = fresh_order(job)
  proof counts_every_block(job, order)
  proof buffers.first_need_is_best(job, order)
  most = with_spares(order.size, spare_percent) + room
  var addresses = space.allocate(max(order.size + room, least_slots), most)
  last = addresses.split_off(addresses.size - room)
  var fresh = Layout.spread(order, addresses)
  fresh.add_room(last)
  proof layout.keeps_first_need(fresh, job)
  fresh
}

// Frees all of a bundle's slots, and gives it a fresh layout, which may use them again.
fn Bundle.lay_out_afresh(edit self, edit space: Space, room: Size = 0, least_slots: Size = 0) {
  proved require @can_be_laid_out(space)
  proved require @job.total_blocks() + room <= space.free_count + @layout.addresses.size
  proved require least_slots <= space.free_count + @layout.addresses.size
  proved require least_slots <= slots_with_spares(@job.total_blocks(), @spare_percent) + room
  claim has_traded(old space, space, old @layout.addresses, @layout.addresses)
  claim is_fresh(@layout, @job)

  space.release(@layout.addresses)
  @layout = fresh_layout(edit space, @job, @spare_percent, room, least_slots)
}

// Lays a bundle out afresh, where it can double or else fill the disk before it has to move again.
// The blocks for that are left free, since nobody asked for them to be set aside.
fn Bundle.lay_out_to_grow(edit self, edit space: Space) {
  proved require @can_be_laid_out(space), @job.total_blocks() <= 2 * Size.max_items()
  claim has_traded(old space, space, old @layout.addresses, @layout.addresses)
  claim has_every_block(@job, order_of(@layout.pattern)) and is_in_order(self)

  total = @job.block_count()
  @lay_out_afresh(edit space, min(total, space.free_count + @layout.addresses.size - total))
  proof layout.has_first_need(@layout, @job)
  free_slots(edit @layout, edit space, @layout.room_start)
}

// Takes free blocks further along, until there are slots for the job's last `count` blocks and the
// spare ones among them, or the disk ends.
fn Bundle.reach_further(edit self, edit space: Space, count: Size) {
  proved require @can_be_laid_out(space), count <= @job.total_blocks() <= 2 * Size.max_items()
  claim is_resized(old @layout, @layout, old space, space)
  claim @layout.empty_at_end() >= min(count, blocks_further_along(old @layout, old space))

  total = @job.block_count()
  wanted = count + spares_among(total, @spare_percent) - spares_among(total - count, @spare_percent)
  extend_room(edit @layout, edit space, wanted)
  if @layout.empty_at_end() >= count { return }

  // A room that's in pieces may have free blocks between them, which could save a move.
  free_slots(edit @layout, edit space, @layout.filled_end)
  extend_room(edit @layout, edit space, wanted)
  proof has_all_further_along(old @layout, @layout, old space, space)
}

// Takes the nearest free blocks beyond a layout, until it ends with `wanted` empty slots.
fn extend_room(edit layout: Layout, edit space: Space, wanted: Size) {
  proved require are_used(layout.addresses, space)
  claim is_resized(old layout, layout, old space, space)
  claim layout.empty_at_end() >= wanted
    or every address in (old layout).next_address()..space.block_count {
      not space.is_free(address)
    }

  if wanted <= layout.empty_at_end() { return }
  room = space.allocate_from(layout.next_address(), wanted - layout.empty_at_end())
  layout.add_room(room)
  proof takes_room(old layout, layout, old space, space, room)
}

type Enlargement = in_place | laid_out_afresh

// Finds slots for a job in which a plane has gained blocks. If the bundle grows in place, its
// blocks are where they were, and its pattern has yet to be mended.
fn Bundle.enlarge(edit self, edit space: Space) -> Enlargement {
  proved require @can_be_laid_out(space), @job.total_blocks() <= 2 * Size.max_items()
  claim has_traded(old space, space, old @layout.addresses, @layout.addresses)
  claim match result {
    :in_place => is_resized(old @layout, @layout, old space, space)
      and @job.total_blocks() <= @layout.room_start
    :laid_out_afresh => is_fresh(@layout, @job)
  }

  // The room is freed for now, so that the bundle grows over it just as it would over free blocks.
  slot_count = @layout.addresses.size
  room = free_slots(edit @layout, edit space, @layout.room_start)
  @top_up_spares(edit space, room.first())
  if @job.block_count() > @layout.pattern.size {
    @lay_out_with_room_left(edit space, slot_count)
    return :laid_out_afresh
  }

  take_back_room(edit @layout, edit space, room)
  :in_place
}

// Extends a bundle whose room has been freed over the free blocks just after it, until it has its
// share of spare ones. A bundle with no slots begins where its room did.
fn Bundle.top_up_spares(edit self, edit space: Space, room_address: Address?) {
  proved require @can_be_laid_out(space), @job.total_blocks() <= 2 * Size.max_items()
  proved require if room_address is some(address) { space.is_free(address) }
  require @layout.room_start == @layout.pattern.size
  claim is_resized(old @layout, @layout, old space, space)
  claim @layout.room_start == @layout.pattern.size

  start = if @layout.addresses.is_empty() {
    room_address else return
  } else {
    @layout.next_address()
  }

  wanted = with_spares(@job.block_count(), @spare_percent) - @layout.addresses.size
  if wanted > 0 { @layout.add_spares(space.allocate_at(start, wanted)) }
}

// Sets aside the part of a freed room that the layout hasn't grown over.
fn take_back_room(edit layout: Layout, edit space: Space, room: [Address]) {
  proved require are_used(layout.addresses, space), can_take_back(room, layout, space)
  claim is_resized(old layout, layout, old space, space)
    and layout.room_start == old layout.room_start
  claim if ascends(old layout.addresses + room) { layout.addresses == old layout.addresses + room }

  rest = room[room.partition_point(address => address < layout.next_address())..]
  space.occupy(rest)
  layout.add_room(rest)
  proof takes_room(old layout, layout, old space, space, rest)
}

// Lays out afresh a bundle that had `slot_count` slots, and gives it no fewer, since its caller is
// counting on them for the bands to come.
fn Bundle.lay_out_with_room_left(edit self, edit space: Space, slot_count: Size) {
  proved require @can_be_laid_out(space), @job.total_blocks() <= 2 * Size.max_items()
  proved require slot_count <= space.free_count + @layout.addresses.size
  claim has_traded(old space, space, old @layout.addresses, @layout.addresses)
  claim is_fresh(@layout, @job)

  // What the job and its share of spare slots don't take is still room. Without `least_slots`, a
  // crowded disk would cost the bundle its spare slots, which may have come out of that room.
  room_left = max(slot_count - with_spares(@job.block_count(), @spare_percent), 0)
  @lay_out_afresh(edit space, room_left, least_slots: slot_count)
}

// Frees a layout's slots from `start` on, which have to be empty, and returns their addresses.
fn free_slots(edit layout: Layout, edit space: Space, start: Size) -> ignorable List<Address> {
  proved require are_used(layout.addresses, space),
    layout.filled_end <= start <= layout.pattern.size
  claim is_resized(old layout, layout, old space, space)
  claim layout.addresses.size == start and ascends(result)
  claim result.size == old layout.addresses.size - start
  claim old layout.addresses == layout.addresses + result
  claim every address in result { space.is_free(address) }

  freed = layout.split_off(start)
  space.release(freed)
  freed
}
