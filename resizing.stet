// Takes free blocks for a bundle's layout, and gives them back.
//
// A layout has two kinds of empty slot. Spare ones lie among the filled ones or just after them,
// and a replaced plane may take any of those. The room comes last, and is set aside for bands to
// come.

part of weave

fn with_spares(block_count: Size, spare_percent: SparePercent) -> Size {
  require block_count <= 2 * Size.max_items()
  claim block_count <= result <= 2 * block_count
  claim result == slots_with_spares(block_count, spare_percent)

  block_count + (block_count * spare_percent).ceil_div(100)
}

// Counts the spare blocks that lie between a bundle's first blocks, if they came band by band.
fn spares_among(block_count: Size, spare_percent: SparePercent) -> Size {
  if block_count == 0 { 0 } else { (block_count - 1) * spare_percent / 100 }
}

// On a crowded disk, the layout gets fewer spare slots, but all of its room, and never fewer than
// `least_slots` in all.
fn fresh_layout(
  edit space: Space,
  job: Job,
  spare_percent: SparePercent,
  room: Size = 0,
  least_slots: Size = 0,
) -> Layout {
  proved require job.total_blocks() + room <= space.free_count, least_slots <= space.free_count
  proved require least_slots <= slots_with_spares(job.total_blocks(), spare_percent) + room
  claim space.has_taken(old space, result.addresses) and is_fresh(result, job)

  order = fresh_order(job)
  proof counts_every_block(job, order)
  proof buffers.first_need_is_best(job, order)
  most = with_spares(order.size, spare_percent) + room
  var addresses = space.allocate(max(order.size + room, least_slots), most)
  last = addresses.split_off(addresses.size - room)
  var fresh = Layout.spread(order, addresses)
  fresh.add_room(last)
  proof layout.keeps_first_need(fresh, job)
  fresh
}

fn Bundle.lay_out_afresh(edit self, edit space: Space, room: Size = 0, least_slots: Size = 0) {
  proved require @can_be_laid_out(space)
  proved require @job.total_blocks() + room <= space.free_count + @layout.addresses.size
  proved require least_slots <= space.free_count + @layout.addresses.size
  proved require least_slots <= slots_with_spares(@job.total_blocks(), @spare_percent) + room
  claim has_traded(old space, space, old @layout.addresses, @layout.addresses)
  claim is_fresh(@layout, @job)

  space.release(@layout.addresses)
  @layout = fresh_layout(edit space, @job, @spare_percent, room, least_slots)
}

// Lays a bundle out afresh, where it can double or else fill the disk before it has to move again.
// The blocks for that are left free, since nobody asked for them to be set aside.
fn Bundle.lay_out_to_grow(edit self, edit space: Space) {
  proved require @can_be_laid_out(space), @job.total_blocks() <= 2 * Size.max_items()
  claim has_traded(old space, space, old @layout.addresses, @layout.addresses)
  claim has_every_block(@job, order_of(@layout.pattern)) and is_in_order(self)

  total = @job.block_count()
  @lay_out_afresh(edit space, min(total, space.free_count + @layout.addresses.size - total))
  proof layout.has_first_need(@layout, @job)
  free_slots(edit @layout, edit space, @layout.room_start)
}

// Takes free blocks further along, until there are slots for the job's last `count` blocks and the
// spare ones among them, or the disk ends.
fn Bundle.reach_further(edit self, edit space: Space, count: Size) {
  proved require @can_be_laid_out(space), count <= @job.total_blocks() <= 2 * Size.max_items()
  claim is_resized(old @layout, @layout, old space, space)
  claim @layout.empty_at_end() >= min(count, blocks_further_along(old @layout, old space))

  total = @job.block_count()
  wanted = count + spares_among(total, @spare_percent) - spares_among(total - count, @spare_percent)
  extend_room(edit @layout, edit space, wanted)
  if @layout.empty_at_end() >= count { return }

  // A room that's in pieces may have free blocks between them, which could save a move.
  free_slots(edit @layout, edit space, @layout.filled_end)
  extend_room(edit @layout, edit space, wanted)
  proof has_all_further_along(old @layout, @layout, old space, space)
}

// Takes the nearest free blocks beyond a layout, until it ends with `wanted` empty slots.
fn extend_room(edit layout: Layout, edit space: Space, wanted: Size) {
  proved require are_used(layout.addresses, space)
  claim is_resized(old layout, layout, old space, space)
  claim layout.empty_at_end() >= wanted
    or every address in (old layout).next_address()..space.block_count {
      not space.is_free(address)
    }

  if wanted <= layout.empty_at_end() { return }
  room = space.allocate_from(layout.next_address(), wanted - layout.empty_at_end())
  layout.add_room(room)
  proof takes_room(old layout, layout, old space, space, room)
}

// Extends the bundle over the free blocks just after it, until it has its share of spare ones. A
// bundle with no slots begins where its room did.
fn Bundle.top_up_spares(edit self, edit space: Space, room_address: Address?) {
  proved require @can_be_laid_out(space), @job.total_blocks() <= 2 * Size.max_items()
  proved require if room_address is some(address) { space.is_free(address) }
  claim is_resized(old @layout, @layout, old space, space)

  start = if @layout.addresses.is_empty() {
    room_address else return
  } else {
    @layout.next_address()
  }

  wanted = with_spares(@job.block_count(), @spare_percent) - @layout.addresses.size
  if wanted > 0 { @layout.add_room(space.allocate_at(start, wanted)) }
}

// Sets aside the part of a freed room that the layout hasn't grown over.
fn take_back_room(edit layout: Layout, edit space: Space, room: [Address]) {
  proved require are_used(layout.addresses, space), can_take_back(room, layout, space)
  claim is_resized(old layout, layout, old space, space)
    and layout.room_start == old layout.room_start
  claim if ascends(old layout.addresses + room) { layout.addresses == old layout.addresses + room }

  rest = room[room.partition_point(address => address < layout.next_address())..]
  space.occupy(rest)
  layout.add_room(rest)
  proof takes_room(old layout, layout, old space, space, rest)
}

// Frees a layout's slots from `start` on, which have to be empty, and returns their addresses.
fn free_slots(edit layout: Layout, edit space: Space, start: Size) -> ignorable List<Address> {
  proved require are_used(layout.addresses, space),
    layout.filled_end <= start <= layout.pattern.size
  claim is_resized(old layout, layout, old space, space)
  claim layout.addresses.size == start and ascends(result)
  claim result.size == old layout.addresses.size - start
  claim old layout.addresses == layout.addresses + result
  claim every address in result { space.is_free(address) }

  freed = layout.split_off(start)
  space.release(freed)
  freed
}
