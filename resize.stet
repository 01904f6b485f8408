// Changes a block's length. It stays where it is if it can, and otherwise moves to another slot.

part of lowfat

// Gives the block that starts here a new length, and returns its start, which may have changed. It
// keeps the bytes that still fit, and any more are zeros. Its earlier alignment isn't remembered.
pub fn Region.resize(edit self, start: Int, length: Int, alignment: Int = 1) -> Size fails Refusal {
  block = @block_starting_at(start)
  @check_request(length, alignment)
  size = classes.class_for(length, alignment)

  is_aligned = start & (alignment - 1) == 0
  new_start = if is_aligned and @allocator.resize_in_place(edit @arena, block, size, length) {
    start
  } else {
    @allocator.move_block(edit @arena, block, size, length, alignment)
  }

  kept = min(block.length, length)
  rows.fill(edit @arena.memory[new_start + kept..new_start + length], 0)
  new_start
}

// Returns whether the block could be resized where it is. Any bytes that it gains aren't cleared.
fn Allocator.resize_in_place(
  edit self,
  edit arena: Arena,
  block: Block,
  size: ClassSize,
  length: Length,
) -> Bool {
  if size == block.class_size {
    arena.set_length(block.start, length)
    return true
  }

  if not (classes.is_whole_zones(size) and classes.is_whole_zones(block.class_size)) {
    return false
  }

  run = block.start >> zone_bits
  (old_end, end) = (run + (block.class_size >> zone_bits), run + (size >> zone_bits))
  if end < old_end {
    @free_zones.release(end, old_end - end)
  } else {
    @release_spares(edit arena)
    if not @free_zones.acquire_at(old_end, end - old_end) { return false }
    arena.reach(end, used_size: length)
  }

  arena.resize_run(run, size, length)
  true
}

// Moves a block, with the bytes that fit its new length, and returns its new start.
fn Allocator.move_block(
  edit self,
  edit arena: Arena,
  block: Block,
  size: ClassSize,
  length: Length,
  alignment: Int,
) -> Size {
  start = @take_slot(edit arena, size, length, alignment) catch _ {
    return @move_over_own_run(edit arena, block, size, length, alignment)
  }

  rows.move(edit arena.memory, start, block.start, min(block.length, length))
  @free(edit arena, block.start)
  start
}

// If a block is alone in its run, then freeing it would make that run's zones free, so they count
// as room. Room is short by now, so its new run is as short as can be.
fn Allocator.move_over_own_run(
  edit self,
  edit arena: Arena,
  block: Block,
  size: ClassSize,
  length: Length,
  alignment: Int,
) -> Size {
  @release_spares(edit arena)
  run = arena.zones[block.start >> zone_bits].run_start >> zone_bits
  if arena.runs[run].live_count > 1 { fail Refusal.out_of_memory }

  first = @free_zones.exchange(
    run,
    arena.zone_count_of(run),
    size.ceil_div(zone_size),
    max(alignment >> zone_bits, 1),
  ) else fail Refusal.out_of_memory

  if not arena.runs[run].is_full() { @open_runs.remove(classes.number_of(block.class_size), run) }
  start = arena.replace_run(block, run, first, size, length)
  if not arena.runs[first].is_full() { @open_runs.add(classes.number_of(size), first) }
  start
}
