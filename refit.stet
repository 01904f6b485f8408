// What a resize and a cut share. A block that gets a new length stays where it is if it can, and
// otherwise moves to another slot.

part of lowfat

// The bytes that a block keeps: its first `head`, and right after those, its last `tail`. Together
// they're as many as fit both of its lengths.
data Kept { head: Length, tail: Length }

// Gives a block a new length, in the smallest class that holds it, and returns its start. It keeps
// as many bytes as fit, and `tail` of them come from its end. Any that it gains aren't cleared.
inline fn Region.refit(edit self, block: Block, length: Length, alignment: Int, tail: Int) -> Size
    fails Refusal {
  spec class_size = classes.class_for(length, alignment)
  spec head = min(block.length, length) - tail
  proved require @arena.has_block(block), alignment.is_power_of_two()
  proved require block.length >= 0, tail == 0 or 0 < tail <= length <= block.length
  claim never panics
  claim if succeeds {
    @arena.has_refitted(
      old @arena,
      block,
      Block { start: result, length, class_size },
      Kept { head, tail },
    )
  } else {
    fails :out_of_memory
      and @arena.has_blocks_of(old @arena)
      and not (old @arena).has_room_without(block.start, class_size, alignment)
  }

  claim if succeeds { result > 0 and result % 16 == 0 and result % alignment == 0 }
  claim if block.start % alignment == 0 and (old @arena).can_stay(block, class_size) {
    succeeds and result == block.start
  }

  size = classes.class_for(length, alignment)
  proof classes.each_class_is_whole_or_shared(size)
  proof about_a_block(@arena, block.start, block)

  is_aligned = block.start & (alignment - 1) == 0
  start = if is_aligned and @allocator.resize_in_place(edit @arena, block, size, length) {
    if tail > 0 {
      // The last bytes are past the block's end by now, but shrinking in place has left them alone.
      spec resized = @arena
      proof about_a_block(@arena, block.start, Block { start: block.start, length, class_size })
      byte_ranges.move(edit @arena.memory, block.start + length - tail, block.end() - tail, tail)
      proof writing_in_a_block(@allocator, @arena, resized, block.start + head, tail)
    }

    block.start
  } else {
    proof the_same_rows(@arena, old @arena, block.start, size, alignment)
    kept = Kept { head: min(block.length, length) - tail, tail }
    @allocator.move_block(edit @arena, block, kept, size, length, alignment)
  }

  spec refitted = Block { start, length, class_size }
  prove @arena.has_refitted(old @arena, block, refitted, Kept { head, tail })
  proof about_a_block(@arena, start, refitted)
  proof a_start_is_aligned(@arena, refitted)
  proof if is_aligned_slot(start, size, alignment) {
    a_block_is_aligned(@arena, refitted, alignment)
  }

  start
}

// Whether this region has the other's blocks, except that one has become another.
spec fn Region.has_replaced(self, before: Region, was: Block, block: Block) -> Bool {
  every at: Int {
    if block.start <= at < block.start + block.class_size {
      (before.bounds(at) is none or before.bounds(at) == was)
        and if block.has(at) { @bounds(at) == block } else { @bounds(at) is none }
    } else if was.has(at) {
      @bounds(at) is none
    } else {
      @has_kept(before, at)
    }
  }
}

// Returns whether the block could be resized where it is. Any bytes that it gains aren't cleared.
inline fn Allocator.resize_in_place(
  edit self,
  edit arena: Arena,
  block: Block,
  size: ClassSize,
  length: Length,
) -> Bool {
  proved require @tracks(arena, no_run),
    arena.has_block(block),
    length <= size <= length + zone_size
  claim never panics
  claim @tracks(arena, no_run) and result == (old arena).can_stay(block, size)
  claim if result {
    arena.has_replaced(old arena, block, Block { start: block.start, length, class_size: size })
      and agree_in(arena.memory, (old arena).memory, block.start, block.end())
  } else {
    arena.has_blocks_of(old arena)
      and arena.has_busy_runs_of(old arena)
      and (arena.has_free_slot(size) or not (old arena).has_free_slot(size))
  }

  proof about_a_block(arena, block.start, block)
  proof about_a_start(arena, block)
  if size == block.class_size {
    arena.set_length(block, length)
    return true
  }

  if not (classes.is_whole_zones(size) and classes.is_whole_zones(block.class_size)) {
    return false
  }

  proof whole_runs_are_full(self, arena, size)
  run = block.start >> zone_bits
  (old_end, end) = (run + (block.class_size >> zone_bits), run + (size >> zone_bits))
  if end < old_end {
    @free_zones.release(end, old_end - end)
  } else {
    @release_spares(edit arena)
    if not @free_zones.acquire_at(old_end, end - old_end) { return false }
    arena.reach(end, used_size: length)
  }

  proof about_a_start(arena, block)
  proof about_a_run(arena, run)
  arena.resize_run(block, size, length)
  true
}

// Copies a block's kept bytes to a place that may overlap it.
inline fn copy_both_ends(edit memory: [u8], to: Size, block: Block, kept: Kept) {
  proved require kept.head + kept.tail <= block.length, to + kept.head + kept.tail <= memory.size
  proved require 0 <= block.start, block.start + block.length <= memory.size
  claim has_both_ends(memory, to, old memory, block, kept)
  claim agree_outside(memory, old memory, to, to + kept.head + kept.tail)
  claim never panics

  // Each end has to be read before the other is written over it.
  is_tail_first = block.start < to < block.end()
  if not is_tail_first { byte_ranges.move(edit memory, to, block.start, kept.head) }
  byte_ranges.move(edit memory, to + kept.head, block.end() - kept.tail, kept.tail)
  if is_tail_first { byte_ranges.move(edit memory, to, block.start, kept.head) }
}

// Moves a block, and returns its new start. It writes no byte until it has found room, so a block
// that's refused is still whole.
fn Allocator.move_block(
  edit self,
  edit arena: Arena,
  block: Block,
  kept: Kept,
  size: ClassSize,
  length: Length,
  alignment: Int,
) -> Size {
  proved require @tracks(arena, no_run), arena.has_block(block), is_request(size, length, alignment)
  proved require kept.head + kept.tail == min(block.length, length)
  claim never panics
  claim @tracks(arena, no_run)
  claim if succeeds {
    arena.has_refitted(old arena, block, Block { start: result, length, class_size: size }, kept)
      and is_aligned_slot(result, size, alignment)
  } else {
    fails :out_of_memory
      and arena.has_blocks_of(old arena)
      and not (old arena).has_room_without(block.start, size, alignment)
  }

  start = {
    if wants_margins(block, size, length) {
      @take_zones_with_margins(edit arena, size, length, alignment)
    } else {
      @take_slot(edit arena, size, length, alignment)
    }
  } catch _ {
    proof about_a_block(old arena, block.start, block)
    return @move_over_own_run(edit arena, block, kept, size, length, alignment)
  }

  spec moved = Block { start, length, class_size: size }
  proof about_a_block(old arena, block.start, block)
  proof about_a_block(arena, block.start, block)
  proof about_a_block(arena, start, moved)
  spec placed = arena
  copy_both_ends(edit arena.memory, start, block, kept)
  proof writing_in_a_block(self, arena, placed, start, kept.head + kept.tail)
  prove has_both_ends(arena.memory, start, (old arena).memory, block, kept)
  spec both = arena
  @free(edit arena, block.start)
  proof adding_and_removing(arena, both, old arena, block, moved, kept)
  start
}

// If a block is alone in its run, then freeing it would make that run's zones free, so they count
// as room. Room is short by now, so its new run is as short as can be.
fn Allocator.move_over_own_run(
  edit self,
  edit arena: Arena,
  block: Block,
  kept: Kept,
  size: ClassSize,
  length: Length,
  alignment: Int,
) -> Size {
  proved require @tracks(arena, no_run), arena.has_block(block), is_request(size, length, alignment)
  proved require kept.head + kept.tail == min(block.length, length)
  proved require not arena.has_idle_row(size.ceil_div(zone_size), in_zones(alignment))
  claim never panics
  claim @tracks(arena, no_run)
  claim if succeeds {
    arena.has_refitted(old arena, block, Block { start: result, length, class_size: size }, kept)
      and is_aligned_slot(result, size, alignment)
  } else {
    fails :out_of_memory
      and arena.has_blocks_of(old arena)
      and not (old arena).has_row_without(block.start, size, alignment)
  }

  @release_spares(edit arena)
  proof about_a_block(arena, block.start, block)
  proof about_a_start(arena, block)
  proof about_a_run(arena, arena.run_of(block.start / zone_size))
  proof a_run_has_just_its_zones(arena, arena.run_of(block.start / zone_size))
  proof the_same_rows(arena, old arena, block.start, size, alignment)
  run = arena.zones[block.start >> zone_bits].run_start >> zone_bits
  if arena.runs[run].live_count > 1 { fail Refusal.out_of_memory }

  first = @free_zones.exchange(
    run,
    arena.zone_count_of(run),
    size.ceil_div(zone_size),
    zone_alignment_of(alignment),
  ) else fail Refusal.out_of_memory

  if not arena.runs[run].is_full() { @open_runs.remove(classes.number_of(block.class_size), run) }
  start = arena.replace_run(block, kept, run, first, size, length)
  proof about_a_run(arena, first)
  if not arena.runs[first].is_full() { @open_runs.add(classes.number_of(size), first) }
  start
}
