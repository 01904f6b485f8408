// When an arena has room for a block. None of this reads the allocator's records, so a zone or a
// slot that the allocator had lost would still count as room.

part of lowfat

// Whether this zone could hold blocks, and no run with a live block has it.
spec fn Arena.is_idle(self, zone: Int) -> Bool {
  @can_use(zone) and (@run_of(zone) == no_run or @record_of(@run_of(zone)).live_count == 0)
}

// The number of live blocks in the run that has this zone.
spec fn Arena.live_count_at(self, zone: Int) -> Int {
  if @run_of(zone) == no_run { 0 } else { @record_of(@run_of(zone)).live_count }
}

// Whether only empty runs have come or gone.
spec fn Arena.has_busy_runs_of(self, before: Arena) -> Bool {
  every zone: Int {
    @is_idle(zone) == before.is_idle(zone)
      and @live_count_at(zone) == before.live_count_at(zone)
      and (@live_count_at(zone) == 0 or @run_of(zone) == before.run_of(zone))
  }
}

// A row has this alignment in bytes if the number of its first zone is a multiple of the result.
spec fn in_zones(alignment: Int) -> Int { max(alignment >> zone_bits, 1) }

spec fn Arena.has_idle_row(self, count: Int, zone_alignment: Int) -> Bool {
  zone_alignment > 0 and any first: Size {
    first % zone_alignment == 0 and every zone in first..first + count { @is_idle(zone) }
  }
}

spec fn Arena.has_free_slot(self, size: Int) -> Bool {
  any run: Int {
    @has_run(run)
      and @zone(run).slot_size == size
      and @record_of(run).live_count < @record_of(run).slot_count
  }
}

// The class has a free slot, or a row of idle zones would hold one at this alignment.
spec fn Arena.has_room(self, size: Int, alignment: Int) -> Bool {
  opaque
  @has_free_slot(size) or @has_idle_row(size.ceil_div(zone_size), in_zones(alignment))
}

proof fn every_zone_has_a_small_alignment(arena: Arena, size: Int, alignment: Int) {
  claim if alignment <= zone_size { arena.has_room(size, alignment) == arena.has_room(size, 1) }
}

// Once the spares are given up, each idle zone is free.
proof fn idle_zones_are_free(allocator: Allocator, arena: Arena) {
  require allocator.tracks(arena, no_run)
  require every class in 0..classes.shared_count { allocator.spares[class] is none }
  claim every zone: Int { arena.is_idle(zone) == allocator.free_zones.has(zone) }
}

proof fn whole_runs_are_full(allocator: Allocator, arena: Arena, size: ClassSize) {
  require allocator.tracks(arena, no_run), size % zone_size == 0
  claim every run: Int {
    if arena.has_run(run) and arena.zone(run).slot_size == size { arena.record_of(run).is_full() }
  }
}

// A run's count of live blocks is only above 0 if it really has one.
proof fn a_busy_run_has_a_block(arena: Arena, run: Int) {
  require arena.is_sound(), arena.has_run(run), arena.record_of(run).live_count > 0
  claim any at in run * zone_size..arena.end_of(run) * zone_size { arena.block_at(at) is not none }

  (zone, model) = (arena.zone(run), arena.model_of(run))
  if model.entries.find_where(entry => entry != 0) is some(slot) {
    start = zone.slot_start(slot)
    unfold arena.block_at(start)
  }
}

proof fn an_empty_arena_has_room(arena: Arena, size: ClassSize) {
  spec first = arena.growth.limit.ceil_div(64)

  require arena.is_sound(), every at: Int { arena.block_at(at) is none }

  claim if size <= (arena.growth.limit - first) * zone_size { arena.has_room(size, 1) }

  prove every zone in first..arena.growth.limit { arena.is_idle(zone) } by {
    run = arena.run_of(zone)
    if run != no_run and arena.record_of(run).live_count > 0 { a_busy_run_has_a_block(arena, run) }
  }
}

// Whether a block that has its alignment can keep its start in this class.
spec fn Arena.can_stay(self, block: Block, size: Int) -> Bool {
  size == block.class_size
    or (size % zone_size == 0
      and block.class_size % zone_size == 0
      and every zone in (block.start + block.class_size) / zone_size
          ..(block.start + size) / zone_size {
            @is_idle(zone)
          })
}

// Whether this zone would be idle, if the block that starts here were freed.
spec fn Arena.is_idle_without(self, start: Int, zone: Int) -> Bool {
  @is_idle(zone) or (@run_of(zone) == @run_of(start / zone_size) and @live_count_at(zone) == 1)
}

spec fn Arena.has_row_without(self, start: Int, size: Int, alignment: Int) -> Bool {
  any first: Size {
    first % in_zones(alignment) == 0
      and every zone in first..first + size.ceil_div(zone_size) { @is_idle_without(start, zone) }
  }
}

// Whether there would be room, if the block that starts here were freed. That leaves out its own
// slot in a shared class, where it can always stay.
spec fn Arena.has_room_without(self, start: Int, size: Int, alignment: Int) -> Bool {
  opaque
  @has_free_slot(size) or @has_row_without(start, size, alignment)
}

// Giving up empty runs doesn't change which rows there are.
proof fn the_same_rows(now: Arena, before: Arena, start: Int, size: Int, alignment: Int) {
  spec (count, zone_alignment) = (size.ceil_div(zone_size), in_zones(alignment))

  require now.has_busy_runs_of(before), before.live_count_at(start / zone_size) > 0

  claim if before.has_row_without(start, size, alignment) {
    now.has_row_without(start, size, alignment)
  }

  claim if now.has_idle_row(count, zone_alignment) { before.has_idle_row(count, zone_alignment) }
}

proof fn an_idle_row(arena: Arena, first: Size, count: Int, zone_alignment: Int) {
  require zone_alignment > 0,
    first % zone_alignment == 0,
    every zone in first..first + count { arena.is_idle(zone) }
  claim arena.has_idle_row(count, zone_alignment)
}

proof fn a_run_holds_a_slot(arena: Arena, run: Int) {
  require arena.is_sound(), arena.has_run(run)
  claim every zone in run..run + arena.zone(run).slot_size.ceil_div(zone_size) {
    arena.can_use(zone) and arena.run_of(zone) == run
  }
}

proof fn a_free_slot(arena: Arena, run: Int, size: Int) {
  require arena.is_sound(),
    arena.has_run(run),
    arena.zone(run).slot_size == size,
    not arena.record_of(run).is_full()
  claim arena.has_room(size, 1)
}

// Whether each of this arena's runs is one that the other has, with the same records.
spec fn Arena.has_only_runs_of(self, before: Arena) -> Bool {
  every run: Int {
    if @has_run(run) {
      @zone(run) == before.zone(run) and @record_of(run) == before.record_of(run)
    }
  }
}

// Whether the only new room is what the block that started here had.
spec fn Arena.has_freed_only(self, before: Arena, start: Int) -> Bool {
  own = before.run_of(start / zone_size)
  (every zone: Int { not @is_idle(zone) or before.is_idle_without(start, zone) })
    and every run: Int {
      if @has_run(run) {
        @zone(run) == before.zone(run)
          and if run == own {
            @zone(run).slot_size % zone_size != 0
          } else {
            @record_of(run) == before.record_of(run)
          }
      }
    }
}

// Freeing a block makes no more room than resizing it would count on.
proof fn freeing_makes_no_more_room(
  now: Arena,
  before: Arena,
  block: Block,
  size: ClassSize,
  alignment: Int,
) {
  require before.is_sound(), before.has_block(block), now.has_freed_only(before, block.start)
  require alignment.is_power_of_two(), size % zone_size == 0 or size & (alignment - 1) == 0
  require now.has_room(size, alignment)
  claim before.has_room_without(block.start, size, alignment)
    or (size == block.class_size and block.start % alignment == 0)

  if size == block.class_size and size % zone_size != 0 {
    a_block_is_aligned(before, block, alignment)
  }
}
