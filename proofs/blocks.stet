// Which blocks an arena holds, and what a change to one run does to them.

part of lowfat

// The live block that has this offset. This divides, and reads nothing from the arena's memory.
spec fn Arena.block_at(self, at: Int) -> Block? {
  opaque
  run = @run_of(at / zone_size)
  if at < 0 or run == no_run { none } else { @zone(run).block_at(@model_of(run), at) }
}

// Whether this offset is in the same block as before, if any, and then has the same byte.
spec fn Arena.has_kept(self, before: Arena, at: Int) -> Bool {
  @block_at(at) == before.block_at(at)
    and (@block_at(at) is none or byte_at(@memory, at) == byte_at(before.memory, at))
}

spec fn Arena.has_blocks_of(self, before: Arena) -> Bool {
  @growth.limit == before.growth.limit and every at: Int { @has_kept(before, at) }
}

// Whether this arena has the other's blocks and one more, in a slot where the other has none.
spec fn Arena.has_one_more(self, other: Arena, block: Block) -> Bool {
  @growth.limit == other.growth.limit and every at: Int {
    if block.start <= at < block.start + block.class_size {
      other.block_at(at) is none
        and if block.has(at) { @block_at(at) == block } else { @block_at(at) is none }
    } else {
      @has_kept(other, at)
    }
  }
}

proof fn about_a_block(arena: Arena, at: Int, block: Block) {
  require arena.is_sound(), arena.block_at(at) == block

  spec run = arena.run_of(at / zone_size)
  spec zone = arena.zone(run)
  claim arena.has_run(run) and arena.record_of(run).live_count > 0
  claim block.has(at) and block.class_size == zone.slot_size and 0 <= block.length <= zone.slot_size
  claim run * zone_size <= block.start
    and block.start + block.class_size <= arena.end_of(run) * zone_size <= arena.memory.size
  claim block.start == zone.slot_start(zone.slot_with(at))
    and arena.model_of(run).entry(zone.slot_with(at)) == zone.slot_size + 1 - block.length
  claim every other: Int {
    if block.has(other) { arena.block_at(other) == block }
  }

  about_a_run(arena, run)
  a_block_is_in_its_run(zone, arena.record_of(run), arena.model_of(run), arena.memory, at, block)
}

// A block that starts here has its run's own record in its first zone, or an exact copy of it.
proof fn about_a_start(arena: Arena, block: Block) {
  require arena.is_sound(), arena.block_at(block.start) == block

  spec run = arena.run_of(block.start / zone_size)
  claim arena.zone(block.start / zone_size) == arena.zone(run)
  claim if block.class_size % zone_size == 0 {
    block.start == run * zone_size
      and block.start + block.class_size == arena.end_of(run) * zone_size
      and arena.record_of(run).live_count == 1
      and arena.record_of(run).slot_count == 1
  }
}

proof fn a_block_is_past_the_table(arena: Arena, block: Block) {
  require arena.is_sound(), arena.block_at(block.start) == block
  claim block.length <= arena.growth.limit * 63 / 64 * zone_size

  about_a_block(arena, block.start, block)
}

// A block has no byte of any run's strip.
proof fn a_block_is_apart(arena: Arena, run: Int, at: Int) {
  require arena.is_sound(), arena.has_run(run), arena.block_at(at) is not none
  claim not arena.zone(run).entries_at <= at < arena.zone(run).strip_end()

  own = arena.run_of(at / zone_size)
  if arena.block_at(at) is some(block) {
    about_a_block(arena, at, block)
    about_a_run(arena, own)
    if arena.zone(run).entries_at <= at < arena.zone(run).strip_end() {
      a_run_owns_its_bytes(arena, run, at)
    }
  }
}

// If two arenas differ only in one slot and its entry, they differ only in that slot's block.
proof fn one_slot_is_one_block(live: Arena, free: Arena, run: Int, slot: Int, block: Block) {
  spec zone = live.zone(run)
  spec (with_block, without) = (live.model_of(run), free.model_of(run))

  require live.is_sound(), live.has_run(run), live.zones == free.zones
  require live.growth.limit == free.growth.limit
  require every other in 0..live.zones.size { other == run or live.has_same_run(free, other) }
  require 0 <= slot < live.record_of(run).slot_count, without.entry(slot) == free_entry
  require with_block.entry(slot) == zone.slot_size + 1 - block.length
  require every other in 0..max(without.entries.size, with_block.entries.size) {
    other == slot or without.entry(other) == with_block.entry(other)
  }

  require block.start == zone.slot_start(slot),
    block.class_size == zone.slot_size,
    0 <= block.length <= zone.slot_size
  require every at in 0..live.memory.size {
    zone.entries_at <= at < zone.strip_end()
      or block.start <= at < block.start + block.class_size
      or byte_at(live.memory, at) == byte_at(free.memory, at)
  }

  claim live.has_one_more(free, block)

  about_a_run(live, run)

  prove every at: Int {
    if not block.start <= at < block.start + block.class_size { live.has_kept(free, at) }
  } by {
    about_a_zone(live, at / zone_size)

    if live.block_at(at) is some(other) { a_block_is_apart(live, run, at) }
  }
}

// A block of whole zones is aligned by the choice of its zone, and any other by its slot's size.
spec fn is_aligned_slot(start: Int, size: ClassSize, alignment: Int) -> Bool {
  alignment.is_power_of_two()
    and if size % zone_size == 0 {
      start % zone_size == 0 and start / zone_size % in_zones(alignment) == 0
    } else {
      size & (alignment - 1) == 0
    }
}

proof fn a_block_is_aligned(arena: Arena, block: Block, alignment: Int) {
  spec (start, size) = (block.start, block.class_size)

  require arena.is_sound(), arena.block_at(start) == block, is_aligned_slot(start, size, alignment)

  claim start % 16 == 0 and start % alignment == 0

  run = arena.run_of(start / zone_size)
  about_a_block(arena, start, block)
  about_a_run(arena, run)
  if size % zone_size == 0 {
    a_zone_is_aligned(start / zone_size, alignment)
  } else {
    // The alignment divides both the run's start and the slot's size.
    a_slot_is_aligned(run, arena.zone(run).slot_with(start), size, alignment)
  }
}

// A lookup's multiplication finds the right slot, and its load finds that slot's entry.
proof fn looking_up(arena: Arena, at: Int) {
  require arena.is_sound()

  spec zone = arena.zone(arena.run_of(at / zone_size))
  spec slot = zone.slot_of(at)
  spec place = zone.entries_at + slot * zone.entry_size
  spec entry = Int(arena.memory.load_le16(place) & zone.entry_mask)
  spec start = zone.run_start + slot * zone.slot_size
  spec block = Block { start, length: zone.slot_size + 1 - entry, class_size: zone.slot_size }
  claim if 0 <= at < arena.memory.size {
    arena.zone(at / zone_size).is_copy_of(zone)
      and zone.run_start < arena.memory.size
      and 0 <= slot <= 0xffff
      and 0 <= place <= arena.memory.size - 2
      and 0 <= start <= at
      and if entry != free_entry and block.has(at) {
        arena.block_at(at) == block
      } else {
        arena.block_at(at) is none
      }
  } else {
    arena.block_at(at) is none
  }

  run = arena.run_of(at / zone_size)
  about_a_zone(arena, at / zone_size)
  if at >= 0 and run != no_run {
    about_a_run(arena, run)
    slot_of_divides(zone, arena.end_of(run) * zone_size, at)
    prove entry == zone.entry_in(arena.memory, slot)
  }
}

spec fn Arena.differs_only_in(self, before: Arena, at: Int, count: Int) -> Bool {
  agree_outside(@memory, before.memory, at, at + count)
    and identical(self, Arena { ..before, memory: @memory })
}

// A write inside a block reaches no entry, and no link in a chain.
proof fn writing_in_a_block(allocator: Allocator, now: Arena, before: Arena, at: Int, count: Int) {
  require allocator.is_in_step(before), now.differs_only_in(before, at, count)
  require before.block_at(at) is some(block) and at + count <= block.start + block.length
  claim allocator.is_in_step(now)
  claim every other: Int { now.block_at(other) == before.block_at(other) }

  run = before.run_of(at / zone_size)
  if before.block_at(at) is some(block) { about_a_block(before, at, block) }

  // The run's strip may be in the same zone as the block, but never in the block.
  prove every other in at..at + count {
    not before.zone(run).entries_at <= other < before.zone(run).strip_end()
  } by {
    a_block_is_apart(before, run, other)
  }

  a_run_is_kept(
    before.zone(run),
    before.record_of(run),
    before.model_of(run),
    now.memory,
    before.memory,
  )
  changing_one_run(now, before, run)
}
