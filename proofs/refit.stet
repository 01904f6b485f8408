// What each way of refitting a block does to an arena's runs and blocks, and when it can be done.

part of lowfat

spec fn Arena.has_block(self, block: Block) -> Bool { @block_at(block.start) == block }

// Whether this many bytes at `to` are those that were at `from`.
spec fn is_copied(memory: [u8], to: Int, before: [u8], from: Int, count: Int) -> Bool {
  every at in to..to + count { byte_at(memory, at) == byte_at(before, at - to + from) }
}

// Whether this arena has the other's blocks, except that one has become another with its kept
// bytes. The two may have the same start.
spec fn Arena.has_refitted(self, before: Arena, was: Block, block: Block, kept: Kept) -> Bool {
  has_both_ends(@memory, block.start, before.memory, was, kept)
    and @has_replaced(before, was, block)
}

// Whether the bytes at `to` are the block's kept ones, joined in order.
spec fn has_both_ends(memory: [u8], to: Int, before: [u8], was: Block, kept: Kept) -> Bool {
  is_copied(memory, to, before, was.start, kept.head)
    and is_copied(memory, to + kept.head, before, was.start + was.length - kept.tail, kept.tail)
}

// Whether this arena has the other's blocks, except that one has become another.
spec fn Arena.has_replaced(self, before: Arena, was: Block, block: Block) -> Bool {
  @growth.limit == before.growth.limit and every at: Int {
    if block.start <= at < block.start + block.class_size {
      (before.block_at(at) is none or before.block_at(at) == was)
        and if block.has(at) { @block_at(at) == block } else { @block_at(at) is none }
    } else if was.has(at) {
      @block_at(at) is none
    } else {
      @has_kept(before, at)
    }
  }
}

proof fn a_start_is_aligned(arena: Arena, block: Block) {
  require arena.is_sound(), arena.has_block(block)
  claim block.start % 16 == 0
}

// If two arenas differ only in one live slot's entry, they differ only in its block's length.
proof fn one_entry_is_one_length(now: Arena, before: Arena, block: Block, length: Length) {
  spec run = before.run_of(block.start / zone_size)
  spec zone = before.zone(run)

  require before.is_sound(), before.has_block(block), length <= block.class_size
  require now.zones == before.zones, now.growth.limit == before.growth.limit
  require every other in 0..now.zones.size { other == run or now.has_same_run(before, other) }
  require identical(
    now.model_of(run),
    before.model_of(run).resizing(zone.slot_with(block.start), zone.slot_size + 1 - length),
  )
  require agree_outside(now.memory, before.memory, zone.entries_at, zone.strip_end())

  claim now.has_replaced(before, block, Block { ..block, length })

  about_a_block(before, block.start, block)
  about_a_run(before, run)
  spec resized = Block { ..block, length }

  prove every at in block.start..block.start + block.class_size {
    (before.block_at(at) is none or before.block_at(at) == block)
      and if resized.has(at) { now.block_at(at) == resized } else { now.block_at(at) is none }
  } by {
    prove before.run_of(at / zone_size) == run
  }

  prove every at: Int {
    if not block.start <= at < block.start + block.class_size { now.has_kept(before, at) }
  } by {
    about_a_zone(before, at / zone_size)
    if before.block_at(at) is some(other) { a_block_is_apart(before, run, at) }
  }
}

// A run that counts one live block has no other.
proof fn a_lone_block(arena: Arena, run: Int, block: Block) {
  require arena.is_sound(), arena.has_block(block), run == arena.run_of(block.start / zone_size)
  require arena.record_of(run).live_count == 1
  claim every at: Int {
    if arena.run_of(at / zone_size) == run {
      if block.has(at) { arena.block_at(at) == block } else { arena.block_at(at) is none }
    }
  }

  about_a_block(arena, block.start, block)
  (zone, model) = (arena.zone(run), arena.model_of(run))
  prove every at: Int {
    if arena.run_of(at / zone_size) == run and arena.block_at(at) is some(other) {
      other == block and block.has(at)
    }
  } by {
    if arena.block_at(at) is some(other) {
      about_a_block(arena, at, other)
      a_lone_slot(
        zone,
        arena.record_of(run),
        model,
        arena.memory,
        zone.slot_with(block.start),
        zone.slot_with(at),
      )
    }
  }
}

proof fn a_lone_slot(zone: Zone, run: Run, model: RunModel, memory: [u8], slot: Int, other: Int) {
  require zone.is_sound(run, model, memory), run.live_count == 1
  require model.entry(slot) != 0, model.entry(other) != 0
  claim slot == other

  // Without this slot, the run would have no live one.
  prove model.entries.with_item_at(slot, 0).count(entry => entry != 0) == 0
}

proof fn a_run_has_just_its_zones(arena: Arena, run: Int) {
  require arena.is_sound(), arena.has_run(run)
  claim every zone: Int {
    (arena.run_of(zone) == run) == (run <= zone < arena.end_of(run))
  }
}

// Whether the runs are as they were, except that this one now ends before another zone.
spec fn Arena.has_moved_end(self, before: Arena, run: Int, end: Int) -> Bool {
  @growth.limit == before.growth.limit and @runs == before.runs and every zone: Int {
    if run <= zone < end {
      @run_of(zone) == run
    } else if run <= zone < before.end_of(run) {
      @run_of(zone) == no_run
    } else {
      @zone(zone) == before.zone(zone)
    }
  }
}

// A run of whole zones has one slot, and the same strip however long it is.
proof fn a_whole_run_stays_sound(
  zone: Zone,
  run: Run,
  model: RunModel,
  before: [u8],
  size: ClassSize,
  length: Length,
  memory: [u8],
) {
  spec resized = Zone { ..zone, slot_size: size }
  spec end = (zone.run_start + size) / zone_size

  require zone.is_sound(run, model, before), zone.slot_size % zone_size == 0, run.live_count == 1
  require zone.run_start % zone_size == 0, size % zone_size == 0, length <= size
  require resized.entry_in(memory, 0) == size + 1 - length

  claim zone.strip_end() == resized.strip_end() <= zone.run_start
  claim resized.is_sound(run, RunModel { end, entries: [size + 1 - length], freed: [] }, memory)
}

proof fn moving_an_end(now: Arena, before: Arena, was: Block, block: Block) {
  spec run = was.start / zone_size
  spec (old_end, end) = (before.end_of(run), now.end_of(run))
  spec zone = now.zone(run)

  require before.is_sound(), before.has_block(was), was.class_size % zone_size == 0
  require block.start == was.start,
    block.start + block.class_size == end * zone_size,
    0 <= block.length <= block.class_size
  require identical(now, Arena {
    ..before,
    memory: now.memory,
    zones: now.zones,
    models: now.models,
  })

  require now.has_its_tables(), now.zones.size == before.zones.size, run < end <= now.zones.size
  require zone.slot_size == block.class_size,
    zone == Zone { ..before.zone(run), slot_size: zone.slot_size }
  require every each in 0..now.zones.size {
    if each == run or old_end <= each < end {
      now.zone(each) == zone
    } else if end <= each < old_end {
      now.zone(each) == unused_zone
    } else {
      now.zone(each) == before.zone(each)
    }
  }

  require every each in old_end..end { before.run_of(each) == no_run }
  require every each in 0..now.runs.size { each == run or now.has_same_run(before, each) }
  require now.is_sound_run(run, now.memory),
    now.model_of(run).entry(0) == block.class_size + 1 - block.length
  require zone.strip_end() == before.zone(run).strip_end() <= zone.run_start
  require agree_outside(now.memory, before.memory, zone.entries_at, zone.strip_end())

  claim now.is_sound()
    and now.has_moved_end(before, run, end)
    and now.has_replaced(before, was, block)

  about_a_block(before, was.start, was)
  about_a_start(before, was)
  about_a_run(before, run)
  a_run_has_just_its_zones(before, run)

  chains_are_kept(now.packed, now.memory, before.memory)
  recutting_a_run(now, before, run)

  // The run has just one block, both before and after.
  a_lone_block(before, run, was)
  a_lone_block(now, run, block)  // This isn't needed, but it's the other half of the reason.
}

// Whether the runs are as they were, except that one has gone, and one with a block is in
// first..end.
spec fn Arena.has_replaced_run(self, before: Arena, run: Int, first: Int, end: Int) -> Bool {
  @growth.limit == before.growth.limit and @record_of(first).live_count == 1 and every zone: Int {
    if first <= zone < end {
      @run_of(zone) == first
    } else if before.run_of(zone) == run {
      @run_of(zone) == no_run
    } else {
      @zone(zone) == before.zone(zone) and @record_of(zone) == before.record_of(zone)
    }
  }
}

proof fn a_shortest_run(size: ClassSize) {
  require is_run_class(size)
  claim is_run_length(size, size.ceil_div(zone_size))

  if classes.is_shared(size) { _ = classes.usual_run_zones(size) }
}

proof fn ending_a_lone_block(now: Arena, before: Arena, run: Int, block: Block) {
  require before.is_sound(), before.has_block(block), run == before.run_of(block.start / zone_size)
  require before.record_of(run).live_count == 1
  require now.has_blocks_outside(before, run), before.has_started(now, run, before.end_of(run))
  claim before.has_one_more(now, block)

  about_a_block(before, block.start, block)
  a_lone_block(before, run, block)
  a_run_has_just_its_zones(before, run)
}

// No run or block depends on the bytes of an unused zone.
proof fn writing_in_unused_zones(now: Arena, before: Arena, at: Int, count: Int) {
  require before.is_sound(), now.differs_only_in(before, at, count), before.packed.end <= at
  require every other in at..at + count { before.run_of(other / zone_size) == no_run }
  claim now.is_sound() and now.has_blocks_of(before)

  changing_an_empty_run(now, before, no_run)
}

proof fn keeping_both_ends(now: [u8], copied: [u8], to: Int, before: [u8], was: Block, kept: Kept) {
  require has_both_ends(copied, to, before, was, kept)
  require agree_in(now, copied, to, to + kept.head + kept.tail)
  claim has_both_ends(now, to, before, was, kept)
}

// A block moves if it's copied to a new one, and then freed.
proof fn adding_and_removing(
  now: Arena,
  both: Arena,
  before: Arena,
  was: Block,
  block: Block,
  kept: Kept,
) {
  require before.is_sound(),
    before.has_block(was),
    0 <= block.length <= block.class_size,
    block.class_size > 0
  require both.has_one_more(before, block), both.has_one_more(now, was)
  require kept.head + kept.tail <= block.length
  require has_both_ends(both.memory, block.start, before.memory, was, kept)
  claim now.has_refitted(before, was, block, kept)
}
