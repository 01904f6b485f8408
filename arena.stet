// The region's memory, and the runs of slots that it's cut into. The allocator chooses which run to
// use, and where a new one goes.

part of lowfat

type Arena {
  // The first zones are a side table. Each of the rest is free, or is part of a run of slots.
  memory: List<u8>,
  zones: List<Zone>,

  // A lookup reads none of these.
  runs: List<Run>,
  packed: PackedEntries,
  growth: Growth,
  reserved: List<u8>,  // This is empty, but may have room for the move to huge pages.
  models: ProofOnly<List<RunModel>>,
} where memory.size == zones.size * zone_size

fn Arena.new(zone_count: ZoneCount) -> Arena {
  claim result.is_sound() and result.growth.limit == zone_count
  claim every zone: Int { result.run_of(zone) == no_run }

  memory = first_memory(zone_count)
  first_zones = memory.size >> zone_bits
  var arena = Arena {
    memory,
    zones: List.filled(first_zones, unused_zone),
    runs: List.filled(zone_count, Run {}),
    packed: PackedEntries.new(zone_count),
    growth: Growth { reached: table_zone_count(zone_count), limit: zone_count },
    reserved: room_for_region(zone_count),
    models: proof_only(range_list(0, zone_count).map(_ => RunModel.empty(0, zone_size))),
  }

  // Every region asks for its room now, so that one that's too large for the machine is found out
  // by Region.new. A small one gives it back, since room for a short list may take memory at once.
  if is_small_region(zone_count) { arena.reserved = [] }
  arena
}

// Cuts a row of unused zones into free slots.
fn Arena.start_run(edit self, first: Size, zone_count: Size, size: ClassSize) {
  proved require @is_sound(), is_run_length(size, zone_count)
  proved require @packed.end <= first * zone_size, first + zone_count <= @zones.size
  proved require every zone in first..first + zone_count { @run_of(zone) == no_run }
  claim @is_sound() and @has_blocks_of(old self)
  claim @has_started(old self, first, first + zone_count) and @zone(first).slot_size == size
  claim @record_of(first).live_count == 0 and @record_of(first).first_free == 0
  claim agree_in(@memory, old @memory, first * zone_size, first * zone_size + size)
  claim never panics

  spec before = self
  proof strips_fit_their_homes(size)
  var strip = home_of(first, size)
  if not classes.is_whole_zones(size) and @packed.take_strip(@memory, size, first) is some(packed) {
    strip = packed
  }

  @memory[strip..strip + strip_size(size)].fill(free_entry)
  zone = Zone.new(first, size, strip)
  @zones[first..first + zone_count].fill(zone)
  @runs[first] = Run { slot_count: u16(slot_count_of(size, zone_count)) }
  @models = proof_only(@models.with_item_at(first, RunModel.empty(first + zone_count, size)))
  proof {
    a_new_run_is_laid_out(zone, first, zone_count, size, strip)
    a_new_run_is_sound(zone, @record_of(first), first + zone_count, @memory)
    starting_a_run(self, before, first)
  }
}

// Starts a run of whole zones with its one block, and returns that block's start. Any new bytes
// that it reaches beyond used_size count as skipped.
inline fn Arena.start_whole_run(
  edit self,
  first: Size,
  size: ClassSize,
  length: Length,
  used_size: Size,
) -> Size {
  spec end = first + size / zone_size
  proved require @is_sound(), size % zone_size == 0, length <= size <= length + zone_size
  proved require @can_use(first),
    @can_use(end - 1),
    every zone in first..end { @run_of(zone) == no_run }

  zone_count = size >> zone_bits
  @reach(first + zone_count, used_size)
  @start_run(first, zone_count, size)
  proof about_a_run(self, first)
  @take_slot(first, length)
}

// Makes a run's zones unused, and returns how many it had. It leaves their bytes alone.
fn Arena.end_run(edit self, first: Size) -> Size {
  proved require @is_sound(), @has_run(first)
  claim @is_sound() and @has_blocks_outside(old self, first)
  claim if (old self).record_of(first).live_count == 0 { @has_blocks_of(old self) }
  claim (old self).has_started(self, first, first + result)
    and first + result == (old self).end_of(first)
  claim agree_outside(@memory, old @memory, 0, @packed.end)
  claim never panics

  spec before = self
  zone = @zones[first]
  count = @zone_count_of(first)
  if @packed.start <= zone.entries_at < @packed.end {
    @packed.release_strip(edit @memory, zone.entries_at, zone.slot_size)
  }

  @zones[first..first + count].fill(unused_zone)
  proof ending_a_run(self, before, first)
  count
}

fn Arena.zone_count_of(self, first: Size) -> Size {
  proved require @is_sound(), @has_run(first)
  claim first + result == @end_of(first)
  claim never panics

  proof about_a_zone(self, @end_of(first))
  run_start = @zones[first].run_start
  @zones[first..].find_where(zone => zone.run_start != run_start) else (@zones.size - first)
}

// The run that has this zone, or no_run. The region needn't have reached it.
fn Arena.run_at(self, zone: Int) -> Size {
  claim result == @run_of(zone)

  (@zones.get(zone) else unused_zone).run_start >> zone_bits
}

// Puts a block in a run that has a free slot, and returns its start.
inline fn Arena.take_slot(edit self, first: Size, length: Length) -> Size {
  proved require @is_sound(), @has_run(first), not @record_of(first).is_full()
  proved require length <= @zone(first).slot_size <= length + zone_size
  claim @is_sound() and @has_recounted(old self, first, 1)
  claim @has_one_more(old self, Block { start: result, length, class_size: @zone(first).slot_size })
  claim (old self).record_of(first).first_free > 0 or result == first * zone_size
  claim @record_of(first).slot_count > 1 or result == first * zone_size
  claim agree_outside(@memory, old @memory, @zone(first).entries_at, @zone(first).strip_end())
  claim never panics

  spec before = self
  spec slot = @record_of(first).first_free
  proof about_a_run(self, first)
  zone = @zones[first]
  spec taken = @model_of(first).taking(slot, zone.slot_size + 1 - length)
  start = @runs[first].take_slot(zone, edit @memory, length, proof_only(@model_of(first)))
  @models = proof_only(@models.with_item_at(first, taken))
  proof changing_one_run(self, before, first)
  proof one_slot_is_one_block(self, before, first, slot, Block {
    start,
    length,
    class_size: zone.slot_size,
  })

  start
}

// Frees the slot of the block that starts here.
inline fn Arena.free_slot(edit self, first: Size, start: Length) {
  proved require @is_sound(), first == @run_of(start / zone_size), @block_at(start)?.start == start
  claim @is_sound() and @has_recounted(old self, first, -1)
  claim (old self).block_at(start) is some(block) and (old self).has_one_more(self, block)
  claim never panics

  spec before = self
  spec block = @block_at(start) else Block { start, length: 0, class_size: 0 }
  spec slot = @zone(first).slot_with(start)
  proof {
    about_a_block(self, start, block)
    about_a_start(self, block)
    about_a_zone(self, start / zone_size)
    about_a_run(self, first)
  }

  zone = @zones[start >> zone_bits]
  @runs[first].free_slot(zone, edit @memory, start, proof_only(@model_of(first)))
  @models = proof_only(@models.with_item_at(first, @model_of(first).freeing(slot)))
  proof changing_one_run(self, before, first)
  proof one_slot_is_one_block(before, self, first, slot, block)
}

// Gives a block another length that its slot holds.
fn Arena.set_length(edit self, block: Block, length: Length) {
  spec first = (old self).run_of(block.start / zone_size)
  proved require @is_sound(), @has_block(block), length <= block.class_size <= length + zone_size
  claim @is_sound() and @has_recounted(old self, first, 0)
  claim @has_replaced(old self, block, Block { ..block, length })
  claim agree_in(@memory, old @memory, block.start, block.end())
  claim never panics

  spec before = self
  proof {
    about_a_block(self, block.start, block)
    about_a_start(self, block)
    about_a_run(self, first)
  }

  zone = @zones[block.start >> zone_bits]
  run = zone.run_start >> zone_bits
  spec resized = @model_of(run).resizing(zone.slot_with(block.start), zone.slot_size + 1 - length)
  @runs[run].set_length(zone, edit @memory, block.start, length, proof_only(@model_of(run)))
  @models = proof_only(@models.with_item_at(run, resized))
  proof changing_one_run(self, before, run)
  proof one_entry_is_one_length(self, before, block, length)
  prove every at in block.start..block.end() {
    byte_at(@memory, at) == byte_at(before.memory, at)
  } by {
    a_block_is_apart(before, run, at)
  }
}

// Gives a block of whole zones another number of them, by moving its run's end.
fn Arena.resize_run(edit self, block: Block, size: ClassSize, length: Length) {
  spec run = block.start / zone_size
  spec run_end = (block.start + size) / zone_size
  proved require @is_sound(), @has_block(block), block.class_size % zone_size == 0
  proved require size % zone_size == 0, length <= size <= length + zone_size, run_end <= @zones.size
  proved require every zone in (block.start + block.class_size) / zone_size..run_end {
    @run_of(zone) == no_run
  }

  claim @is_sound() and @has_moved_end(old self, run, run_end) and @zone(run).slot_size == size
  claim @has_replaced(old self, block, Block { start: block.start, length, class_size: size })
  claim agree_in(@memory, old @memory, block.start, block.end())
  claim never panics

  spec before = self
  proof {
    about_a_block(self, block.start, block)
    about_a_start(self, block)
    about_a_run(self, run)
  }

  first = block.start >> zone_bits
  (old_end, end) = (first + (block.class_size >> zone_bits), first + (size >> zone_bits))
  zone = Zone { ..@zones[first], slot_size: size }
  @zones[first] = zone
  if end > old_end {
    @zones[old_end..end].fill(zone)
  } else {
    @zones[end..old_end].fill(unused_zone)
  }

  zone.set_entry(edit @memory, 0, zone.entry_for(length))
  @models = proof_only(
    @models.with_item_at(first, RunModel { end, entries: [size + 1 - length], freed: [] })
  )
  proof a_whole_run_stays_sound(
    before.zone(first),
    @record_of(first),
    before.model_of(first),
    before.memory,
    size,
    length,
    @memory,
  )
  proof moving_an_end(self, before, block, Block { start: block.start, length, class_size: size })
}

// Moves a run's only block to a new run, which may overlap the old one, and returns its new start.
fn Arena.replace_run(
  edit self,
  block: Block,
  kept: Kept,
  run: Size,
  first: Size,
  size: ClassSize,
  length: Length,
) -> Size {
  spec end = first + size.ceil_div(zone_size)
  proved require @is_sound(), @has_block(block), run == @run_of(block.start / zone_size)
  proved require @record_of(run).live_count == 1,
    is_run_class(size),
    length <= size <= length + zone_size
  proved require kept.head + kept.tail == min(block.length, length)
  proved require @can_use(first), @can_use(end - 1)
  proved require every zone in first..end { @run_of(zone) == no_run or @run_of(zone) == run }
  claim @is_sound()
    and @has_replaced_run(old self, run, first, end)
    and @zone(first).slot_size == size
  claim result == first * zone_size
  claim @has_refitted(old self, block, Block { start: result, length, class_size: size }, kept)
  claim never panics

  spec before = self
  proof about_a_block(self, block.start, block)
  proof a_shortest_run(size)

  // The order matters. Reaching new zones may drop the bytes that aren't in a run, and a new run's
  // entries may lie where the block was.
  zone_count = size.ceil_div(zone_size)
  @reach(first + zone_count, used_size: length)
  spec reached = self
  proof a_lone_block(self, run, block)
  _ = @end_run(run)
  spec ended = self
  prove before.has_one_more(ended, block) by { ending_a_lone_block(ended, reached, run, block) }
  copy_both_ends(edit @memory, first * zone_size, block, kept)
  proof writing_in_unused_zones(self, ended, first * zone_size, kept.head + kept.tail)
  prove has_both_ends(@memory, first * zone_size, before.memory, block, kept)
  spec copied = @memory
  @start_run(first, zone_count, size)
  proof about_a_run(self, first)
  start = @take_slot(first, length)
  proof keeping_both_ends(@memory, copied, start, before.memory, block, kept)
  start
}
