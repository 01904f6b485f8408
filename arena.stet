// The region's memory, and the runs of slots that it's cut into. The allocator chooses which run to
// use, and where a new one goes.

part of lowfat

type Arena {
  // The first zones are a side table. Each of the rest is free, or is part of a run of slots.
  memory: List<u8>,
  zones: List<Zone>,

  // A lookup reads none of these.
  runs: List<Run>,
  packed: PackedEntries,
  growth: Growth,
  reserved: List<u8>,
  models: ProofOnly<List<RunModel>>,
} where memory.size == zones.size * zone_size

fn Arena.new(zone_count: Size) -> Arena {
  claim result.is_sound() and result.growth.limit == zone_count
  claim every zone: Int { result.run_of(zone) == no_run }

  first_zones = first_zone_count(zone_count)
  Arena {
    memory: List.filled(first_zones * zone_size, u8(0)),
    zones: List.filled(first_zones, unused_zone),
    runs: List.filled(zone_count, Run {}),
    packed: PackedEntries.new(zone_count),
    growth: Growth { reached: table_zone_count(zone_count), limit: zone_count },
    reserved: reserve_for_growth(zone_count),
    models: proof_only(range_list(0, zone_count).map(_ => RunModel.empty(0, zone_size))),
  }
}

// Cuts a row of unused zones into free slots.
fn Arena.start_run(edit self, first: Size, zone_count: Size, size: ClassSize) {
  var row = home_of(first, size)
  if not classes.is_whole_zones(size) and @packed.take_row(@memory, size, first) is some(packed) {
    row = packed
  }

  @memory[row..row + row_size(size)].fill(free_entry)
  @zones[first..first + zone_count].fill(Zone.new(first, size, row))
  @runs[first] = Run { slot_count: u16(slot_count_of(size, zone_count)) }
}

// Makes an empty run's zones unused, and returns how many it had.
fn Arena.end_run(edit self, first: Size) -> Size {
  zone = @zones[first]
  if @packed.start <= zone.entries_at < @packed.end {
    @packed.release_row(edit @memory, zone.entries_at, zone.slot_size)
  }

  count = @zones[first..].find_where(other => other.run_start != zone.run_start)
    else (@zones.size - first)
  @zones[first..first + count].fill(unused_zone)
  count
}

// Puts a block in a run that has a free slot, and returns its start.
inline fn Arena.take_slot(edit self, first: Size, length: Length) -> Size {
  proved require @is_sound(), @has_run(first), not @record_of(first).is_full()
  proved require length <= @zone(first).slot_size
  claim @is_sound() and @has_recounted(old self, first, 1)
  claim @has_one_more(old self, Block { start: result, length, class_size: @zone(first).slot_size })
  claim @record_of(first).slot_count > 1 or result == first * zone_size

  spec before = self
  spec slot = @record_of(first).first_free
  proof about_a_run(self, first)
  zone = @zones[first]
  spec taken = @model_of(first).taking(slot, zone.slot_size + 1 - length)
  start = @runs[first].take_slot(zone, edit @memory, length, proof_only(@model_of(first)))
  @models = proof_only(@models.with_item_at(first, taken))
  proof changing_one_run(self, before, first)
  proof one_slot_is_one_block(self, before, first, slot, Block {
    start,
    length,
    class_size: zone.slot_size,
  })

  start
}

// Frees the slot of the block that starts here.
inline fn Arena.free_slot(edit self, first: Size, start: Length) {
  proved require @is_sound(), first == @run_of(start / zone_size), @block_at(start)?.start == start
  claim @is_sound() and @has_recounted(old self, first, -1)
  claim (old self).block_at(start) is some(block) and (old self).has_one_more(self, block)

  spec before = self
  spec block = @block_at(start) else Block { start, length: 0, class_size: 0 }
  spec slot = @zone(first).slot_with(start)
  proof {
    about_a_block(self, start, block)
    about_a_zone(self, start / zone_size)
    about_a_run(self, first)
  }

  zone = @zones[start >> zone_bits]
  @runs[first].free_slot(zone, edit @memory, start, proof_only(@model_of(first)))
  @models = proof_only(@models.with_item_at(first, @model_of(first).freeing(slot)))
  proof changing_one_run(self, before, first)
  proof one_slot_is_one_block(before, self, first, slot, block)
}
