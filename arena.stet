// The region's memory, and the runs of slots that it's cut into. The allocator chooses which run to
// use, and where a new one goes.

part of lowfat

type Arena {
  // The first zones are a side table. Each of the rest is free, or is part of a run of slots.
  memory: List<u8>,
  zones: List<Zone>,

  // A lookup reads none of these.
  runs: List<Run>,
  packed: PackedEntries,
  growth: Growth,
  reserved: List<u8>,
} where memory.size == zones.size * zone_size

// A run is known by its first zone. Its free slots are in a chain: each but the last begins with
// the number of the next, which is safe since no call can reach a free slot. The slots from
// first_unused on have never held a block, and end the chain in order without being written.
data Run { slot_count: u16 = 0, live_count: u16 = 0, first_free: u16 = 0, first_unused: u16 = 0 }

fn Run.is_full(self) -> Bool { @live_count == @slot_count }

fn Arena.new(zone_count: Size) -> Arena {
  first_zones = first_zone_count(zone_count)
  Arena {
    memory: List.filled(first_zones * zone_size, u8(0)),
    zones: List.filled(first_zones, unused_zone),
    runs: List.filled(zone_count, Run {}),
    packed: PackedEntries.new(zone_count),
    growth: Growth { reached: table_zone_count(zone_count), limit: zone_count },
    reserved: reserve_for_growth(zone_count),
  }
}

// Cuts a row of unused zones into free slots.
fn Arena.start_run(edit self, first: Size, zone_count: Size, size: ClassSize) {
  var row = home_of(first, size)
  if not classes.is_whole_zones(size) and @packed.take_row(@memory, size, first) is some(packed) {
    row = packed
  }

  @memory[row..row + row_size(size)].fill(free_entry)
  @zones[first..first + zone_count].fill(Zone.new(first, size, row))
  @runs[first] = Run { slot_count: u16(slot_count_of(size, zone_count)) }
}

// Makes an empty run's zones unused, and returns how many it had.
fn Arena.end_run(edit self, first: Size) -> Size {
  zone = @zones[first]
  if @packed.start <= zone.entries_at < @packed.end {
    @packed.release_row(edit @memory, zone.entries_at, zone.slot_size)
  }

  count = @zones[first..].find_where(other => other.run_start != zone.run_start)
    else (@zones.size - first)
  @zones[first..first + count].fill(unused_zone)
  count
}

// Puts a block in a run that has a free slot, and returns its start.
inline fn Arena.take_slot(edit self, first: Size, length: Length) -> Size {
  zone = @zones[first]
  edit run = @runs[first]
  slot = run.first_free
  start = zone.run_start + slot * zone.slot_size
  run.live_count += 1
  if run.is_full() {
    run.first_unused = run.slot_count
  } else if slot == run.first_unused {
    (run.first_free, run.first_unused) = (slot + 1, slot + 1)
  } else {
    run.first_free = @memory.load_le16(start)
  }

  zone.set_entry(edit @memory, slot, zone.entry_for(length))
  start
}

// Frees the slot of the block that starts here.
inline fn Arena.free_slot(edit self, first: Size, start: Length) {
  zone = @zones[start >> zone_bits]
  edit run = @runs[first]
  slot = u16(zone.slot_of(start))
  zone.set_entry(edit @memory, slot, free_entry)
  if not run.is_full() { @memory.store_le16(start, run.first_free) }

  run.first_free = slot
  run.live_count -= 1
}
