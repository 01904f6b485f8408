// Hands out slots, and the runs of zones that they're cut from.

part of lowfat

// The side table at the region's start has this many entries for each zone. A zone of smaller slots
// needs more, and keeps its entries after its last slot. Fewer would save a little room, but
// entries that are spread over the zones miss the cache more often.
const table_entries_per_zone = 256
const table_bytes_per_zone = table_entries_per_zone * entry_size

// A run is known by its first zone. The runs of a class that have a free slot are in a linked list.
data Run {
  zone_count: Size = 0,
  live_count: u16 = 0,
  first_free: u16 = 0,
  previous: Size? = none,
  next: Size? = none,
}

// A class keeps one empty run as a spare, so that a block that comes and goes doesn't have a run
// laid out each time. It's given up when another class needs the room.
data SharedClass { first_open: Size? = none, spare: Size? = none }

// Returns the start of a new block, which is all zeros. It's a multiple of the alignment and of 16,
// and is never 0.
pub fn Region.allocate(edit self, length: Int, alignment: Int = 1) -> Size fails Refusal {
  if length < 0 { fail :negative_length(length) }
  if not alignment.is_power_of_two() { fail :bad_alignment(alignment) }
  if length > @memory.size { fail :out_of_memory }

  size = classes.class_for(length, alignment)
  start = if classes.is_whole_zones(size) {
    @take_whole_zones(size, length, alignment)
  } else {
    @take_shared_slot(size, length)
  }

  @memory[start..start + length].fill(0)
  start
}

// Frees the block that starts here. Its offsets resolve to nothing, until its slot is used again.
pub fn Region.free(edit self, start: Int) fails Refusal {
  block = @bounds(start) else fail :no_block(start)
  if block.start != start { fail :not_a_start(start) }

  zone = @zones[start >> zone_bits]
  run = zone.run_start >> zone_bits
  if classes.is_whole_zones(zone.slot_size) { return @release_run(run) }

  class = classes.number_of(zone.slot_size)
  if @is_full(run) { @link(class, run) }

  slot = u16(zone.slot_of(start))
  @memory.store_le16(zone.entry_at(slot), free_entry + @runs[run].first_free)
  @runs[run].first_free = slot
  @runs[run].live_count -= 1
  if @runs[run].live_count == 0 { @close_run(class, run) }
}

fn Region.take_whole_zones(edit self, size: ClassSize, length: Length, alignment: Int) -> Size {
  zone_count = size >> zone_bits
  first = @acquire_zones(zone_count, max(alignment >> zone_bits, 1)) else fail Refusal.out_of_memory
  @lay_out_run(first, zone_count, size)
  @take_slot(first, length)
}

fn Region.take_shared_slot(edit self, size: SharedSize, length: Length) -> Size {
  class = classes.number_of(size)
  run = @shared_classes[class].first_open else @open_run(class, size)
  start = @take_slot(run, length)
  if @is_full(run) { @unlink(class, run) }
  start
}

fn Region.take_slot(edit self, run: Size, length: Length) -> Size {
  zone = @zones[run]
  slot = @runs[run].first_free
  entry_at = zone.entry_at(slot)

  @runs[run].first_free = @memory.load_le16(entry_at) - free_entry
  @runs[run].live_count += 1
  @memory.store_le16(entry_at, u16(zone.slot_size - length))
  zone.run_start + slot * zone.slot_size
}

fn Region.is_full(self, run: Size) -> Bool { @runs[run].live_count == @zones[run].slot_count }

// Finds a run for a class that has no free slot.
fn Region.open_run(edit self, class: Int, size: SharedSize) -> Size {
  run = @shared_classes[class].spare.take() else @new_run(size)
  @link(class, run)
  run
}

fn Region.close_run(edit self, class: Int, run: Size) {
  @unlink(class, run)
  if @shared_classes[class].spare is none {
    @shared_classes[class].spare = run
  } else {
    @release_run(run)
  }
}

fn Region.link(edit self, class: Int, run: Size) {
  next = replace(edit @shared_classes[class].first_open, run)
  @runs[run].previous = none
  @runs[run].next = next
  if next is some(after) { @runs[after].previous = run }
}

fn Region.unlink(edit self, class: Int, run: Size) {
  Run { previous, next, .. } = @runs[run]
  if next is some(after) { @runs[after].previous = previous }
  if previous is some(before) {
    @runs[before].next = next
  } else {
    @shared_classes[class].first_open = next
  }
}

// If there's no room for a run of the usual length, a shorter one will do.
fn Region.new_run(edit self, size: SharedSize) -> Size {
  for zone_count in reverse size.ceil_div(zone_size)..=classes.usual_run_zones(size) {
    run = @acquire_zones(zone_count, 1) else continue
    @lay_out_run(run, zone_count, size)
    return run
  }

  fail Refusal.out_of_memory
}

fn Region.acquire_zones(edit self, count: Size, alignment: Int) -> Size? {
  // A longer row is placed as if there were no spares, since one in the middle of the free zones
  // would push it aside, and leave them split for as long as it lives.
  if count == 1 and @free_zones.acquire(1, alignment) is some(first) { return first }

  for class in 0..classes.shared_count {
    if @shared_classes[class].spare.take() is some(run) { @release_run(run) }
  }

  @free_zones.acquire(count, alignment)
}

fn Region.release_run(edit self, run: Size) {
  zone_count = @runs[run].zone_count
  @zones[run..run + zone_count].fill(unused_zone)
  @free_zones.release(run, zone_count)
}

// Cuts these zones into free slots.
fn Region.lay_out_run(edit self, first: Size, zone_count: Size, size: ClassSize) {
  run_start = first * zone_size
  run_size = zone_count * zone_size
  has_own_table = size < zone_size / table_entries_per_zone
  slot_count = run_size / if has_own_table { size + entry_size } else { size }

  zone = Zone {
    run_start,
    slot_size: size,
    entries_at: if has_own_table {
      run_start + slot_count * size
    } else {
      first * table_bytes_per_zone
    },
    reciprocal: if classes.is_whole_zones(size) { 0 } else { classes.reciprocal_of(size) },
    slot_count: u16(slot_count),
  }

  @zones[first..first + zone_count].fill(zone)
  @runs[first] = Run { zone_count }
  for slot in 0..zone.slot_count {
    @memory.store_le16(zone.entry_at(slot), u16(free_entry + slot + 1))
  }
}
