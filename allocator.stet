// Hands out slots, and the runs of zones that they're cut from.

part of lowfat

// The side table at the region's start has this many entries for each zone. A zone of smaller slots
// needs more, and keeps its entries after its last slot.
const table_entries_per_zone = 16
const table_bytes_per_zone = table_entries_per_zone * entry_size

// A run is known by its first zone. The runs of a class that have a free slot are in a linked list.
data Run { zone_count: Size = 0, live_count: u16 = 0, first_free: u16 = 0, next: Size? = none }

data SharedClass { first_open: Size? = none }

// Returns the start of a new block, which is all zeros. It's a multiple of the alignment and of 16,
// and is never 0.
pub fn Region.allocate(edit self, length: Int, alignment: Int = 1) -> Size fails Refusal {
  if length < 0 { fail :negative_length(length) }
  if not alignment.is_power_of_two() { fail :bad_alignment(alignment) }
  if length > @memory.size { fail :out_of_memory }

  size = classes.class_for(length, alignment)
  start = if classes.is_whole_zones(size) {
    @take_whole_zones(size, length, alignment)
  } else {
    @take_shared_slot(size, length)
  }

  @memory[start..start + length].fill(0)
  start
}

fn Region.take_whole_zones(edit self, size: ClassSize, length: Length, alignment: Int) -> Size {
  zone_count = size >> zone_bits
  first =
    @free_zones.acquire(zone_count, max(alignment >> zone_bits, 1)) else fail Refusal.out_of_memory
  @lay_out_run(first, zone_count, size)
  @take_slot(first, length)
}

fn Region.take_shared_slot(edit self, size: SharedSize, length: Length) -> Size {
  class = classes.number_of(size)
  run = @shared_classes[class].first_open else @open_run(class, size)
  start = @take_slot(run, length)
  if @is_full(run) { @shared_classes[class].first_open = @runs[run].next }
  start
}

fn Region.take_slot(edit self, run: Size, length: Length) -> Size {
  zone = @zones[run]
  slot = @runs[run].first_free
  entry_at = zone.entry_at(slot)

  @runs[run].first_free = @memory.load_le16(entry_at) - free_entry
  @runs[run].live_count += 1
  @memory.store_le16(entry_at, u16(zone.slot_size - length))
  zone.run_start + slot * zone.slot_size
}

fn Region.is_full(self, run: Size) -> Bool { @runs[run].live_count == @zones[run].slot_count }

// Finds a run for a class that has no free slot. If there's no room for one of the usual length, a
// shorter one will do.
fn Region.open_run(edit self, class: Int, size: SharedSize) -> Size {
  for zone_count in reverse size.ceil_div(zone_size)..=classes.usual_run_zones(size) {
    run = @free_zones.acquire(zone_count, 1) else continue
    @lay_out_run(run, zone_count, size)
    @shared_classes[class].first_open = run
    return run
  }

  fail Refusal.out_of_memory
}

// Cuts these zones into free slots.
fn Region.lay_out_run(edit self, first: Size, zone_count: Size, size: ClassSize) {
  run_start = first * zone_size
  run_size = zone_count * zone_size
  has_own_table = size < zone_size / table_entries_per_zone
  slot_count = run_size / if has_own_table { size + entry_size } else { size }

  zone = Zone {
    run_start,
    slot_size: size,
    entries_at: if has_own_table {
      run_start + slot_count * size
    } else {
      first * table_bytes_per_zone
    },
    reciprocal: if classes.is_whole_zones(size) { 0 } else { classes.reciprocal_of(size) },
    slot_count: u16(slot_count),
  }

  @zones[first..first + zone_count].fill(zone)
  @runs[first] = Run { zone_count }
  for slot in 0..slot_count {
    @memory.store_le16(zone.entry_at(slot), u16(free_entry + slot + 1))
  }
}
