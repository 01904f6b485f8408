// Hands out slots, and the runs of zones that they're cut from.

part of lowfat

// A run is known by its first zone. Its free slots are in a chain: each but the last begins with
// the number of the next, which is safe since no call can reach a free slot. The slots from
// first_unused on have never held a block, and end the chain in order without being written.
data Run { slot_count: u16 = 0, live_count: u16 = 0, first_free: u16 = 0, first_unused: u16 = 0 }

// Returns the start of a new block, which is all zeros. It's a multiple of the alignment and of 16,
// and is never 0.
pub simd fn Region.allocate(edit self, length: Int, alignment: Int = 1) -> Size fails Refusal {
  if length < 0 { fail :negative_length(length) }
  if not alignment.is_power_of_two() { fail :bad_alignment(alignment) }
  if length > @growth.limit * zone_size { fail :out_of_memory }

  size = classes.class_for(length, alignment)
  start = if classes.is_whole_zones(size) {
    @take_whole_zones(size, length, alignment)
  } else {
    @take_shared_slot(size, length)
  }

  rows.fill(edit @memory[start..start + length], 0)
  start
}

// Frees the block that starts here. Its offsets resolve to nothing, until its slot is used again.
pub fn Region.free(edit self, start: Int) fails Refusal {
  block = @bounds(start) else fail :no_block(start)
  if block.start != start { fail :not_a_start(start) }

  zone = @zones[start >> zone_bits]
  run = zone.run_start >> zone_bits
  if classes.is_whole_zones(zone.slot_size) { return @release_run(run) }

  class = classes.number_of(zone.slot_size)
  slot = u16(zone.slot_of(start))
  zone.set_entry(edit @memory, slot, free_entry)
  if @is_full(run) {
    @open_runs.add(class, run)
  } else {
    @memory.store_le16(start, @runs[run].first_free)
  }

  @runs[run].first_free = slot
  @runs[run].live_count -= 1
  if @runs[run].live_count == 0 { @close_run(class, run) }
}

fn Region.take_whole_zones(edit self, size: ClassSize, length: Length, alignment: Int) -> Size {
  zone_count = size >> zone_bits
  first = @acquire_zones(zone_count, max(alignment >> zone_bits, 1)) else fail Refusal.out_of_memory
  @reach(first + zone_count, used_size: length)
  zone = Zone.new(first, size, first * home_size)
  zone.set_entry(edit @memory, 0, zone.entry_for(length))
  @zones[first..first + zone_count].fill(zone)
  first * zone_size
}

inline fn Region.take_shared_slot(edit self, size: SharedSize, length: Length) -> Size {
  class = classes.number_of(size)
  if @open_runs.first(class) == no_run { @open_run(class, size) }

  first = @open_runs.first(class)
  edit run = @runs[first]
  slot = run.first_free
  start = first * zone_size + slot * size
  run.live_count += 1
  if run.live_count == run.slot_count {
    run.first_unused = run.slot_count
    @open_runs.remove(class, first)
  } else if slot == run.first_unused {
    (run.first_free, run.first_unused) = (slot + 1, slot + 1)
  } else {
    run.first_free = @memory.load_le16(start)
  }

  zone = @zones[first]
  zone.set_entry(edit @memory, slot, zone.entry_for(length))
  start
}

fn Region.is_full(self, run: Size) -> Bool { @runs[run].live_count == @runs[run].slot_count }

// Finds a run for a class that has no free slot.
fn Region.open_run(edit self, class: Int, size: SharedSize) {
  run = @spares[class].take() else @new_run(size)
  @open_runs.add(class, run)
}

fn Region.close_run(edit self, class: Int, run: Size) {
  @open_runs.remove(class, run)
  if @spares[class] is none { @spares[class] = run } else { @release_run(run) }
}

// If there's no room for a run of the usual length, a shorter one will do.
fn Region.new_run(edit self, size: SharedSize) -> Size {
  for zone_count in reverse size.ceil_div(zone_size)..=classes.usual_run_zones(size) {
    run = @acquire_zones(zone_count, 1) else continue
    @reach(run + zone_count, used_size: zone_count * zone_size)
    zone = @enter_run(run, size)
    @zones[run..run + zone_count].fill(zone)
    @runs[run] = Run { slot_count: u16(slot_count_of(size, zone_count)) }
    return run
  }

  fail Refusal.out_of_memory
}

fn Region.acquire_zones(edit self, count: Size, alignment: Int) -> Size? {
  // A longer row is placed as if there were no spares, since one in the middle of the free zones
  // would push it aside, and leave them split for as long as it lives.
  if count == 1 and @free_zones.acquire(1, alignment) is some(first) { return first }

  for class in 0..classes.shared_count {
    if @spares[class].take() is some(run) { @release_run(run) }
  }

  @free_zones.acquire(count, alignment)
}

fn Region.release_run(edit self, run: Size) {
  zone = @zones[run]
  @release_row(zone)
  count =
    @zones[run..].find_where(other => other.run_start != zone.run_start) else (@zones.size - run)
  @zones[run..run + count].fill(unused_zone)
  @free_zones.release(run, count)
}
