// Chooses the zones for a new run. It gets the first row of free zones that holds it, and two rules
// add to that. A lone small block stays in the region's front, so that the rest is room for a large
// one. A buffer that moves in order to grow gets margins, so that it needn't soon move again.

part of lowfat

// An `alignment` is always in bytes, and a `zone_alignment` in zones. Any zone will do for an
// alignment of up to a zone's size.
fn zone_alignment_of(alignment: Int) -> Int { max(alignment >> zone_bits, 1) }

// Takes the first row of free zones that's long enough, and returns where it starts.
fn Allocator.acquire_zones(
  edit self,
  edit arena: Arena,
  count: ZoneCount,
  zone_alignment: Int,
) -> Size? {
  proved require @tracks(arena, no_run), count > 0
  proved require zone_alignment.is_power_of_two(), zone_alignment <= classes.max_size
  claim never panics
  claim arena.has_blocks_of(old arena) and arena.has_busy_runs_of(old arena)
  claim if result is some(first) {
    @has_acquired(arena, first, first + count) and first % zone_alignment == 0
  } else {
    @tracks(arena, no_run) and not (old arena).has_idle_row(count, zone_alignment)
  }

  // One zone isn't worth giving up the spares for, unless it would split the room.
  if count == 1
      and @free_zones.find(1, zone_alignment) is some(first)
      and not would_split_room(arena, first)
      and @free_zones.acquire_at(first, 1) {
    return first
  }

  // Any other row is placed as if there were no spares, since one in the middle of the free zones
  // would push it aside, and leave them split for as long as it lives.
  @release_spares(edit arena)
  @free_zones.acquire(count, zone_alignment)
}

// A region of at least this many zones keeps a lone small block in its first quarter. A smaller
// region has as long a front as this one.
const min_zones_for_front = (1 << 20) / zone_size

// Returns the first zone past the front of a region that has this many zones.
fn front_end_of(limit: ZoneCount) -> Size {
  quarter = max(limit, min_zones_for_front) / 4

  // The rest has to hold three quarters of the size that was asked for, which was rounded down.
  zones_lost_to_rounding = 1

  // The front needn't be longer than a zone for each class.
  min(quarter - zones_lost_to_rounding, table_zone_count(limit) + classes.shared_count)
}

// Whether a run here would be past the region's front, though at most one zone of that has live
// blocks.
fn would_split_room(arena: Arena, first: Size) -> Bool {
  proved require arena.is_sound()
  claim never panics

  front_end = front_end_of(arena.growth.limit)
  if first < front_end { return false }

  var has_busy_zone = false
  for zone in table_zone_count(arena.growth.limit)..front_end {
    run = arena.run_at(zone)
    if run == no_run or arena.runs[run].live_count == 0 { continue }
    if has_busy_zone { return false }
    has_busy_zone = true
  }

  true
}

// A buffer is a block in a class of at least this size. Every class from here on is whole zones, so
// a buffer can go on growing where it is.
const smallest_buffer = 128 << 10

// A block that moves in order to become a buffer has to leave the shared classes anyway, so margins
// begin with the next class.
const smallest_with_margins = smallest_buffer + zone_size

// Whether a block that's moving to this class and length should have free zones beside it. One that
// grows a little at a time would soon have to move again, but one that grows by half has paid for
// its move.
fn wants_margins(block: Block, size: ClassSize, length: Length) -> Bool {
  proved require block.length >= 0

  size >= smallest_with_margins and block.length < length < block.length * 3 / 2
}

// Does as acquire_zones does, but leaves margins if there's room for any.
fn Allocator.acquire_zones_with_margins(
  edit self,
  edit arena: Arena,
  count: ZoneCount,
  zone_alignment: Int,
) -> Size? {
  proved require @tracks(arena, no_run), count > 0
  proved require zone_alignment.is_power_of_two(), zone_alignment <= classes.max_size
  claim never panics
  claim arena.has_blocks_of(old arena) and arena.has_busy_runs_of(old arena)
  claim if result is some(first) {
    @has_acquired(arena, first, first + count) and first % zone_alignment == 0
  } else {
    @tracks(arena, no_run) and not (old arena).has_idle_row(count, zone_alignment)
  }

  @release_spares(edit arena)
  if @place_with_margins(arena, count, zone_alignment) is some(first)
      and @free_zones.acquire_at(first, count) {
    return first
  }

  @free_zones.acquire(count, zone_alignment)
}

// Chooses a place for a growing block in a row that's twice as long, or as near that as there is.
// Half of the rest is left for the buffer before it, or each would stop the last from growing.
// Margins are only free zones, which any block may take.
fn Allocator.place_with_margins(
  edit self,
  arena: Arena,
  count: ZoneCount,
  zone_alignment: Int,
) -> Size? {
  proved require @tracks(arena, no_run),
    zone_alignment.is_power_of_two(),
    zone_alignment <= classes.max_size
  claim never panics
  claim @tracks(arena, no_run)
  claim if result is some(first) { first % zone_alignment == 0 }

  var extra = count
  while extra > 0 {
    decreases extra

    if @free_zones.find(count + extra, zone_alignment) is some(first) {
      return (first + min(extra / 2, buffer_zones_at(arena, first - 1))) & ~(zone_alignment - 1)
    }

    extra /= 2
  }

  none
}

// The number of zones in the buffer that has this one, or 0 if no buffer has it.
fn buffer_zones_at(arena: Arena, zone: Int) -> Size {
  proved require arena.is_sound()
  claim result <= classes.max_size / zone_size
  claim never panics

  run = arena.run_at(zone)
  if run == no_run { return 0 }

  size = arena.zones[run].slot_size
  if size >= smallest_buffer { size >> zone_bits } else { 0 }
}
