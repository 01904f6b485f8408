// A region's memory covers only the zones that it has reached, so that a well-used one can have
// huge pages, which save the processor time in translating addresses.
//
// Stet gives a long list of zeros small pages, which cost nothing until they're written, and gives
// huge ones to room that's reserved. But a list has to be written in order to grow into that room,
// unused parts and all. So a region only moves to huge pages once those parts would be a small
// share of it.
//
// A shorter list may take all of its memory at once, and so may room that's reserved for one. So a
// small region starts with one zone after its side table, and adds the others as it reaches them.

part of lowfat

type ZoneCount = Int where 0 <= it <= classes.max_size / zone_size

// A region starts early, and only ever moves down this list. It may pass over huge pages.
type Stage =
  // Its memory has small pages, and at most max_early_zones zones.
  | early
  // Its memory is in room that was reserved for the whole region, and ends at the last zone
  // reached.
  | huge_pages
  // Its memory has every zone, in small pages, so that what large alignments skip costs nothing.
  | spread_out

// Blocks have been placed in the zones before `reached`, which can rise to `limit`. Of those zones'
// bytes, total_skipped were passed over when they were first reached.
data Growth { stage: Stage = :early, reached: Size, limit: ZoneCount, total_skipped: Size = 0 }

const small_page_size = 4 << 10
const huge_page_size = 2 << 20
const zero_page = [u8(0); small_page_size]

// Stet may grow its shared heap for a list of under 32 MiB, and by up to 32 MiB more than the list
// needs. Any list may then go in that spare room, so only one that's too long for it is sure of
// pages of its own. These sizes were measured, and test/many_regions.sh relies on them.
const short_list_size = 32 << 20
const long_list_size = 72 << 20

fn is_small_region(limit: ZoneCount) -> Bool { limit * zone_size < short_list_size }

// Returns zeros that take no memory until they're written.
fn unwritten_zeros(size: Length) -> List<u8> {
  claim result.size == size and every i in 0..size { result[i] == 0 }

  var zeros = List.filled(max(size, long_list_size), u8(0))
  zeros.truncate(size)
  zeros
}

// The side table is at most an eighth of these zones.
fn max_early_zones(limit: Size) -> Size { min(limit / 8 + huge_page_size / zone_size, limit) }

fn first_memory(limit: ZoneCount) -> List<u8> {
  if is_small_region(limit) {
    List.filled(min(table_zone_count(limit) + 1, limit) * zone_size, u8(0))
  } else {
    unwritten_zeros(max_early_zones(limit) * zone_size)
  }
}

// Returns an empty list with room for the whole region. If the system won't grant that, the program
// stops.
fn room_for_region(limit: ZoneCount) -> List<u8> {
  var room = List<u8>()
  room.reserve_exact(limit * zone_size)
  room
}

// Makes sure that the zones before `end` exist, for a run that will use at most this many bytes.
fn Arena.reach(edit self, end: Size, used_size: Size) {
  proved require @is_sound(), end <= @growth.limit
  claim @is_sound() and @has_blocks_of(old self) by { growing(self, old self) }
  claim @has_grown_from(old self) and end <= @zones.size
  claim never panics

  if end <= @growth.reached { return }

  just_skipped = @growth.advance_to(end, used_size)
  if end <= @zones.size { return }

  stage = @growth.next_stage(@zones.size, just_skipped)
  match stage {
    :early => @grow_early(end)
    :huge_pages => @grow_in_huge_pages(end)
    :spread_out => @spread_out()
  }

  @growth.stage = stage
}

// Returns how many bytes of the newly reached zones were skipped.
fn Growth.advance_to(edit self, end: ZoneCount, used_size: Size) -> Size {
  proved require @reached < end, @total_skipped <= @reached * zone_size

  just_skipped = max((end - @reached) * zone_size - used_size, 0)
  @total_skipped += just_skipped
  @reached = end
  just_skipped
}

// Among a small region's early zones, a skip of up to this many bytes is written like the rest.
const max_short_skip = 2 * zone_size

// Chooses the stage of a region that has reached past the zones that its memory has.
fn Growth.next_stage(self, zones_in_memory: Size, just_skipped: Size) -> Stage {
  proved require @reached <= @limit

  usual = if @reached <= max_early_zones(@limit) { Stage.early } else { Stage.huge_pages }
  if usual == :early and just_skipped <= max_short_skip { return :early }

  has_skipped_much = @total_skipped > @reached * zone_size / 4

  // Spreading out holds two copies for a moment, and those mustn't come to more than the region's
  // size.
  can_spread_out = zones_in_memory <= @limit / 2
  if has_skipped_much and can_spread_out { :spread_out } else { usual }
}

// Only a small region needs this, since a larger one starts with all of its early zones. Growing by
// a quarter keeps the copying in proportion, and wastes less than a list's doubling.
fn Arena.grow_early(edit self, end: Size) {
  proved require @zones.size < end <= max_early_zones(@growth.limit)

  zone_count = min(max(end, @zones.size * 5 / 4), max_early_zones(@growth.limit))
  @memory.reserve_exact((zone_count - @zones.size) * zone_size)
  @add_zones_up_to(zone_count)
}

// Moves the memory to huge pages first, if it isn't in them yet.
fn Arena.grow_in_huge_pages(edit self, end: Size) {
  proved require @zones.size < end <= @growth.limit, @reserved.size == 0

  if @growth.stage != :huge_pages {
    // This only asks for memory in a small region or a copy, since a list's copy has no spare room.
    @reserved.reserve_exact(@growth.limit * zone_size)
    @reserved.extend(@memory)
    @memory = replace(edit @reserved, [])
    @zones.reserve_exact(@growth.limit - @zones.size)
  }

  @add_zones_up_to(end)
}

fn Arena.add_zones_up_to(edit self, end: ZoneCount) {
  @memory.grow_to(end * zone_size, 0)
  @zones.grow_to(end, unused_zone)
}

// Copies just the pages that are in use and aren't all zeros, so that the rest take no memory.
fn Arena.spread_out(edit self) {
  proved require @zones.size <= @growth.limit
  claim @has_grown_from(old self) and @zones.size == @growth.limit
  claim @growth == old @growth
  claim never panics

  @reserved = []
  var spread = unwritten_zeros(@growth.limit * zone_size)
  for at in 0..@memory.size by small_page_size {
    invariant every i in 0..at {
      not @is_in_use(i) or byte_at(spread, i) == byte_at(@memory, i)
    }

    invariant every i in at..spread.size { spread[i] == 0 }

    page = @memory[at..at + small_page_size]
    is_in_use = at < @packed.end or @zones[at >> zone_bits] != unused_zone
    if is_in_use and page != zero_page { spread[at..at + small_page_size].copy_from(page) }
  }

  @memory = spread
  @zones.grow_to(@growth.limit, unused_zone)
}
