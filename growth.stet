// A region's memory covers only the zones that it has reached, so that a well-used one can have
// huge pages, which save the processor time in translating addresses.
//
// Stet gives a long list of zeros small pages, which cost nothing until they're written, and gives
// huge ones to room that's reserved. But a list has to be written in order to grow into that room,
// unused parts and all. So a region only moves to huge pages once those parts would be a small
// share of it.
//
// A shorter list may take all of its memory at once, and so may room that's reserved for one. So a
// small region starts with one zone after its side table, and adds the others as it reaches them.

part of lowfat

type ZoneCount = Int where 0 <= it <= classes.max_size / zone_size

// Blocks have been placed in the zones before `reached`, which can rise to `limit`. Of those zones'
// bytes, skipped_size were passed over when they were first reached.
data Growth {
  reached: Size,
  limit: ZoneCount,
  skipped_size: Size = 0,
  has_huge_pages: Bool = false,
}

const small_page_size = 4 << 10
const huge_page_size = 2 << 20
const zero_page = [u8(0); small_page_size]

// Stet may grow its shared heap for a list of under 32 MiB, and by up to 32 MiB more than the list
// needs. Any list may then go in that spare room, so only one that's too long for it is sure of
// pages of its own. These sizes were measured, and test/many_regions.sh relies on them.
const short_list_size = 32 << 20
const long_list_size = 72 << 20

fn is_small_region(limit: ZoneCount) -> Bool { limit * zone_size < short_list_size }

// Returns zeros that take no memory until they're written.
fn unwritten_zeros(size: Length) -> List<u8> {
  claim result.size == size and every i in 0..size { result[i] == 0 }

  var zeros = List.filled(max(size, long_list_size), u8(0))
  zeros.truncate(size)
  zeros
}

// A region uses this many zones before it moves to huge pages. The side table is at most an eighth
// of them.
fn first_zone_count(limit: Size) -> Size { min(limit / 8 + huge_page_size / zone_size, limit) }

fn first_memory(limit: ZoneCount) -> List<u8> {
  if is_small_region(limit) {
    List.filled(min(table_zone_count(limit) + 1, limit) * zone_size, u8(0))
  } else {
    unwritten_zeros(first_zone_count(limit) * zone_size)
  }
}

// Asks for the whole region at the start, so that one that's too large for the machine is found out
// by Region.new, and not by some later `allocate`. The room is only kept if it costs nothing.
fn reserve_for_growth(limit: ZoneCount) -> List<u8> {
  var room = List<u8>()
  room.reserve_exact(limit * zone_size)
  if is_small_region(limit) { [] } else { room }
}

// Makes sure that the zones before `end` exist, for a run that will use at most this many bytes.
fn Arena.reach(edit self, end: Size, used_size: Size) {
  proved require @is_sound(), end <= @growth.limit
  claim @is_sound() and @has_blocks_of(old self) by { growing(self, old self) }
  claim @has_grown_from(old self) and end <= @zones.size
  claim never panics

  if end <= @growth.reached { return }

  skipped_size = max((end - @growth.reached) * zone_size - used_size, 0)
  @growth.skipped_size += skipped_size
  @growth.reached = end
  if end <= @zones.size { return }

  // Among a small region's first zones, a short skip is written like the rest.
  is_early = end <= first_zone_count(@growth.limit)
  has_skipped_much =
    @growth.skipped_size > end * zone_size / 4 and (not is_early or skipped_size > 2 * zone_size)

  // Moving holds two copies for a moment, and those mustn't come to more than the region's size.
  if has_skipped_much and @zones.size <= @growth.limit / 2 { return @spread_out() }

  var zone_count = end
  if is_early {
    // Growing by a quarter keeps the copying in proportion, and wastes less than a list's doubling.
    zone_count = min(max(end, @zones.size * 5 / 4), first_zone_count(@growth.limit))
    @memory.reserve_exact((zone_count - @zones.size) * zone_size)
  } else if not @growth.has_huge_pages {
    // This only asks for memory in a small region or a copy, since a list's copy has no spare room.
    @reserved.reserve_exact(@growth.limit * zone_size)
    @reserved.extend(@memory)
    @memory = replace(edit @reserved, [])
    @growth.has_huge_pages = true
    @zones.reserve_exact(@growth.limit - @zones.size)
  }

  @memory.grow_to(zone_count * zone_size, 0)
  @zones.grow_to(zone_count, unused_zone)
}

// Large alignments can skip most of a region. It then has small pages for good, so that what's
// skipped takes no memory.
fn Arena.spread_out(edit self) {
  proved require @zones.size <= @growth.limit
  claim @has_grown_from(old self) and @zones.size == @growth.limit
  claim @growth.reached == old @growth.reached and @growth.skipped_size == old @growth.skipped_size
  claim never panics

  @reserved = []
  var spread = unwritten_zeros(@growth.limit * zone_size)
  for at in 0..@memory.size by small_page_size {
    invariant every i in 0..at {
      not @is_in_use(i) or byte_at(spread, i) == byte_at(@memory, i)
    }

    invariant every i in at..spread.size { spread[i] == 0 }

    page = @memory[at..at + small_page_size]
    is_in_use = at < @packed.end or @zones[at >> zone_bits] != unused_zone
    if is_in_use and page != zero_page { spread[at..at + small_page_size].copy_from(page) }
  }

  @memory = spread
  @growth.has_huge_pages = false
  @zones.grow_to(@growth.limit, unused_zone)
}
