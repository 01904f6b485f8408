// A region's lists cover only the zones that it has reached, so that a well-used one can have huge
// pages. Those spare a lookup most of its misses in the processor's cache of addresses.
//
// Stet gives a list of zeros small pages, which cost nothing until they're written, and gives huge
// ones to room that's reserved. But a list has to be written in order to grow into that room.

part of lowfat

// A region starts with small pages for its side table, for as much again, and for this many zones.
const first_zones = (2 << 20) / zone_size

// Makes sure that the zones before `end` exist. Of those that it adds, the caller will use at most
// this many bytes.
fn Region.reach(edit self, end: Size, used_size: Size) {
  if end <= @zones.size { return }

  @skipped_size += max((end - @zones.size) * zone_size - used_size, 0)
  if @skipped_size > end * zone_size / 2 { return @spread_out() }

  if not @has_huge_pages {
    var reserved = List<u8>()
    reserved.reserve_exact(@zone_count * zone_size)
    reserved.extend(@memory)
    (@memory, @has_huge_pages) = (reserved, true)
  }

  @memory.grow_to(end * zone_size, 0)
  @zones.grow_to(end, unused_zone)
}

// Large alignments can skip most of a region. It then goes back to small pages for good, so that
// what's skipped takes no memory.
fn Region.spread_out(edit self) {
  var zeros = List.filled(@zone_count * zone_size, u8(0))
  zeros[..@memory.size].copy_from(@memory)
  (@memory, @has_huge_pages) = (zeros, false)
  @zones.grow_to(@zone_count, unused_zone)
}
