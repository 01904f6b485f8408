// What a lookup reads: a record for each zone, and an entry for each slot. In a large heap a lookup
// mostly waits for its entry, so entries are narrow and packed together. One run's entries lie side
// by side, and are called its strip.
//
// A live block's entry is one more than the number of bytes that its slot has to spare, which is
// never more than a zone. A free slot's is 0. What's left over after a run's last slot has entries
// too, which stay 0, so a lookup needn't test the slot's number.

part of lowfat

// The side table is at the region's start. Its first half is a home for each zone, and its second
// half is where entries are packed.
const home_size = 256
const table_bytes_per_zone = 2 * home_size

fn table_zone_count(zone_count: ZoneCount) -> Size {
  (zone_count * table_bytes_per_zone).ceil_div(zone_size)
}

// A smaller class leaves two bytes for each slot at its run's end, and that's its entries' home.
const smallest_at_home = 128
const tail_bytes_per_slot = 2

const free_entry = 0

// All that a lookup needs to know about a run. Each of the run's zones has a copy. A lookup loads
// two bytes and masks them, so that it takes no branch on the entry's size.
//
// A run of whole zones can be resized without visiting the zones that it keeps, so only its first
// zone is sure to have the right slot_size.
data Zone {
  run_start: Length,
  slot_size: ClassSize,
  entries_at: Length,
  reciprocal: classes.Reciprocal,
  entry_size: u16,
  entry_mask: u16,
}

const unused_zone = Zone { ..Zone.new(0, zone_size, 0), entry_mask: 0 }

fn Zone.new(first: Size, size: ClassSize, entries_at: Length) -> Zone {
  proved require first * zone_size <= classes.max_size
  proved require classes.is_whole_zones(size) or size <= classes.max_shared_size

  Zone {
    run_start: first * zone_size,
    slot_size: size,
    entries_at,
    reciprocal: if classes.is_whole_zones(size) { 0 } else { classes.reciprocal_of(size) },
    entry_size: entry_size_of(size),
    entry_mask: if entry_size_of(size) == 1 { 0xff } else { 0xffff },
  }
}

fn entry_size_of(size: ClassSize) -> u16 {
  if size < 0xff { 1 } else { 2 }
}

fn Zone.slot_of(self, at: Length) -> Int { classes.slot_number(at - @run_start, @reciprocal) }
fn Zone.entry_at(self, slot: u16) -> Int { @entries_at + slot * @entry_size }
fn Zone.entry_for(self, length: Length) -> u16 { u16(@slot_size - length + 1) }

// In an entry of one byte, the second store replaces the first.
inline fn Zone.set_entry(self, edit memory: [u8], slot: u16, entry: u16) {
  proved require @has_entry_size(), slot < entry_count(@slot_size), entry <= @slot_size + 1
  claim agree_outside(memory, old memory, @entries_at, @strip_end())
  claim every other in 0..entry_count(@slot_size) {
    @entry_in(memory, other)
      == if other == slot { Int(entry) } else { @entry_in(old memory, other) }
  }

  memory[@entry_at(slot) + @entry_size - 1] = u8(entry >> 8)
  memory[@entry_at(slot)] = u8(entry & 0xff)
}

// The bytes in a run's strip. One that's given back needs 8, for its link.
fn strip_size(size: ClassSize) -> Size {
  claim if is_run_class(size) { result == strip_bytes(size) }

  if classes.is_whole_zones(size) { return 8 }
  entry_count = (classes.usual_run_zones(size) * zone_size).ceil_div(size)
  max(entry_count * entry_size_of(size), 8)
}

fn slot_count_of(size: ClassSize, zone_count: Size) -> Size {
  zone_count * zone_size / if size < smallest_at_home { size + tail_bytes_per_slot } else { size }
}

// Where a run's entries go if they aren't packed.
fn home_of(first: Size, size: ClassSize) -> Size {
  if size < smallest_at_home {
    first * zone_size + slot_count_of(size, 1) * size
  } else {
    first * home_size
  }
}
