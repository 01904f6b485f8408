// What a lookup reads: a word for each zone, and an entry for each slot. Lookups mostly wait for
// memory, so both are as small as they can be, and the entries are packed together.
//
// An entry is its block's length plus one, or 0 if the slot is free. What's left over after a run's
// last slot has entries too, which stay 0, so a lookup needn't test the slot's number.

part of lowfat

// The side table is at the region's start. Its first half is a home for each zone, and its second
// half is where entries are packed.
const home_size = 256
const table_bytes_per_zone = 2 * home_size

// A smaller class leaves two bytes for each slot at its run's end, and that's its entries' home.
const smallest_at_home = 128
const tail_bytes_per_slot = 2

const free_entry = 0

// From the top, the word has 48 bits for where the run's entries are, 13 for its kind, and the low
// 3 of its first zone's number. Each of a run's zones has a copy.
data Zone { word: u64 }

// A zone's kind is the number of its shared class, or one of these.
type Kind = Int where 0 <= it < 64
const unused_kind = 62
const whole_kind = 63

const unused_zone = Zone.new(unused_kind, 0, 0)

fn Zone.new(kind: Kind, first: Size, entries_at: Size) -> Zone {
  Zone { word: (u64(entries_at) << 16) | u64((kind << 3) | (first & 7)) }
}

fn Zone.entries_at(self) -> Int { Int(@word >> 16) }
fn Zone.kind(self) -> Kind { Int((@word >> 3) & 63) }
fn Zone.is_whole(self) -> Bool { @kind() == whole_kind }

// A shared run has at most 8 zones, so this can be worked out modulo that size.
fn Zone.position_in_run(self, at: Size) -> Int {
  Int((u64(at) -% (@word <<% zone_bits)) & (classes.max_shared_run - 1))
}

// How a kind of zone is read. With these defaults, every slot reads as free.
data Format { slot_size: u32 = 0, reciprocal: u32 = 0, entry_size: u32 = 0, entry_mask: u32 = 0 }

const formats = all_formats()

fn all_formats() -> [Format; 64] {
  var all = [Format {}; 64], size = classes.class_for(0, 1)
  while size <= classes.max_shared_size {
    entry_size = if size < 0xff { 1 } else if size < 0xffff { 2 } else { 4 }
    all[classes.number_of(size)] = Format {
      slot_size: u32(size),
      reciprocal: classes.reciprocal_of(size),
      entry_size: u32(entry_size),
      entry_mask: u32((1 << (8 * entry_size)) - 1),
    }

    size = classes.class_for(size + 1, 1)
  }

  all
}

// Where an offset is in its slot, and the length of that slot's block, or -1 if it's free.
data Place { position: Int, length: Int, class_size: Int }

inline fn Zone.shared_place(self, memory: [u8], at: Size) -> Place {
  format = formats[@kind()]
  in_run = @position_in_run(at)
  slot = classes.slot_number(in_run, format.reciprocal)
  entry = memory.load_le32(@entries_at() + slot * format.entry_size) & format.entry_mask
  Place {
    position: in_run - slot * format.slot_size,
    length: Int(entry) - 1,
    class_size: format.slot_size,
  }
}

// A block of whole zones keeps its length in its first zone's home, which also shows where it
// starts.
inline fn Zone.whole_place(self, memory: [u8], at: Size) -> Place {
  length: Length = Int(memory.load_le64(@entries_at()))
  start = @entries_at() * (zone_size / home_size)
  Place { position: at - start, length, class_size: max(length, 1).round_up(zone_size) }
}

fn Region.enter_whole_block(edit self, first: Size, length: Length) -> Zone {
  @memory.store_le64(first * home_size, u64(length))
  Zone.new(whole_kind, first, first * home_size)
}

inline fn Zone.set_entry(self, edit memory: [u8], slot: u16, entry: u32) {
  match formats[@kind()].entry_size {
    1 => memory[@entries_at() + slot] = u8(entry)
    2 => memory.store_le16(@entries_at() + slot * 2, u16(entry))
    else => memory.store_le32(@entries_at() + slot * 4, entry)
  }
}

// Rows of entries are cut from start..end, one for each run. Those that a class gives back are kept
// for it, in a chain through their first 8 bytes that ends with 0.
data PackedEntries {
  start: Size,
  used_end: Size,
  end: Size,
  free_rows: [Size; classes.shared_count],
}

fn PackedEntries.new(zone_count: Size) -> PackedEntries {
  start = zone_count * home_size
  PackedEntries { start, used_end: start, end: 2 * start, free_rows: [0; classes.shared_count] }
}

fn row_size(size: SharedSize) -> Size {
  entry_count = (classes.usual_run_zones(size) * zone_size).ceil_div(size)
  max(entry_count * formats[classes.number_of(size)].entry_size, 8)
}

fn slot_count_of(size: SharedSize, zone_count: Size) -> Size {
  zone_count * zone_size / if size < smallest_at_home { size + tail_bytes_per_slot } else { size }
}

// Gives a new run a row of free entries. If there's no room to pack it, it goes in the run's home.
fn Region.enter_run(edit self, first: Size, size: SharedSize) -> Zone {
  class = classes.number_of(size)
  home = if size < smallest_at_home {
    first * zone_size + slot_count_of(size, 1) * size
  } else {
    first * home_size
  }

  byte_count = row_size(size)
  row = @take_packed_row(class, byte_count) else home
  @memory[row..row + byte_count].fill(free_entry)
  Zone.new(class, first, row)
}

fn Region.take_packed_row(edit self, class: Int, byte_count: Size) -> Size? {
  row = @packed.free_rows[class]
  if row != 0 {
    @packed.free_rows[class] = Int(@memory.load_le64(row))
    return row
  }

  if byte_count > @packed.end - @packed.used_end { return none }
  @packed.used_end += byte_count
  @packed.used_end - byte_count
}

fn Region.release_row(edit self, zone: Zone) {
  row = zone.entries_at()
  if @packed.start <= row < @packed.end {
    @memory.store_le64(row, u64(replace(edit @packed.free_rows[zone.kind()], row)))
  }
}
